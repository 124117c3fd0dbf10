import ./samples { named }

// Reads a vote such as "Small White 60, Pieris 30", whose numbers are percentages.
fn vote_of(text: Str) -> Vote {
  Vote {
    guesses: text.split(',').filter(guess => not guess.is_blank()).map(guess => {
      (name, some(digits)) = guess.cut_last(' ') else panic("a guess has a percentage")
      percent = digits.to_int() else panic("that's a number")
      Guess { taxon: named(name), share: percent * whole_vote / 100 }
    }),
  }
}

fn settled(votes: Str) -> Text {
  settle(votes.split('|').map(vote => vote_of(vote)), 70).name()
}

test settled {
  "Small White 90|Small White 80|Small White 95"        => "Pieris rapae"
  "Small White 70|Small White 70"                       => "Pieris rapae"
  "Small White 70|Small White 69"                       => "Unidentified"
  "Small White 90|Small White 90|Green-veined White 90" => "Pieris"
  "Small White 90|Pieris 90"                            => "Pieris"
  "Small White 50, Green-veined White 45|Small White 60, Green-veined White 30" => "Pieris"
  "Small White 90|Green-veined White 90|Orange-tip 90"  => "Pieridae"
  "Small White 100|Peacock 100"                         => "Unidentified"
  "Peacock 100|Peacock 100|Peacock 100|Small White 100" => "Aglais io"
  "Peacock 100"                                         => "Unidentified"
  "Peacock 100|"                                        => "Unidentified"
}

expect settle([], 51) == :unidentified

test "votes that score a whole large checklist are settled quickly" {
  species = 10_000
  guesses = List.filled_by(species, number => Guess {
    taxon: :species("Pieridae", "Pieris", "{number}"),
    share: whole_vote / species,
  })

  expect settle(List.filled(6, Vote { guesses }), 70).name() == "Pieris"
}
