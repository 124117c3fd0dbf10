import ./samples { inquiry_of, named, sample_checklist }

const orange_tip = "Orange-tip 0.9|Orange-tip 0.9"

fn verdict_on(date: Str, rounds: Str, ruling: Ruling? = none) -> Verdict {
  day = time.Date.parse(date) else panic("that's a date")
  decide(inquiry_of(rounds.split(';').list()), ruling, day, sample_checklist(), 70)
}

test "a species is accepted up to the last day of its season" {
  expect verdict_on("2027-06-15", orange_tip)
    == Verdict { name: named("Orange-tip"), basis: :agreed }
}

test "out of season it stays at its genus, unless an expert names the species" {
  held = Verdict { name: named("Anthocharis"), basis: :out_of_season(named("Orange-tip")) }
  expect verdict_on("2027-06-16", orange_tip) == held
  expect verdict_on("2027-06-16", orange_tip, :unsure) == held

  name = named(each("Orange-tip", "Small White", "Pieridae"))
  expect verdict_on("2027-06-16", orange_tip, :by_expert("Ann", name))
    == Verdict { name, basis: :confirmed("Ann") }
}

test "the walker's name takes the identifiers' place, however much support theirs has" {
  name = each(named("Orange-tip"), named("Anthocharis"), named("Pieridae"), :not_butterfly)
  rounds = each("Peacock 1|Peacock 1", "Thecla betulae 1|Thecla betulae 1", "down|down")
  expect verdict_on("2027-06-15", rounds, :by_walker(name, each(SecondOpinion.all)))
    == Verdict { name, basis: :own_answer }
}

test "the walker can't confirm a species out of season, but may name its genus" {
  rounds = each(orange_tip, "Peacock 1|Peacock 1", "down|down")
  (species, genus) = (named("Orange-tip"), named("Anthocharis"))
  expect verdict_on("2027-06-16", rounds, :by_walker(species, each(SecondOpinion.all)))
    == Verdict { name: genus, basis: :out_of_season(species) }
  expect verdict_on("2027-06-16", rounds, :by_walker(genus, :no_expert_has_looked))
    == Verdict { name: genus, basis: :own_answer }
}

fn basis_of(round: Str) -> Basis { verdict_on("2027-06-05", round).basis }

test basis_of {
  "Small White 0.9|Orange-tip 0.9|down" => :unsettled
  "Peacock 0.9|declined|declined"       => :unsettled
  "Peacock 0.9|declined|down"           => :unheard
  "down|down|down"                      => :unheard
  "down 2|down 2|down 2"                => :unheard
}

fn basis_after_a_dispute(next: Str) -> Basis {
  basis_of("Small White 0.9|Pieris napi 0.9|down;{next}")
}

test basis_after_a_dispute {
  "down|down|down"           => :waiting
  "Pieris 0.9|down 1|down 1" => :waiting
  "down 9|down 1|down"       => :waiting
  "Pieris 0.9|declined|down" => :unsettled
  "Pieris 0.9|down|down 2"   => :unsettled
  "down 2|down 3|down"       => :unsettled
}

test "a missing angle changes nothing for a sighting that's unheard, or has its species" {
  expect basis_of("Peacock 0.9|declined;down|down") == :unheard
  expect basis_of("Peacock 0.9|Peacock 0.4;down|Peacock 0.9") == :agreed
  expect basis_of("Thecla betulae 0.9|Thecla betulae 0.4;down|Thecla betulae 0.9")
    == :out_of_season(named("Thecla betulae"))
}
