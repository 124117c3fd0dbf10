import ./samples { inquiry_of, named, sample_checklist }

const orange_tip = "Orange-tip 0.9|Orange-tip 0.9"

fn verdict_on(date: Str, round: Str, ruling: Ruling? = none) -> Verdict {
  day = time.Date.parse(date) else panic("that's a date")
  decide(inquiry_of([round]), ruling, day, sample_checklist(), 70)
}

test "a species is accepted up to the last day of its season" {
  expect verdict_on("2027-06-15", orange_tip)
    == Verdict { name: named("Orange-tip"), basis: :agreed }
}

test "out of season it stays at its genus, unless an expert names the species" {
  held = Verdict { name: named("Anthocharis"), basis: :out_of_season(named("Orange-tip")) }
  expect verdict_on("2027-06-16", orange_tip) == held
  expect verdict_on("2027-06-16", orange_tip, Ruling { expert: "Ann", name: none }) == held

  name = named(each("Orange-tip", "Small White", "Pieridae"))
  expect verdict_on("2027-06-16", orange_tip, Ruling { expert: "Ann", name })
    == Verdict { name, basis: :confirmed("Ann") }
}

fn basis_of(round: Str) -> Basis { verdict_on("2027-06-05", round).basis }

test basis_of {
  "Small White 0.9|Orange-tip 0.9|down" => :unsettled
  "Peacock 0.9|declined|declined"       => :unsettled
  "Peacock 0.9|declined|down"           => :unheard
  "down|down|down"                      => :unheard
}
