// Decides the name under which a sighting is counted.
import time
import ./checklist { Checklist }
import ./consensus { Threshold, min_voters }
import ./inquiry { Inquiry }
import ./taxon { Taxon }

// What the answers about a sighting come to.
pub type Ruling =
  | by_expert(expert: Text, name: Taxon)
  | by_walker(name: Taxon, SecondOpinion)
  | unsure  // An expert looked and couldn't tell.

// What the experts have made of a sighting where the walker's name stands.
pub type SecondOpinion = no_expert_has_looked | expert_is_unsure

pub fn Ruling.name(self) -> Taxon? {
  match self {
    :by_expert(_, name) | :by_walker(name, _) => name
    :unsure => none
  }
}

pub type Basis =
  | confirmed(expert: Text)
  | own_answer                     // the walker's
  | agreed                         // on a species that's in season
  | out_of_season(species: Taxon)  // so it's counted under its genus
  | unsettled                      // No species has enough support.
  | waiting                        // Nor has one yet, but another angle is due.
  | unheard                        // Too few identifiers could be reached.

pub data Verdict { name: Taxon, basis: Basis }

pub fn decide(
  inquiry: Inquiry,
  ruling: Ruling?,
  date: time.Date,
  checklist: Checklist,
  threshold: Threshold,
) -> Verdict {
  // A species outside its listed season is never accepted without an expert's confirmation.
  claim if result.name is :species(_, _, _) and not flies_on(date, result.name, checklist) {
    ruling is some(:by_expert(_, name)) and name == result.name
  }

  // Only an answer can take a sighting out of the total.
  claim (result.name == :not_butterfly) == (ruling?.name() == :not_butterfly)

  // An answer takes the identifiers' place, and only the season holds back the walker's.
  claim match ruling {
    some(:by_expert(expert, name)) => result == Verdict { name, basis: :confirmed(expert) }
    some(:by_walker(name, _)) => if name is :species(family, genus, _)
        and not flies_on(date, name, checklist) {
      result == Verdict { name: :genus(family, genus), basis: :out_of_season(name) }
    } else {
      result == Verdict { name, basis: :own_answer }
    }
    some(:unsure) | none =>
      result.name == :unidentified or inquiry.supports(result.name, checklist, threshold)
  }

  // Only the season keeps a sighting from the most specific name that has enough support.
  claim if ruling?.name() is none {
    every other: Taxon {
      if inquiry.supports(other, checklist, threshold) {
        other.includes(result.name)
          or (result.basis == :out_of_season(other)
            and other is :species(family, genus, _)
            and result.name == :genus(family, genus)
            and not flies_on(date, other, checklist))
      }
    }
  }

  // One identifier can't name a butterfly by itself.
  claim if ruling?.name() is none and result.name != :unidentified {
    inquiry.backers(result.name, checklist) >= 2
  }

  // A sighting that's counted as a species is never one of the hard ones.
  claim if result.name is :species(_, _, _) {
    result.basis is :agreed | :confirmed(_) | :own_answer
  }

  // It's unheard only if replies are missing, and fewer than two identifiers looked.
  claim (result.basis == :unheard)
    == (ruling?.name() is none and inquiry.voters().size < 2 and inquiry.missing_replies() > 0)

  // It's never given up as unsettled while there's an angle to try.
  claim if result.basis == :unsettled { not inquiry.has_untried_angle() }

  // It's kept waiting only for such an angle, and only if no species has enough support.
  claim if result.basis == :waiting {
    inquiry.has_untried_angle() and every other: Taxon {
      if inquiry.supports(other, checklist, threshold) { other is not :species(_, _, _) }
    }
  }

  // A sighting is put down to an expert only if that expert named it, and so with the walker.
  claim if result.basis is :confirmed(expert) { ruling == :by_expert(expert, result.name) }
  claim if result.basis is :own_answer {
    ruling is some(:by_walker(name, _)) and name == result.name
  }

  claim if result.basis is :agreed { result.name is :species(_, _, _) }

  if ruling is some(:by_expert(expert, name)) { return Verdict { name, basis: :confirmed(expert) } }

  if ruling is some(:by_walker(name, _)) {
    if name is :species(family, genus, _) and not is_in_season(name, date, checklist) {
      return Verdict { name: :genus(family, genus), basis: :out_of_season(name) }
    }

    return Verdict { name, basis: :own_answer }
  }

  votes = inquiry.votes(checklist)
  name = consensus.settle(votes, threshold)
  if name is :species(family, genus, _) {
    if is_in_season(name, date, checklist) { return Verdict { name, basis: :agreed } }

    proof consensus.a_group_has_its_members_support(:genus(family, genus), name, votes, threshold)
    proof consensus.support_is_limited_by_backers(:genus(family, genus), votes)
    return Verdict { name: :genus(family, genus), basis: :out_of_season(name) }
  }

  if votes.size < min_voters and inquiry.missing_replies() > 0 {
    return Verdict { name, basis: :unheard }
  }

  Verdict { name, basis: if inquiry.awaits_an_angle() { :waiting } else { :unsettled } }
}

fn is_in_season(species: Taxon, date: time.Date, checklist: Checklist) -> Bool {
  checklist.species.get(species) is some(listed) and listed.season.includes(date)
}

pub spec fn flies_on(date: time.Date, species: Taxon, checklist: Checklist) -> Bool {
  checklist.species.has(species)
    and any period in checklist.species[species].season.periods { period.covers(date) }
}
