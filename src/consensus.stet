// Combines the identifiers' votes into the most specific name that has enough support.
import ./taxon { InTree, Taxon }

// All of one identifier's say.
pub const whole_vote = 1_000_000_000_000_000

// Shares are rounded down, so each vote is allowed a billionth for that, or else a name with just
// enough support could fall short. It covers a vote of a million guesses.
const rounding_allowance = 1_000_000

pub const min_voters = 2

pub type Share = Int where 0 <= it <= whole_vote

// The percentage of the votes that a name needs. It's over half, so two rivals can't both have it.
pub type Threshold = Int where 51 <= it <= 100

pub data Guess { taxon: InTree, share: Share }

// What one identifier thinks. Whatever share it leaves unused is doubt.
pub data Vote { guesses: List<Guess> } where guesses.sum(guess => guess.share) <= whole_vote

// A guess supports its own taxon and every group above that.
pub spec fn support_of(vote: Vote, taxon: Taxon) -> Int {
  vote.guesses.sum(guess => if taxon.includes(guess.taxon) { guess.share } else { 0 })
}

pub spec fn has_enough_support(taxon: Taxon, votes: [Vote], threshold: Int) -> Bool {
  votes.size >= 2 and reaches(votes.sum(vote => support_of(vote, taxon)), votes.size, threshold)
}

// The average is `threshold` percent or more, to within a billionth of a vote.
pub spec fn reaches(support: Int, voters: Int, threshold: Int) -> Bool {
  (support + voters * (whole_vote / 1_000_000_000)) * 100 >= threshold * whole_vote * voters
}

// Adds up every taxon's support in one pass, since an identifier may score the whole checklist.
fn total_support(votes: [Vote]) -> Map<Taxon, Int> {
  claim every taxon: Taxon {
    (result.get(taxon) else 0) == votes.sum(vote => support_of(vote, taxon))
  }

  var totals = Map<Taxon, Int>()
  for vote in votes { add_vote(edit totals, vote) }

  totals
}

fn add_vote(edit totals: Map<Taxon, Int>, vote: Vote) {
  claim every taxon: Taxon {
    (totals.get(taxon) else 0) == ((old totals).get(taxon) else 0) + support_of(vote, taxon)
  }

  for at, guess in vote.guesses {
    invariant every taxon: Taxon {
      (totals.get(taxon) else 0)
        == ((old totals).get(taxon) else 0)
          + vote.guesses[..at].sum(done => if taxon.includes(done.taxon) { done.share } else { 0 })
    }

    add_guess(edit totals, guess)
  }
}

fn add_guess(edit totals: Map<Taxon, Int>, guess: Guess) {
  claim every taxon: Taxon {
    (totals.get(taxon) else 0)
      == ((old totals).get(taxon) else 0)
        + (if taxon.includes(guess.taxon) { guess.share } else { 0 })
  }

  for depth, group in guess.taxon.lineage() {
    invariant every taxon: Taxon {
      (totals.get(taxon) else 0)
        == ((old totals).get(taxon) else 0)
          + (if taxon.includes(guess.taxon) and taxon.depth() < depth { guess.share } else { 0 })
    }

    totals.get_or_insert(group, 0) += guess.share
  }
}

// There's one vote for each identifier that answered.
pub fn settle(votes: [Vote], threshold: Threshold) -> Taxon {
  claim result == :unidentified or has_enough_support(result, votes, threshold)

  // Any other name with enough support is a group that the result belongs to.
  claim every other: Taxon {
    if has_enough_support(other, votes, threshold) { other.includes(result) }
  }

  // No vote can strike a sighting out.
  claim result != :not_butterfly

  // However sure it is, one identifier can't name a butterfly by itself.
  claim result == :unidentified or votes.count(vote => support_of(vote, result) > 0) >= 2

  if votes.size < min_voters { return :unidentified }

  needed = (threshold * (whole_vote / 100) - rounding_allowance) * votes.size
  totals = total_support(votes)
  supported = totals.keys().filter(taxon => totals[taxon] >= needed)
  best = supported.max_by(taxon => taxon.depth()) else :unidentified

  prove every other: Taxon {
    if has_enough_support(other, votes, threshold) { other.includes(best) }
  } by {
    rivals_share_the_votes(other, best, votes)
  }

  proof support_is_limited_by_backers(best, votes)

  best
}

// No guess supports two taxa unless one includes the other, so they can't both have a majority.
proof fn rivals_share_the_votes(a: Taxon, b: Taxon, votes: [Vote]) {
  claim if not a.includes(b) and not b.includes(a) {
    votes.sum(vote => support_of(vote, a)) + votes.sum(vote => support_of(vote, b))
      <= whole_vote * votes.size
  }

  if votes.last() is some(last) {
    rivals_share_the_votes(a, b, votes[..votes.size - 1])
    rivals_share_the_guesses(a, b, last.guesses)
  }
}

proof fn rivals_share_the_guesses(a: Taxon, b: Taxon, guesses: [Guess]) {
  claim if not a.includes(b) and not b.includes(a) {
    guesses.sum(guess => if a.includes(guess.taxon) { guess.share } else { 0 })
        + guesses.sum(guess => if b.includes(guess.taxon) { guess.share } else { 0 })
      <= guesses.sum(guess => guess.share)
  }

  if not guesses.is_empty() { rivals_share_the_guesses(a, b, guesses[..guesses.size - 1]) }
}

pub proof fn support_is_limited_by_backers(taxon: Taxon, votes: [Vote]) {
  claim votes.sum(vote => support_of(vote, taxon))
    <= whole_vote * votes.count(vote => support_of(vote, taxon) > 0)
}

pub proof fn a_group_has_its_members_support(
  group: Taxon,
  member: Taxon,
  votes: [Vote],
  threshold: Threshold,
) {
  require group.includes(member), has_enough_support(member, votes, threshold)
  claim has_enough_support(group, votes, threshold)

  prove every vote in votes { support_of(vote, member) <= support_of(vote, group) }
}
