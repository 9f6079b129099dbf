// The elimination rounds.
//
// Each standing candidate has a pile of branches, which hold just the ballots that count for them.
// Dropping a candidate opens the branches of that one pile, as far as the next choices that are
// still standing. So no node of the tree is visited twice in a whole count.
import ./ballots { Candidate }
import ./decision { Decision }
import ./tree { Bundle, Tree }

pub data Round {
  votes: List<Int?>,  // This is none for a candidate who has withdrawn or been dropped.
  exhausted: Int,
  decision: Decision,
  branches_moved: Size,  // The size of the pile that this round's decision broke up, if any.
}

// Returns the rounds in order. Each but the last drops one candidate.
pub fn count(tree: Tree, withdrawn: [Candidate], tie_order: [Candidate]) -> List<Round> {
  claim every round in result { decision.total(round.votes) + round.exhausted == tree.cast }
  claim every round in result {
    decision.follows_rules(round.decision, round.votes, tie_order)
  }

  claim result.size > 0 and result[result.size - 1].decision is :stop(_)
  claim opens_without(result[0].votes, withdrawn, tree.candidate_count)
  claim every at in 1..result.size { leads_to(result[at - 1], result[at].votes) }

  // Nobody who has withdrawn ever gets a vote.
  claim every round in result { excludes(round.votes, withdrawn) }

  var piles = List.filled_by(tree.candidate_count, candidate => {
    if withdrawn.has(candidate) { none } else { some(Pile {}) }
  })

  var exhausted = hand_on(tree, Pile { bundles: [Bundle.root()], votes: tree.cast }, edit piles)
  var rounds = List<Round>()
  loop {
    invariant held(piles) + exhausted == tree.cast
    invariant excludes(votes_in(piles), withdrawn)
    invariant every round in rounds { decision.total(round.votes) + round.exhausted == tree.cast }
    invariant every round in rounds {
      decision.follows_rules(round.decision, round.votes, tie_order)
    }

    invariant every round in rounds { excludes(round.votes, withdrawn) }
    invariant every at in 1..rounds.size { leads_to(rounds[at - 1], rounds[at].votes) }
    invariant if rounds.size > 0 { leads_to(rounds[rounds.size - 1], votes_in(piles)) }
    invariant opens_without(
      if rounds.size > 0 { rounds[0].votes[..] } else { votes_in(piles) },
      withdrawn,
      tree.candidate_count,
    )

    votes = piles.map(pile => pile?.votes)
    decided = decision.decide(votes, tie_order)
    :drop(drop) = decided else {
      rounds.push(Round { votes, exhausted, decision: decided, branches_moved: 0 })
      return rounds
    }

    pile = piles[drop.loser].take() else panic("only a standing candidate is dropped")
    branches_moved = pile.bundles.sum(bundle => bundle.size())
    rounds.push(Round { votes, exhausted, decision: decided, branches_moved })
    exhausted += hand_on(tree, pile, edit piles)
  }
}

type Pile { bundles: List<Bundle> = [], votes: Int = 0 }

// Moves a pile's ballots to the piles of their next choices, passing over candidates who have no
// pile. Returns how many of them have no choice left.
fn hand_on(tree: Tree, take dropped: Pile, edit piles: List<Pile?>) -> Int {
  claim held(piles) + result == held(old piles) + old dropped.votes
  claim has_same_owners(piles, old piles)

  var exhausted: NotNegative = dropped.votes
  for share in take tree.open(take dropped.bundles, piles.map(pile => pile is not none)) {
    edit pile = piles[share.candidate] else panic("only a standing candidate gets a share")
    exhausted -= share.ballots
    pile.votes += share.ballots
    pile.bundles.push(take share.bundle)
  }

  exhausted
}

// The totals would still add up if a pile handed on more ballots than it held, so that's checked as
// the count runs.
type NotNegative = Int where it >= 0

spec fn votes_in(piles: [Pile?]) -> [Int?] { piles.map(pile => pile?.votes) }

spec fn held(piles: [Pile?]) -> Int { piles.sum(pile => pile?.votes else 0) }

spec fn has_same_owners(a: [Pile?], b: [Pile?]) -> Bool {
  a.size == b.size and every at in 0..a.size { (a[at] is none) == (b[at] is none) }
}

spec fn excludes(votes: [Int?], withdrawn: [Candidate]) -> Bool {
  every candidate in 0..votes.size {
    if withdrawn.has(candidate) { votes[candidate] is none }
  }
}

// Whether everyone is standing who hasn't withdrawn, and nobody else.
spec fn opens_without(votes: [Int?], withdrawn: [Candidate], candidate_count: Int) -> Bool {
  votes.size == candidate_count
    and every candidate in 0..votes.size { (votes[candidate] is none) == withdrawn.has(candidate) }
}

// Whether the round drops a candidate, and the next has the same ones standing but for that one.
spec fn leads_to(round: Round, next_votes: [Int?]) -> Bool {
  round.decision is :drop(drop)
    and next_votes.size == round.votes.size
    and every candidate in 0..next_votes.size {
      (next_votes[candidate] is none) == (round.votes[candidate] is none or candidate == drop.loser)
    }
}
