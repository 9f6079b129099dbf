// The elimination rounds.
//
// Each standing candidate has a pile of branches, which hold just the ballots that count for them.
// Dropping a candidate opens the branches of that one pile, as far as the next choices that are
// still standing. So no node of the tree is visited twice in a whole count.
//
// In a loaded tree, each ending has a pile too, which is never dropped. It collects the exhausted
// ballots with its cause.
part proofs/rounds

import ./ballots { Candidate }
import ./decision { Decision }
import ./lots { Lot }
import ./rules
import ./tree { Bundle, Query, Tree }

pub data Round {
  votes: List<Int?>,  // This is none for a candidate who has withdrawn or been dropped.
  exhausted: Int,
  causes: [Int; 4]?,  // If they were loaded, how many of those have each `Cause`.
  decision: Decision,
  branches_moved: Size,  // The size of the pile that this round's decision broke up, if any.
}

// Returns the rounds in order. Each but the last drops one candidate.
pub fn count(
  tree: Tree,
  candidate_count: Size,
  withdrawn: [Candidate],
  tie_order: [Candidate],
  is_loaded: Bool = false,
) -> List<Round> {
  require tree.symbol_count == rules.symbol_count(candidate_count, is_loaded)
  proved require if is_loaded { lots.endings_are_last(tree.ballots(), candidate_count) }

  // Each ballot counts for its highest remaining choice, and is only exhausted if it has none.
  claim every round in result { is_count_of(tree.ballots(), round.votes, round.exhausted) }

  // Each exhausted ballot is shown under its own cause, and under no other.
  claim every round in result { has_causes_of(tree.ballots(), round, is_loaded) }

  claim every round in result { decision.total(round.votes) + round.exhausted == tree.cast }
  claim every round in result {
    decision.follows_rules(round.decision, round.votes, tie_order)
  }

  claim result.size > 0 and result[result.size - 1].decision is :stop(_)
  claim opens_without(result[0].votes, withdrawn, candidate_count)
  claim every at in 1..result.size { leads_to(result[at - 1], result[at].votes) }

  // No transfer takes a vote from a candidate who's still standing, or revives an exhausted ballot.
  claim every at in 1..result.size {
    if lots.are_possible(tree.ballots(), tree.symbol_count) {
      only_gains(result[at - 1], result[at])
    }
  } by {
    counts_only_gain(tree, result[at - 1], result[at])
  }

  // Nobody who has withdrawn ever gets a vote.
  claim every round in result { excludes(round.votes, withdrawn) }

  var piles = List.filled_by(tree.symbol_count, candidate => {
    if candidate < candidate_count and withdrawn.has(candidate) { none } else { some(Pile {}) }
  })

  prove every query: Query { votes_piled(tree, piles, query) == 0 }
  var unpiled = hand_on(tree, Pile { bundles: [Bundle.root()], votes: tree.cast }, edit piles)
  var rounds = List<Round>()
  loop {
    // The piles would give the right votes whoever else were dropped, so a transfer keeps this
    // true.
    invariant are_sound(piles, tree) and have_all_votes(tree, piles)
    invariant every round in rounds { is_count_of(tree.ballots(), round.votes, round.exhausted) }
    invariant every round in rounds { has_causes_of(tree.ballots(), round, is_loaded) }
    invariant held(piles) + unpiled == tree.cast and piles.size == tree.symbol_count
    invariant every ending in candidate_count..piles.size { piles[ending] is not none }
    invariant excludes(votes_in(piles[..candidate_count]), withdrawn)
    invariant every round in rounds { decision.total(round.votes) + round.exhausted == tree.cast }
    invariant every round in rounds {
      decision.follows_rules(round.decision, round.votes, tie_order)
    }

    invariant every round in rounds { excludes(round.votes, withdrawn) }
    invariant every at in 1..rounds.size { leads_to(rounds[at - 1], rounds[at].votes) }
    invariant if rounds.size > 0 {
      leads_to(rounds[rounds.size - 1], votes_in(piles[..candidate_count]))
    }

    invariant opens_without(
      if rounds.size > 0 { rounds[0].votes[..] } else { votes_in(piles[..candidate_count]) },
      withdrawn,
      candidate_count,
    )

    proof piles_are_the_count(tree, piles, unpiled)
    votes = piles[..candidate_count].map(pile => pile?.votes)
    endings = piles[candidate_count..]
    exhausted = unpiled + endings.sum(pile => pile?.votes else 0)
    causes = if is_loaded { some(causes_in(endings, unpiled)) } else { none }
    proof if is_loaded { endings_are_the_causes(tree, piles, unpiled) }
    prove is_count_of(tree.ballots(), votes, exhausted)
    prove decision.total(votes) + exhausted == tree.cast
    decided = decision.decide(votes, tie_order)
    :drop(drop) = decided else {
      rounds.push(Round { votes, exhausted, causes, decision: decided, branches_moved: 0 })
      return rounds
    }

    spec before = piles
    pile = piles[drop.loser].take() else panic("only a standing candidate is dropped")
    proof dropping_frees_branches(tree, before, drop.loser, pile)
    prove identical(piles, before.with_item_at(drop.loser, none))
    branches_moved = pile.bundles.sum(bundle => bundle.size())
    rounds.push(Round { votes, exhausted, causes, decision: decided, branches_moved })
    unpiled += hand_on(tree, pile, edit piles)
  }
}

// A ballot that's in no pile has no ending, and is out of choices.
fn causes_in(endings: [Pile?], unpiled: Int) -> [Int; 4] {
  [some(blank), some(overvote), some(skipped_ranks)] = endings else panic("no ending is dropped")
  [blank.votes, overvote.votes, skipped_ranks.votes, unpiled]
}

type Pile { bundles: List<Bundle> = [], votes: Int = 0 }

// Whether each of the pile's branches names its owner, and its votes are the sum of their ballots.
spec fn Pile.belongs_to(self, owner: Int, tree: Tree) -> Bool {
  (every bundle in @bundles { tree.names(bundle, owner) })
    and @votes == @bundles.sum(bundle => tree.held_in(bundle))
}

spec fn are_sound(piles: [Pile?], tree: Tree) -> Bool {
  every owner, each in piles {
    if each is some(pile) { pile.belongs_to(owner, tree) }
  }
}

// Moves a pile's ballots to the piles of their next choices, passing over candidates who have no
// pile. Returns how many of them have no choice left.
fn hand_on(tree: Tree, take dropped: Pile, edit piles: List<Pile?>) -> Int {
  proved require are_sound(piles, tree), lack_only(tree, piles, dropped.bundles)
  proved require every bundle in dropped.bundles { tree.has_bundle(bundle) }
  claim are_sound(piles, tree), have_all_votes(tree, piles)
  claim held(piles) + result == held(old piles) + old dropped.votes
  claim has_same_owners(piles, old piles)

  var exhausted: NotNegative = dropped.votes
  spec all_ballots = held(piles) + dropped.votes
  shares = tree.open(take dropped.bundles, piles.map(pile => pile is not none))
  spec opened = shares
  for at, share in take shares {
    invariant are_sound(piles, tree) and has_same_owners(piles, old piles)
    invariant held(piles) + exhausted == all_ballots
    invariant every query: Query {
      votes_piled(tree, piles, query)
        == votes_piled(tree, old piles, query) + tree.votes_shared(opened[..at], query)
    }

    edit pile = piles[share.candidate] else panic("only a standing candidate gets a share")
    exhausted -= share.ballots
    pile.votes += share.ballots
    pile.bundles.push(take share.bundle)
  }

  prove owners(piles) == owners(old piles)
  exhausted
}

// The totals would still add up if a pile handed on more ballots than it held, so that's checked as
// the count runs.
type NotNegative = Int where it >= 0

// Whether these are the totals that reading each ballot would give.
pub spec fn is_count_of(ballots: [Lot], votes: [Int?], exhausted: Int) -> Bool {
  exhausted == lots.exhausted(ballots, standing_in(votes)) and every candidate, each in votes {
    if each is some(count) {
      count == lots.votes_for(ballots, standing_in(votes), candidate)
    }
  }
}

// Whether the round has causes just if it should, and they're what reading each ballot would give.
pub spec fn has_causes_of(ballots: [Lot], round: Round, is_loaded: Bool) -> Bool {
  some([blank, overvote, skipped_ranks, out_of_choices]) = round.causes else return not is_loaded
  is_standing = standing_in(round.votes)
  is_loaded
    and blank + overvote + skipped_ranks + out_of_choices == round.exhausted
    and blank == lots.exhausted_by(ballots, is_standing, :blank)
    and overvote == lots.exhausted_by(ballots, is_standing, :overvote)
    and skipped_ranks == lots.exhausted_by(ballots, is_standing, :skipped_ranks)
    and out_of_choices == lots.exhausted_by(ballots, is_standing, :out_of_choices)
}

spec fn only_gains(round: Round, next: Round) -> Bool {
  0 <= round.exhausted <= next.exhausted and every candidate, each in next.votes {
    if each is some(later) {
      round.votes.get(candidate) is some(some(earlier)) and 0 <= earlier <= later
    }
  }
}

spec fn standing_in(votes: [Int?]) -> List<Bool> { votes.map(each => each is not none) }

spec fn owners(piles: [Pile?]) -> List<Bool> { piles.map(pile => pile is not none) }

spec fn votes_in(piles: [Pile?]) -> [Int?] { piles.map(pile => pile?.votes) }

spec fn held(piles: [Pile?]) -> Int { piles.sum(pile => pile?.votes else 0) }

spec fn has_same_owners(a: [Pile?], b: [Pile?]) -> Bool {
  a.size == b.size and every at in 0..a.size { (a[at] is none) == (b[at] is none) }
}

spec fn excludes(votes: [Int?], withdrawn: [Candidate]) -> Bool {
  every candidate in 0..votes.size {
    if withdrawn.has(candidate) { votes[candidate] is none }
  }
}

// Whether everyone is standing who hasn't withdrawn, and nobody else.
pub spec fn opens_without(votes: [Int?], withdrawn: [Candidate], candidate_count: Int) -> Bool {
  votes.size == candidate_count
    and every candidate in 0..votes.size { (votes[candidate] is none) == withdrawn.has(candidate) }
}

// Whether the round drops a candidate, and the next has the same ones standing but for that one.
spec fn leads_to(round: Round, next_votes: [Int?]) -> Bool {
  round.decision is :drop(drop)
    and next_votes.size == round.votes.size
    and every candidate in 0..next_votes.size {
      (next_votes[candidate] is none) == (round.votes[candidate] is none or candidate == drop.loser)
    }
}
