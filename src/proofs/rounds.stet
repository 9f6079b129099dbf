// Lemmas about the piles.
part of rounds

// A query's answer for the ballots in the piles.
spec fn votes_piled(tree: Tree, piles: [Pile?], query: Query) -> Int {
  piles.sum(each => if each is some(pile) {
    pile.bundles.sum(bundle => tree.votes_in(bundle, query))
  } else {
    0
  })
}

// Whether the piles have every ballot that could still count for someone, once each.
spec fn have_all_votes(tree: Tree, piles: [Pile?]) -> Bool {
  every query: Query {
    if query.is_within(owners(piles)) { votes_piled(tree, piles, query) == tree.votes(query) }
  }
}

proof fn pile_votes(tree: Tree, pile: Pile, owner: Int, query: Query) {
  require pile.belongs_to(owner, tree)
  claim pile.bundles.sum(bundle => tree.votes_in(bundle, query))
    == if not lots.stands(query.is_standing, owner) {
      tree.votes_waiting(pile.bundles, query)
    } else if owner == query.candidate {
      pile.votes
    } else {
      0
    }

  prove every bundle in pile.bundles {
    tree.votes_in(bundle, query)
      == if not lots.stands(query.is_standing, owner) {
        tree.votes_past(bundle, query)
      } else if owner == query.candidate {
        tree.held_in(bundle)
      } else {
        0
      }
  }
}

proof fn only_own_pile_counts(tree: Tree, piles: [Pile?], count: Int, query: Query) {
  require are_sound(piles, tree), query.is_standing == owners(piles), 0 <= count <= piles.size
  decreases count
  claim votes_piled(tree, piles[..count], query)
    == if 0 <= query.candidate < count { piles[query.candidate]?.votes else 0 } else { 0 }

  if count > 0 {
    only_own_pile_counts(tree, piles, count - 1, query)
    if piles[count - 1] is some(pile) { pile_votes(tree, pile, count - 1, query) }
  }
}

proof fn pile_is_the_votes(tree: Tree, piles: [Pile?], candidate: Int) {
  require are_sound(piles, tree), have_all_votes(tree, piles), 0 <= candidate < piles.size
  claim (piles[candidate]?.votes else 0) == lots.votes_for(tree.ballots(), owners(piles), candidate)

  query = Query { is_standing: owners(piles), candidate }
  only_own_pile_counts(tree, piles, piles.size, query)
  tree.votes_are_the_ballots(query)
}

proof fn piles_are_the_count(tree: Tree, piles: [Pile?], exhausted: Int) {
  require are_sound(piles, tree), have_all_votes(tree, piles), held(piles) + exhausted == tree.cast
  claim is_count_of(tree.ballots(), votes_in(piles), exhausted)

  prove standing_in(votes_in(piles)) == owners(piles)
  prove every candidate in 0..piles.size {
    (piles[candidate]?.votes else 0) == lots.votes_for(tree.ballots(), owners(piles), candidate)
  } by {
    pile_is_the_votes(tree, piles, candidate)
  }

  prove every count in 0..piles.size + 1 {
    held(piles[..count])
      == range_list(0, count).sum(each => lots.votes_for(tree.ballots(), owners(piles), each))
  }

  lots.each_counts_once(tree.ballots(), owners(piles))
  tree.holds_all_cast()
}

// Without the endings' piles, the others still have the right votes.
proof fn endings_are_the_causes(tree: Tree, piles: [Pile?], unpiled: Int) {
  size = piles.size - rules.ending_count

  require size >= 0, every ending in size..piles.size { piles[ending] is not none }
  require lots.endings_are_last(tree.ballots(), size)
  require is_count_of(tree.ballots(), votes_in(piles), unpiled)

  votes = votes_in(piles[..size])
  blank = piles[size]?.votes else 0
  overvote = piles[size + 1]?.votes else 0
  skipped_ranks = piles[size + 2]?.votes else 0

  claim is_count_of(tree.ballots(), votes, blank + overvote + skipped_ranks + unpiled)
  claim held(piles[size..]) == blank + overvote + skipped_ranks
  claim decision.total(votes) + blank + overvote + skipped_ranks == held(piles)
  claim blank == lots.exhausted_by(tree.ballots(), standing_in(votes), :blank)
  claim overvote == lots.exhausted_by(tree.ballots(), standing_in(votes), :overvote)
  claim skipped_ranks == lots.exhausted_by(tree.ballots(), standing_in(votes), :skipped_ranks)
  claim unpiled == lots.exhausted_by(tree.ballots(), standing_in(votes), :out_of_choices)

  prove standing_in(votes_in(piles)) == standing_in(votes) + [true, true, true]
  prove piles == piles[..size] + [piles[size], piles[size + 1], piles[size + 2]]
  lots.endings_take_the_exhausted(tree.ballots(), standing_in(votes))
}

// Whether the piles would have every ballot that could still count, along with these branches.
spec fn lack_only(tree: Tree, piles: [Pile?], bundles: [Bundle]) -> Bool {
  every query: Query {
    if query.is_within(owners(piles)) {
      votes_piled(tree, piles, query) + tree.votes_waiting(bundles, query) == tree.votes(query)
    }
  }
}

proof fn dropping_frees_branches(tree: Tree, piles: [Pile?], loser: Int, pile: Pile) {
  require are_sound(piles, tree), have_all_votes(tree, piles), 0 <= loser < piles.size
  require identical(piles[loser], some(pile))
  claim lack_only(tree, piles.with_item_at(loser, none), pile.bundles)

  rest = piles.with_item_at(loser, none)
  prove every query: Query {
    if query.is_within(owners(rest)) {
      votes_piled(tree, rest, query) + tree.votes_waiting(pile.bundles, query) == tree.votes(query)
    }
  } by {
    pile_votes(tree, pile, loser, query)
  }
}

proof fn counts_only_gain(tree: Tree, round: Round, next: Round) {
  require lots.are_possible(tree.ballots(), tree.symbol_count), leads_to(round, next.votes)
  require is_count_of(tree.ballots(), round.votes, round.exhausted),
    is_count_of(tree.ballots(), next.votes, next.exhausted)
  claim only_gains(round, next)

  lots.dropping_takes_nothing(tree.ballots(), standing_in(round.votes), standing_in(next.votes))
}
