// What it means to count ballots, for the claims. It's written from SPEC.md, and none of it runs.

// Some ballots with one ranking.
pub spec data Lot { ranking: List<Int>, copies: Int }

pub spec fn stands(is_standing: [Bool], candidate: Int) -> Bool {
  0 <= candidate < is_standing.size and is_standing[candidate]
}

// A ballot's highest remaining choice, or none if it's exhausted.
pub spec fn top_choice(ranking: [Int], is_standing: [Bool]) -> Int? {
  ranking.first_where(choice => stands(is_standing, choice))
}

pub spec fn cast(ballots: [Lot]) -> Int { ballots.sum(lot => lot.copies) }

// How many ballots have this candidate as their highest remaining choice.
pub spec fn votes_for(ballots: [Lot], is_standing: [Bool], candidate: Int) -> Int {
  ballots.sum(lot => if top_choice(lot.ranking, is_standing) == candidate { lot.copies } else { 0 })
}

// How many ballots rank nobody who's standing.
pub spec fn exhausted(ballots: [Lot], is_standing: [Bool]) -> Int {
  ballots.sum(lot => if top_choice(lot.ranking, is_standing) is none { lot.copies } else { 0 })
}

// Each ballot counts for one candidate, or else is exhausted.
pub proof fn each_counts_once(ballots: [Lot], is_standing: [Bool]) {
  decreases ballots.size
  claim range_list(0, is_standing.size).sum(each => votes_for(ballots, is_standing, each))
      + exhausted(ballots, is_standing)
    == cast(ballots)

  if ballots.last() is some(lot) {
    rest = ballots[..ballots.size - 1]
    everyone = range_list(0, is_standing.size)
    each_counts_once(rest, is_standing)
    if top_choice(lot.ranking, is_standing) is some(top) {
      sum_differs_at(
        everyone,
        top,
        each => votes_for(ballots, is_standing, each),
        each => votes_for(rest, is_standing, each),
      )
    } else {
      sum_same(
        everyone,
        each => votes_for(ballots, is_standing, each),
        each => votes_for(rest, is_standing, each),
      )
    }
  }
}
