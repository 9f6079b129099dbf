// What it means to count ballots, for the claims. It's written from SPEC.md, and none of it runs.
import ./rules { Cause }

// Some ballots with one ranking.
pub spec data Lot { ranking: List<Int>, copies: Int }

pub spec fn stands(is_standing: [Bool], candidate: Int) -> Bool {
  0 <= candidate < is_standing.size and is_standing[candidate]
}

// A ballot's highest remaining choice, or none if it's exhausted.
pub spec fn top_choice(ranking: [Int], is_standing: [Bool]) -> Int? {
  ranking.first_where(choice => stands(is_standing, choice))
}

pub spec fn cast(ballots: [Lot]) -> Int { ballots.sum(lot => lot.copies) }

// How many ballots have this candidate as their highest remaining choice.
pub spec fn votes_for(ballots: [Lot], is_standing: [Bool], candidate: Int) -> Int {
  ballots.sum(lot => if top_choice(lot.ranking, is_standing) == candidate { lot.copies } else { 0 })
}

// How many ballots rank nobody who's standing.
pub spec fn exhausted(ballots: [Lot], is_standing: [Bool]) -> Int {
  ballots.sum(lot => if top_choice(lot.ranking, is_standing) is none { lot.copies } else { 0 })
}

// The cause that a loaded ballot's ending gives.
pub spec fn cause_of(ranking: [Int], candidate_count: Int) -> Cause {
  last = ranking.last() else return :out_of_choices
  match last - candidate_count {
    0 => :blank
    1 => :overvote
    2 => :skipped_ranks
    else => :out_of_choices
  }
}

// Whether nothing ever follows an ending.
pub spec fn endings_are_last(ballots: [Lot], candidate_count: Int) -> Bool {
  every lot in ballots {
    every at in 0..lot.ranking.size - 1 { lot.ranking[at] < candidate_count }
  }
}

// How many ballots with this cause rank nobody who's standing.
pub spec fn exhausted_by(ballots: [Lot], is_standing: [Bool], cause: Cause) -> Int {
  ballots.sum(lot => {
    is_exhausted = top_choice(lot.ranking, is_standing) is none
    if is_exhausted and cause_of(lot.ranking, is_standing.size) == cause { lot.copies } else { 0 }
  })
}

// Each ballot counts for one candidate, or else is exhausted.
pub proof fn each_counts_once(ballots: [Lot], is_standing: [Bool]) {
  decreases ballots.size
  claim range_list(0, is_standing.size).sum(each => votes_for(ballots, is_standing, each))
      + exhausted(ballots, is_standing)
    == cast(ballots)

  if ballots.last() is some(lot) {
    rest = ballots[..ballots.size - 1]
    everyone = range_list(0, is_standing.size)
    each_counts_once(rest, is_standing)
    if top_choice(lot.ranking, is_standing) is some(top) {
      sum_differs_at(
        everyone,
        top,
        each => votes_for(ballots, is_standing, each),
        each => votes_for(rest, is_standing, each),
      )
    }
  }
}

// If the endings stood too, they'd get just the exhausted ballots, and no candidate would lose one.
pub proof fn endings_take_the_exhausted(ballots: [Lot], is_standing: [Bool]) {
  size = is_standing.size
  with_endings = is_standing + [true, true, true]

  require endings_are_last(ballots, size)

  claim every candidate in 0..size {
    votes_for(ballots, with_endings, candidate) == votes_for(ballots, is_standing, candidate)
  }

  claim votes_for(ballots, with_endings, size) == exhausted_by(ballots, is_standing, :blank)
  claim votes_for(ballots, with_endings, size + 1) == exhausted_by(ballots, is_standing, :overvote)
  claim votes_for(ballots, with_endings, size + 2)
    == exhausted_by(ballots, is_standing, :skipped_ranks)
  claim exhausted(ballots, with_endings) == exhausted_by(ballots, is_standing, :out_of_choices)
  claim exhausted(ballots, is_standing)
    == exhausted_by(ballots, is_standing, :blank)
      + exhausted_by(ballots, is_standing, :overvote)
      + exhausted_by(ballots, is_standing, :skipped_ranks)
      + exhausted_by(ballots, is_standing, :out_of_choices)

  prove every lot in ballots {
    top_choice(lot.ranking, with_endings)
      == if top_choice(lot.ranking, is_standing) is some(top) {
        some(top)
      } else if lot.ranking.last() is some(last) and size <= last < size + 3 {
        some(last)
      } else {
        none
      }
  }
}

// How many ballots rank `candidate` above `rival`, or rank `candidate` and not `rival`.
pub spec fn preferring(ballots: [Lot], candidate: Int, rival: Int) -> Int {
  ballots.sum(
    lot => if lot.ranking.first_where(choice => choice == candidate or choice == rival)
        == candidate {
      lot.copies
    } else {
      0
    }
  )
}

// Whether voters could have cast these. No lot has fewer than no ballots, and each ranks only real
// candidates, once each.
pub spec fn are_possible(ballots: [Lot], symbol_count: Int) -> Bool {
  every lot in ballots { lot.copies >= 0 and is_ranking(lot.ranking, symbol_count) }
}

pub spec fn is_ranking(ranking: [Int], symbol_count: Int) -> Bool {
  every at, choice in ranking {
    0 <= choice < symbol_count and every earlier in 0..at { ranking[earlier] != choice }
  }
}

pub spec fn just_two(symbol_count: Int, candidate: Int, rival: Int) -> List<Bool> {
  range_list(0, symbol_count).map(each => each == candidate or each == rival)
}

// A head-to-head total is a candidate's votes with only the rival left.
pub proof fn preferring_is_a_count(ballots: [Lot], symbol_count: Int, candidate: Int, rival: Int) {
  require 0 <= candidate < symbol_count, 0 <= rival < symbol_count
  claim preferring(ballots, candidate, rival)
    == votes_for(ballots, just_two(symbol_count, candidate, rival), candidate)
}

// Dropping others never takes a vote from a candidate, or brings an exhausted ballot back.
pub proof fn dropping_takes_nothing(ballots: [Lot], before: [Bool], after: [Bool]) {
  require every lot in ballots { lot.copies >= 0 }
  require every candidate in 0..after.size { not after[candidate] or stands(before, candidate) }
  claim 0 <= exhausted(ballots, before) <= exhausted(ballots, after)
  claim every candidate in 0..after.size {
    if after[candidate] {
      0 <= votes_for(ballots, before, candidate) <= votes_for(ballots, after, candidate)
    }
  }
}
