// What a round's votes decide.
import ./ballots { Candidate }

pub type Decision = drop(Drop) | stop(Outcome)

// `last_place` is everyone with the fewest votes, so there was a tie if it has several.
pub data Drop { loser: Candidate, last_place: List<Candidate> }

pub type Outcome =
  | winner(Candidate)
  | no_votes                       // No ballot ranks anyone who's standing.
  | unbroken_tie(List<Candidate>)  // The tie order doesn't name everyone in last place.

// `votes` has each candidate's votes, or none for one who has withdrawn or been dropped.
pub fn decide(votes: [Int?], tie_order: [Candidate]) -> Decision {
  claim follows_rules(result, votes, tie_order)

  // Whatever the tie order says, nobody is dropped while a rival has fewer votes.
  claim if result is :drop(drop) { is_last(votes, drop.loser) }

  live = votes.sum(each => each else 0)
  if live == 0 { return :stop(:no_votes) }
  if votes.find_where(each => each is some(n) and n > live - n) is some(winner) {
    return :stop(:winner(winner))
  }

  last_place = find_last_place(votes)
  loser = break_tie(last_place, tie_order) else return :stop(:unbroken_tie(last_place))
  :drop(Drop { loser, last_place })
}

fn find_last_place(votes: [Int?]) -> List<Candidate> {
  claim lists_last_place(votes, result)
  claim if (any each in votes { each is not none }) { result.size > 0 }

  var last_place = List<Candidate>()
  fewest = votes.filter_map(each => each).min() else return last_place
  for candidate, each in votes {
    invariant every listed in last_place { listed < candidate and votes[listed] == fewest }
    invariant every done in 0..candidate {
      if votes[done] == fewest { last_place.has(done) }
    }

    if each == fewest { last_place.push(candidate) }
  }

  last_place
}

fn break_tie(tied: [Candidate], tie_order: [Candidate]) -> Candidate? {
  if tied is [only] { return only }
  if not tied.all(candidate => tie_order.has(candidate)) { return none }
  tie_order.first_where(candidate => tied.has(candidate))
}

pub spec fn follows_rules(decision: Decision, votes: [Int?], tie_order: [Candidate]) -> Bool {
  match decision {
    :stop(:winner(winner)) => has_majority(votes, winner)
    :stop(:no_votes) => total(votes) == 0
    :stop(:unbroken_tie(tied)) => is_undecided(votes)
      and lists_last_place(votes, tied)
      and tied.size > 1
      and any candidate in tied { not tie_order.has(candidate) }
    :drop(drop) => is_undecided(votes)
      and lists_last_place(votes, drop.last_place)
      and drop.last_place.has(drop.loser)
      and (drop.last_place.size == 1 or comes_first(tie_order, drop.loser, drop.last_place))
  }
}

pub spec fn total(votes: [Int?]) -> Int { votes.sum(each => each else 0) }

pub spec fn has_majority(votes: [Int?], candidate: Int) -> Bool {
  0 <= candidate < votes.size and votes[candidate] is some(n) and 2 * n > total(votes)
}

spec fn is_undecided(votes: [Int?]) -> Bool {
  total(votes) != 0 and every candidate in 0..votes.size { not has_majority(votes, candidate) }
}

pub spec fn is_last(votes: [Int?], candidate: Int) -> Bool {
  0 <= candidate < votes.size and votes[candidate] is some(n) and every rival in votes {
    if rival is some(m) { n <= m }
  }
}

spec fn lists_last_place(votes: [Int?], listed: [Candidate]) -> Bool {
  (every candidate in listed { is_last(votes, candidate) })
    and (every candidate in 0..votes.size {
      if is_last(votes, candidate) { listed.has(candidate) }
    })
    and every i in 1..listed.size { listed[i - 1] < listed[i] }
}

// Whether the order names everyone in the tie, and names the loser before the others.
spec fn comes_first(order: [Candidate], loser: Int, tied: [Candidate]) -> Bool {
  (every candidate in tied { order.has(candidate) }) and any at in 0..order.size {
    order[at] == loser and every earlier in 0..at { not tied.has(order[earlier]) }
  }
}
