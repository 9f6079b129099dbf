// The count as staff would do it by hand, reading every ballot again in every round. It's written
// from SPEC.md and NOTES.md, and shares only its types with the program.
import ./ballots { Candidate }
import ./decision { Decision, Drop }
import ./rounds { Round }
import ./rules { Cause }
import ./samples { Sample }

pub fn count(sample: Sample, withdrawn: [Candidate], tie_order: [Candidate]) -> List<Round> {
  everyone: List<Candidate> = List.filled_by(sample.candidate_count, candidate => candidate)
  var standing = everyone.filter(candidate => not withdrawn.has(candidate))
  var counted = List<Round>()
  loop {
    choices: List<Candidate> =
      sample.ballots.filter_map(ballot => { ballot.first_where(choice => standing.has(choice)) })

    votes: List<Int?> = everyone.map(candidate => {
      if standing.has(candidate) {
        some(choices.count(choice => choice == candidate))
      } else {
        none
      }
    })

    causes = exhausted_by_cause(sample, standing)
    decided = decide(standing, choices, tie_order)
    var openings = Set<List<Candidate>>()
    if decided is :drop(drop) {
      for ballot in sample.ballots {
        at = ballot.find_where(choice => standing.has(choice)) else continue
        if ballot[at] == drop.loser { openings.add(copy ballot[..at]) }
      }

      standing.retain(candidate => candidate != drop.loser)
    }

    exhausted = sample.ballots.size - choices.size
    counted.push(Round {
      votes,
      exhausted,
      causes,
      decision: decided,
      branches_moved: openings.size,
    })

    if decided is :stop(_) { return counted }
  }
}

fn exhausted_by_cause(sample: Sample, standing: [Candidate]) -> [Int; 4]? {
  causes = try sample.causes
  var found = List<Cause>()
  for at, ballot in sample.ballots {
    if not ballot.any(choice => standing.has(choice)) { found.push(causes[at]) }
  }

  var counts = [0; 4]
  for cause in found { counts[Int(cause)] += 1 }
  counts
}

// `choices` has the highest remaining choice of each ballot that has one.
fn decide(standing: [Candidate], choices: [Candidate], tie_order: [Candidate]) -> Decision {
  if choices.is_empty() { return :stop(:no_votes) }

  ranked =
    standing.map(candidate => (choices.count(choice => choice == candidate), candidate)).sorted()
  (most, leader) = ranked[ranked.size - 1]
  if 2 * most > choices.size { return :stop(:winner(leader)) }

  last_place = ranked.filter(entry => entry.0 == ranked[0].0).map(entry => entry.1)
  if last_place.size == 1 { return :drop(Drop { loser: last_place[0], last_place }) }

  in_order = tie_order.filter(candidate => last_place.has(candidate))
  if in_order.size < last_place.size { return :stop(:unbroken_tie(last_place)) }
  :drop(Drop { loser: in_order[0], last_place })
}

// Counts the ballots that would go to `candidate` if only `rival` were also standing.
pub fn preferring(sample: Sample, candidate: Candidate, rival: Candidate) -> Int {
  sample.ballots.count(ballot => {
    ballot.first_where(choice => choice == candidate or choice == rival) == candidate
  })
}
