import random
import ./by_hand
import ./election { Poll }
import ./roster { Roster }
import ./rules { Rules }
import ./samples { OneOfFive, Sample }

fn names_of(candidates: [Candidate]) -> Text { candidates.map(each => "c{each}").join(", ") }

// The whole report, from a count by hand and README.md's example. It has single spaces between the
// words of a line, and no empty lines.
fn lines_by_hand(sample: Sample, withdrawn: [Candidate], tie_order: [Candidate]) -> List<Text> {
  cast = sample.ballots.size
  var lines: List<Text> = ["Ballots cast: {cast.with_commas()}"]
  if sample.causes is not none { lines.push("Loaded with: --overvote stop --max-skips 1000") }
  if withdrawn.size > 0 { lines.push("Withdrawn: {names_of(withdrawn)}") }
  if tie_order.size > 0 { lines.push("Tie order: {names_of(tie_order)}") }

  for at, round in by_hand.count(sample, withdrawn, tie_order) {
    lines.push("Round {at + 1}")
    var standing = List<Candidate>()
    for candidate, each in round.votes {
      lines.push("c{candidate} {(each else continue).with_commas()}")
      standing.push(candidate)
    }

    lines.push("(exhausted) {round.exhausted.with_commas()}")
    if round.causes is some(counts) {
      for cause, label in ["blank", "overvote", "skipped ranks", "out of choices"] {
        lines.push("{label} {counts[cause].with_commas()}")
      }
    }

    lines.push("(total) {cast.with_commas()}")
    lines.append(decision_by_hand(sample, round, standing))
  }

  stood =
    List<Candidate>.filled_by(sample.candidate_count, c => c).filter(c => not withdrawn.has(c))
  if stood.size > 1 { lines.push("Head to head") }
  for at, a in stood {
    for b in stood[at + 1..] {
      (for_a, for_b) = (by_hand.preferring(sample, a, b), by_hand.preferring(sample, b, a))
      neither = sample.ballots.count(ballot => not (ballot.has(a) or ballot.has(b)))
      lines.push(
        "c{a} {for_a.with_commas()} c{b} {for_b.with_commas()} (neither) {neither.with_commas()}"
      )
    }
  }

  lines
}

fn decision_by_hand(sample: Sample, round: Round, standing: [Candidate]) -> List<Text> {
  match round.decision {
    :stop(:no_votes) => ["No winner: no ballot ranks a candidate who is standing."]
    :stop(:winner(winner)) => {
      votes = pile_of(winner, sample, standing).size.with_commas()
      live = sample.ballots.count(ballot => ballot.any(choice => standing.has(choice)))
      ["Winner: c{winner}, with {votes} of the {live.with_noun("ballot")} not exhausted."]
    }
    :stop(:unbroken_tie(tied)) => [
      tie_by_hand(tied, sample, standing),
      "No winner yet: the count needs a tie order that names each of them.",
    ]
    :drop(drop) => {
      var lines = List<Text>()
      if drop.last_place.size > 1 {
        tie = tie_by_hand(drop.last_place, sample, standing)
        lines.push("{tie} Of these, the tie order names c{drop.loser} first.")
      }

      lines + transfer_by_hand(drop.loser, round.branches_moved, sample, standing)
    }
  }
}

fn pile_of(candidate: Candidate, sample: Sample, standing: [Candidate]) -> List<List<Candidate>> {
  sample.ballots.filter(ballot => ballot.first_where(choice => standing.has(choice)) == candidate)
}

fn tie_by_hand(tied: [Candidate], sample: Sample, standing: [Candidate]) -> Text {
  votes = pile_of(tied[0], sample, standing).size.with_noun("vote")
  "Tie for last place, with {votes} each: {names_of(tied)}."
}

// This follows each ballot of the pile, where the report subtracts one round from the next.
fn transfer_by_hand(
  loser: Candidate,
  branch_count: Size,
  sample: Sample,
  standing: [Candidate],
) -> List<Text> {
  pile = Sample { ..sample, ballots: pile_of(loser, sample, standing) }
  if pile.ballots.is_empty() { return ["c{loser} is dropped, with no ballots to transfer."] }

  (moved, branches) =
    (pile.ballots.size.with_noun("ballot"), branch_count.with_noun("branch", "branches"))
  var lines: List<Text> = ["c{loser} is dropped. Transfer of {moved}, in {branches}:"]
  left = standing.filter(candidate => candidate != loser)
  for candidate in left {
    lines.push("to c{candidate} {pile_of(candidate, pile, left).size.with_commas()}")
  }

  exhausted = pile.ballots.count(ballot => not ballot.any(choice => left.has(choice)))
  lines.push("(exhausted) {exhausted.with_commas()}")
  lines
}

fn expect_report_by_hand(sample: Sample, withdrawn: [Candidate], tie_order: [Candidate]) {
  roster = Roster.parse(names_of(List<Candidate>.filled_by(sample.candidate_count, c => c)))
  rules = sample.causes.map(_ => Rules { overvote: :stop, max_skips: 1000 })
  file = Poll { roster, box: sample.box(), rules }.pack().file
  unpacked = Election.unpack(file, with_totals: true)
  lines =
    Report(unpacked, withdrawn, tie_order).text().lines().map(line => line.words().list().join(" "))
  expect lines.filter(line => not line.is_empty()) == lines_by_hand(sample, withdrawn, tie_order)
}

test "every line of the report matches a count by hand" (
  marks: List<List<OneOfFive>>,
  withdrawn: List<OneOfFive>,
  tie_order: List<OneOfFive>,
) {
  expect_report_by_hand(
    samples.of_five(marks),
    samples.without_repeats(withdrawn),
    samples.without_repeats(tie_order),
  )
}

test "so does that of a long count, with any number of withdrawals" {
  (candidate_count, ballot_count) = each((4, 30), (6, 45), (14, 100), (35, 250), (5, 4000))
  seed = each(0..5)
  var rng = random.new(seed), order: List<Candidate> = List.filled_by(candidate_count, c => c)
  rng.shuffle(edit order)
  expect_report_by_hand(
    samples.forking(candidate_count, ballot_count, seed),
    rng.sample(order, seed),
    order,
  )
}

test "so does that of loaded ballots, whoever has withdrawn" (
  marks: List<List<OneOfFive>>,
  withdrawn: List<OneOfFive>,
  tie_order: List<OneOfFive>,
  seed: Int,
) {
  expect_report_by_hand(
    samples.of_five(marks).loaded(seed),
    samples.without_repeats(withdrawn),
    samples.without_repeats(tie_order),
  )
}
