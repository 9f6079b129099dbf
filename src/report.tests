import csv
import random
import ./by_hand
import ./election { Poll }
import ./roster { Roster }
import ./rules { Rules }
import ./samples { OneOfFive, Sample }

fn names_of(candidates: [Candidate]) -> Text { candidates.map(each => "c{each}").join(", ") }

// The whole report, from a count by hand and README.md's example. It has single spaces between the
// words of a line, and no empty lines.
fn lines_by_hand(sample: Sample, withdrawn: [Candidate], tie_order: [Candidate]) -> List<Text> {
  cast = sample.ballots.size
  var lines: List<Text> = ["Ballots cast: {cast.with_commas()}"]
  if sample.causes is not none { lines.push("Loaded with: --overvote stop --max-skips 1000") }
  if withdrawn.size > 0 { lines.push("Withdrawn: {names_of(withdrawn)}") }
  if tie_order.size > 0 { lines.push("Tie order: {names_of(tie_order)}") }

  for at, round in by_hand.count(sample, withdrawn, tie_order) {
    lines.push("Round {at + 1}")
    var standing = List<Candidate>()
    for candidate, each in round.votes {
      lines.push("c{candidate} {(each else continue).with_commas()}")
      standing.push(candidate)
    }

    lines.push("(exhausted) {round.exhausted.with_commas()}")
    if round.causes is some(counts) {
      for cause, label in ["blank", "overvote", "skipped ranks", "out of choices"] {
        lines.push("{label} {counts[cause].with_commas()}")
      }
    }

    lines.push("(total) {cast.with_commas()}")
    lines.append(decision_by_hand(sample, round, standing))
  }

  stood =
    List<Candidate>.filled_by(sample.candidate_count, c => c).filter(c => not withdrawn.has(c))
  if stood.size > 1 { lines.push("Head to head") }
  for at, a in stood {
    for b in stood[at + 1..] {
      (for_a, for_b) = (by_hand.preferring(sample, a, b), by_hand.preferring(sample, b, a))
      neither = sample.ballots.count(ballot => not (ballot.has(a) or ballot.has(b)))
      lines.push(
        "c{a} {for_a.with_commas()} c{b} {for_b.with_commas()} (neither) {neither.with_commas()}"
      )
    }
  }

  lines
}

fn decision_by_hand(sample: Sample, round: Round, standing: [Candidate]) -> List<Text> {
  match round.decision {
    :stop(:no_votes) => ["No winner: no ballot ranks a candidate who is standing."]
    :stop(:winner(winner)) => {
      votes = pile_of(winner, sample, standing).size.with_commas()
      live = sample.ballots.count(ballot => ballot.any(choice => standing.has(choice)))
      ["Winner: c{winner}, with {votes} of the {live.with_noun("ballot")} not exhausted."]
    }
    :stop(:unbroken_tie(tied)) => [
      tie_by_hand(tied, sample, standing),
      "No winner yet: the count needs a tie order that names each of them.",
    ]
    :drop(drop) => {
      var lines = List<Text>()
      if drop.last_place.size > 1 {
        tie = tie_by_hand(drop.last_place, sample, standing)
        lines.push("{tie} Of these, the tie order names c{drop.loser} first.")
      }

      lines + transfer_by_hand(drop.loser, round.branches_moved, sample, standing)
    }
  }
}

fn pile_of(candidate: Candidate, sample: Sample, standing: [Candidate]) -> List<List<Candidate>> {
  sample.ballots.filter(ballot => ballot.first_where(choice => standing.has(choice)) == candidate)
}

fn tie_by_hand(tied: [Candidate], sample: Sample, standing: [Candidate]) -> Text {
  votes = pile_of(tied[0], sample, standing).size.with_noun("vote")
  "Tie for last place, with {votes} each: {names_of(tied)}."
}

// This follows each ballot of the pile, where the report subtracts one round from the next.
fn transfer_by_hand(
  loser: Candidate,
  branch_count: Size,
  sample: Sample,
  standing: [Candidate],
) -> List<Text> {
  pile = Sample { ..sample, ballots: pile_of(loser, sample, standing) }
  if pile.ballots.is_empty() { return ["c{loser} is dropped, with no ballots to transfer."] }

  (moved, branches) =
    (pile.ballots.size.with_noun("ballot"), branch_count.with_noun("branch", "branches"))
  var lines: List<Text> = ["c{loser} is dropped. Transfer of {moved}, in {branches}:"]
  left = standing.filter(candidate => candidate != loser)
  for candidate in left {
    lines.push("to c{candidate} {pile_of(candidate, pile, left).size.with_commas()}")
  }

  exhausted = pile.ballots.count(ballot => not ballot.any(choice => left.has(choice)))
  lines.push("(exhausted) {exhausted.with_commas()}")
  lines
}

// The table's cells, from a count by hand and README.md's example. It's filled a column at a time.
fn grid_by_hand(
  sample: Sample,
  withdrawn: [Candidate],
  tie_order: [Candidate],
) -> List<List<Text>> {
  var columns = List<List<(Text, Text)>>()
  for at, round in by_hand.count(sample, withdrawn, tie_order) {
    var column: List<(Text, Text)> = [("Candidate", "Round {at + 1}")]
    for candidate, votes in round.votes {
      if withdrawn.has(candidate) { continue }
      column.push(("c{candidate}", votes.map(count => "{count}") else ""))
    }

    column.push(("(exhausted)", "{round.exhausted}"))
    if round.causes is some(counts) {
      for cause, label in ["blank", "overvote", "skipped ranks", "out of choices"] {
        column.push(("(exhausted: {label})", "{counts[cause]}"))
      }
    }

    column.push(("(total)", "{sample.ballots.size}"))
    column.push(
      (
        "(result)",
        match round.decision {
          :drop(drop) => "c{drop.loser} is dropped"
          :stop(:winner(winner)) => "c{winner} wins"
          else => "no winner"
        },
      )
    )
    columns.push(column)
  }

  List.filled_by(columns[0].size, row => [columns[0][row].0] + columns.map(each => each[row].1))
}

// A report's lines about ties, each after the heading of its round.
fn ties_among(lines: [Text]) -> Text {
  var ties = "", heading = ""
  for line in lines {
    if line.starts_with("Round ") { heading = line }
    if line.starts_with("Tie for last place") { ties.add("{heading}: {line}\n") }
  }

  ties
}

fn expect_report_by_hand(sample: Sample, withdrawn: [Candidate], tie_order: [Candidate]) {
  roster = Roster.parse(names_of(List<Candidate>.filled_by(sample.candidate_count, c => c)))
  rules = sample.causes.map(_ => Rules { overvote: :stop, max_skips: 1000 })
  file = Poll { roster, box: sample.box(), rules }.pack().file
  unpacked = Election.unpack(file, with_totals: true)
  report = Report(unpacked, withdrawn, tie_order)
  lines = report.text().lines().map(line => line.words().list().join(" "))
  expect lines.filter(line => not line.is_empty()) == lines_by_hand(sample, withdrawn, tie_order)
  expect csv.rows(report.csv(), ',') == grid_by_hand(sample, withdrawn, tie_order)
  expect report.ties() == ties_among(lines)
}

test "every line of the report matches a count by hand" (
  marks: List<List<OneOfFive>>,
  withdrawn: List<OneOfFive>,
  tie_order: List<OneOfFive>,
) {
  expect_report_by_hand(
    samples.of_five(marks),
    samples.without_repeats(withdrawn),
    samples.without_repeats(tie_order),
  )
}

test "the report of a long count matches one by hand, with any number of withdrawals" {
  (candidate_count, ballot_count) = each((4, 30), (6, 45), (14, 100), (35, 250), (5, 4000))
  seed = each(0..5)
  var rng = random.new(seed), order: List<Candidate> = List.filled_by(candidate_count, c => c)
  rng.shuffle(edit order)
  expect_report_by_hand(
    samples.forking(candidate_count, ballot_count, seed),
    rng.sample(order, seed),
    order,
  )
}

test "the report of loaded ballots matches a count by hand, whoever has withdrawn" (
  marks: List<List<OneOfFive>>,
  withdrawn: List<OneOfFive>,
  tie_order: List<OneOfFive>,
  seed: Int,
) {
  expect_report_by_hand(
    samples.of_five(marks).loaded(seed),
    samples.without_repeats(withdrawn),
    samples.without_repeats(tie_order),
  )
}

// The first candidate is dropped, and the second wins.
fn csv_with_names(loser: Str, winner: Str) -> Text {
  ballots: List<List<Candidate>> = [[0, 1], [1], [1], [2], [2]]
  sample = Sample { candidate_count: 3, ballots, causes: List.filled(5, Cause.out_of_choices) }
  roster = Roster.parse("{loser}\n{winner}\nCy", '\n')
  rules = Rules { overvote: :stop, max_skips: none }
  file = Poll { roster, box: sample.box(), rules }.pack().file
  unpacked = Election.unpack(file)
  Report(unpacked, withdrawn: [], tie_order: []).csv()
}

test "a CSV reader gets every short name back, in rows of one length" {
  var names: List<Text> = [""]
  for _ in 0..4 {
    names = names.flat_map(name => [",", "\"", " ", "é", "\\"].map(next => name + next))
    for name in names.filter(name => name == name.trim()) {
      rows = csv.rows(csv_with_names(name, "{name}2"), ',')
      expect rows.size == 11 and rows.all(row => row.size == 3)
      expect rows[1..3] == [[name, "1", ""], ["{name}2", "2", "3"]]
      expect rows[10] == ["(result)", "{name} is dropped", "{name}2 wins"]
    }
  }
}

test "a name with no comma or quote is neither quoted nor changed" {
  name = each("\u{feff}Ada", "=1+1", "-Ada", "@ada", "007", "O'Neil; Jo", "\\.", "(total)")
  lines = csv_with_names(name, "Ben").lines()
  expect lines[1] == "{name},1," and lines[10] == "(result),{name} is dropped,Ben wins"
}
