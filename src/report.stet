// Words a count for the people who check it.
part report_grid, report_wording

import unicode
import ./ballots { Candidate }
import ./decision { Decision, Drop, Outcome }
import ./election { Election }
import ./lots
import ./rounds { Round }
import ./rules { Cause }

pub type Report {
  election: read Election,
  withdrawn: List<Candidate>,
  tie_order: List<Candidate>,
  pub readonly rounds: List<Round>,
}
  // Its rounds are a count of the election's ballots, with the options that its heading gives.
  claim every round in @rounds {
    rounds.is_count_of(@election.tree.ballots(), round.votes, round.exhausted)
  }
  claim every round in @rounds {
    rounds.has_causes_of(@election.tree.ballots(), round, @election.rules is not none)
  }
  claim every round in @rounds {
    decision.follows_rules(round.decision, round.votes, @tie_order)
  }
  claim @rounds.size > 0
    and rounds.opens_without(@rounds[0].votes, @withdrawn, @election.roster.size())

pub fn Report.new(
  election: Election,
  take withdrawn: List<Candidate>,
  take tie_order: List<Candidate>,
) -> Report {
  from election

  (candidate_count, is_loaded) = (election.roster.size(), election.rules is not none)
  counted = rounds.count(election.tree, candidate_count, withdrawn, tie_order, is_loaded)
  Report { election, withdrawn, tie_order, rounds: counted }
}

// The election has to have its head-to-head totals.
pub fn Report.text(self) -> Text {
  // Every tie for last place is disclosed.
  claim every round in @rounds { @discloses_tie(result, round) }
  claim every round in @rounds { @names_winner(result, round) }

  var text = @heading()
  for at, round in @rounds {
    invariant every done in @rounds[..at] { @discloses_tie(text, done) }
    invariant every done in @rounds[..at] { @names_winner(text, done) }

    text.add("\n{@section(at)}")
  }

  pairs = @head_to_head_rows()
  if pairs.is_empty() { return text }
  text + "\nHead to head\n{indented_table("  ", pairs)}"
}

fn Report.heading(self) -> Text {
  var text = "Ballots cast: {@election.tree.cast.with_commas()}\n"
  if @election.rules is some(rules) { text.add("Loaded with: {rules.options()}\n") }
  if not @withdrawn.is_empty() { text.add("Withdrawn: {@election.roster.list(@withdrawn)}\n") }
  if not @tie_order.is_empty() { text.add("Tie order: {@election.roster.list(@tie_order)}\n") }
  text
}

fn Report.section(self, at: Size) -> Text {
  require at < @rounds.size
  claim @discloses_tie(result, @rounds[at]), @names_winner(result, @rounds[at])

  round = @rounds[at]
  votes = "Round {at + 1}\n{indented_table("  ", @votes_rows(round))}"
  (notice, rest) = match round.decision {
    :drop(drop) => (@broken_tie(drop, round), @transfer(drop, round, @rounds[at + 1]))
    :stop(outcome) => ("\n{@conclusion(outcome, round)}", "")
  }

  votes + notice + rest
}

fn Report.votes_rows(self, round: Round) -> List<List<Text>> {
  claim result
    == @rows_of_votes(round.votes, round.votes.size)
      + [["(exhausted)".bytes, decimal_with_commas(round.exhausted)]]
      + rows_of_causes(round.causes)
      + [["(total)".bytes, decimal_with_commas(decision.total(round.votes) + round.exhausted)]]

  var rows = List<List<Text>>(), total = round.exhausted
  for candidate, each in round.votes {
    invariant total == round.exhausted + decision.total(round.votes[..candidate])
    invariant rows == @rows_of_votes(round.votes, candidate)

    votes = each else continue
    rows.push([@election.roster.names[candidate], votes.with_commas()])
    total += votes
  }

  rows.push(["(exhausted)", round.exhausted.with_commas()])
  if round.causes is some(counts) {
    for cause in Cause.all {
      rows.push(["  {cause.label}", counts[Int(cause)].with_commas()])
    }
  }

  rows.push(["(total)", total.with_commas()])
  rows
}

// This is empty if there was no tie.
fn Report.broken_tie(self, drop: Drop, round: Round) -> Text {
  proved require round.decision == :drop(drop),
    decision.follows_rules(round.decision, round.votes, @tie_order)
  claim @discloses_tie(result, round)
  claim result.is_empty() == (drop.last_place.size == 1)

  if drop.last_place.size == 1 { return "" }
  "  {@tie_with_loser(drop, round)}\n"
}

fn Report.tie_with_loser(self, drop: Drop, round: Round) -> Text {
  claim result == @broken_tie_words(drop, round)

  loser = @election.roster.names[drop.loser]
  "{@tie(drop.last_place, round)} Of these, the tie order names {loser} first."
}

// What each candidate received is the difference between this round and the next.
fn Report.transfer(self, drop: Drop, round: Round, next: Round) -> Text {
  (name, moved) = (@election.roster.names[drop.loser], votes_of(round, drop.loser))
  if moved == 0 { return "  {name} is dropped, with no ballots to transfer.\n" }

  var rows = List<List<Text>>()
  for candidate, each in next.votes {
    gain = (each else continue) - votes_of(round, candidate)
    rows.push(["to {@election.roster.names[candidate]}", gain.with_commas()])
  }

  rows.push(["(exhausted)", (next.exhausted - round.exhausted).with_commas()])
  branches = round.branches_moved.with_noun("branch", "branches")
  "  {name} is dropped. Transfer of {moved.with_noun("ballot")}, in {branches}:\n"
    + indented_table("    ", rows)
}

fn Report.tie(self, tied: [Candidate], round: Round) -> Text {
  claim result == @tie_words(tied, round)

  votes = votes_of(round, tied[0]).with_noun("vote")
  "Tie for last place, with {votes} each: {@election.roster.list(tied)}."
}

fn Report.conclusion(self, outcome: Outcome, round: Round) -> Text {
  claim if outcome is :unbroken_tie(tied) { result.bytes.contains(@tie_words(tied, round)) }

  claim if outcome is :winner(winner) {
    result.bytes.starts_with("Winner: ".bytes + @name(winner) + ", ")
  }

  claim outcome is :winner(_) or not result.starts_with("Winner")

  match outcome {
    :winner(winner) => {
      live = (@election.tree.cast - round.exhausted).with_noun("ballot")
      votes = votes_of(round, winner).with_commas()
      "Winner: {@election.roster.names[winner]}, with {votes} of the {live} not exhausted.\n"
    }
    :no_votes => "No winner: no ballot ranks a candidate who is standing.\n"
    :unbroken_tie(tied) => {
      (notice, request) = (
        @tie(tied, round),
        "\nNo winner yet: the count needs a tie order that names each of them.\n",
      )
      notice + request
    }
  }
}

// There's a row for each two candidates who stood.
fn Report.head_to_head_rows(self) -> List<List<Text>> {
  spec size = @election.roster.size()
  claim result == range_list(0, size).flat_map(a => @rows_of_pairs(a, size))

  totals = @election.head_to_head else panic("the election has its totals")
  var rows = List<List<Text>>()
  stood = @rounds[0].votes.map(votes => votes is not none)
  for a, a_name in @election.roster.names {
    invariant rows == range_list(0, a).flat_map(done => @rows_of_pairs(done, size))

    for b in a + 1..@election.roster.size() {
      invariant rows
        == range_list(0, a).flat_map(done => @rows_of_pairs(done, size)) + @rows_of_pairs(a, b)

      if not (stood[a] and stood[b]) { continue }
      (for_a, for_b) = (totals.preferring(a, b), totals.preferring(b, a))
      neither = @election.tree.cast - for_a - for_b
      rows.push([
        a_name,
        for_a.with_commas(),
        @election.roster.names[b],
        for_b.with_commas(),
        "(neither)",
        neither.with_commas(),
      ])
    }
  }

  rows
}

fn votes_of(round: Round, candidate: Candidate) -> Int {
  round.votes[candidate] else panic("the candidate is standing in this round")
}

// The columns are names and numbers in turn.
fn indented_table(indent: Str, rows: [List<Text>]) -> Text {
  table_text = unicode.format_table(rows, [:left, :right, :left, :right, :left, :right])
  table_text.lines().map(line => "{indent}{line}\n").join("")
}
