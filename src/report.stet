// Words a count for the people who check it.
import unicode
import ./ballots { Candidate }
import ./decision { Drop, Outcome }
import ./head_to_head { HeadToHead }
import ./roster { Roster }
import ./rounds { Round }

pub data Report {
  roster: Roster,
  cast: Int,
  withdrawn: List<Candidate>,
  tie_order: List<Candidate>,
  rounds: List<Round>,
  head_to_head: HeadToHead,
}

pub fn Report.text(self) -> Text {
  var sections: List<Text> = [@heading()]
  for at, round in @rounds {
    votes = "Round {at + 1}\n{@votes_table(round)}"
    match round.decision {
      :drop(drop) => sections.push(votes + @transfer(drop, round, @rounds[at + 1]))
      :stop(outcome) => sections.extend([votes, @conclusion(outcome, round)])
    }
  }

  if @head_to_head_table() is some(pairs) { sections.push("Head to head\n{pairs}") }
  sections.join("\n")
}

fn Report.heading(self) -> Text {
  var text = "Ballots cast: {@cast.with_commas()}\n"
  if not @withdrawn.is_empty() { text.add("Withdrawn: {@roster.list(@withdrawn)}\n") }
  if not @tie_order.is_empty() { text.add("Tie order: {@roster.list(@tie_order)}\n") }
  text
}

fn Report.votes_table(self, round: Round) -> Text {
  var rows = List<List<Text>>(), total = round.exhausted
  for candidate, each in round.votes {
    votes = each else continue
    rows.push([@roster.names[candidate], votes.with_commas()])
    total += votes
  }

  rows.push(["(exhausted)", round.exhausted.with_commas()])
  rows.push(["(total)", total.with_commas()])
  indented_table("  ", rows)
}

// What each candidate received is the difference between this round and the next.
fn Report.transfer(self, drop: Drop, round: Round, next: Round) -> Text {
  (name, moved) = (@roster.names[drop.loser], votes_of(round, drop.loser))
  var text = ""
  if drop.last_place.size > 1 {
    text.add("  {@tie(drop.last_place, round)} Of these, the tie order names {name} first.\n")
  }

  if moved == 0 {
    return text + "  {name} is dropped, with no ballots to transfer.\n"
  }

  var rows = List<List<Text>>()
  for candidate, each in next.votes {
    gain = (each else continue) - votes_of(round, candidate)
    rows.push(["to {@roster.names[candidate]}", gain.with_commas()])
  }

  rows.push(["(exhausted)", (next.exhausted - round.exhausted).with_commas()])
  branches = round.branches_moved.with_noun("branch", "branches")
  text.add("  {name} is dropped. Transfer of {moved.with_noun("ballot")}, in {branches}:\n")
  text + indented_table("    ", rows)
}

fn Report.tie(self, tied: [Candidate], round: Round) -> Text {
  votes = votes_of(round, tied[0]).with_noun("vote")
  "Tie for last place, with {votes} each: {@roster.list(tied)}."
}

fn Report.conclusion(self, outcome: Outcome, round: Round) -> Text {
  match outcome {
    :winner(winner) => {
      live = (@cast - round.exhausted).with_noun("ballot")
      votes = votes_of(round, winner).with_commas()
      "Winner: {@roster.names[winner]}, with {votes} of the {live} not exhausted.\n"
    }
    :no_votes => "No winner: no ballot ranks a candidate who is standing.\n"
    :unbroken_tie(tied) => {
      "{@tie(tied, round)}\nNo winner yet: the count needs a tie order that names each of them.\n"
    }
  }
}

// Returns none if fewer than two candidates stood.
fn Report.head_to_head_table(self) -> Text? {
  var rows = List<List<Text>>()
  stood = @rounds[0].votes.map(votes => votes is not none)
  for a, a_name in @roster.names {
    for b in a + 1..@roster.size() {
      if not (stood[a] and stood[b]) { continue }
      (for_a, for_b) = (@head_to_head.preferring(a, b), @head_to_head.preferring(b, a))
      neither = @cast - for_a - for_b
      rows.push([
        a_name,
        for_a.with_commas(),
        @roster.names[b],
        for_b.with_commas(),
        "(neither)",
        neither.with_commas(),
      ])
    }
  }

  if rows.is_empty() { none } else { indented_table("  ", rows) }
}

fn votes_of(round: Round, candidate: Candidate) -> Int {
  round.votes[candidate] else panic("the candidate is standing in this round")
}

// The columns are names and numbers in turn.
fn indented_table(indent: Str, rows: [List<Text>]) -> Text {
  table_text = unicode.format_table(rows, [:left, :right, :left, :right, :left, :right])
  table_text.lines().map(line => "{indent}{line}\n").join("")
}
