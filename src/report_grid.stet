// The count as one table for a spreadsheet, with a column for each round.
part of report

pub fn Report.csv(self) -> Text { @grid().map(row => csv_line(row)).join("") }

// The table has no place for ties, so this has a line for each. It's empty if there were none.
pub fn Report.ties(self) -> Text {
  claim every round in @rounds { @discloses_tie(result, round) }

  var text = ""
  for at, round in @rounds {
    invariant every done in @rounds[..at] { @discloses_tie(text, done) }

    notice = match round.decision {
      :drop(drop) if drop.last_place.size > 1 => @tie_with_loser(drop, round)
      :stop(:unbroken_tie(tied)) => @tie(tied, round)
      else => continue
    }

    text.add("Round {at + 1}: {notice}\n")
  }

  text
}

fn Report.grid(self) -> List<List<Text>> {
  var rows: List<List<Text>> = [
    ["Candidate"] + List.filled_by(@rounds.size, at => "Round {at + 1}"),
  ]
  for candidate, name in @election.roster.names {
    if not @withdrawn.has(candidate) {
      rows.push(@grid_row(name, round => number_cell(round.votes[candidate])))
    }
  }

  rows.push(@grid_row("(exhausted)", round => "{round.exhausted}"))
  if @election.rules is not none {
    for cause in Cause.all {
      rows.push(@grid_row("(exhausted: {cause.label})", round => "{exhausted_by(round, cause)}"))
    }
  }

  rows.push(
    @grid_row("(total)", round => "{round.votes.sum(each => each else 0) + round.exhausted}")
  )
  rows.push(@grid_row("(result)", round => @result_cell(round.decision)))
  rows
}

fn Report.grid_row(self, label: Text, cell: fn(Round) -> Text) -> List<Text> {
  [label] + @rounds.map(cell)
}

fn number_cell(votes: Int?) -> Text {
  if votes is some(count) { "{count}" } else { "" }
}

fn exhausted_by(round: Round, cause: Cause) -> Int {
  counts = round.causes else panic("each round of a loaded file has its causes")
  counts[Int(cause)]
}

fn Report.result_cell(self, decided: Decision) -> Text {
  match decided {
    :drop(drop) => "{@election.roster.names[drop.loser]} is dropped"
    :stop(:winner(winner)) => "{@election.roster.names[winner]} wins"
    :stop(:no_votes | :unbroken_tie(_)) => "no winner"
  }
}

fn csv_line(cells: [Text]) -> Text { cells.map(cell => csv_cell(cell)).join(",") + "\n" }

// No name has a line break. The library's writer would also quote one that starts with a byte order
// mark.
fn csv_cell(cell: Str) -> Text {
  if cell.has(',') or cell.has('"') { "\"{cell.replace("\"", "\"\"")}\"" } else { cell }
}
