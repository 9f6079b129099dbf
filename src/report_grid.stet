// The count as one table for a spreadsheet, with a column for each round.
part of report

pub fn Report.csv(self) -> Text {
  claim result == @rows_of_grid().flat_map(row => line_of(row))

  var text = ""
  for at, row in @grid() {
    invariant text == @rows_of_grid()[..at].flat_map(done => line_of(done))

    text.add(csv_line(row))
  }

  text
}

// The table has no place for ties, so this has a line for each. It's empty if there were none.
pub fn Report.ties(self) -> Text {
  claim every round in @rounds { @discloses_tie(result, round) }

  var text = ""
  for at, round in @rounds {
    // A later line can't undo a disclosure, since the text only grows.
    invariant every done in @rounds[..at] { @discloses_tie(text, done) }

    notice = match round.decision {
      :drop(drop) if drop.last_place.size > 1 => @tie_with_loser(drop, round)
      :stop(:unbroken_tie(tied)) => @tie(tied, round)
      else => continue
    }

    text.add("Round {at + 1}: {notice}\n")
  }

  text
}

fn Report.grid(self) -> List<List<Text>> {
  claim result == @rows_of_grid()

  // Nobody's numbers can slip into another round's column.
  claim every row in result { row.size == 1 + @rounds.size }

  var rows: List<List<Text>> = [
    ["Candidate"] + List.filled_by(@rounds.size, at => "Round {at + 1}"),
  ]
  for candidate, name in @election.roster.names {
    invariant rows == [@row_of_headings()] + @rows_of_candidates(candidate)

    if not @withdrawn.has(candidate) {
      rows.push(@grid_row(name, round => number_cell(round.votes[candidate])))
    }
  }

  rows + @closing_rows()
}

fn Report.closing_rows(self) -> List<List<Text>> {
  claim result == @rows_after_candidates()

  exhausted = @grid_row("(exhausted)", round => "{round.exhausted}")
  causes: List<List<Text>> = if @election.rules is none {
    []
  } else {
    Cause.all.map(cause => @cause_row(cause))
  }

  totals = @grid_row("(total)", round => "{round.votes.sum(each => each else 0) + round.exhausted}")
  results = @grid_row("(result)", round => @result_cell(round.decision))
  prove exhausted == ["(exhausted)".bytes] + @rounds.map(round => signed_decimal(round.exhausted))
  prove causes == @rows_of_each_cause()
  prove totals
    == ["(total)".bytes]
      + @rounds.map(round => signed_decimal(decision.total(round.votes) + round.exhausted))
  prove results == ["(result)".bytes] + @rounds.map(round => @result_words(round.decision))
  [exhausted] + causes + [totals, results]
}

fn Report.cause_row(self, cause: Cause) -> List<Text> {
  claim result == ["(exhausted: ".bytes + cause.label + ")"] + @cells_of_cause(Int(cause))

  @grid_row("(exhausted: {cause.label})", round => "{exhausted_by(round, cause)}")
}

fn Report.grid_row(self, label: Text, cell: fn(Round) -> Text) -> List<Text> {
  [label] + @rounds.map(cell)
}

fn number_cell(votes: Int?) -> Text {
  if votes is some(count) { "{count}" } else { "" }
}

fn exhausted_by(round: Round, cause: Cause) -> Int {
  counts = round.causes else panic("each round of a loaded file has its causes")
  counts[Int(cause)]
}

fn Report.result_cell(self, decided: Decision) -> Text {
  match decided {
    :drop(drop) => "{@election.roster.names[drop.loser]} is dropped"
    :stop(:winner(winner)) => "{@election.roster.names[winner]} wins"
    :stop(:no_votes | :unbroken_tie(_)) => "no winner"
  }
}

fn csv_line(cells: [Text]) -> Text {
  claim result == line_of(cells.map(cell => cell.bytes))

  cells.map(cell => csv_cell(cell)).join(",") + "\n"
}

// No name has a line break. The library's writer would also quote one that starts with a byte order
// mark.
fn csv_cell(cell: Str) -> Text {
  claim result == written(cell)

  if cell.has(',') or cell.has('"') { "\"{cell.replace("\"", "\"\"")}\"" } else { cell }
}
