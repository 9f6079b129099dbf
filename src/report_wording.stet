// What a report has to say, for the claims. None of this runs.
part of report

// If the round had a tie for last place, the text names everyone in it, and says how it was broken.
spec fn Report.discloses_tie(self, text: [u8], round: Round) -> Bool {
  match round.decision {
    :drop(drop) => drop.last_place.size == 1 or text.contains(@broken_tie_words(drop, round))
    :stop(:unbroken_tie(tied)) => text.contains(@tie_words(tied, round))
    :stop(_) => true
  }
}

spec fn Report.names_winner(self, text: [u8], round: Round) -> Bool {
  if round.decision is :stop(:winner(winner)) {
    text.contains("Winner: ".bytes + @name(winner) + ", ")
  } else {
    true
  }
}

spec fn Report.broken_tie_words(self, drop: Drop, round: Round) -> [u8] {
  @tie_words(drop.last_place, round)
    + " Of these, the tie order names "
    + @name(drop.loser)
    + " first."
}

spec fn Report.tie_words(self, tied: [Candidate], round: Round) -> [u8] {
  votes = if tied.first() is some(first) and round.votes.get(first) is some(some(n)) {
    n
  } else {
    0
  }

  "Tie for last place, with ".bytes
    + decimal_with_commas(votes)
    + (if votes == 1 { " vote" } else { " votes" })
    + " each: "
    + tied.map(candidate => @name(candidate)).join(@separator())
    + "."
}

spec fn Report.separator(self) -> [u8] {
  if (any name in @election.roster.names { name.bytes.has(',') }) { "; " } else { ", " }
}

spec fn Report.name(self, candidate: Int) -> [u8] { @election.roster.names.get(candidate) else "" }

// A row for each candidate before `end` who's standing, in the order of the list.
spec fn Report.rows_of_votes(self, votes: [Int?], end: Int) -> List<List<[u8]>> {
  range_list(0, end).flat_map(candidate => {
    if votes.get(candidate) is some(some(count)) {
      [[@name(candidate), decimal_with_commas(count)]]
    } else {
      []
    }
  })
}

spec fn rows_of_causes(causes: [Int; 4]?) -> List<List<[u8]>> {
  some([blank, overvote, skipped_ranks, out_of_choices]) = causes else return []
  [
    ["  blank".bytes, decimal_with_commas(blank)],
    ["  overvote".bytes, decimal_with_commas(overvote)],
    ["  skipped ranks".bytes, decimal_with_commas(skipped_ranks)],
    ["  out of choices".bytes, decimal_with_commas(out_of_choices)],
  ]
}

spec fn Report.stood(self, candidate: Int) -> Bool {
  every each in @withdrawn { each != candidate }
}

// A row for each rival before `end` who's listed after the candidate, if neither withdrew.
spec fn Report.rows_of_pairs(self, candidate: Int, end: Int) -> List<List<[u8]>> {
  range_list(candidate + 1, end).flat_map(rival => {
    if @stood(candidate) and @stood(rival) { [@row_of_pair(candidate, rival)] } else { [] }
  })
}

spec fn Report.row_of_pair(self, a: Int, b: Int) -> List<[u8]> {
  ballots = @election.tree.ballots()
  (for_a, for_b) = (lots.preferring(ballots, a, b), lots.preferring(ballots, b, a))
  [
    @name(a),
    decimal_with_commas(for_a),
    @name(b),
    decimal_with_commas(for_b),
    "(neither)",
    decimal_with_commas(@election.tree.cast - for_a - for_b),
  ]
}

// The cells of the table from `--csv`. The first of each row is its label.
spec fn Report.rows_of_grid(self) -> List<List<[u8]>> {
  [@row_of_headings()] + @rows_of_candidates(@election.roster.size()) + @rows_after_candidates()
}

spec fn Report.rows_after_candidates(self) -> List<List<[u8]>> {
  [["(exhausted)".bytes] + @rounds.map(round => signed_decimal(round.exhausted))]
    + @rows_of_each_cause()
    + [
      ["(total)".bytes]
        + @rounds.map(round => signed_decimal(decision.total(round.votes) + round.exhausted)),
      ["(result)".bytes] + @rounds.map(round => @result_words(round.decision)),
    ]
}

spec fn Report.row_of_headings(self) -> List<[u8]> {
  ["Candidate".bytes]
    + range_list(0, @rounds.size).map(at => "Round ".bytes + signed_decimal(at + 1))
}

// A row for each candidate before `end` who hasn't withdrawn, in the order of the list.
spec fn Report.rows_of_candidates(self, end: Int) -> List<List<[u8]>> {
  range_list(0, end).flat_map(candidate => {
    if @stood(candidate) { [@row_of_candidate(candidate)] } else { [] }
  })
}

spec fn Report.row_of_candidate(self, candidate: Int) -> List<[u8]> {
  [@name(candidate)] + @rounds.map(round => {
    if round.votes.get(candidate) is some(some(count)) { signed_decimal(count) } else { [] }
  })
}

spec fn Report.rows_of_each_cause(self) -> List<List<[u8]>> {
  if @election.rules is none { return [] }
  [
    ["(exhausted: blank)".bytes] + @cells_of_cause(0),
    ["(exhausted: overvote)".bytes] + @cells_of_cause(1),
    ["(exhausted: skipped ranks)".bytes] + @cells_of_cause(2),
    ["(exhausted: out of choices)".bytes] + @cells_of_cause(3),
  ]
}

spec fn Report.cells_of_cause(self, at: Int) -> List<[u8]> {
  @rounds.map(round => {
    if round.causes is some(counts) and counts.get(at) is some(count) {
      signed_decimal(count)
    } else {
      []
    }
  })
}

spec fn Report.result_words(self, decided: Decision) -> [u8] {
  if decided is :drop(drop) { return @name(drop.loser) + " is dropped" }
  if decided is :stop(:winner(winner)) { @name(winner) + " wins" } else { "no winner" }
}

spec fn line_of(cells: [[u8]]) -> [u8] { cells.map(cell => written(cell)).join(",") + "\n" }

spec fn written(cell: [u8]) -> [u8] {
  if (every byte in cell { byte != ',' and byte != '"' }) { return cell }
  "\"".bytes + cell.replace("\"", "\"\"") + "\""
}
