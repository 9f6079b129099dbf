// What a report has to say, for the claims. None of this runs.
part of report

// If the round had a tie for last place, the text names everyone in it, and says how it was broken.
spec fn Report.discloses_tie(self, text: [u8], round: Round) -> Bool {
  match round.decision {
    :drop(drop) => drop.last_place.size == 1 or text.contains(@broken_tie_words(drop, round))
    :stop(:unbroken_tie(tied)) => text.contains(@tie_words(tied, round))
    :stop(_) => true
  }
}

spec fn Report.names_winner(self, text: [u8], round: Round) -> Bool {
  if round.decision is :stop(:winner(winner)) {
    text.contains("Winner: ".bytes + @name(winner) + ", ")
  } else {
    true
  }
}

spec fn Report.broken_tie_words(self, drop: Drop, round: Round) -> [u8] {
  @tie_words(drop.last_place, round)
    + " Of these, the tie order names "
    + @name(drop.loser)
    + " first."
}

spec fn Report.tie_words(self, tied: [Candidate], round: Round) -> [u8] {
  votes = if tied.first() is some(first) and round.votes.get(first) is some(some(n)) {
    n
  } else {
    0
  }

  "Tie for last place, with ".bytes
    + decimal_with_commas(votes)
    + (if votes == 1 { " vote" } else { " votes" })
    + " each: "
    + tied.map(candidate => @name(candidate)).join(@separator())
    + "."
}

spec fn Report.separator(self) -> [u8] {
  if (any name in @election.roster.names { name.bytes.has(',') }) { "; " } else { ", " }
}

spec fn Report.name(self, candidate: Int) -> [u8] { @election.roster.names.get(candidate) else "" }

// A row for each candidate before `end` who's standing, in the order of the list.
spec fn Report.rows_of_votes(self, votes: [Int?], end: Int) -> List<List<[u8]>> {
  range_list(0, end).flat_map(candidate => {
    if votes.get(candidate) is some(some(count)) {
      [[@name(candidate), decimal_with_commas(count)]]
    } else {
      []
    }
  })
}

spec fn rows_of_causes(causes: [Int; 4]?) -> List<List<[u8]>> {
  some([blank, overvote, skipped_ranks, out_of_choices]) = causes else return []
  [
    ["  blank".bytes, decimal_with_commas(blank)],
    ["  overvote".bytes, decimal_with_commas(overvote)],
    ["  skipped ranks".bytes, decimal_with_commas(skipped_ranks)],
    ["  out of choices".bytes, decimal_with_commas(out_of_choices)],
  ]
}

spec fn Report.stood(self, candidate: Int) -> Bool {
  every each in @withdrawn { each != candidate }
}

// A row for each rival before `end` who's listed after the candidate, if neither withdrew.
spec fn Report.rows_of_pairs(self, candidate: Int, end: Int) -> List<List<[u8]>> {
  range_list(candidate + 1, end).flat_map(rival => {
    if @stood(candidate) and @stood(rival) { [@row_of_pair(candidate, rival)] } else { [] }
  })
}

spec fn Report.row_of_pair(self, a: Int, b: Int) -> List<[u8]> {
  ballots = @election.tree.ballots()
  (for_a, for_b) = (lots.preferring(ballots, a, b), lots.preferring(ballots, b, a))
  [
    @name(a),
    decimal_with_commas(for_a),
    @name(b),
    decimal_with_commas(for_b),
    "(neither)",
    decimal_with_commas(@election.tree.cast - for_a - for_b),
  ]
}
