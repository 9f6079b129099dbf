// What a report has to say, for the claims. None of this runs.
part of report

// If the round had a tie for last place, the text names everyone in it, and says how it was broken.
spec fn Report.discloses_tie(self, text: [u8], round: Round) -> Bool {
  match round.decision {
    :drop(drop) => drop.last_place.size == 1 or text.contains(@broken_tie_words(drop, round))
    :stop(:unbroken_tie(tied)) => text.contains(@tie_words(tied, round))
    :stop(_) => true
  }
}

spec fn Report.broken_tie_words(self, drop: Drop, round: Round) -> [u8] {
  @tie_words(drop.last_place, round)
    + " Of these, the tie order names "
    + @name(drop.loser)
    + " first."
}

spec fn Report.tie_words(self, tied: [Candidate], round: Round) -> [u8] {
  votes = if tied.first() is some(first) and round.votes.get(first) is some(some(n)) {
    n
  } else {
    0
  }

  "Tie for last place, with ".bytes
    + decimal_with_commas(votes)
    + (if votes == 1 { " vote" } else { " votes" })
    + " each: "
    + tied.map(candidate => @name(candidate)).join(", ")
    + "."
}

spec fn Report.name(self, candidate: Int) -> [u8] { @election.roster.names.get(candidate) else "" }

proof fn contains_middle(before: [u8], part: [u8], after: [u8]) {
  claim (before + part + after).contains(part)

  prove appears_at(before + part + after, part, before.size)
}

proof fn contains_more(before: [u8], text: [u8], after: [u8], part: [u8]) {
  claim if text.contains(part) { (before + text + after).contains(part) }

  prove every at in 0..text.size + 1 {
    if appears_at(text, part, at) { appears_at(before + text + after, part, before.size + at) }
  }
}

proof fn Report.disclosure_stays(self, before: [u8], text: [u8], after: [u8], round: Round) {
  claim if @discloses_tie(text, round) { @discloses_tie(before + text + after, round) }

  if round.decision is :drop(drop) {
    contains_more(before, text, after, @broken_tie_words(drop, round))
  }

  if round.decision is :stop(:unbroken_tie(tied)) {
    contains_more(before, text, after, @tie_words(tied, round))
  }
}
