# Notes

## Open questions
- **Should other kinds of quotes be refused around a comma too?** Only `"` is looked at. So `“Smith, Jo”` from a word processor, or `'Smith, Jo'`, still becomes two candidates, and the report shows both.

## Rules that must always hold
1. No ballot is lost or counted twice: in every round, the candidates' votes plus the exhausted ballots equal the ballots cast.
2. A ballot always counts for its highest remaining choice.
3. Only a candidate in last place is dropped. A tie for last place follows the supplied tie order, and is disclosed.
4. A withdrawn or dropped candidate gets no votes, and can't win.
5. Nobody wins without more than half of the ballots that aren't exhausted.
6. A head-to-head total is the number of ballots that rank one candidate above the other.
7. Packing changes no ballot. A damaged packed file, a list with a line that can't be read, or a file that changes while it's read, is refused whole.
8. Every line after the candidates is counted, is empty, is a comment, or gets the whole list refused. There, a comment's `#` is followed by a space, a tab or the end of the line.
9. If a list is accepted and states its total, then cut at any byte it's either refused or gives the same report.

## Other rules
- Of those who are tied for last place, the one who is named first in the tie order is dropped, and the report says so.
- A tie for last place that the tie order doesn't cover stops the count. The program prints the rounds up to the tie, names no winner, and asks for an order.
- The count ends as soon as a candidate has more than half of the ballots that aren't exhausted.
- In a list, a skipped rank is passed over, and a candidate who is ranked twice keeps the higher rank. Two candidates can't share a rank, so whoever supplies the ballots has to apply the local rule on overvotes first.
- One candidate is dropped in each round, even if several have no votes.
- A tie between the last two is a tie for last place, so the tie order settles it.
- A blank ballot, or one that ranks only withdrawn candidates, is cast, and is exhausted from round 1.
- If no ballot ranks anyone who's standing, there's no winner, and the exit code is 0.
- Head to head, a ranked candidate is above an unranked one. Dropped candidates are included, and withdrawn ones aren't.
- A name on a ballot or in an option has to match the list of candidates exactly, apart from spaces around it.
- A name can't contain a comma, a colon or a control character, or start with `#`. Two names can't differ only in case, or in how an accent is encoded.
- In a list, a name can't have an odd number of `"` marks. A packed file's names can.
- `--withdrawn` and `--tie-order` may be repeated, and their lists are joined. Naming someone twice in either is refused.
- A list with a total and no line of candidates is refused for lacking that line, whatever its total and its last byte.
- There can be at most 2^63 - 1 ballots.
- `pack` never saves over a list that it's reading. A pipe could come from any file, so then `--out` has to be new, empty or a packed file.
- A packed file doesn't keep the ballots' order, the comments, or whether a total was stated.
