# Notes

## Open questions
- **Should rarer line breaks get a list refused, as a lone CR does?** The ticket names only CR, so a form feed, U+0085 and U+2028 are read as they were. Ballots that have just one of those between them and a comment are part of that comment.

## Rules that must always hold
1. No ballot is lost or counted twice: in every round, the candidates' votes plus the exhausted ballots equal the ballots cast.
2. A ballot always counts for its highest remaining choice.
3. Only a candidate in last place is dropped. A tie for last place follows the supplied tie order, and is disclosed, even with `--csv`.
4. A withdrawn or dropped candidate gets no votes, and can't win.
5. Nobody wins without more than half of the ballots that aren't exhausted.
6. A head-to-head total is the number of ballots that rank one candidate above the other.
7. Packing changes no ballot, and keeps a loaded file's rules and causes. A damaged packed file, a list with a line that can't be read, or a file that changes while it's read, however it was opened, is refused whole.
8. Every line after the candidates is counted, is empty, is a comment, or gets the whole list refused. There, a comment's `#` is followed by a space, a tab or the end of the line.
9. If a list is accepted and states its total, then cut at any byte it's either refused or gives the same report. The same goes for records that are loaded with `--ballots`.
10. In every round of a loaded file, each exhausted ballot is shown under its one true cause, whoever has withdrawn.
11. Every row of the records after the headings is exactly one ballot, or the whole load is refused.
12. Nothing after a ballot's stop counts, even head to head.
13. Lists and older packed files give the same reports and packed bytes as they did before `load` was added, as quickly.
14. Every number in the table from `--csv` is the one that the report gives for the same ballots and options.
15. A CSV reader gets the same number of cells in every row of that table, and each name exactly as it was given.
16. Saving never destroys anything but an earlier packed file.
17. No ballot is lost unseen to a line ending: in a list, only another CR, an LF or the end may follow a CR.

## Other rules
- Of those who are tied for last place, the one who is named first in the tie order is dropped, and the report says so.
- A tie for last place that the tie order doesn't cover stops the count. The program prints the rounds up to the tie, names no winner, and asks for an order. With `--csv`, that round's result is `no winner`.
- With `--csv`, the ties are written to standard error first, and aren't in the table. If they can't be, no table is printed, and the exit code is 3.
- The count ends as soon as a candidate has more than half of the ballots that aren't exhausted.
- In a list, a skipped rank is passed over, and a candidate who is ranked twice keeps the higher rank. Two candidates can't share a rank, so whoever supplies a list has to apply the local rule on overvotes first.
- One candidate is dropped in each round, even if several have no votes.
- A tie between the last two is a tie for last place, so the tie order settles it.
- A blank ballot, or one that ranks only withdrawn candidates, is cast, and is exhausted from round 1.
- If no ballot ranks anyone who's standing, there's no winner, and the exit code is 0.
- Head to head, a ranked candidate is above an unranked one. Dropped candidates are included, and withdrawn ones aren't.
- A name on a ballot or in an option has to match the list of candidates exactly, apart from spaces around it.
- A name can't contain a colon or a control character, or start with `#`. Two names can't differ only in case, or in how an accent is encoded. In a list or `--names`, that comparison also ignores a combining dot above an i, and Unicode spaces at either end.
- In a list, a name can't have a comma, or an odd number of `"` marks. Other kinds of quotes are allowed, since names have apostrophes. A packed file's names can have odd quotes, or differ only in their kinds of spaces or of i.
- In `--names`, a name can have commas and odd quotes, but can't be `overvote` or `undervote` in any case. A line of spaces is empty, and there are no comments.
- `--withdrawn` and `--tie-order` may be repeated, and their lists are joined. Naming someone twice in either is refused. A value that is one whole name, apart from spaces around it, means that candidate, even if its parts are names too.
- A list with a total and no line of candidates is refused for lacking that line, whatever its total and its last byte.
- There can be at most 2^63 - 1 ballots.
- `pack` and `load` never save over a file that they're reading, even a packed one, unless it reaches them as a stream, such as a pipe.
- A packed file's signature is its first 8 bytes, with a version that this program knows. A file that can't be read isn't replaced, unless it's empty. The rule on `-o` also covers a file that `/dev/stdout` leads to, even by `>>`.
- A packed file doesn't keep the ballots' order, the comments, or whether a total was stated.
- Skipped ranks before a ballot's first mark count toward `--max-skips`, and those after its last mark stop nothing. If an overvote follows too many skipped ranks, the cause is `skipped ranks`.
- A ballot whose only marks are overvotes that were passed over is `out of choices`, and not `blank`.
- In records, a candidate who is ranked twice keeps the higher rank.
- In records, a quote is ordinary text unless it starts its cell. A space after a closing quote is text, and a line of spaces is a row.
- Headings are matched and compared exactly, with their case and spaces. They have to be UTF-8, and can't hold a CR that has no LF after it, since a file whose lines end that way would be all headings. What's in an ignored cell isn't checked.
- Ranks whose headings differ but have equal numbers, such as `Choice 1` and `Choice 01`, are accepted. A sign or a point isn't part of a number. A fault in a file's own order is reported before a difference from the first file.
- The ranks' headings are listed after the save, one on each line, with any control characters escaped. The load still succeeds if standard error can't be written.
- A file of records with no headings is refused. One with just its headings has no ballots.
- `load` looks for missing files, repeats and an `-o` that it mustn't replace before it reads anything. It also refuses a file that changes while it waits its turn. A bad row is reported before a wrong total or a missing line feed.
- In the table from `--csv`, a name is left as it is even if it looks like a formula, a number or a row's label, such as `(total)`.
