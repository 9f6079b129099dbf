# Notes

## Rules that must always hold
1. No ballot is lost or counted twice: in every round, the candidates' votes plus the exhausted ballots equal the ballots cast.
2. A ballot always counts for its highest remaining choice. Nothing after a loaded ballot's stop counts, even head to head.
3. Only a candidate in last place is dropped. A tie for last place follows the supplied tie order, and is disclosed, even with `--csv`.
4. A withdrawn or dropped candidate gets no votes, and can't win.
5. Nobody wins without more than half of the ballots that aren't exhausted.
6. A head-to-head total is the number of ballots that rank one candidate above the other.
7. In every round of a loaded file, each exhausted ballot is shown under its one true cause, whoever has withdrawn.
8. No line of the input is lost unseen. In a list, every line after the candidates is counted, is empty or is a comment, and no text hides behind a CR. In records, every row after the headings is exactly one ballot. Otherwise the whole input is refused.
9. If ballots are accepted with a stated total, in a list or by `--ballots`, then cut at any byte they're either refused or give the same report.
10. A damaged packed file is refused whole, and so is a file that changes while it's read, however it was opened.
11. Packing changes no ballot, and keeps a loaded file's rules and causes. Files that earlier versions packed still open.
12. Saving never destroys anything but an earlier packed file.
13. From the table of `--csv`, a CSV reader gets the same number of cells in every row, each name exactly as it was given, and each number as the report gives it for the same ballots and options.

## Other rules
These are the ones that neither SPEC.md nor README.md gives.

### Counting
- One candidate is dropped in each round, even if several have no votes.
- A tie between the last two is a tie for last place, so the tie order settles it.
- A blank ballot, or one that ranks only withdrawn candidates, is cast, and is exhausted from round 1.
- If no ballot ranks anyone who's standing, there's no winner, and the exit code is 0.
- Head to head, a ranked candidate is above an unranked one. Dropped candidates are included, and withdrawn ones aren't.
- With `--csv`, if the ties can't be written to standard error, the exit code is 3.
- There can be at most 2^63 - 1 ballots.

### Names
- A name on a ballot or in an option has to match the list of candidates exactly, apart from spaces around it.
- A name can't contain a colon or a control character, or start with `#`.
- The check for a name that's listed twice also ignores a combining dot above an i, and Unicode spaces at either end.
- In a list, only `"` marks have to come in pairs, since names have apostrophes.
- In `--names`, a name can have odd quotes, but can't be `overvote` or `undervote` in any case. A line of spaces is empty, and there are no comments.
- A packed file's names can have odd quotes, or differ only in their kinds of spaces or of i. They can't differ only in case, or in how an accent is encoded.
- `--withdrawn` and `--tie-order` may be repeated, and their lists are joined. Naming someone twice in either is refused. A value that is one whole name means that candidate even if its parts are names too.

### Lists and records
- A candidate who is ranked twice keeps the higher rank.
- In a list, a skipped rank is passed over. Two candidates can't share a rank, so whoever supplies a list has to apply the local rule on overvotes first.
- A list with a total and no line of candidates is refused for lacking that line, whatever its total and its last byte.
- A bad line or row is reported before a wrong total or a missing line feed.
- Skipped ranks before a ballot's first mark count toward `--max-skips`, and those after its last mark stop nothing. If an overvote follows too many skipped ranks, the cause is `skipped ranks`.
- A ballot whose only marks are overvotes that were passed over is `out of choices`, and not `blank`.
- In records, a quote is ordinary text unless it starts its cell. A space after a closing quote is text, and a line of spaces is a row.
- Headings are matched and compared exactly, with their case and spaces. They have to be UTF-8, and can't hold a CR that has no LF after it, since a file whose lines end that way would be all headings. What's in an ignored cell isn't checked.
- Ranks whose headings differ but have equal numbers, such as `Choice 1` and `Choice 01`, are accepted. A sign or a point isn't part of a number. A fault in a file's own order is reported before a difference from the first file.
- A file of records with no headings is refused. One with just its headings has no ballots.
- The ranks' headings are listed after the save, with any control characters escaped. The load still succeeds if standard error can't be written.

### Files
- `pack` and `load` never save over a file that they're reading, even a packed one, unless it reaches them as a stream, such as a pipe.
- A packed file's signature is its first 8 bytes, with a version that this program knows. A file that can't be read isn't replaced, unless it's empty. The rule on `-o` also covers a file that `/dev/stdout` leads to, even by `>>`.
- `load` looks for missing files, repeats and an `-o` that it mustn't replace before it reads anything. It also refuses a file that changes while it waits its turn.
- A packed file doesn't keep the ballots' order, the comments, or whether a total was stated.
