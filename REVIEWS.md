# Reviews

## 2027-01-09, of commit 3ae3b85
Two bugs were found, and both need unusual input. No count was wrong for ballots with LF or CR LF line endings.

### Bugs
**1. In a list, ballots on lines that end with a lone CR can be lost without warning, and the loser wins.**

    printf 'candidates: Ada, Ben\nAda\n# Box 2\rBen\rBen\r' | tmp/main count -
    printf 'candidates: Ada, Ben\nAda\nAda\nBen,\rBen,\rBen,\r' | tmp/main count -

That's what comes of adding a file with old Mac line endings to a list that has LF.
- Right: refuse the list with exit code 1, or elect Ben, with 2 of 3 ballots and with 3 of 5, as it does with LF in place of each CR. NOTES.md's rules 1 and 8 say that no ballot is lost, and that a line is counted or gets the list refused. `load` refuses such records, and `count` refuses `Ben\rBen\r`.
- Seen: the first says `Ballots cast: 1` and the second `Ballots cast: 3`. Both say `Winner: Ada`, exit with 0, and write nothing to standard error. A stated total does catch it.

**2. From a pipe, `pack` saves over a PNG picture.** This is minor, since the user named the file.

    printf '\211PNG\r\n\032\n' > scan.png
    printf 'candidates: Ada\nAda\n' | tmp/main pack - -o scan.png

- Right: exit with 2 and leave the file, as for a text file. NOTES.md says that with a pipe, `--out` has to be new, empty or a packed file.
- Seen: it exits with 0, and scan.png is now a packed file.

### For the owner to decide
These follow README.md and NOTES.md, or neither rules them out, but each could hurt a user. All were tried.
- **The total is optional.** Without it, each of these exits with 0. Should it be required, or its lack be shown in the report?
  - A list whose last line, `12: Ben`, is cut after the colon has 12 blank ballots, and elects Ada with 4.
  - A precinct and a copy of it are both counted.
  - Two ditto marks (`"`) in a column of notes make one row of all the rows from the first to the second, so 3 ballots load as 1.
  - `load -o p.csv q.csv`, as from `load -o *.csv`, replaces the records in p.csv with the packed file of the others.
- **`load` doesn't say which columns it took for ranks,** and `--ballots` can't catch a wrong choice. `Choice 1,Choice 10,Choice 2` is read in that order. With `--ranks Choice`, a column headed `choice 3` is ignored, and ballots marked only there are `blank`. Each changed the winner of a small count.
- **In a list, `Smith, Jr.` and `“Smith, Jo”` each become two candidates.** With `--withdrawn Smith`, the report says `Winner: Jr.`
- **A saved table doesn't show its ties,** which is NOTES.md's open question. It also leaves `=1+1` as it is, and a candidate named `(total)` gives it two such rows.
- **Thousands of write-in names make a recount slow, even if they're all withdrawn.** For a million ballots, which load in 0.3 s, `count --csv` takes 0.1 s with 500 names, 1.5 s with 3,000, 13 s with 10,000 and 121 s with 30,000. It isn't listed as a bug, since a real election is unlikely to have the last.

### What else was tried, with no fault found
- 4,400 random elections, as lists and as records, against a separate count in Python. They had 1 to 260 candidates, up to 60,000 lines, odd names, huge numbers of copies, ties, withdrawals, and both rules on overvotes with several limits on skips. The rounds, the transfers, the causes, the table, its ties and a sample of the head-to-head totals all matched. A list packed to the same bytes from a file and a pipe.
- A list and records with totals, cut at every byte. A packed file cut at every byte, with each bit flipped, doubled, and damaged at random about 3,000 times.
- A list that's added to, cut, rewritten or replaced during a count, and records that are replaced while they wait. The same records twice by another path or by standard input, two files joined, and an input named as `-o`.
- A closed or full standard output or error, 2^63 - 1 ballots and one more, no ballots, everyone withdrawn, a line of 180 MB, 3 million equal rankings of 40, 20,000 ranks, and 10,000 files. None took over 3 s.
