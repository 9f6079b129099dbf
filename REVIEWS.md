# Reviews

## 2027-01-09, of commit 3ae3b85
Two bugs were found, and both need unusual input. No count was wrong for ballots with LF or CR LF line endings.

### Bugs
**1. In a list, ballots on lines that end with a lone CR can be lost without warning, and the loser wins.**

    printf 'candidates: Ada, Ben\nAda\n# Box 2\rBen\rBen\r' | tmp/main count -
    printf 'candidates: Ada, Ben\nAda\nAda\nBen,\rBen,\rBen,\r' | tmp/main count -

That's what comes of adding a file with old Mac line endings to a list that has LF.
- Right: refuse the list with exit code 1, or elect Ben, with 2 of 3 ballots and with 3 of 5, as it does with LF in place of each CR. NOTES.md's rules 1 and 8 say that no ballot is lost, and that a line is counted or gets the list refused. `load` refuses such records, and `count` refuses `Ben\rBen\r`.
- Seen: the first says `Ballots cast: 1` and the second `Ballots cast: 3`. Both say `Winner: Ada`, exit with 0, and write nothing to standard error. A stated total does catch it.

**2. From a pipe, `pack` saves over a PNG picture.** This is minor, since the user named the file.

    printf '\211PNG\r\n\032\n' > scan.png
    printf 'candidates: Ada\nAda\n' | tmp/main pack - -o scan.png

- Right: exit with 2 and leave the file, as for a text file. NOTES.md says that with a pipe, `--out` has to be new, empty or a packed file.
- Seen: it exits with 0, and scan.png is now a packed file.

### For the owner to decide
These follow README.md and NOTES.md, or neither rules them out, but each could hurt a user. All were tried.
- **The total is optional.** Without it, each of these exits with 0. Should it be required, or its lack be shown in the report?
  - A list whose last line, `12: Ben`, is cut after the colon has 12 blank ballots, and elects Ada with 4.
  - A precinct and a copy of it are both counted.
  - Two ditto marks (`"`) in a column of notes make one row of all the rows from the first to the second, so 3 ballots load as 1.
  - `load -o p.csv q.csv`, as from `load -o *.csv`, replaces the records in p.csv with the packed file of the others.
- **`load` doesn't say which columns it took for ranks,** and `--ballots` can't catch a wrong choice. `Choice 1,Choice 10,Choice 2` is read in that order. With `--ranks Choice`, a column headed `choice 3` is ignored, and ballots marked only there are `blank`. Each changed the winner of a small count.
- **In a list, `Smith, Jr.` and `“Smith, Jo”` each become two candidates.** With `--withdrawn Smith`, the report says `Winner: Jr.`
- **A saved table doesn't show its ties,** which is NOTES.md's open question. It also leaves `=1+1` as it is, and a candidate named `(total)` gives it two such rows.
- **Thousands of write-in names make a recount slow, even if they're all withdrawn.** For a million ballots, which load in 0.3 s, `count --csv` takes 0.1 s with 500 names, 1.5 s with 3,000, 13 s with 10,000 and 121 s with 30,000. It isn't listed as a bug, since a real election is unlikely to have the last.

### What else was tried, with no fault found
- 4,400 random elections, as lists and as records, against a separate count in Python. They had 1 to 260 candidates, up to 60,000 lines, odd names, huge numbers of copies, ties, withdrawals, and both rules on overvotes with several limits on skips. The rounds, the transfers, the causes, the table, its ties and a sample of the head-to-head totals all matched. A list packed to the same bytes from a file and a pipe.
- A list and records with totals, cut at every byte. A packed file cut at every byte, with each bit flipped, doubled, and damaged at random about 3,000 times.
- A list that's added to, cut, rewritten or replaced during a count, and records that are replaced while they wait. The same records twice by another path or by standard input, two files joined, and an input named as `-o`.
- A closed or full standard output or error, 2^63 - 1 ballots and one more, no ballots, everyone withdrawn, a line of 180 MB, 3 million equal rankings of 40, 20,000 ranks, and 10,000 files. None took over 3 s.

## 2027-01-09, a second review, of commit 18f8713
The code is the same as above, so those two bugs still stand. Two more were found, and both need unusual use. Every count of a valid file that stayed unchanged was right.

### Bugs
**3. A list that changes during the count isn't refused if it's standard input and a line has been read from it already. The loser can win.**

    { echo Mayor; echo 'candidates: Ada, Ben'; yes Ada | head -n 40000000; yes Ben | head -n 60000000; } > list
    { read title; tmp/main count -; } < list & sleep 0.05; : > list; wait

That's a script that skips a title, while the list is being exported again. The list is only this long to make the timing easy.
- Right: exit with 2 and count nothing, as `count - < list` does. NOTES.md's rule 7 says that a file that changes while it's read is refused whole, and README.md's only exception is a change that keeps the size and the time.
- Seen, in three runs of three: it counts 5 to 7 million of the 100 million ballots, says `Winner: Ada`, exits with 0, and gives no warning. `count - <> list` does the same, and after `read title`, `pack -` saves the part that it read.
- A stated total catches a cut, but not a rewrite. With `ballots: 100000000` added, the count was paused, and a list with the same ballots, Ben's first, was copied over the file. Both lists elect Ben with 60,000,000, but the report said `Winner: Ada, with 58,519,030`.

**4. Two Turkish names that differ only in case are both accepted.** This is minor, since the user listed both, and the report shows both.

    printf 'candidates: YILMAZ, Yılmaz, Ben\n2: YILMAZ\n3: Yılmaz\n4: Ben\n' | tmp/main count -

- Right: exit with 1, as for `YILMAZ, Yilmaz`. NOTES.md says that two names can't differ only in case, and the capital of `ı` is `I`.
- Seen: Yılmaz's 5 of the 9 votes are split, and it says `Winner: Ben` and exits with 0. `load` accepts the pair in `--names` too.

### For the owner to decide
All of these were tried.
- **Names that look the same are two candidates** if one has a no-break space or a zero-width space. With `Jo Li` written both ways in the example of bug 4, the report has two rows that read `Jo Li`, and Ben wins. That could come of making the list of names from the records. Should such a pair be refused?
- **`load` accepts ranks with repeated headings,** as two contests side by side would have. With `Id,Choice 1,Choice 2,Choice 1,Choice 2`, a name that's in both, such as `Write-in`, carries over from the second contest as a later choice. It changed the winner of a small count, and `--ballots` can't catch it.
- **A spreadsheet's trailing `,,` rows, and a row such as `Total,,`, load as blank ballots.** That raises the ballots cast, unless `--ballots` is given.
- **A comment that lacks its line feed swallows a line when lists are joined.** After `cat`, `# end of box 1500: Ben` loses 500 ballots, unless the total is stated.
- **Bug 1 can hide the total itself.** In `# Mayor\rballots: 3\n`, the total is taken for part of the comment, and isn't checked. So a stated total doesn't always catch a lone CR, though README.md says that it does.
- **If a rule or a total is given twice, the last one counts.** `--ballots 9 --ballots 3` accepts 3 ballots, and `--max-skips 0 --max-skips 5` means 5.
- **Very many names cost memory as well as time.** A report with 10,000 withdrawn names takes 770 MB. `--csv` with 3,000 tied write-ins takes 10 s and 2.3 GB. With 65,536 names, a list packs in 0.1 s, but checking its 700 KB packed file was stopped unfinished after 30 s.

### What else was tried, with no fault found
- About 750 random lists of 2 to 6 MB, which is enough for several cores to read them. They had 1 to 65,536 candidates, up to 300 ranks, long names, odd lines and comments of a megabyte, and ran on 1 to 9 cores. Each packed to the same bytes from a file and a pipe. With up to 4,096 candidates, each table matched a separate count in Python. 114 reports were the same under Valgrind, which has no AVX-512.
- 79,000 altered packed files whose checksums were made right again. Each was counted or refused, and none crashed.
- About 750 failed reads, writes, opens, syncs and renames, by `strace`, and also a limit on file size, a kill during a save, and 16 saves to one file at once. No run exited with 0 and a wrong answer, and the saved file was always the old one or a whole new one.
- `-o` as a hard link, a dangling or looping link, a folder, a named pipe, or a descriptor that's open on the input. Input from a terminal, a socket, and a pipe that doesn't block, the last two a byte at a time. UTF-16, gzip and semicolons, and many odd ways to write the options.
- Rule 13, against a build of b58c6ff, from before `load`: the same packed bytes and reports for 1 to 70 candidates, in about the same time.
- A list of 4.5 GB, with 200 million ballots, which packs in 2 s, and a bad line or an unclosed quote among 20 million.
