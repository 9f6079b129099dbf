# Ranked Ballots in a Tree

`ballot-tree` rechecks a ranked-choice count. It merges ballots with the same opening choices into a bit-packed tree with counts, and runs each round by moving only the dropped candidate's branches. It prints the rounds, the transfers and the head-to-head totals.

## Running it
Build it with `stet build -o tmp/ballot-tree`, and then:

    tmp/ballot-tree count examples/library.txt --withdrawn Eli --tie-order Dee,Cy,Ben,Ada

    tmp/ballot-tree make --ballots 10000000 --candidates 12 --seed 1 > tmp/ballots.txt
    tmp/ballot-tree pack tmp/ballots.txt -o tmp/ballots.tree
    tmp/ballot-tree count tmp/ballots.tree
    tmp/ballot-tree count tmp/ballots.tree --withdrawn "Ada, Gus"

`count` takes a list of ballots or a packed file from `pack` or `load`, and `-` is standard input. A round of the first example looks like this:

    Round 1
      Ada           8
      Ben           6
      Cy            3
      Dee           3
      (exhausted)   2
      (total)      22
      Tie for last place, with 3 votes each: Cy, Dee. Of these, the tie order names Dee first.
      Dee is dropped. Transfer of 3 ballots, in 2 branches:
        to Ada       0
        to Ben       1
        to Cy        2
        (exhausted)  0

In a tie for last place, **whoever comes first in `--tie-order` is dropped**. The order has to name everyone in the tie. If it doesn't, the count stops there and says who is tied.

**`-o` only replaces an empty file or a packed one,** which may be damaged if it still has its whole signature. Any other file is left as it is, and so is an input. A device or a pipe is simply written to.

| Exit code | Meaning |
|-|-|
| 0 | Done |
| 1 | The ballots, the records, their names or the packed file are invalid, and nothing was counted or saved |
| 2 | An option is wrong, or the input can't be read, or changed while it was being read, or is given twice, or `-o` names a file that mustn't be replaced |
| 3 | The output couldn't be written |
| 4 | The count stopped at a tie that the tie order doesn't cover |
| 101 | One of the program's checks of its own work failed, which is a bug |

## A table for a spreadsheet
    tmp/ballot-tree count examples/library.txt --withdrawn Eli --tie-order Dee,Cy,Ben,Ada --csv > tmp/rounds.csv

With `--csv`, `count` prints one table in place of the report:

    Candidate,Round 1,Round 2,Round 3
    Ada,8,8,8
    Ben,6,7,10
    Cy,3,5,
    Dee,3,,
    (exhausted),2,2,4
    (total),22,22,22
    (result),Dee is dropped,Cy is dropped,Ben wins

- Each candidate who hasn't withdrawn has a row, whose cells are empty once they've been dropped.
- For a loaded file, four rows follow `(exhausted)` and divide it by cause, from `(exhausted: blank)` to `(exhausted: out of choices)`.
- `(result)` is `NAME is dropped`, `NAME wins` or `no winner`. A count that stops at a tie ends with `no winner` too, and still exits with 4.
- The report's opening lines, its transfers and its head-to-head totals are left out.

**Ties are disclosed on standard error,** and not in the table, so keep those lines with it:

    Round 1: Tie for last place, with 3 votes each: Cy, Dee. Of these, the tie order names Dee first.

The table is UTF-8, and each row ends with a line feed. Only a cell with a comma or a `"` is put in quotes, with each `"` doubled. Names are never altered, so a spreadsheet may take one that starts with `=`, `+`, `-` or `@` for a formula. If the names came from someone else, import the table as text.

## Supplying ballots
    # Comments and empty lines are ignored.
    ballots: 124
    candidates: Ada, Ben, Cy
    Ben, Ada
    120: Cy, Ada, Ben
    3:

After the candidates, each line is a ranking, with the first choice first. A number and a colon stand for that many copies, so the last line is three blank ballots.

**State the total,** in one line such as `ballots: 124` before the candidates. The list is then refused unless just that many ballots are cast, blank ones included, and it ends with a line feed. The total is optional, and changes neither the report nor the packed file. But without it, a cut in a list can't be seen: what's left is counted, and may elect someone else. `make` doesn't write one.

After the candidates, a comment's `#` has to be followed by a space, a tab or the end of the line. Any other line there that starts with `#`, such as a spreadsheet's `#N/A, Ben`, gets the list refused. Before the candidates, every line that starts with `#` is a comment. Spaces may come before the `#`.

Lines end with LF or CR LF. Anywhere in a list, even in a comment, only another CR, an LF or the end of the list may follow a CR. Otherwise the list is refused, with the line's number, counted by LFs. No other character ends a line. A form feed, U+0085 or U+2028 in a comment doesn't get the list refused, so any ballots after it on that line are part of the comment.

Every comma separates, so a name can't hold one, even in quotes. A list is refused if a candidate's name has an odd number of `"` marks, as both halves of `"Smith, Jo"` do. `Robert "Bob" Lee` is fine.

Two names are refused as listed twice, here and in `--names`, if they differ only in case or in how an accent is encoded. For that comparison alone, I, i, İ and ı are one letter, zero-width spaces (U+200B) are ignored, and any run of Unicode spaces is one space. **Other look-alikes aren't caught,** such as a Latin and a Cyrillic `A`, or `O'Neill` and `O’Neill`, and they would split a vote. A file that's already packed with such a pair still opens.

## Loading cast vote records
    tmp/ballot-tree load p1.csv p2.csv --names names.txt --ranks Choice --max-skips 1 --ballots 15 -o tmp/a.tree
    tmp/ballot-tree count tmp/a.tree --withdrawn "Smith, Jo" --withdrawn Write-in

All the files are UTF-8, perhaps with a byte order mark, and their lines end with LF or CR LF. Empty lines are ignored. `--names` has one candidate on each line, write-ins included, in the report's order. The records are CSV:

    Id,Choice 1,Choice 2,Choice 3
    1,"Smith, Jo",undervote,Ben
    2,Ben,overvote,

The first row has headings, and each other row is one ballot. The ranks are the columns whose headings contain the text in `--ranks`, highest first. There have to be at least two, with the same headings in every file, in the same order. Other columns are ignored. A cell that starts with a quote may hold commas, line breaks and doubled quotes.

The records are refused if two ranks have the same heading, or if the numbers go down from one rank's heading to the next, as in `Choice 10,Choice 2`. A number is a run of the digits 0 to 9. Two headings' first numbers are compared, then their second, and so on while both have one, and the first pair that differs decides.

**Check the ranks that `load` lists,** since other mistakes aren't caught, even with `--ballots`. `Second Choice,First Choice` is read in that order, and `--ranks Choice` leaves out a column headed `choice 3`. A load that succeeds ends with this, on standard error:

    Check the ranks, highest first:
      Choice 1
      Choice 2
      Choice 3

Apart from spaces around it, a rank holds a mark, which is a listed name or `overvote`, or else it's skipped, and is empty or `undervote`. The two words may be in any case. Anything else gets the whole load refused, even after the ballot has stopped, with the file and the line where the row starts.

A ballot is read from its highest rank until it stops, and keeps its earlier choices.
- An overvote stops it, unless `--overvote skip` passes over that.
- With `--max-skips N`, it stops just before a mark that follows more than N skipped ranks in a row. Every mark ends such a run, even a repeated name, a withdrawn candidate or an overvote that's passed over.

The report's second line gives those rules, and each round divides the exhausted ballots by cause:

| Row | The ballot |
|-|-|
| `blank` | has no marks |
| `overvote` | was stopped by an overvote |
| `skipped ranks` | was stopped by too many skipped ranks |
| `out of choices` | is any other |

**Give `--ballots N`,** which is the total of all the records. They're then refused unless they have just that many ballots, and each of their files ends with a line feed. Without it, a precinct that's cut short or left out can't be seen, and nor can a copy of one. The same file given twice is always refused, under any path.

These names may have commas. A value of `--withdrawn` or `--tie-order` that is one whole name means that candidate, so give such a name an option of its own. If any name has a comma, the report puts `; ` between the names that it lists.

## The tree
There's one node for each opening that some ballot has, and no pointers. A node takes two bits for the tree's shape, just enough bits to name a candidate, and one bit that says whether it holds more than one ballot. Only those that do store a count. Children are found by rank and select on the shape's bits. A loaded ballot that's blank or was stopped ends with one more node, which gives its cause. src/tree.stet describes the tree, src/rounds.stet the count, and src/election.stet the packed file.

## Speed

These times are from one four-core machine with AVX-512, with the input in the system's cache. A recount includes checking the packed file and working out the head-to-head totals. They were taken before packing checked its fingerprint, which adds about 5%.

| Ballots | Candidates | As text | Packed | Packing | Recount |
|-|-:|-:|-:|-:|-:|
| 10 million, made up | 5 | 152 MB | 852 bytes | 0.07 s | under 0.01 s |
| 10 million, made up | 12 | 225 MB | 1.6 MB | 0.12 s | 0.01 s |
| 10 million, made up | 40 | 275 MB | 18 MB | 0.3 s | 0.1 s |
| 20 million, made up, with full names | 25 | 1.45 GB | 24 MB | 0.46 s | 0.08 s |
| 2 million, each ranking everyone at random | 30 | 320 MB | 53 MB | 0.3 s | 0.2 s |

The last row is the worst kind of input, since its ballots share almost nothing. The 20 million take about 105 MB of memory to pack or to count from the text, and 55 MB to recount. slow/large_election.py makes and times them.

- A list in a file is read by all cores, and a pipe by one.
- Records are read by one core. Five million rows with 10 ranks and 9 other columns (1.2 GB) load in 3.5 s and 50 MB, and recount in 0.1 s.
- The quickest lines have one ballot each, with different names of up to 29 bytes and at most a space before each. Others take a few times as long.
- Until the tree is built, a line that ranks more than a few candidates takes 4 bytes of memory or more, even if it repeats another. Repeats of a short ranking take none.

## What's proved
Reading ballots, counting a tree and wording the result each have their own proofs, which cover every input, for runs that finish. **No proof covers the whole way from your file to the report.** That the tree holds the ballots that were read is checked on every run. That the right names and options reach each step, and that valid input is accepted, are only tested.

A few short files say what the proofs mean: src/ballot_text_meaning.stet for a line of a list, the ends of src/records.stet and src/rules.stet for a row of records, src/tree_meaning.stet for the ballots in a tree, and src/lots.stet for a count. The lemmas are in src/proofs/.

**The count,** for any tree, withdrawals and tie order:
- In every round, a candidate's votes are just the tree's ballots that have them as their highest remaining choice. The exhausted ballots are just those that rank nobody who's standing. Together they equal the ballots cast.
- In every round of a loaded file, each cause has just the exhausted ballots that the tree gives that cause, and the four add up to the exhausted ballots.
- No transfer takes a vote from a candidate who's still standing, in a tree that has passed the check below.
- A candidate wins exactly when they have more than half of the ballots that aren't exhausted.
- Otherwise one with the fewest votes is dropped. If several have the fewest, the round records them all, and drops the one who comes first in the tie order. The count only stops without a winner if nobody has a vote, or if the tie order leaves out someone in such a tie.
- Everyone who hasn't withdrawn stands in the first round, and stays until they're dropped. A withdrawn or dropped candidate has no votes in any later round, and can't win.

These proofs include the bit-level code that finds and moves branches, on all cores.

**The check of a packed file,** which every count goes through:
- A file is only accepted if its checksum is right, no branch hands on more ballots than it holds, and every ballot ranks only real candidates, once each. The checksum catches accidents, and not tampering.
- In a loaded file, a ballot has at most one cause stored, and no choice comes after it.
- A head-to-head total is the number of the tree's ballots that rank one candidate above the other.

**The report:**
- Whenever a tie for last place has to be broken, the report names all who are tied, with their votes. If the tie order breaks it, the report says whom that names first.
- If someone won, the report names them.
- In a round's votes and in the head-to-head totals, each name and each cause is paired with its own numbers.
- A count that exits with 0 or 4 has printed the whole report, or with `--csv` the whole table.

That those rows are then printed, and that they and the ties come under the right heading, is only tested.

**The table from `--csv`:**
- It has just the rows described above, in order, each with a label and one cell for every round. A cell has that round's own number or result, from the same count that the report is made from.
- Each cell is written as it is, or in quotes by the rule above. That a CSV reader then gets the same cells back is only tested.
- Nothing is printed until the report's sentence on each tie has been written to standard error. The round's number before that sentence is only tested.

**Reading a list:**
- A line after the candidates is only accepted if it's empty, a comment or a valid ranking. Just the ballots that those lines stand for are collected, and two different rankings are never taken for the same one.
- No line is accepted in which anything but another CR or the line's end follows a CR, even a comment or a line before the candidates. That the refusal names the right line is only tested.
- If a list with a total is accepted, a copy that's cut short after the line of candidates is either refused or gives the same ballots. Earlier cuts, and cuts in a file that several cores read, aren't proved.
- When a large file is divided among the cores, each line falls in just one piece, as long as the file doesn't change meanwhile. That every piece is then read once, and its ballots added to the rest, is only tested.

**Loading a row of records,** once it has been split into cells and the ranks' columns are known:
- It's only accepted if it has as many cells as the headings, and every rank is valid. Then just one ballot is collected, with the choices before its stop and the cause that the rules above give. That every row gets this far, once, is only tested.
- A count finds that same cause on the ballot, whoever is standing. Further ranks after a stop change neither its choices nor its cause.
- With `--ballots`, records are only accepted if just that many ballots were collected.

**Saving:** no file is written unless the latest check of that file has passed. That the check passes just the right files, and is made again once the ballots have been read, is only tested. It can't see a file that's put there during the save itself.

## What's checked as it runs
**That the tree holds just the ballots that were read isn't proved,** since the storing, the sorting and the building aren't. Instead, a fingerprint of the ballots is worked out as they're collected, and again from the tree's bytes. If the two differ, or the numbers cast do, the program stops before it saves or counts anything. The first fingerprint is proved to cover each ballot that was collected, and the second is only tested.

Other ballots could have the same fingerprint by a rare chance. The check doesn't cover the candidates' names, or any part of the input that was never read. It takes about 5% of the time to pack, and up to 10% if every ballot is long.

In each transfer, the count also checks that it hands on no more ballots than the dropped candidate held.

## What's only tested
- That valid lists, records and packed files are accepted, and that the program finishes without a crash.
- The sorting and the building, which are compared byte for byte with a plain version. So is how a packed file's arrays are laid out.
- Refusing a name that's listed twice in different spellings, and keeping the candidates' names in a packed file, in their order.
- Reading the total and the line of candidates, with its rule on quotes, dealing a file's pieces out to the cores and joining their ballots, reading a pipe, and passing the options on.
- Splitting records into rows and cells, reading their headings and `--names`, checking and listing the ranks, noticing a missing last line feed, refusing a file that's given twice, and keeping the rules in a loaded file. The splitting is compared with a plain version on every short text, and generated records are cut at every byte. A reading in Python checks the built program's report on five million rows.
- The rest of the report: its heading, its transfers, the numbers in the winner's sentence, and how the rows become tables. Every line is compared with a count that reads every ballot in every round. A second recount, in Python, checks the built program's report on five million ballots.
- Reading the table from `--csv` back, with every short name made of commas, quotes and spaces. Python's reader also finds the report's own names and numbers in the table of five million rows.
- Refusing a file that changes while it's read. That goes by its size and the time that it was last written. For standard input that's partly read, or open for writing too, it needs the system's `/dev/stdin`. A file behind a pipe, as in `cat list |`, can't be checked.
- Error messages, exit codes, and saving a packed file safely.
