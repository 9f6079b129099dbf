# Ranked Ballots in a Tree

`ballot-tree` lets election staff recheck a ranked-choice count, in which the candidate in last place is dropped and those ballots pass to their next choice. It reads cast vote records or a plain list of ballots, and prints the rounds, the transfers and the head-to-head totals. It packs the ballots into a small file, so that millions of them can be recounted almost at once.

## Rechecking an election
Run these commands from the project's folder. First build the program:

```sh
stet build -o tmp/ballot-tree
```

### 1. Load the records
This example has a CSV file for each of two precincts, and a file with the candidates' names. `load` packs their ballots into one file.

```sh
tmp/ballot-tree load examples/precinct-1.csv examples/precinct-2.csv \
  --names examples/names.txt --ranks Choice --max-skips 1 --ballots 15 -o tmp/mayor.tree
```

`--ranks Choice` says that the ranks are the columns whose headings contain `Choice`. `--max-skips 1` is a local rule, which stops a ballot after more than one skipped rank in a row. [Cast vote records](#cast-vote-records) describes the files and the rules.

**Give `--ballots`,** which is the total of all the records. They're then refused unless they have just that many ballots, and each of their files ends with a line feed. Without it, the program can't see that a precinct was cut short or left out, or that it was given a copy of one.

### 2. Check the ranks
A load that succeeds ends with this, on standard error:

```text
Check the ranks, highest first:
  Choice 1
  Choice 2
  Choice 3
  Choice 4
```

**Read that list,** since the only mistakes in it that are caught are a repeated heading and numbers that go down. `--ballots` doesn't catch the others. Columns headed `Second Choice,First Choice` are read in that order, and `--ranks Choice` leaves out a column headed `choice 3`.

### 3. Count
```sh
tmp/ballot-tree count tmp/mayor.tree --tie-order Cy,Ben
```

The report gives each round, then the winner, and then how each two candidates do head to head. A ballot is *exhausted* once it ranks nobody who's still standing. This is the second round:

```text
Round 2
  Smith, Jo          5
  Ben                3
  Cy                 3
  (exhausted)        4
    blank            1
    overvote         1
    skipped ranks    2
    out of choices   0
  (total)           15
  Tie for last place, with 3 votes each: Ben; Cy. Of these, the tie order names Cy first.
  Cy is dropped. Transfer of 3 ballots, in 1 branch:
    to Smith, Jo  0
    to Ben        1
    (exhausted)   2
```

A *branch* is a group of ballots that have the same choices down to the dropped candidate. The count ends as soon as someone has more than half of the ballots that aren't exhausted.

In a tie for last place, **whoever comes first in `--tie-order` is dropped**. The order has to name everyone in the tie. If it doesn't, the program prints the rounds up to the tie, says who is tied, names no winner, and asks for an order.

To skip candidates who have withdrawn, name them. Commas separate the names in either option, so give a name that has a comma an option of its own.

```sh
tmp/ballot-tree count tmp/mayor.tree --withdrawn "Smith, Jo" --withdrawn Write-in --tie-order Cy,Ben
```

### 4. Save a table
With `--csv`, `count` prints one table for a spreadsheet, in place of the report.

```sh
tmp/ballot-tree count tmp/mayor.tree --tie-order Cy,Ben --csv > tmp/rounds.csv
cat tmp/rounds.csv
```

```text
Candidate,Round 1,Round 2,Round 3
"Smith, Jo",5,5,5
Ben,3,3,4
Cy,3,3,
Write-in,1,,
(exhausted),3,4,6
(exhausted: blank),1,1,1
(exhausted: overvote),1,1,2
(exhausted: skipped ranks),1,2,2
(exhausted: out of choices),0,0,1
(total),15,15,15
(result),Write-in is dropped,Cy is dropped,"Smith, Jo wins"
```

**Ties are disclosed on standard error,** and not in the table, so keep those lines with it:

```text
Round 2: Tie for last place, with 3 votes each: Ben; Cy. Of these, the tie order names Cy first.
```

Names are never altered, so a spreadsheet may take one that starts with `=`, `+`, `-` or `@` for a formula. **If the names came from someone else, import the table as text.**

## What you can rely on
These things are proved about the ballots in a packed file, for every input, in runs that finish:
- **No ballot is lost or counted twice.** In every round, each ballot counts for its highest remaining choice or is exhausted, and together they equal the ballots cast.
- **The right candidate wins or is dropped.** A candidate wins exactly when they have more than half of the ballots that aren't exhausted. Only one with the fewest votes is dropped, and a withdrawn or dropped candidate gets no votes.
- **A tie for last place follows your tie order, and is disclosed.**
- **A head-to-head total is the number of ballots that rank one candidate above the other.**

**No proof covers the whole way from your file to the report.** Reading ballots, counting them and wording the result each have their own proofs, and these are the gaps:
- That the packed file holds the ballots that were read isn't proved. It's checked by a fingerprint each time that they're packed.
- Splitting records into rows and cells, and finding the ranks among them, are only tested.
- That the right names and options reach each step is only tested, and so is much of the report's wording and layout.
- That valid input is accepted, and that the program finishes without a crash, are only tested.
- A packed file's checksum catches accidents, and not tampering.

[Proofs and tests in detail](#proofs-and-tests-in-detail) has the rest.

## Reference
### Cast vote records
All the files for `load` are UTF-8, perhaps with a byte order mark, and their lines end with LF or CR LF. Empty lines are ignored. The file for `--names` has one candidate on each line, write-ins included, in the report's order. The records are CSV:

```csv
Id,Choice 1,Choice 2,Choice 3
1,"Smith, Jo",undervote,Ben
2,Ben,overvote,
```

The first row has headings, and each other row is one ballot. A cell that starts with a quote may hold commas, line breaks and doubled quotes. The same file given twice is always refused, under any path.

The ranks are the columns whose headings contain the text in `--ranks`, highest first, and other columns are ignored. There have to be at least two, with the same headings in every file, in the same order. The records are refused if two ranks have the same heading, or if the numbers go down from one rank's heading to the next, as in `Choice 10,Choice 2`. A number is a run of the digits 0 to 9. Two headings' first numbers are compared, then their second, and so on while both have one, and the first pair that differs decides.

Apart from spaces around it, a rank holds a *mark*, which is a listed name or `overvote`, or else it's *skipped*, and is empty or `undervote`. The two words may be in any case. Anything else gets the whole load refused, even after the ballot has stopped, with the file and the line where the row starts.

A ballot is read from its highest rank until it stops, and keeps its earlier choices.
- An overvote stops it, unless `--overvote skip` passes over that.
- With `--max-skips N`, it stops just before a mark that follows more than N skipped ranks in a row. Every mark ends such a run, even a repeated name, a withdrawn candidate or an overvote that's passed over.

The report's second line gives those rules, and each round divides the exhausted ballots by cause:

| Row | The ballot |
|-|-|
| `blank` | has no marks |
| `overvote` | was stopped by an overvote |
| `skipped ranks` | was stopped by too many skipped ranks |
| `out of choices` | is any other |

### Lists of ballots
Ballots can also come as a list:

```list
# Comments and empty lines are ignored.
ballots: 124
candidates: Ada, Ben, Cy
Ben, Ada
120: Cy, Ada, Ben
3:
```

After the candidates, each line is a ranking, with the first choice first. A number and a colon stand for that many copies, so the last line is three blank ballots. `count` takes a list as well as a packed file, and `-` is standard input.

```sh
tmp/ballot-tree count examples/library.txt --withdrawn Eli --tie-order Dee,Cy,Ben,Ada
```

`pack` saves a list as a packed file, for quick recounts, and `make` prints a list of made-up ballots.

```sh
tmp/ballot-tree make --ballots 10000000 --candidates 12 --seed 1 > tmp/ballots.txt
tmp/ballot-tree pack tmp/ballots.txt -o tmp/ballots.tree
tmp/ballot-tree count tmp/ballots.tree --withdrawn "Ada, Gus"
```

**State the total,** in one line such as `ballots: 124` before the candidates. The list is then refused unless just that many ballots are cast, blank ones included, and it ends with a line feed. The total is optional, and changes neither the report nor the packed file. But without it, a cut in a list can't be seen: what's left is counted, and may elect someone else. `make` doesn't write one.

After the candidates, a comment's `#` has to be followed by a space, a tab or the end of the line. Any other line there that starts with `#`, such as a spreadsheet's `#N/A, Ben`, gets the list refused. Before the candidates, every line that starts with `#` is a comment. Spaces may come before the `#`.

Lines end with LF or CR LF. Anywhere in a list, even in a comment, only another CR, an LF or the end of the list may follow a CR. Otherwise the list is refused, with the line's number, counted by LFs. No other character ends a line. A form feed, U+0085 or U+2028 in a comment doesn't get the list refused, so any ballots after it on that line are part of the comment.

### Names
In a list, every comma separates, so a name can't hold one, even in quotes. A list is refused if a candidate's name has an odd number of `"` marks, as both halves of `"Smith, Jo"` do. `Robert "Bob" Lee` is fine.

In `--names`, a name may have commas. A value of `--withdrawn` or `--tie-order` that is one whole name means that candidate. If any name has a comma, the report puts `; ` between the names that it lists.

In both places, two names are refused as listed twice if they differ only in case or in how an accent is encoded. For that comparison alone, I, i, İ and ı are one letter, zero-width spaces (U+200B) are ignored, and any run of Unicode spaces is one space. **Other look-alikes aren't caught,** such as a Latin and a Cyrillic `A`, or `O'Neill` and `O’Neill`, and they would split a vote. A file that's already packed with names that differ only in their spaces or their kinds of i still opens.

### The table from `--csv`
- Each candidate who hasn't withdrawn has a row, whose cells are empty once they've been dropped.
- For a loaded file, four rows follow `(exhausted)` and divide it by cause. A list's table doesn't have them.
- `(result)` is `NAME is dropped`, `NAME wins` or `no winner`. A count that stops at a tie ends with `no winner` too, and still exits with 4.
- The report's opening lines, its transfers and its head-to-head totals are left out.
- The table is UTF-8, and each row ends with a line feed. Only a cell with a comma or a `"` is put in quotes, with each `"` doubled. A name is left as it is even if it looks like a number or a row's label, such as `(total)`.

### Your files
**`-o` only replaces an empty file or a packed one,** which may be damaged if it still has its whole signature. Any other file is left as it is, and so is an input. A device or a pipe is simply written to. The program can't see a file that's put there during the save itself.

A file that changes while it's read is refused. That goes by its size and the time that it was last written. For standard input that's partly read, or open for writing too, it needs the system's `/dev/stdin`. A file behind a pipe, as in `cat list |`, can't be checked.

### Exit codes
| Code | Meaning |
|-|-|
| 0 | The command succeeded. |
| 1 | The ballots, the records, their names or the packed file are invalid, and nothing was counted or saved. |
| 2 | An option is wrong, or the input can't be read, or changed while it was being read, or is given twice, or `-o` names a file that mustn't be replaced. |
| 3 | The output couldn't be written. |
| 4 | The count stopped at a tie that the tie order doesn't cover. |
| 101 | One of the program's checks of its own work failed, which is a bug. |

## Speed
These times are from one four-core machine with AVX-512, with the input in the system's cache. Packing includes checking the fingerprint. A recount includes checking the packed file and working out the head-to-head totals.

| Ballots | Candidates | As text | Packed | Packing | Recount |
|-|-:|-:|-:|-:|-:|
| 10 million, made up | 5 | 152 MB | 852 bytes | 0.06 s | under 0.01 s |
| 10 million, made up | 12 | 225 MB | 1.6 MB | 0.10 s | 0.01 s |
| 10 million, made up | 40 | 275 MB | 18 MB | 0.25 s | 0.11 s |
| 20 million, made up, with full names | 25 | 1.45 GB | 24 MB | 0.37 s | 0.06 s |
| 2 million, each ranking everyone at random | 30 | 320 MB | 53 MB | 0.28 s | 0.15 s |

The last row is the worst kind of input, since its ballots share almost nothing. The 20 million take about 105 MB of memory to pack or to count from the text, and 55 MB to recount. slow/large_election.py makes and times them.

- A list in a file is read by all cores, and a pipe by one.
- Records are read by one core. Five million rows with 10 ranks, 9 other columns and 12 candidates (1 GB) load in about 2 s.
- The quickest lines of a list have one ballot each, with different names of up to 29 bytes and at most a space before each. Others take a few times as long.
- Until the tree is built, a line that ranks more than a few candidates takes 4 bytes of memory or more, even if it repeats another. Repeats of a short ranking take none.

## How it works
Ballots with the same opening choices are merged into a tree with counts, and each round moves only the dropped candidate's branches.

The tree has one node for each opening that some ballot has, and no pointers. A node takes two bits for the tree's shape, just enough bits to name a candidate, and one bit that says whether it holds more than one ballot. Only those that do store a count. Children are found by rank and select on the shape's bits. A loaded ballot that's blank or was stopped ends with one more node, its *ending*, which gives its cause.

| To read about | Start in src/ with |
|-|-|
| The commands, and the rules that protect your files | main.stet, safeguards.stet, input.stet |
| Reading records and lists | records.stet, rules.stet, ballot_text.stet, stated_total.stet |
| The tree and the packed file | tree.stet, builder.stet, election.stet |
| The count and the report | rounds.stet, decision.stet, report.stet |
| What the proofs mean | lots.stet for a count, tree_meaning.stet for a tree, ballot_text_meaning.stet for a list, and the ends of records.stet and rules.stet for a row of records |

The lemmas are in src/proofs/, and the tests of whole commands are in src/end_to_end/. The scripts in test/ try the built program, and one of them runs this page's examples. `stet prove` checks the proofs, and `stet test --scripts` runs the tests. NOTES.md lists the rules that must always hold, and the finer ones that this page leaves out.

## Proofs and tests in detail
Each proof covers every input, for runs that finish.

### Reading
In a list, it's proved that a line after the candidates is only accepted if it's empty, a comment or a valid ranking. Just the ballots that those lines stand for are collected, and two different rankings are never taken for the same one. No line is accepted in which text follows a CR, even a comment or a line before the candidates. When a large file is divided among the cores, each line falls in just one piece, as long as the file doesn't change meanwhile. If a list with a total is accepted, a copy that's cut short after the line of candidates is either refused or gives the same ballots. Earlier cuts, and cuts in a file that several cores read, aren't proved.

In records, the proofs start once a row has been split into cells and the ranks' columns are known. The row is only accepted if it has as many cells as the headings, and every rank is valid. Then just one ballot is collected, with the choices before its stop and the cause that the rules above give. A count finds that same cause on the ballot, whoever is standing, and further ranks after a stop change neither its choices nor its cause. With `--ballots`, records are only accepted if just that many ballots were collected.

The rest of reading is only tested:
- For a list, that means reading the total and the line of candidates, naming the right line in a refusal, reading a pipe, and reading each piece of a file once and joining their ballots.
- For records, it means splitting them into rows and cells, getting every row to the proved step once, reading the headings and `--names`, checking and listing the ranks, noticing a missing last line feed, and refusing a file that's given twice. The splitting is compared with a plain version on every short text, and generated records are cut at every byte.
- For both, it means refusing a name that's listed twice in different spellings, and a file that changes while it's read.

### Packing and saving
The storing, the sorting and the building of the tree aren't proved. Instead, a fingerprint of the ballots is worked out as they're collected, and again from the tree's bytes. If the two differ, or the numbers cast do, the program stops before it saves or counts anything. The first fingerprint is proved to cover each ballot that was collected, and the second is only tested. Other ballots could have the same fingerprint by a rare chance, and the check doesn't cover the candidates' names, or any part of the input that was never read.

Tests compare the tree byte for byte with a plain version's. That a packed file keeps its candidates' names in their order, and a loaded file its rules, is only tested too.

It's proved that no file is written unless the latest check of that file has passed. That the check passes just the right files, that it's made again once the ballots have been read, and that the save itself is safe, are only tested.

### Counting
Every count starts by checking the packed file, and a list is packed in memory first. It's proved that a file is only accepted if its checksum is right, no branch hands on more ballots than it holds, and every ballot ranks only real candidates, once each. In a loaded file, a ballot has at most one cause stored, and no choice comes after it.

The proofs of the count hold for any withdrawals and tie order, and include the bit-level code that finds and moves branches, on all cores. Besides [what you can rely on](#what-you-can-rely-on), they show these things:
- Everyone who hasn't withdrawn stands in the first round, and stays until they're dropped. A withdrawn or dropped candidate can't win.
- No transfer takes a vote from a candidate who's still standing.
- If several have the fewest votes, the round records them all. The count only stops without a winner if nobody has a vote, or if the tie order leaves out someone in such a tie.
- In every round of a loaded file, each cause has just the exhausted ballots that the tree gives that cause, and the four add up to the exhausted ballots.

In each transfer, the count also checks as it runs that it hands on no more ballots than the dropped candidate held.

### The report and the table
It's proved that whenever a tie for last place has to be broken, the report names all who are tied, with their votes. If the tie order breaks it, the report says whom that names first, and if someone won, it names them. In a round's votes and in the head-to-head totals, each name and each cause is paired with its own numbers. A count that exits with 0 or 4 has printed the whole report, or with `--csv` the whole table.

The table is proved to have just the rows described above, in order, each with a label and one cell for every round. A cell has that round's own number or result, from the same count that the report is made from, and is written as it is or in quotes by the rule above. No table is printed until the report's sentence on each tie has been written to standard error.

The rest is only tested:
- In the report, that means its heading, its transfers, the numbers in the winner's sentence, how the rows become printed tables, and that rows and ties come under the right round. Every line is compared with a count that reads every ballot in every round. Recounts in Python also check the built program's reports on five million ballots and on five million records.
- For the table, it means the round's number before each tie, and that a CSV reader gets the same cells back. That's tried with every short name made of commas, quotes and spaces, and with Python's reader on the five million records.
- Error messages, exit codes and passing the options on are only tested as well.
