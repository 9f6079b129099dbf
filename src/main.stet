// The command line. Only this module writes anything, and only input.stet and safeguards.stet read.
import cli
import io
import system
import ./ballot_text { BadLine }
import ./ballots { Candidate }
import ./election { Election, Packed }
import ./input { Ballots }
import ./made_up
import ./records { BadRow, Loader }
import ./report { Report }
import ./roster { Roster }
import ./rules { OvervoteRule, Rules, SkipCount }
import ./safeguards { Checked, Refusal }
import ./stated_total { NotAsStated }

// No file is written unless the latest look at it found nothing to lose.
claim never uses files except [files.read, io.save_or_print]

claim before io.save_or_print(target, _) {
  target is some(out) and last safeguards.is_replaceable(out) returned true
}

// Rechecks a ranked-choice count.
type Command =
  | count(ballots: cli.FileOrDash, CountOptions)  // print the rounds and the head-to-head totals
  | pack(ballots: cli.FileOrDash, PackOptions)    // save the ballots as a tree, for quick recounts
  | load(records: Files, LoadOptions)             // pack cast vote records, from CSV files
  | make(MakeOptions)                             // print made-up ballots

data CountOptions {
  withdrawn: List<Text>,  // skip these candidates, as in "Ada, Ben"
  tie_order: List<Text>,  // in a tie for last place, drop whoever comes first in this list
  csv: Bool,              // print the rounds as one CSV table, and any ties on standard error
}

data PackOptions {
  out: cli.File,  // where to save the tree
}

data LoadOptions {
  names: cli.File,                 // the candidates, one on each line
  ranks: Text,                     // the ranks are the columns whose headings contain this
  out: cli.File,                   // where to save the tree
  overvote: OvervoteRule = :stop,  // whether an overvote stops a ballot, or is passed over
  max_skips: SkipCount?,           // stop a ballot after more than this many skipped ranks in a row
  ballots: BallotCount?,           // refuse the records unless they have just this many ballots
}

data MakeOptions {
  ballots: BallotCount = 1000,     // how many ballots to make
  candidates: CandidateCount = 5,  // how many candidates stand
  seed: Int = 1,                   // the same seed gives the same ballots
}

type Files = List<cli.File> where it.size > 0
type BallotCount = Int where it >= 0
type CandidateCount = Size where it >= 1

Command is cli.Cli
MakeOptions is cli.Cli
PackOptions is cli.Cli { out as "-o --out FILE" }

LoadOptions is cli.Cli {
  names as "--names FILE",
  ranks as "--ranks TEXT",
  out as "-o --out FILE",
  overvote as "--overvote",
  max_skips as "--max-skips N",
  ballots as "--ballots N"
}

CountOptions is cli.Cli {
  withdrawn as "--withdrawn NAMES", tie_order as "--tie-order NAMES"
}

table Status   | exit_code: u8 {
  bad_ballots  | 1
  bad_usage    | 2
  output_lost  | 3
  unbroken_tie | 4
}

data Failure { status: Status, message: LogLine }

fn failure(status: Status, take message: LogLine) -> Failure { Failure { status, message } }

// Returns none for standard input that has to be read in order.
fn open_ballots(file: cli.FileOrDash) -> io.File? {
  if file.path() is some(path) { io.open(path) } else { io.open_stdin() }
}

fn read_ballots(file: io.File?) -> Ballots {
  input.read(file) catch e {
    match e {
      BadLine(line) => fail failure(:bad_ballots, "line {line.number}: {line.problem}")
      NotAsStated(list) => fail failure(:bad_ballots, "{list}")
      io.Error(error) => fail error
    }
  }
}

fn unpack(file: [u8], with_totals: Bool) -> Election {
  from file

  Election.unpack(file, with_totals) catch e { fail failure(:bad_ballots, e.message) }
}

fn named_by(option: LogLine, values: [Text], roster: Roster) -> List<Candidate> {
  roster.find_all(values) catch e { fail failure(:bad_usage, "{option}: {e}") }
}

fn count(file: cli.FileOrDash, options: CountOptions) {
  // It prints the whole report or table and nothing else, even if the count stops at a tie.
  claim if succeeds or fails Failure { status: :unbroken_tie, .. } {
    if options.csv {
      any Report.csv(_) returned text { io.printed() == text.bytes }
    } else {
      any Report.text(_) returned text { io.printed() == text.bytes }
    }
  }

  // No table is printed until its ties have been disclosed.
  claim before Stdout.write(_) { not options.csv or disclose_ties returned _ }
  claim never uses Stdout except [io.with_stdout]

  packed = match read_ballots(open_ballots(file)) {
    :listed(poll) => poll.pack().file
    :packed(bytes) => bytes
  }

  unpacked = unpack(packed, with_totals: not options.csv)
  withdrawn = named_by("--withdrawn", options.withdrawn, unpacked.roster)
  tie_order = named_by("--tie-order", options.tie_order, unpacked.roster)
  report = Report(unpacked, withdrawn, tie_order)
  if options.csv { disclose_ties(report) }
  output = if options.csv { report.csv() } else { report.text() }
  io.with_stdout(add => add(output)) catch e { fail failure(:output_lost, "{e}") }
  if report.rounds.any(round => round.decision is :stop(:unbroken_tie(_))) {
    fail failure(
      :unbroken_tie,
      "there's a tie for last place, so give a --tie-order that covers it",
    )
  }
}

// This fails where `io.print_error` wouldn't, so that no table is printed with a tie undisclosed.
fn disclose_ties(report: Report) {
  claim if succeeds {
    any Report.ties(_) returned text { text.is_empty() or Stderr.write(text.bytes) returned :done }
  }

  ties = report.ties()
  if not ties.is_empty() and Stderr.write(ties) is not :done {
    fail failure(:output_lost, "the ties for last place couldn't be written to standard error")
  }
}

fn pack(file: cli.FileOrDash, out: Path) {
  opened = open_ballots(file)
  safeguards.check_pack(opened, out)
  packed = match read_ballots(opened) {
    :listed(poll) => poll.pack()
    :packed(bytes) => {
      unpacked = unpack(bytes, with_totals: false)
      Packed { cast: unpacked.tree.cast, node_count: unpacked.tree.node_count(), file: bytes }
    }
  }

  save(packed, out)
}

fn load(files: [cli.File], options: LoadOptions) {
  out = options.out.path()
  (names, precincts) = safeguards.check_load(options.names, files, out)
  roster = read_names(names)
  rules = Rules { overvote: options.overvote, max_skips: options.max_skips }
  var loader = Loader(roster, rules, options.ranks)
  for precinct in precincts { read_records(precinct, edit loader) }
  headings = loader.rank_headings else panic("a file has been read")
  poll = loader.finish(options.ballots) catch e { fail failure(:bad_ballots, "{e}") }
  save(poll.pack(), out)
  io.print_error("Check the ranks, highest first:")
  for heading in headings { io.print_error("  {system.unquoted_line(heading)}") }
}

fn read_names(names: Checked) -> Roster {
  var text = List<u8>()
  input.read_lines(names.file.path(), names.stat, lines => text.extend(lines))
  records.read_names(text) catch e { fail bad_row(names.file, e) }
}

fn read_records(precinct: Checked, edit loader: Loader) {
  {
    input.read_lines(precinct.file.path(), precinct.stat, lines => loader.add_lines(lines))
    loader.end_file(precinct.file.text())
  } catch BadRow(row) {
    fail bad_row(precinct.file, row)
  }
}

fn bad_row(file: cli.File, row: BadRow) -> Failure {
  failure(:bad_ballots, "{file.text()}: line {row.line}: {row.problem}")
}

fn save(packed: Packed, out: Path) {
  // Something may have been put there while the ballots were read.
  safeguards.check_replaceable(out)
  io.save_or_print(out, add => add(packed.file)) catch e { fail failure(:output_lost, "{e}") }
  ballots = packed.cast.with_noun("ballot")
  nodes = packed.node_count.with_noun("node")
  io.print_error("Packed {ballots} into {nodes} and {packed.file.size.with_noun("byte")}.")
}

fn make(options: MakeOptions) {
  io.with_stdout(
    add => made_up.write(options.ballots, options.candidates, options.seed, add)
  ) catch e {
    fail failure(:output_lost, "{e}")
  }
}

fn main() -> u8 {
  command = cli.read<Command>("ballot-tree") catch e { return cli.report(e) }
  {
    match command {
      :count(ballots, options) => count(ballots, options)
      :pack(ballots, options) => pack(ballots, options.out.path())
      :load(files, options) => load(files, options)
      :make(options) => make(options)
    }
  } catch e {
    stop = match e {
      Failure(own) => own
      Refusal(refusal) => failure(:bad_usage, "{refusal}")

      // This is a failed read, since each write reports its own failure as :output_lost.
      io.Error(error) => failure(:bad_usage, "{error}")
    }

    return io.report(stop.status.exit_code, "ballot-tree: {stop.message}")
  }

  0
}
