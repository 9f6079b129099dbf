// The command line. Only this module and input.stet read or write anything.
import cli
import io
import ./ballot_text { BadLine, NotAsStated }
import ./ballots { Candidate }
import ./election { Election, Packed }
import ./input { Ballots }
import ./made_up
import ./report { Report }
import ./roster { Roster }

// Rechecks a ranked-choice count.
type Command =
  | count(ballots: cli.FileOrDash, CountOptions)  // print the rounds and the head-to-head totals
  | pack(ballots: cli.FileOrDash, PackOptions)    // save the ballots as a tree, for quick recounts
  | make(MakeOptions)                             // print made-up ballots

data CountOptions {
  withdrawn: List<Text>,  // skip these candidates, as in "Ada, Ben"
  tie_order: List<Text>,  // in a tie for last place, drop whoever comes first in this list
}

data PackOptions {
  out: cli.File,  // where to save the tree
}

data MakeOptions {
  ballots: BallotCount = 1000,     // how many ballots to make
  candidates: CandidateCount = 5,  // how many candidates stand
  seed: Int = 1,                   // the same seed gives the same ballots
}

type BallotCount = Int where it >= 0
type CandidateCount = Size where it >= 1

Command is cli.Cli
MakeOptions is cli.Cli
PackOptions is cli.Cli { out as "-o --out FILE" }

CountOptions is cli.Cli {
  withdrawn as "--withdrawn NAMES", tie_order as "--tie-order NAMES"
}

table Status   | exit_code: u8 {
  bad_ballots  | 1
  bad_usage    | 2
  output_lost  | 3
  unbroken_tie | 4
}

data Failure { status: Status, message: LogLine }

fn failure(status: Status, take message: LogLine) -> Failure { Failure { status, message } }

// Returns none for standard input that has to be read in order.
fn open_ballots(file: cli.FileOrDash, out: Path?) -> io.File? {
  opened = if file.path() is some(path) { some(io.open(path)) } else { io.open_stdin() }
  if out is some(target) { check_out(target, opened?.stat()) }
  opened
}

// Refuses to save where the ballots are, or might be. A stream could have come from any file.
fn check_out(out: Path, source: io.Stat?) {
  existing = io.stat(out) else return
  if source is some(stat) and stat.is_same_file(existing) {
    fail failure(:bad_usage, "--out would replace the ballots")
  }

  if source?.kind != :file and existing.kind == :file and might_be_list(out) {
    fail failure(:bad_usage, "--out isn't a packed file, and the ballots might be coming from it")
  }
}

fn might_be_list(path: Path) -> Bool {
  io.open(path).read_exact(0, 1) is some(start) and start[0] != election.first_packed_byte
}

fn read_ballots(file: cli.FileOrDash, out: Path? = none) -> Ballots {
  {
    input.read(open_ballots(file, out))
  } catch e {
    fail match e {
      Failure(refusal) => refusal
      BadLine(line) => failure(:bad_ballots, "line {line.number}: {line.problem}")
      NotAsStated(list) => failure(:bad_ballots, "{list}")
      io.Error(error) => failure(:bad_usage, "{error}")
    }
  }
}

fn unpack(file: [u8], with_totals: Bool) -> Election {
  from file

  Election.unpack(file, with_totals) catch e { fail failure(:bad_ballots, e.message) }
}

fn named_by(option: LogLine, values: [Text], roster: Roster) -> List<Candidate> {
  roster.find_all(values) catch e { fail failure(:bad_usage, "{option}: {e}") }
}

fn count(file: cli.FileOrDash, options: CountOptions) {
  // It prints the whole report and nothing else, even if the count stops at a tie.
  claim if succeeds or fails Failure { status: :unbroken_tie, .. } {
    any Report.text(_) returned text { io.printed() == text.bytes }
  }

  packed = match read_ballots(file) {
    :listed(poll) => poll.pack().file
    :packed(bytes) => bytes
  }

  unpacked = unpack(packed, with_totals: true)
  withdrawn = named_by("--withdrawn", options.withdrawn, unpacked.roster)
  tie_order = named_by("--tie-order", options.tie_order, unpacked.roster)
  report = Report(unpacked, withdrawn, tie_order)
  io.with_stdout(add => add(report.text())) catch e { fail failure(:output_lost, "{e}") }
  if report.rounds.any(round => round.decision is :stop(:unbroken_tie(_))) {
    fail failure(
      :unbroken_tie,
      "there's a tie for last place, so give a --tie-order that covers it",
    )
  }
}

fn pack(file: cli.FileOrDash, out: cli.File) {
  packed = match read_ballots(file, out.path()) {
    :listed(poll) => poll.pack()
    :packed(bytes) => {
      unpacked = unpack(bytes, with_totals: false)
      Packed { cast: unpacked.tree.cast, node_count: unpacked.tree.node_count(), file: bytes }
    }
  }

  io.save_or_print(out.path(), add => add(packed.file)) catch e {
    fail failure(:output_lost, "{e}")
  }

  ballots = packed.cast.with_noun("ballot")
  nodes = packed.node_count.with_noun("node")
  io.print_error("Packed {ballots} into {nodes} and {packed.file.size.with_noun("byte")}.")
}

fn make(options: MakeOptions) {
  io.with_stdout(
    add => made_up.write(options.ballots, options.candidates, options.seed, add)
  ) catch e {
    fail failure(:output_lost, "{e}")
  }
}

fn main() -> u8 {
  command = cli.read<Command>("ballot-tree") catch e { return cli.report(e) }
  {
    match command {
      :count(ballots, options) => count(ballots, options)
      :pack(ballots, options) => pack(ballots, options.out)
      :make(options) => make(options)
    }
  } catch e {
    return io.report(e.status.exit_code, "ballot-tree: {e.message}")
  }

  0
}
