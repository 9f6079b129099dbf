// The rules that protect a user's files. No input is replaced or read twice, and a save replaces
// nothing but an empty file or a packed one.
import cli
import io
import ./election

pub type Refusal =
  | replaces_ballots(out: Path)
  | replaces_input(out: Path, input: cli.File)
  | replaces_other_file(out: Path)
  | given_twice(cli.File)

Refusal is Shown {
  fn text(self) -> LogLine {
    match self {
      :replaces_ballots(out) => "{out.display()}: --out would replace the ballots"
      :replaces_input(out, input) => "{out.display()}: --out would replace the input {input.text()}"
      :replaces_other_file(out) => {
        "{out.display()}: --out would replace a file that isn't a packed file"
      }
      :given_twice(records) => "{records.text()}: these records are given twice"
    }
  }
}

// An input, as it was when it was checked.
pub data Checked { file: cli.File, stat: io.Stat }

// `ballots` is none for standard input that has to be read in order.
pub fn check_pack(ballots: io.File?, out: Path) {
  if ballots is some(file) and would_replace(out, file.stat()) {
    fail Refusal.replaces_ballots(out)
  }

  check_replaceable(out)
}

// Returns the file of names and those of records, so that a later change to them can be noticed.
pub fn check_load(names: cli.File, records: [cli.File], out: Path) -> (Checked, List<Checked>) {
  checked_names = check_input(names, out)
  checked_records = records.map(file => check_input(file, out))
  var seen = Set<(Int, Int)>()
  for each in checked_records {
    if not seen.add((each.stat.device, each.stat.inode)) { fail Refusal.given_twice(each.file) }
  }

  check_replaceable(out)
  (checked_names, checked_records)
}

// This doesn't open the file, since there may be thousands, and a pipe can only be opened once.
fn check_input(file: cli.File, out: Path) -> Checked {
  stat = io.stat(file.path()) else fail io.error(file.path(), :missing)
  if would_replace(out, stat) { fail Refusal.replaces_input(out, input: file) }
  Checked { file, stat }
}

fn would_replace(out: Path, input: io.Stat) -> Bool {
  io.stat(out) is some(existing) and existing.is_same_file(input)
}

pub fn check_replaceable(out: Path) {
  if not is_replaceable(out) { fail Refusal.replaces_other_file(out) }
}

// A device or a pipe is only written to, so it has nothing to lose.
pub fn is_replaceable(path: Path) -> Bool {
  existing = io.stat(path) else return true
  if existing.kind != :file or existing.size == 0 { return true }
  io.open(path).read_exact(0, election.signature_size) is some(start)
    and election.has_signature(start)
}
