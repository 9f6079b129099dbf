import sim
import system { FakeDisk }
import ./samples
import ./stated_total { NotAsStated }

with Fs, Disk, FileInfo, FileControl = FakeDisk.new()

// The packed file, or else the error.
fn outcome(text: [u8], piece_size: Size) -> List<u8> {
  Fs.files["ballots"] = copy text
  ballots = read(io.open("ballots"), piece_size) catch e {
    return match e {
      BadLine(line) => concat(["{line.number}: {line.problem}"])
      NotAsStated(list) => concat(["{list}"])
      io.Error(error) => fail error
    }
  }

  match ballots {
    :listed(poll) => poll.pack().file
    :packed(file) => file
  }
}

fn plain_outcome(text: [u8]) -> List<u8> { ballot_text.outcome_of_lines(text.lines()) }

test "wherever the pieces are cut, each line is read once" {
  text = "candidates: A, B\nA\n\nB, A\r\n2: B\n{" ".repeat(40)}A, B\nB{each("", "\n", "\n\n")}"
  expect outcome(text, piece_size: each(1..20)) == plain_outcome(text)
}

test "pieces give what one line at a time does" {
  names = samples.rosters()[each(0, 2, 4)]
  text = samples.list_text(names, 3000, odd_chance: 0.05, seed: 1)
  expect outcome(text, piece_size: each(999, 4096, usual_piece_size)) == plain_outcome(text)
}

test "of several bad lines, the first is named" {
  good = "A\n".repeat(500)
  text = "candidates: A\n{good}B\n{good}C\n{good}"
  expect outcome(text, piece_size: 64) == "502: there's no candidate named B".bytes
}

test "a row that starts with # is refused, whichever core reads it" {
  before = each(0, 333, 1000)
  text = "candidates: A\n{"A\n".repeat(before)}#N/A, A\n{"A\n".repeat(1000 - before)}"
  expect outcome(text, piece_size: each(200, usual_piece_size))
    == concat(["{before + 2}: a comment needs a space after its #"])
}

test "a total is refused even if it's only too high once the cores' are added" {
  lot = "{Int.max_value() / 2}: A\n{"A\n".repeat(500)}"
  text = "candidates: A\n{lot}{lot}"
  expect outcome(text, piece_size: 64) == plain_outcome(text)
  expect plain_outcome(text).starts_with("503: there are more than")

  var box = ballots.BallotBox(1)
  box.add([0], Int.max_value() / 2 + 1)
  expect box.join(copy box) fails TooManyBallots {}
}

test "however the cores take turns, and whichever reads fail, the answer is right or refused" {
  text = samples.list_text(["A", "B", "C", "D"], 40, odd_chance: 0.2, seed: 1)
  expected = plain_outcome(text)
  simulate(() => {
    found = outcome(text, piece_size: 16) catch io.Error(_) { return }
    expect found == expected
  })
}

test "a file that has become shorter is refused, and isn't filled out with zeros" {
  Fs.files["ballots"] = concat(["candidates: A\nA\nA\n"])
  var buffer = List<u8>()
  expect read_piece(14, 20, io.open("ballots"), 20, edit buffer) fails io.Error {
    reason: :busy,
    ..,
  }

  expect read_whole(io.open("ballots"), 20) fails io.Error { reason: :busy, .. }
}

type FewCopies = Int where 0 <= it <= 12

type Line =
  | one(List<samples.OneOfFive>)
  | many(FewCopies, List<samples.OneOfFive>)
  | comment
  | empty

type Lines = List<Line> where it.size <= 6

// Each name is the start of the next, so that a cut can turn one into another.
const nested_names: List<Text> = ["1", "11", "111", "1111", "11111"]

fn written(marks: [samples.OneOfFive]) -> Text {
  samples.without_repeats(marks).map(mark => nested_names[mark]).join(",")
}

// Returns a list with no total, and how many ballots it has.
fn list_of(lines: [Line], ending: Str) -> (Text, Int) {
  var text = "candidates: {nested_names.join(",")}{ending}", cast = 0
  for line in lines {
    (words, copies): (Text, Int) = match line {
      :one(marks) => ("{written(marks)},", 1)
      :many(count, marks) => ("{count}: {written(marks)}", count)
      :comment => ("# 1", 0)
      :empty => ("", 0)
    }

    text.add(words + ending)
    cast += copies
  }

  (text, cast)
}

fn is_packed(file: [u8]) -> Bool { file.first() == election.first_packed_byte }

test "cut at any byte, a list with a total is refused or has the same ballots" (
  lines: Lines,
  has_returns: Bool,
  is_shared_out: Bool,
) {
  ending = if has_returns { "\r\n" } else { "\n" }
  piece_size = if is_shared_out { 3 } else { usual_piece_size }
  (list, cast) = list_of(lines, ending)
  packed = plain_outcome(list)
  whole = "ballots: {cast}{ending}{list}"
  expect is_packed(packed) and outcome(whole, piece_size) == packed
  for size in 0..whole.size {
    found = outcome(whole[..size], piece_size)
    expect not is_packed(found) or found == packed
  }
}

test "a total has to be that of all the cores' ballots, blank ones included" {
  list = "candidates: A, B\n{"A\n2: B, A\n0: A\n1:\n,\n".repeat(200)}"
  piece_size = each(64, usual_piece_size)
  expect outcome("ballots: 1000\n{list}", piece_size) == plain_outcome(list)
  for total in [0, 999, 1001, Int.max_value()] {
    expect outcome("ballots: {total}\n{list}", piece_size)
      == concat(["the list's total is {total}, but its ballots add up to 1000"])
  }
}

test "whichever core reads the last line, its line feed is needed, but only with a total" {
  list = "candidates: A, B\n{"A\n".repeat(39)}{each("B", "B\r", "B\n ", "B\n# The end.")}"
  expect outcome(list, piece_size: 8) == plain_outcome(list + "\n")
  simulate(() => {
    found = outcome("ballots: 40\n{list}", piece_size: 8) catch io.Error(_) { return }
    expect found == "the list doesn't end with a line feed, so it may have been cut short".bytes
  })
}

test "a bad line is reported before a wrong total or a missing line feed" {
  text = "ballots: 7\ncandidates: Ada\n{"Ada\n".repeat(500)}Ad{each("", "\n", "\nAda")}"
  expect outcome(text, piece_size: each(64, usual_piece_size))
    == "503: there's no candidate named Ad".bytes
}

test "wherever a CR is put, it only ends a line, or the list is refused with that line" {
  body = "A, B\nB\r\n2: B,\n\n# Box 2\n# \r\n \r\r\n"
  padding = "B, A\n".repeat(60)  // The quick reader leaves the ends of a text to the slow one.
  text = "# Mayor\ncandidates: A, B\n{padding}{body}{padding}A"
  piece_size = each(16, usual_piece_size)
  for at in 0..=text.size {
    found = outcome("{text[..at]}\r{text[at..]}", piece_size)
    if text.get(at) is none | some('\r' | '\n') {
      expect found == plain_outcome(text) and is_packed(found)
    } else {
      expect found.starts_with("{text[..at].count("\n") + 1}: a CR is followed by more text")
    }
  }
}
