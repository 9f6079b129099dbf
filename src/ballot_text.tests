import csv
import ./samples { ballots_of }

// The plain way to read a list, which the tests of the quicker ways compare with.
pub fn parse_lines(lines: [[u8]]) -> Poll {
  var parser = Parser()
  for line in lines { parser.add_line(line) }
  parser.finish()
}

// The packed file, or else the error.
pub fn outcome_of_lines(lines: [[u8]]) -> List<u8> {
  parse_lines(lines).pack().file catch BadLine(e) { concat(["{e.number}: {e.problem}"]) }
}

fn parse(text: [u8]) -> Poll { parse_lines(text.lines()) }

fn ballots_in(lines: Str) -> List<List<Candidate>> {
  ballots_of(parse("candidates: A, B, C\n{lines}"))
}

fn problem_in(text: [u8]) -> Text {
  _ = parse(text) catch BadLine(e) { return "{e.number}: {e.problem}" }
  "none"
}

test "names may have spaces, digits and accents" {
  poll = parse("# Ward 7\n\n candidates:Zoë O'Neill ,7\n7,\tZoë O'Neill \n")
  expect poll.roster.names == ["Zoë O'Neill", "7"]
  expect ballots_of(poll) == [[1, 0]]
}

test "a line is one ballot, unless it begins with a number of copies" {
  expect ballots_in("B, A\n2: C\n\n# A\n0: A\n2:") == [[], [], [1, 0], [2], [2]]
}

test "a skipped rank is passed over, and a candidate keeps their highest rank" {
  expect ballots_in(",B,,A,\nC, A, C, B\n,,") == [[], [1, 0], [2, 0, 1]]
}

test "after the candidates, a # needs a space, a tab or the line's end" {
  indent = each("", "  ", "\t")
  for comment in ["#", "#\r", "# A", "#\tA", "# 2: A"] {
    expect ballots_in("A\n{indent}{comment}\nB") == [[0], [1]]
  }

  for line in ["#N/A, A", "#REF!", "#2: A", "## A", "#,A", "#\u{c}", "#\u{a0}A"] {
    expect problem_in("candidates: A\nA\n{indent}{line}\nA")
      == "3: a comment needs a space after its #"
    expect problem_in("{indent}{line}\ncandidates: A\nA") == "none"
  }
}

test "no text may follow a CR, even in a comment before the candidates" {
  line = each("#\rA", "# A\r\rA", "\r ", "\rA", "A\r,")
  expect parse("{line}\ncandidates: A\nA") fails BadLine { number: 1, problem: :lone_return }
  expect parse("candidates: A\nA\n{line}\nA") fails BadLine { number: 3, problem: :lone_return }
}

test "written ballots read back" (marks: List<List<samples.OneOfFive>>) {
  lines = marks.map(ballot => "1: " + ballot.map(mark => "c{mark}").join(", "))
  poll = parse("candidates: c0, c1, c2, c3, c4\n" + lines.join("\n"))
  expect ballots_of(poll) == samples.of_five(marks).ballots.sorted()
}

test "a bad list of candidates is refused" {
  expect problem_in("") == "1: expected a line such as `candidates: Ada, Ben`"
  expect problem_in("\nA, B") == "2: expected a line such as `candidates: Ada, Ben`"
  expect problem_in("candidates:") == "1: a candidate's name is missing"
  expect problem_in("candidates: A,, B") == "1: a candidate's name is missing"
  expect problem_in("candidates: Ada, ADA") == "1: the name ADA is listed twice"
  expect parse("candidates: Zo\u{eb}, Zoe\u{308}") fails BadLine {
    number: 1,
    problem: :name(:repeated(_)),
  }

  expect problem_in(concat(["candidates: ", [0xff]])) == "1: the names aren't UTF-8"
  for name in ["#1", "2: B", "A\tB", "\u{1b}[2J"] {
    expect parse("candidates: {name}") fails BadLine { number: 1, problem: :name(:unusable(_)) }
  }
}

test "a name's quotes have to come in pairs" {
  expect parse(`candidates: Robert "Bob" Lee, "Cy"`).roster.names == [`Robert "Bob" Lee`, `"Cy"`]
  for names in [`A"`, `A, "B" "C`, `"Smith, Jo", "Smith, Al"`, `Robert "Bob, Jr" Lee`] {
    expect parse("#\ncandidates: {names}") fails BadLine { number: 2, problem: :odd_quotes }
  }
}

table Stroke | text: Str {
  letter     | "a"
  space      | " "
  comma      | ","
  quote      | "\""
}

test "each cell of a spreadsheet is one candidate, unless it has a comma and is refused" (
  first: List<Stroke>,
  others: List<List<Stroke>>,
) {
  var cells = List<Text>()
  for at, strokes in [first] + others {
    cells.push("{strokes.map(stroke => stroke.text).join("")}{at}")
  }

  var sheet = csv.Writer.for_programs(',')
  sheet.write_row(cells)
  text = "candidates: {sheet.take_text()}"
  if cells.any(cell => cell.has(',')) {
    expect problem_in(text).ends_with("can't hold a comma, even in quotes")
  } else {
    expect parse(text).roster.size() == cells.size
  }
}

test "a bad ballot is refused, with its line" {
  expect problem_in("candidates: A\nA\nA, a") == "3: there's no candidate named a"
  expect problem_in("candidates: A\n0: B") == "2: there's no candidate named B"
  for copies in ["", "-1", "1.5", "1,000", "9223372036854775808", "candidates"] {
    expect problem_in("candidates: A\n{copies}: A")
      == "2: expected a number of ballots before the colon"
  }

  expect problem_in("candidates: A\n9223372036854775807: A\nA")
    == "3: there are more than 9223372036854775807 ballots"
}

test "a total is written as a number of copies is, and may be 0" {
  for total in ["2", " 2", "\t002 \r"] {
    expect problem_in("# Ward 4\n ballots:{total}\n\n#x\ncandidates: A\n2: A\n") == "none"
  }

  expect problem_in("ballots: 0\ncandidates: A\n") == "none"
  for total in ["", "-1", "+1", "1.5", "1,000", "1 2", "1: A", "one", "9223372036854775808"] {
    expect problem_in("ballots: {total}\ncandidates: A\nA\n")
      == "1: expected a number after `ballots:`"
  }
}

test "a total is stated once, before the candidates" {
  expect problem_in("ballots: 1\nballots: 1\ncandidates: A\nA\n")
    == "2: the number of ballots is stated twice"
  expect problem_in("{each("", "ballots: 1")}\ncandidates: A\nA\n ballots: 1\n")
    == "4: the number of ballots has to be stated before the candidates"
  expect ballots_of(parse("ballots: 1\ncandidates: ballots\nballots\n")) == [[0]]
}
