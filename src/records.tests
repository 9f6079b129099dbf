import ./samples { ballots_of }
import ./stated_total { NotAsStated }

// In its ballots, after the three candidates, 3 is blank, 4 is an overvote and 5 is skipped ranks.
fn load(files: [Str], total: Int? = none) -> Poll {
  rules = Rules { overvote: :stop, max_skips: 1 }
  var loader = Loader(read_names("Smith, Jo\nBen\n\"Cy"), rules, "Choice")
  for at, file in files {
    loader.add_lines(file)
    loader.end_file("p{at}")
  }

  loader.finish(total)
}

test "each line of the names is one candidate" {
  expect read_names("\n Smith, Jo \r\n \r\n\"Cy\nOvervoted").names
    == ["Smith, Jo", "\"Cy", "Overvoted"]
}

test "a bad name is refused with its line" {
  (name, problem): (List<u8>, Problem) = each(
    (concat(["ben"]), :name(:repeated("ben"))),
    (concat(["# Ward 4"]), :name(:unusable("# Ward 4"))),
    (concat(["Jo: Smith"]), :name(:unusable("Jo: Smith"))),
    (concat(["Jo\rCy"]), :name(:unusable("Jo\rCy"))),
    (concat([" OverVote "]), :reserved_name("OverVote")),
    (concat(["undervote"]), :reserved_name("undervote")),
    ([0xe9], :not_utf8),
  )

  expect read_names(concat(["Ben\n\n", name, "\nAda\n"])) fails BadRow { line: 3, problem }
  expect read_names("\n") fails BadRow { line: 1, problem: :name(:empty) }
}

test "each row is a ballot, wherever its file has the ranks" {
  first = "\nId,Choice 1,choice,Choice 2\n1, Ben ,x,\"Smith, Jo\"\n\n2,,\"a\nb\",UNDERVOTE\n"
  second = "\"Choice 1\",Choice 2\r\n\"\"\"Cy\",Overvote\r\n,\r\nBen,Ben"
  expect ballots_of(load([first, second, "Choice 1,Choice 2"])) == [[1], [1, 0], [2, 4], [3], [3]]
}

test "what's in an ignored cell isn't checked" {
  var loader = Loader(read_names("A"), Rules { overvote: :stop, max_skips: none }, "C")
  loader.add_lines(concat(["C1,C2,Note\nA,, \"a\rb", [0xe9, 0], "\n"]))
  expect ballots_of(loader.finish()) == [[0]]
}

test "bad headings are refused" {
  (headings, problem): (Str, Problem) = each(
    ("Choice 1,choice 2", :too_few_ranks("Choice")),
    ("Ben,Ben", :too_few_ranks("Choice")),
    ("Choice 2,Choice 1", :ranks_go_down(from: "Choice 2", to: "Choice 1")),
    ("Choice 1,Choice 1", :repeated_rank("Choice 1")),
    ("Choice 1,Choice 2 ", :other_ranks),
    ("Choice 1,Choice 2,Choice 3", :other_ranks),
    ("Choice 1,Choice 2,Id\rBen,,1\rBen,,2", :return_in_heading),
    ("Choice 1,\"Choice 2", :unclosed_quote),
  )

  expect load(["Choice 1,Choice 2\nBen,\n", "\n{headings}\n"]) fails BadRow { line: 2, problem }
  expect load(["Choice A,Choice B\n", "Choice B,Choice A\n"]) fails BadRow {
    line: 1,
    problem: :other_ranks,
  }

  expect load([each("", "\r\n\n")]) fails BadRow { line: 1, problem: :no_headings }
}

test "the first bad row is refused, with the line where it starts" {
  (row, problem): (Str, Problem) = each(
    ("\"a\nb\",overvote,Bne", :name(:unknown("Bne"))),
    (",ben,", :name(:unknown("ben"))),
    ("Note,Choice 1,Choice 2", :name(:unknown("Choice 1"))),
    (",Smith, Jo,", :cell_count(found: 4, expected: 3)),
    ("\"a\nb\",Ben", :cell_count(found: 2, expected: 3)),
    (" ", :cell_count(found: 1, expected: 3)),
    ("\"a\nb\" ,Ben,", :text_after_quote),
    ("\"a,Ben,", :unclosed_quote),
  )

  expect load(["Note,Choice 1,Choice 2\n\"two\nlines\",Ben,\n\n{row}\n,Nobody,\n"]) fails BadRow {
    line: 5,
    problem,
  }
}

test "a total is that of all the files' rows, blank ones included" {
  files = [
    "Choice 1,Choice 2\n,\n\nBen,\n",
    "Choice 1,Choice 2\n",
    "Choice 1,Choice 2\novervote,\n",
  ]
  expect ballots_of(load(files, total: 3)) == ballots_of(load(files))
  total = each(0, 2, 4)
  expect load(files, total) fails NotAsStated { total, cast: 3, source: :records(none) }
}

test "with a total, each file has to end with a line feed" {
  var files = List<Str>.filled(3, "Choice 1,Choice 2\nBen,\n")
  at = each(0..3)
  files[at] = each("Choice 1,Choice 2\nBen,", "Choice 1,Choice 2\r\nBen,\r")
  expect load(files).box.cast == 3
  unfinished = LastLine { file: "p{at}", number: 2 }
  expect load(files, total: 3) fails NotAsStated { total: 3, cast: 3, source: :records(unfinished) }
}

table Cell  | text: Str {
  empty     | ""
  ben       | "Ben"
  smith     | "\"Smith, Jo\""
  overvote  | "overvote"
  two_lines | "\"Ben\r\n\""
}

type FewRows = List<(Cell, Cell)> where it.size <= 4

test "cut at any byte, records with a total are refused or have the same ballots" (
  rows: FewRows,
  has_returns: Bool,
  is_first: Bool,
) {
  ending = if has_returns { "\r\n" } else { "\n" }
  lines = rows.map(((left, right)) => "{left.text},{right.text}{ending}")
  whole = "Choice 1,Choice 2{ending}{lines.join("")}{ending}"
  expected = ballots_of(load([whole, whole], total: 2 * rows.size))
  for size in 0..whole.size {
    files = if is_first { [whole[..size], whole[..]] } else { [whole[..], whole[..size]] }
    found = load(files, total: 2 * rows.size) catch _ { continue }
    expect ballots_of(found) == expected
  }
}

// These are in order of their values, which isn't the order of their text.
table Number | digits: Str {
  zero       | "0"
  two        | "2"
  ten        | "10"
  huge       | "99999999999999999999"
  huger      | "100000000000000000000"
}

type Numbers = List<Number> where it.size <= 3
type ZeroCount = Int where 0 <= it <= 2
data Heading { numbers: Numbers, zeros: ZeroCount }
type FewHeadings = List<Heading> where it.size <= 3

fn Heading.text(self) -> Text {
  @numbers.map(number => "{"0".repeat(@zeros)}{number.digits}").join(".") + " Choice ٣"
}

fn Heading.goes_down_to(self, next: Heading) -> Bool {
  shared = min(@numbers.size, next.numbers.size)
  @numbers[..shared].map(number => Int(number)) > next.numbers[..shared].map(number => Int(number))
}

test "ranks are accepted just if none is repeated, and their numbers never go down" (
  first: Heading,
  second: Heading,
  others: FewHeadings,
) {
  ranks = [first, second] + others
  headings = ranks.map(rank => rank.text())
  var faults = List<Problem>()
  for at in 1..ranks.size {
    if headings[..at].has(headings[at]) { faults.push(:repeated_rank(headings[at])) }
    if ranks[at - 1].goes_down_to(ranks[at]) {
      faults.push(:ranks_go_down(from: headings[at - 1], to: headings[at]))
    }
  }

  _ = load([headings.join(",Note 5,")]) catch BadRow(row) {
    expect faults.has(row.problem)
    return
  }

  expect faults == []
}
