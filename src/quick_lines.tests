import ./ballot_text { Parser }
import ./samples

// The packed file, or else the error.
fn quick_outcome(text: [u8]) -> List<u8> {
  var parser = Parser()
  {
    parser.add_lines(text)
    parser.finish().pack().file
  } catch ballot_text.BadLine(e) {
    concat(["{e.number}: {e.problem}"])
  }
}

fn expect_plain_outcome(text: [u8]) -> List<u8> {
  lines = text.split_inclusive('\n').map(line => line.strip_suffix("\n") else line)
  plain = ballot_text.outcome_of_lines(lines)
  expect quick_outcome(text) == plain
  plain
}

test "many lines at once give what one at a time does" {
  names = samples.rosters()[each(0..samples.rosters().size)]
  text = samples.list_text(names, 600, odd_chance: each(0.0, 0.02, 0.5), seed: names.size)
  expect expect_plain_outcome(text).starts_with([0x89])
}

test "whatever bytes are changed, the quick and slow readers give the same ballots or error" (
  seed: u8,
  changes: List<(u16, u8)>,
) {
  rosters = samples.rosters()
  var text = samples.list_text(rosters[Int(seed) % rosters.size], 60, 0.05, seed).into_bytes()
  for (at, byte) in changes.first_items(3) {
    text[text.size - 1 - Int(at) % text.size] = ",\n\r :#\u{0}".bytes.get(byte / 16) else byte
  }

  _ = expect_plain_outcome(text)
}

fn padded(lines: Str) -> Text { "#{" ".repeat(margin)}\n{lines}#{" ".repeat(margin)}\n" }

test "a name that's wrong in any one byte is refused, even where the hash doesn't look" {
  name = "Alexandria Ocasio Montgomery"
  for at in 0..name.size {
    wrong = "{name[..at]}?{name[at + 1..]}"
    text = "candidates: Bo, {name}\n" + padded("Bo\nBo, {wrong}\nBo\n")
    expect expect_plain_outcome(text).starts_with("4: there's no candidate named")
  }
}

test "a token isn't taken for one that's 64 bytes shorter" {
  text = "candidates: Al, Bo\n" + padded("Bo,{" ".repeat(63)}\n{each("Al", "Cy")}\nAl\n")
  _ = expect_plain_outcome(text)
  _ = expect_plain_outcome("candidates: Al, Bo\n" + padded("Al,{"x".repeat(63)},Bo\n"))
}

test "a line may be longer than a block, and a block may be all commas or repeats" {
  count = each(max_block_size / 2 - 1, max_block_size - 1, max_block_size, 2 * max_block_size)
  names = List.filled_by(36, at => "{at}").reversed()
  line = each(",", "0,", "\n", "0\n").repeat(count)
  text = "candidates: {names.join(",")}\n" + padded("1\n{line}\n2, 3\n")
  expect expect_plain_outcome(text).starts_with([0x89])
}

test "the line that takes the total too high is the one that's named" {
  text = "candidates: A\n" + padded("A\nA\n{Int.max_value() - 4}: A\nA\nA\nA\nA\n")
  expect expect_plain_outcome(text).starts_with("8: there are more than")
}

test "the usual lines are all read quickly" {
  names = samples.rosters()[0]
  lines = samples.list_text(names, 100, odd_chance: 0.0, seed: 1).cut('\n').1 else ""
  var box = BallotBox(names.size)
  var quick = QuickLines(names, box.digits)
  quick.scan(concat([[u8(0); margin], lines.replace("\n", each("\n", "\r\n")), [u8(0); margin]]))
  expect quick.add_lines(0, edit box) == 100 and box.cast == 100
}
