import csv

// Each row is with the line where it starts, and so is a problem, which ends the reading.
data Reading { rows: List<(Int, List<Text>)> = [], problem: (Int, Fault)? = none }
type Fault = text_after_quote | unclosed_quote

fn reading(text: Str) -> Reading {
  var rows = Rows(), found = Reading {}
  for line in text.split('\n') {
    is_row = rows.add_line(line) catch _ {
      return Reading { ..found, problem: (rows.first_line, :text_after_quote) }
    }

    if not is_row { continue }
    cells = List.filled_by(rows.cell_count(), column => rows.cell(column).utf8_lossy())
    found.rows.push((rows.first_line, cells))
  }

  if rows.is_in_quotes { found.problem = (rows.first_line, :unclosed_quote) }
  found
}

test "a quoted cell may hold commas, line breaks and doubled quotes" {
  expect reading("\n\"a,b\",\"c\r\n\n\"\"d\"\"\"\r\n\r\n,\"\"\n\"\"")
    == Reading { rows: [(2, ["a,b", "c\n\n\"d\""]), (6, ["", ""]), (7, [""])] }
}

test "a quote that doesn't start a cell is ordinary text" {
  expect reading(`5" tall, "a,b"`) == Reading { rows: [(1, [`5" tall`, ` "a`, `b"`])] }
}

test "a problem is placed where its row starts" {
  expect reading("a\n\"b\nc\" ,d").problem == (2, :text_after_quote)
  expect reading("a\n\"b\nc\",\"d\n\ne").problem == (2, :unclosed_quote)
}

test "what the library writes is read back" (cells: List<(Text, Text)>) {
  var out = csv.Writer.for_programs(',')
  for (left, right) in cells { out.write_row([left, right]) }
  found = reading(out.take_text())
  expect found.problem is none
  expect found.rows.map(row => row.1)
    == cells.map(((left, right)) => [left, right].map(cell => cell.replace("\r\n", "\n")))
}

type State = new_row | new_cell | plain | quoted | after_quote

// The same rules, a byte at a time.
fn plain_reading(text: Str) -> Reading {
  var found = Reading {}, state = State.new_row, line = 1, first_line = 1, cells = List<Text>()
  for byte in (text + "\n").replace("\r\n", "\n").bytes {
    if state == :new_row and byte != '\n' { (state, first_line, cells) = (:new_cell, line, [""]) }
    match (state, byte) {
      (:new_row, _) => {}
      (:quoted, '"') => state = :after_quote
      (:new_cell, '"') => state = :quoted
      (:quoted, _) | (:after_quote, '"') => {
        cells[cells.size - 1].push_char(Char(byte))
        state = :quoted
      }
      (_, ',') => (state, cells) = (:new_cell, cells + [""])
      (_, '\n') => {
        found.rows.push((first_line, cells))
        state = :new_row
      }
      (:after_quote, _) => return Reading { ..found, problem: (first_line, :text_after_quote) }
      else => {
        cells[cells.size - 1].push_char(Char(byte))
        state = :plain
      }
    }

    line += Int(byte == '\n')
  }

  if state == :quoted { found.problem = (first_line, :unclosed_quote) }
  found
}

test "every short text is read as it is a byte at a time" {
  var texts: List<Text> = [""]
  for _ in 0..7 {
    texts = texts.flat_map(text => [" ", ",", "\"", "\r", "\n"].map(next => text + next))
    for text in texts { expect (text, reading(text)) == (text, plain_reading(text)) }
  }
}
