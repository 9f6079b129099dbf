// Splits CSV into rows of cells, a line at a time.
//
// A cell that starts with a quote may hold commas, line breaks and doubled quotes. Any other cell
// runs to the next comma, whatever it holds. The library's reader refuses some of those.

pub data TextAfterQuote {}

// This holds only the latest row.
pub type Rows {
  pub readonly line_count: Int = 0,
  pub readonly first_line: Int = 0,  // The line where the row starts.
  pub readonly is_in_quotes: Bool = false,
  text: List<u8> = [],    // The row's cells, one after another,
  ends: List<Size> = [],  // and where each of them ends.
}

pub fn Rows.new() -> Rows { Rows {} }

pub fn Rows.cell_count(self) -> Size { @ends.size }

pub fn Rows.cell(self, column: Size) -> [u8] {
  claim result == @cells()[column]

  @text[if column == 0 { 0 } else { @ends[column - 1] }..@ends[column]]
}

pub spec fn Rows.cells(self) -> List<[u8]> {
  range_list(0, @ends.size).map(column => {
    @text.slice(if column == 0 { 0 } else { @ends[column - 1] }, @ends[column]) else []
  })
}

// Reads a line whose line feed has been taken off. Returns true if a row ends with it.
pub fn Rows.add_line(edit self, line: [u8]) -> Bool {
  @line_count += 1
  var rest = line.strip_suffix("\r") else line
  if @is_in_quotes {
    @text.push('\n')
  } else if rest.is_empty() {
    return false
  } else {
    @first_line = @line_count
    @text.clear()
    @ends.clear()
  }

  loop {
    if not @is_in_quotes and rest.first() == '"' { (@is_in_quotes, rest) = (true, rest[1..]) }
    if @is_in_quotes {
      rest = add_quoted(rest, edit @text) else return false
      @is_in_quotes = false
      if rest is not ([] | [',', ..]) { fail TextAfterQuote {} }
    }

    (plain, after) = rest.cut(',')
    @text.extend(plain)
    @ends.push(@text.size)
    rest = after else return true
  }
}

// Adds what comes before the closing quote, and returns what follows it, or none if there isn't
// one.
fn add_quoted(line: [u8], edit text: List<u8>) -> [u8]? {
  from line

  var rest = line
  loop {
    (part, after) = rest.cut('"')
    text.extend(part)
    rest = try after
    if rest.first() != '"' { return rest }
    text.push('"')
    rest = rest[1..]
  }
}
