// Reads cast vote records, and the names of their candidates:
//
//     Id,Choice 1,Choice 2,Choice 3
//     1,"Smith, Jo",undervote,Ben
//     2,Ben,overvote,
//
// The first row of each file has headings, and each other row is a ballot.
import ./ballots { BallotBox, Candidate }
import ./csv_rows { Rows, TextAfterQuote }
import ./election { Poll }
import ./roster { Draft, NameError, Roster }
import ./rules { Rank, Rules, symbol_count }
import ./stated_total { FeedWatch, LastLine }

pub type Problem =
  | not_utf8
  | name(NameError)
  | reserved_name(Text)
  | no_headings
  | return_in_heading
  | too_few_ranks(Text)
  | repeated_rank(Text)
  | ranks_go_down(from: Text, to: Text)
  | other_ranks
  | unclosed_quote
  | text_after_quote
  | cell_count(found: Size, expected: Size)

Problem is Shown {
  fn text(self) -> LogLine {
    match self {
      :not_utf8 => "the text isn't UTF-8"
      :name(error) => error.text()
      :reserved_name(name) => "a candidate can't be named {name}"
      :no_headings => "expected a row of headings"
      :return_in_heading => "a heading has a stray CR, but lines have to end with LF or CR LF"
      :too_few_ranks(text) => "expected at least two headings that contain {text}"
      :repeated_rank(heading) => "two ranks have the heading {heading}"
      :ranks_go_down(from, to) => "the ranks' numbers go down, from {from} to {to}"
      :other_ranks => "the ranks don't have the first file's headings, in the same order"
      :unclosed_quote => "a quote isn't closed"
      :text_after_quote => "there's text after a closing quote"
      :cell_count(found, expected) => {
        "expected {expected} cells, one for each heading, but found {found}"
      }
    }
  }
}

// `line` is where the row starts.
pub data BadRow { line: Int, problem: Problem }

// Reads a name from each line that isn't empty.
pub fn read_names(text: [u8]) -> Roster {
  var draft = Draft(), line = 0
  for part in text.split('\n') {
    line += 1
    name = part.trim().utf8() else fail BadRow { line, problem: :not_utf8 }
    if name.is_empty() { continue }
    if read_word(name) is not none { fail BadRow { line, problem: :reserved_name(name) } }
    draft.add(name) catch e { fail BadRow { line, problem: :name(e) } }
  }

  draft.finish() catch e { fail BadRow { line: 1, problem: :name(e) } }
}

fn read_word(word: [u8]) -> Rank? {
  if word.is_empty() or word.equals_no_case_ascii("undervote") { return :skipped }
  if word.equals_no_case_ascii("overvote") { :overvote } else { none }
}

fn read_rank(cell: [u8], roster: Roster) -> Rank {
  claim if succeeds { result == rank_in(cell, roster) } else { rank_in(cell, roster) is none }

  text = cell.trim()
  read_word(text) else :name(roster.find(text))
}

// Collects the ballots of one file after another.
pub type Loader {
  roster: Roster,
  rules: Rules,
  rank_text: Text,                                 // What the heading of a rank contains.
  pub readonly rank_headings: List<Text>? = none,  // Those of the first file.
  box: BallotBox,
  unfinished: LastLine? = none,  // The first that lacked its line feed.

  // These are for the file that's being read.
  rows: Rows = Rows(),
  layout: Layout? = none,
  last_feed: FeedWatch = FeedWatch(),

  // Scratch space, for one ballot.
  ranks: List<Rank> = [],
  ranking: List<Candidate> = [],
}
  claim @box.digits.have_room_for(symbol_count(@roster.size(), is_loaded: true))

type Layout { cell_count: Size, rank_columns: List<Size> }

pub fn Loader.new(take roster: Roster, rules: Rules, take rank_text: Text) -> Loader {
  box = BallotBox(symbol_count(roster.size(), is_loaded: true))
  Loader { roster, rules, rank_text, box }
}

// Reads whole lines. Only a file's last may lack its line feed.
pub fn Loader.add_lines(edit self, text: [u8]) {
  @last_feed.see(text)

  var rest = text
  while not rest.is_empty() {
    (line, after) = rest.cut('\n')
    @add_line(line) catch e {
      problem: Problem = match e {
        Problem(problem) => problem
        NameError(error) => :name(error)
        TextAfterQuote(_) => :text_after_quote
      }

      fail BadRow { line: @rows.first_line, problem }
    }

    rest = after else return
  }
}

fn Loader.add_line(edit self, line: [u8]) {
  if not @rows.add_line(line) { return }
  if @layout is none { @layout = @read_headings() } else { @add_ballot() }
}

fn Loader.read_headings(edit self) -> Layout {
  var rank_columns = List<Size>(), headings = List<Text>()
  for column in 0..@rows.cell_count() {
    heading = @rows.cell(column).utf8() else fail Problem.not_utf8

    // If a file's lines ended with just a CR, all of its ballots would pass for headings.
    if heading.has('\r') { fail Problem.return_in_heading }
    if not heading.contains(@rank_text) { continue }
    rank_columns.push(column)
    headings.push(heading)
  }

  if headings.size < 2 { fail Problem.too_few_ranks(@rank_text) }
  check_order(headings)
  if @rank_headings is some(first) and headings != first { fail Problem.other_ranks }
  @rank_headings = headings
  Layout { cell_count: @rows.cell_count(), rank_columns }
}

fn check_order(headings: [Text]) {
  var seen = Set<Text>()
  for at, heading in headings {
    if at > 0 and numbers_go_down(headings[at - 1], heading) {
      fail Problem.ranks_go_down(from: headings[at - 1], to: heading)
    }

    if not seen.add(heading) { fail Problem.repeated_rank(heading) }
  }
}

// The first pair of numbers that differ decides, and a number with no partner is left out.
fn numbers_go_down(from: Str, to: Str) -> Bool {
  (earlier, later) = (numbers_in(from), numbers_in(to))
  earlier.first_items(later.size) > later.first_items(earlier.size)
}

// A number may be too long for an Int. Without its leading zeros, it's ordered by its size, and
// then by its digits.
fn numbers_in(heading: Str) -> List<(Int, List<u8>)> {
  heading.bytes.chunks_by(byte => byte.is_digit()).filter(run => run[0].is_digit()).map(run => {
    digits = run[run.skip(0, "0")..]
    (digits.size, copy digits)
  })
}

fn Loader.add_ballot(edit self) {
  // The row is refused, or else it adds just its own ballot, once.
  claim if succeeds { @has_added_row(old self) }

  layout = @layout else panic("the headings have been read")
  if @rows.cell_count() != layout.cell_count {
    fail Problem.cell_count(found: @rows.cell_count(), expected: layout.cell_count)
  }

  // Every rank has to be valid, even after the ballot's stop.
  @ranks.clear()
  for done, column in layout.rank_columns {
    invariant @ranks.size == done
      and every at, rank in @ranks { rank == @rank_at(layout.rank_columns[at]) }

    @ranks.push(read_rank(@rows.cell(column), @roster))
  }

  prove @ranks == layout.rank_columns.map(column => @rank_at(column) else :skipped)
  cause = @rules.read(@ranks, edit @ranking)
  cause.add_ending(edit @ranking, @roster.size())
  @box.add(@ranking, 1) catch _ { panic("no files have more rows than an Int can count") }
}

// This has to be called after each file's last line.
pub fn Loader.end_file(edit self, file: Str) {
  if @rows.is_in_quotes {
    fail BadRow { line: @rows.first_line, problem: :unclosed_quote }
  }

  if @layout is none { fail BadRow { line: 1, problem: :no_headings } }
  if @last_feed.is_missing and @unfinished is none {
    @unfinished = LastLine { file, number: @rows.line_count }
  }

  (@rows, @layout, @last_feed) = (Rows(), none, FeedWatch())
}

pub fn Loader.finish(take self, stated: Int? = none) -> Poll {
  // With a total, records are accepted just if they have that many ballots, and no unfinished line.
  claim succeeds
    == if stated is some(total) {
      (old self).box.cast == total and (old self).unfinished is none
    }

  stated_total.check(stated, @box.cast, :records(@unfinished))
  Poll { roster: take @roster, box: take @box, rules: @rules }
}

// The rest is for the claims, and none of it runs.

spec fn rank_in(cell: [u8], roster: Roster) -> Rank? {
  text = cell.trim()
  if text.is_empty() or text.equals_no_case_ascii("undervote") { return :skipped }
  if text.equals_no_case_ascii("overvote") { return :overvote }
  :name(try roster.position(text))
}

spec fn Loader.rank_at(self, column: Int) -> Rank? {
  rank_in(try @rows.cells().get(column), @roster)
}

// Whether the row that had been read is valid, and its ballot is all that has been collected since.
spec fn Loader.has_added_row(self, before: Loader) -> Bool {
  layout = before.layout else return false
  ranks = layout.rank_columns.map(column => before.rank_at(column) else :skipped)
  ballot = before.box.digits.words_of(before.rules.ballot_of(ranks, before.roster.size()))
  before.rows.cells().size == layout.cell_count
    and (every column in layout.rank_columns { before.rank_at(column) is not none })
    and @box.cast == before.box.cast + 1
    and every words: List<u64> {
      @box.copies_of(words) == before.box.copies_of(words) + Int(words == ballot)
    }
}
