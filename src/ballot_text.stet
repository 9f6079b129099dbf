// Reads ballots from text:
//
//     # Comments and empty lines are ignored.
//     ballots: 124
//     candidates: Ada, Ben, Cy
//     Ben, Ada
//     120: Cy, Ada, Ben
//     3:
//
// After the candidates, each line is a ranking, with the first choice first. A number and a colon
// stand for that many copies, so the last line is three blank ballots. A comment there needs a
// space after its #, since a spreadsheet's row can start with #N/A.
//
// The total is optional. A list that states one has to match it, and end with a line feed.
part ballot_text_meaning, proofs/ballot_text, proofs/cut_lists

import ./ballots { BallotBox, Candidate, Digits }
import ./election { Poll }
import ./lots
import ./quick_lines { QuickLines, margin, max_block_size }
import ./roster { NameError, Roster }
import ./stated_total { FeedWatch }

pub type Problem =
  | no_candidates
  | bad_total
  | second_total
  | late_total
  | not_utf8
  | name(NameError)
  | odd_quotes
  | lone_return
  | bad_comment
  | bad_copies
  | too_many_ballots

Problem is Shown {
  fn text(self) -> LogLine {
    match self {
      :no_candidates => "expected a line such as `candidates: Ada, Ben`"
      :bad_total => "expected a number after `ballots:`"
      :second_total => "the number of ballots is stated twice"
      :late_total => "the number of ballots has to be stated before the candidates"
      :not_utf8 => "the names aren't UTF-8"
      :name(error) => error.text()
      :odd_quotes => "unpaired quote: a name in a list can't hold a comma, even in quotes"
      :lone_return => "a CR is followed by more text, but lines have to end with LF or CR LF"
      :bad_comment => "a comment needs a space after its #"
      :bad_copies => "expected a number of ballots before the colon"
      :too_many_ballots => "there are more than {Int.max_value()} ballots"
    }
  }
}

pub data BadLine { number: Int, problem: Problem }

const total_label = "ballots:"

pub type Parser {
  line_count: Int = 0,
  total: Int? = none,  // How many ballots the list says that it has.
  last_feed: FeedWatch = FeedWatch(),
  body: Body? = none,
  quick: QuickLines? = none,
}
  claim if @body is some(body) {
    every line in body.last_ranked_on { line <= @line_count }
  }
  claim @line_count >= 0
  claim if @quick is some(quick) { @body is some(body) and quick.names == body.roster.names }

// What's needed to read the lines that follow the candidates.
type Body {
  roster: Roster,
  box: BallotBox,
  ranking: List<Candidate> = [],
  last_ranked_on: List<Int>,  // For each candidate, the number of the latest line that ranked them.
}
  claim @box.digits.have_room_for(@roster.size())

pub fn Parser.new() -> Parser { Parser {} }

pub fn Parser.has_candidates(self) -> Bool { @body is not none }

// Returns a parser for other lines of the same list, which has read just the candidates.
pub fn Parser.fresh(self) -> Parser { Parser { total: @total, body: Body(@ready().roster) } }

// Adds what another parser has read of the same list.
pub fn Parser.join(edit self, take other: Parser) {
  @last_feed.join(other.last_feed)
  body = take other.body else panic("the candidates have been read")
  @ready().box.join(take body.box)
}

// Reads whole lines. Only the input's last may lack its line feed.
pub fn Parser.add_lines(edit self, text: [u8]) {
  // After the candidates, it fails if any line can't be read. Otherwise it collects just the
  // ballots that the lines stand for, whether it reads them quickly or slowly.
  claim if succeeds { @has_read(old self, text) }

  // No line is hidden behind a CR, even in a comment or before the candidates.
  claim if succeeds { has_no_lone_return(text) }
  claim if succeeds {
    has_same_total(self, old self)
      and @last_feed.is_missing == (old @last_feed.is_missing or not is_whole(text))
  }

  @last_feed.see(text)

  var at = 0
  proof nothing_is_read(@body)
  while at < text.size {
    spec before = @body
    limit = min(at + max_block_size, text.size - margin)
    var end = text.size
    if at >= margin
        and at < limit
        and @body is not none
        and text[at..limit].find_last('\n') is some(last) {
      end = at + last + 1
      @add_block(text[at - margin..end + margin])
    } else {
      end = min(at + text[at..].find_or_end('\n') + 1, end)
      @add_slowly(text[at..end])
    }

    proof reading_goes_on(old @body, before, @body, text, at, end)
    at = end
  }
}

// Each line is added in its turn, so that an error names the right one.
fn Parser.add_block(edit self, with_margins: [u8]) {
  require with_margins.size > 2 * margin
  claim if succeeds {
    @has_read(old self, with_margins[margin..with_margins.size - margin])
      and has_same_total(self, old self)
      and has_no_lone_return(with_margins[margin..with_margins.size - margin])
  }

  var quick = @quick.take() else QuickLines(@ready().roster.names, @ready().box.digits)
  quick.scan(with_margins)
  block = with_margins[margin..with_margins.size - margin]
  var at: Size = 0, line: Size = 0
  proof nothing_is_read(@body)
  proof if quick.line_count > 0 { quick.line_follows_feed(0) }
  while line < quick.line_count and @ready().box.cast <= Int.max_value() - max_block_size {
    invariant line <= quick.line_count and (quick.line_count == 0 or at == quick.line_start(line))
    invariant has_no_lone_return(block[..at])

    spec before = @body
    odd = @add_quickly(quick, line)
    slow_start = at + quick.size_of(line, odd)
    proof reading_goes_on(old @body, before, @body, block, at, slow_start)
    (at, line) = (slow_start, odd)
    if odd == quick.line_count { break }

    end = at + quick.size_of(odd, odd + 1)
    @add_slowly(block[at..end])
    (at, line) = (end, odd + 1)
  }

  spec before_rest = @body
  @add_slowly(block[at..])
  proof reading_goes_on(old @body, before_rest, @body, block, at, block.size)
  @quick = quick
}

// Adds the lines from `first` on, and returns the first that has to be read slowly.
fn Parser.add_quickly(edit self, quick: QuickLines, first: Size) -> Size {
  proved require first < quick.line_count, @body is some(body) and quick.names == body.roster.names
  claim first <= result <= quick.line_count and quick.line_start(first) <= quick.line_start(result)
  claim @has_read(old self, quick.block[quick.line_start(first)..quick.line_start(result)])
  claim has_same_setup(self, old self)
  claim has_no_lone_return(quick.block[quick.line_start(first)..quick.line_start(result)])

  odd = quick.add_lines(first, edit @ready().box) catch _ { panic("there's room for a block") }
  @line_count += odd - first
  proof quick_lines_add_up(quick, @ready().roster, first, odd)
  proof quick_lines_hide_none(quick, first, odd)
  odd
}

fn Parser.ready(self) -> edit Body { @body else panic("the candidates have been read") }

fn Parser.add_slowly(edit self, lines: [u8]) {
  claim if succeeds {
    @has_read(old self, lines) and has_same_setup(self, old self) and has_no_lone_return(lines)
  }

  var at: Size = 0
  proof nothing_is_read(@body)
  while at < lines.size {
    spec before = @body
    line = lines[at..at + lines[at..].find_or_end('\n')]
    @add_line(line)
    end = min(at + line.size + 1, lines.size)
    proof last_feed_adds_nothing(@body, before, line)
    proof reading_goes_on(old @body, before, @body, lines, at, end)
    at = end
  }
}

// Reads a line whose line feed has been taken off. Only `add_lines` notices one that had none.
pub fn Parser.add_line(edit self, line: [u8]) {
  claim if succeeds and not line.has('\n') { @has_read(old self, line) }
  claim if succeeds { has_same_setup(self, old self) and has_no_lone_return(line) }

  proof if not line.has('\n') { parts_one(line, '\n') }
  @line_count += 1
  {
    if has_text_after_return(line) { fail Problem.lone_return }
    if is_passed_over(line, follows_candidates: @body is not none) { return }
    if edit @body is some(body) { body.add(line, @line_count) } else { @add_opening(line.trim()) }
  } catch problem {
    fail BadLine { number: @line_count, problem }
  }
}

fn has_text_after_return(line: [u8]) -> Bool {
  line.find('\r') is some(at) and line[at..].any(byte => byte != '\r')
}

// Whether the line is empty or a comment. After the candidates, it fails for any other line that
// starts with #, since that may be a ballot.
fn is_passed_over(line: [u8], follows_candidates: Bool) -> Bool {
  text = line.trim()
  if text.is_empty() { return true }
  if text[0] != '#' { return false }
  if not follows_candidates { return true }

  after_mark = line.trim_start()[1..]
  ends_line = after_mark is [] | ['\r']
  has_space = after_mark is [' ' | '\t', ..]
  if not (ends_line or has_space) { fail Problem.bad_comment }
  true
}

// Reads the total or the candidates.
fn Parser.add_opening(edit self, text: [u8]) {
  proved require @body is none

  if text.strip_prefix(total_label) is some(digits) {
    if @total is not none { fail Problem.second_total }
    @total = digits.trim().parse_digits(10) else fail Problem.bad_total
  } else {
    @body = Body(read_candidates(text))
  }
}

pub fn Parser.finish(take self) -> Poll {
  // A list with a total is accepted just if it has that many ballots and ends with a line feed.
  claim succeeds
    == ((old self).body is some(read)
      and if (old self).total is some(total) {
        read.box.cast == total and not (old self).last_feed.is_missing
      })

  body = take @body else fail BadLine { number: @line_count + 1, problem: :no_candidates }
  stated_total.check(@total, body.box.cast, :list(is_unfinished: @last_feed.is_missing))
  Poll { roster: take body.roster, box: take body.box }
}

fn read_candidates(line: [u8]) -> Roster {
  list = line.strip_prefix("candidates:") else fail Problem.no_candidates
  names = list.utf8() else fail Problem.not_utf8

  // This isn't Roster's rule, since a file that's already packed may have such a name.
  if names.split(',').any(name => name.count("\"") % 2 == 1) { fail Problem.odd_quotes }
  Roster.parse(names) catch e { fail Problem.name(e) }
}

fn Body.new(take roster: Roster) -> Body {
  size = roster.size()
  Body { roster, box: BallotBox(size), last_ranked_on: List.filled(size, 0) }
}

fn Body.add(edit self, line: [u8], line_number: Int) {
  proved require not is_ignored(line), every each in @last_ranked_on { each < line_number }
  claim identical(@roster, old @roster) and every each in @last_ranked_on { each <= line_number }
  claim if succeeds { @has_read(old self, [line]) }

  var copies = 1, choices = line
  if line.cut(':') is (digits, some(rest)) {
    copies = digits.trim().parse_digits(10) else {
      fail if line.trim().starts_with(total_label) {
        Problem.late_total
      } else {
        Problem.bad_copies
      }
    }

    choices = rest
  }

  @ranking.clear()
  spec marks = marks_on(line)
  spec var done = 0
  for part in choices.split(',') {
    invariant 0 <= done <= marks.size and _rest.remaining() == choices.parts(',')[done..]
    invariant @ranking == ranking_of(marks[..done], @roster)
    invariant every mark in marks[..done] { mark.is_empty() or @roster.position(mark) is not none }
    invariant every candidate, each in @last_ranked_on {
      each <= line_number and (each == line_number) == @ranking.has(candidate)
    }

    name = part.trim()
    prove name == marks[done] and marks[..done + 1][..done] == marks[..done]
    spec done += 1
    if name.is_empty() { continue }
    candidate = @roster.find(name) catch e { fail Problem.name(e) }
    if @last_ranked_on[candidate] == line_number { continue }
    @last_ranked_on[candidate] = line_number
    @ranking.push(candidate)
  }

  prove @ranking == ranking_of(marks, @roster) and copies_on(line) == copies
  if copies > 0 {
    @box.add(@ranking, copies) catch _ { fail Problem.too_many_ballots }
  }
}
