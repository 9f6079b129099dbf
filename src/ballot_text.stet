// Reads ballots from text:
//
//     # Comments and empty lines are ignored.
//     candidates: Ada, Ben, Cy
//     Ben, Ada
//     120: Cy, Ada, Ben
//     3:
//
// After the candidates, each line is a ranking, with the first choice first. A number and a colon
// stand for that many copies, so the last line is three blank ballots.
import ./ballots { BallotBox, Candidate, TooManyBallots }
import ./election { Poll }
import ./quick_lines { QuickLines, margin, max_block_size }
import ./roster { NameError, Roster }

pub type Problem = no_candidates | not_utf8 | name(NameError) | bad_copies | too_many_ballots

Problem is Shown {
  fn text(self) -> LogLine {
    match self {
      :no_candidates => "expected a line such as `candidates: Ada, Ben`"
      :not_utf8 => "the names aren't UTF-8"
      :name(error) => error.text()
      :bad_copies => "expected a number of ballots before the colon"
      :too_many_ballots => "there are more than {Int.max_value()} ballots"
    }
  }
}

pub data BadLine { number: Int, problem: Problem }

pub type Parser { line_count: Int = 0, body: Body? = none, quick: QuickLines? = none }

// What's needed to read the lines that follow the candidates.
type Body {
  roster: Roster,
  box: BallotBox,
  ranking: List<Candidate> = [],
  last_ranked_on: List<Int>,  // For each candidate, the number of the latest line that ranked them.
}

pub fn Parser.new() -> Parser { Parser {} }

pub fn Parser.has_candidates(self) -> Bool { @body is not none }

// Returns a parser for other lines of the same list, which has read just the candidates.
pub fn Parser.fresh(self) -> Parser { Parser { body: Body(@ready().roster) } }

// Reads whole lines. Only the input's last may lack its line feed.
pub fn Parser.add_lines(edit self, text: [u8]) {
  var at = 0
  while at < text.size {
    limit = min(at + max_block_size, text.size - margin)
    if at >= margin
        and at < limit
        and @body is not none
        and text[at..limit].find_last('\n') is some(last) {
      @add_block(text[at - margin..at + last + 1 + margin])
      at += last + 1
    } else {
      size = text[at..].find_or_end('\n')
      @add_line(text[at..at + size])
      at += size + 1
    }
  }
}

// Each line is added in its turn, so that an error names the right one.
fn Parser.add_block(edit self, with_margins: [u8]) {
  var quick = @quick.take() else QuickLines(@ready().roster.names, @ready().box.digits)
  quick.scan(with_margins)
  var rest = with_margins[margin..with_margins.size - margin], line: Size = 0
  while line < quick.line_count and @ready().box.cast <= Int.max_value() - max_block_size {
    odd = quick.add_lines(line, edit @ready().box) catch _ { panic("there's room for a block") }
    @line_count += odd - line
    if odd == quick.line_count {
      rest = rest.last_items(quick.size_left())
      break
    }

    rest = rest[quick.size_of(line, odd)..]
    size = quick.size_of(odd, odd + 1)
    @add_slowly(rest[..size])
    (rest, line) = (rest[size..], odd + 1)
  }

  @add_slowly(rest)
  @quick = quick
}

fn Parser.ready(self) -> edit Body { @body else panic("the candidates have been read") }

fn Parser.add_slowly(edit self, lines: [u8]) {
  if lines.is_empty() { return }
  for line in lines[..lines.size - 1].split('\n') { @add_line(line) }
}

pub fn Parser.add_line(edit self, line: [u8]) {
  @line_count += 1
  text = line.trim()
  if text.is_empty() or text[0] == '#' { return }

  {
    if edit @body is some(body) { body.add(text, @line_count) } else { @body = read_header(text) }
  } catch e {
    problem: Problem = match e {
      Problem(problem) => problem
      NameError(error) => :name(error)
      TooManyBallots(_) => :too_many_ballots
    }

    fail BadLine { number: @line_count, problem }
  }
}

pub fn Parser.finish(take self) -> Poll {
  body = take @body else fail BadLine { number: @line_count + 1, problem: :no_candidates }
  Poll { roster: take body.roster, box: take body.box }
}

fn read_header(line: [u8]) -> Body {
  list = line.strip_prefix("candidates:") else fail Problem.no_candidates
  Body(Roster.parse(list.utf8() else fail Problem.not_utf8))
}

fn Body.new(take roster: Roster) -> Body {
  size = roster.size()
  Body { roster, box: BallotBox(size), last_ranked_on: List.filled(size, 0) }
}

fn Body.add(edit self, line: [u8], line_number: Int) {
  var copies = 1, choices = line
  if line.cut(':') is (digits, some(rest)) {
    copies = digits.trim().parse_digits(10) else fail Problem.bad_copies
    choices = rest
  }

  @ranking.clear()
  for part in choices.split(',') {
    name = part.trim()
    if name.is_empty() { continue }
    candidate = @roster.find(name)
    if @last_ranked_on[candidate] == line_number { continue }
    @last_ranked_on[candidate] = line_number
    @ranking.push(candidate)
  }

  if copies > 0 { @box.add(@ranking, copies) }
}
