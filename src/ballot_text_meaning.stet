// What a list's lines mean, for the claims. It's written from README.md and NOTES.md, and none of
// it runs.
part of ballot_text

// Whether only another CR, an LF or the end follows each CR. Then the text has the same lines,
// apart from empty ones, for someone who takes a CR to end a line.
spec fn has_no_lone_return(text: [u8]) -> Bool {
  every at in 1..text.size {
    if text[at - 1] == '\r' { text[at] == '\r' or text[at] == '\n' }
  }
}

spec fn is_ignored(line: [u8]) -> Bool { line.trim().is_empty() or is_comment(line) }

// After any spaces there's a #, and then a space, a tab or the line's end, which may be a CR LF.
spec fn is_comment(line: [u8]) -> Bool {
  at = spaces_from(line, 0)
  line.get(at) == '#' and match line.get(at + 1) {
    none | some(' ' | '\t') => true
    some(next) => next == '\r' and at + 2 == line.size
  }
}

// This is none if what's before the colon isn't a number.
spec fn copies_on(line: [u8]) -> Int? {
  if line.cut(':') is (digits, some(_)) { digits.trim().parse_digits(10) } else { 1 }
}

// What's written for each rank.
spec fn marks_on(line: [u8]) -> List<[u8]> {
  (line.cut(':').1 else line).parts(',').map(part => part.trim())
}

// A skipped rank is passed over, and a candidate who is ranked twice keeps the higher rank.
spec fn ranking_of(marks: [[u8]], roster: Roster) -> List<Int> {
  mark = marks.last() else return []
  higher = ranking_of(marks[..marks.size - 1], roster)
  if roster.position(mark) is some(candidate) and not higher.has(candidate) {
    higher + [candidate]
  } else {
    higher
  }
}

spec fn is_readable(line: [u8], roster: Roster) -> Bool {
  is_ignored(line)
    or (copies_on(line) is not none
      and every mark in marks_on(line) { mark.is_empty() or roster.position(mark) is not none })
}

// How many ballots the line stands for whose ranking has these words.
spec fn copies_like(line: [u8], roster: Roster, digits: Digits, words: [u64]) -> Int {
  opaque
  if is_ignored(line) or words != digits.words_of(ranking_of(marks_on(line), roster)) { return 0 }
  copies_on(line) else 0
}

// Whether every one of the lines can be read, and the box has gained just their ballots.
spec fn Body.has_read(self, before: Body, lines: [[u8]]) -> Bool {
  identical(@roster, before.roster)
    and @box.digits == before.box.digits
    and (every line in lines { is_readable(line, @roster) })
    and every words: List<u64> {
      @box.copies_of(words)
        == before.box.copies_of(words)
          + lines.sum(line => copies_like(line, @roster, @box.digits, words))
    }
}

// The same for a parser, if it had read the candidates before.
pub spec fn Parser.has_read(self, before: Parser, text: [u8]) -> Bool {
  has_lines(@body, before.body, text)
}

spec fn has_lines(now: Body?, before: Body?, text: [u8]) -> Bool {
  opaque
  earlier = before else return true
  now is some(body) and body.has_read(earlier, text.parts('\n'))
}
