// Lemmas about reading a list's lines, some quickly and some slowly.
part of ballot_text

spec fn is_whole(text: [u8]) -> Bool { text.is_empty() or text.last() == '\n' }

proof fn nothing_is_read(body: Body?) { claim has_lines(body, body, "") }

// A line feed at the end only adds an empty line.
proof fn last_feed_adds_nothing(now: Body?, before: Body?, text: [u8]) {
  claim has_lines(now, before, text + ['\n']) == has_lines(now, before, text)

  parts_join(text, '\n', "")
  prove (text + ['\n']).parts('\n') == text.parts('\n') + ["".bytes] and is_ignored("")
  if now is some(body) {
    prove every words: List<u64> { copies_like("", body.roster, body.box.digits, words) == 0 }
  }
}

proof fn readings_join(first: Body?, middle: Body?, last: Body?, earlier: [u8], later: [u8]) {
  require has_lines(middle, first, earlier), has_lines(last, middle, later), is_whole(earlier)
  claim has_lines(last, first, earlier + later)

  if earlier.is_empty() {
    prove earlier.parts('\n') == ["".bytes] and is_ignored("")
    if middle is some(body) {
      prove every words: List<u64> { copies_like("", body.roster, body.box.digits, words) == 0 }
    }

    prove earlier + later == later
  } else {
    lines = earlier[..earlier.size - 1]
    prove earlier == lines + ['\n']
    last_feed_adds_nothing(middle, first, lines)
    parts_join(lines, '\n', later)
    prove (earlier + later).parts('\n') == lines.parts('\n') + later.parts('\n')
  }
}

// Whether the text up to `end` has been read, and the rest starts a line.
spec fn has_read_to(now: Body?, first: Body?, text: [u8], end: Int) -> Bool {
  0 <= end <= text.size
    and has_lines(now, first, text[..end])
    and (end == text.size or is_whole(text[..end]))
}

proof fn reading_goes_on(
  first: Body?,
  middle: Body?,
  last: Body?,
  text: [u8],
  start: Int,
  end: Int,
) {
  require has_read_to(middle, first, text, start),
    start <= end <= text.size,
    has_lines(last, middle, text[start..end])
  require start < text.size or is_whole(text)
  require end == start or end == text.size or text[end - 1] == '\n'
  claim has_read_to(last, first, text, end)

  readings_join(first, middle, last, text[..start], text[start..end])
}

proof fn spaces_end_in_opening(text: [u8], size: Int, start: Int) {
  require 0 <= start <= size <= text.size, spaces_from(text[..size], start) < size
  decreases size - start
  claim spaces_from(text, start) == spaces_from(text[..size], start)

  if spaces_from(text[..size], start) > start { spaces_end_in_opening(text, size, start + 1) }
}

proof fn names_give_ranking(marks: [[u8]], ranking: [Int], roster: Roster) {
  require lots.is_ranking(ranking, roster.names.size), marks.size == ranking.size
  require every at, choice in ranking { marks[at] == roster.names[choice].bytes }
  decreases ranking.size
  claim ranking_of(marks, roster) == ranking
    and every mark in marks { roster.position(mark) is not none }

  if ranking.last() is some(choice) {
    names_give_ranking(marks[..marks.size - 1], ranking[..ranking.size - 1], roster)
  }
}

// The quick reader's kind of line means to the slow reader what it does to the quick one.
proof fn written_line_is_a_ballot(line: [u8], ranking: [Int], roster: Roster) {
  text = line[..max(line.size - 1, 0)]

  require quick_lines.is_written(line, ranking, roster.names)

  claim is_readable(text, roster) and not is_ignored(text) and copies_on(text) == 1
  claim ranking_of(marks_on(text), roster) == ranking

  cut_join(text, ':', "")
  names_give_ranking(marks_on(text), ranking, roster)
  size = text.find_or_end(',')
  prove text[..size].trim() == marks_on(text)[0]
  spaces_end_in_opening(text, size, 0)
}

proof fn quick_lines_add_up(quick: QuickLines, roster: Roster, first: Int, end: Int) {
  lines = quick.block[
    quick.line_start(first)..max(quick.line_start(first), quick.line_start(end))
  ].parts('\n')

  require quick.line_count > 0, 0 <= first <= end <= quick.line_count, quick.names == roster.names
  require every line in first..end {
    quick_lines.is_written(quick.line_text(line), quick.ranking(line), quick.names)
  }

  decreases end - first

  claim quick.line_start(first) <= quick.line_start(end)
  claim lines.last() == "".bytes and every line in lines { is_readable(line, roster) }
  claim every words: List<u64> {
    lines.sum(line => copies_like(line, roster, quick.digits, words))
      == quick.lines_like(first, end, words)
  }

  prove is_ignored("")
    and every words: List<u64> { copies_like("", roster, quick.digits, words) == 0 }
  if first < end {
    quick_lines_add_up(quick, roster, first, end - 1)
    (start, middle, stop) =
      (quick.line_start(first), quick.line_start(end - 1), quick.line_start(end))
    prove quick_lines.is_written(quick.line_text(end - 1), quick.ranking(end - 1), quick.names)
    written_line_is_a_ballot(quick.line_text(end - 1), quick.ranking(end - 1), roster)
    text = quick.block[middle..stop - 1]
    prove text == quick.line_text(end - 1)[..quick.line_text(end - 1).size - 1]
    prove quick.block[start..stop] == quick.block[start..middle] + text + ['\n']
    quick.line_follows_feed(end - 1)
    line_is_added(quick.block[start..middle], text)
    prove every words: List<u64> {
      copies_like(text, roster, quick.digits, words)
        == Int(words == quick.digits.words_of(quick.ranking(end - 1)))
    }

    earlier = quick.block[start..middle].parts('\n')
    prove earlier == earlier[..earlier.size - 1] + ["".bytes]
  }
}

proof fn quick_lines_hide_none(quick: QuickLines, first: Int, end: Int) {
  require quick.line_count > 0, 0 <= first <= end <= quick.line_count
  require every line in first..end {
    quick_lines.is_written(quick.line_text(line), quick.ranking(line), quick.names)
  }

  decreases end - first

  claim quick.line_start(first) <= quick.line_start(end)
  claim every at in quick.line_start(first)..quick.line_start(end) {
    if quick.block.get(at) == '\r' { quick.block.get(at + 1) == '\n' }
  }

  if first < end { quick_lines_hide_none(quick, first, end - 1) }
}

proof fn line_is_added(text: [u8], line: [u8]) {
  lines = text.parts('\n')

  require is_whole(text), not line.has('\n')

  claim (text + line + ['\n']).parts('\n') == lines[..lines.size - 1] + [line, "".bytes]

  if text.size > 0 {
    earlier = text[..text.size - 1]
    prove text == earlier + ['\n'] + ""
      and text + line + ['\n'] == earlier + ['\n'] + (line + ['\n'] + "")
  }
}

// Whether the parser has kept what it reads ballots with: its quick reader, and once it has read
// the candidates, them and its total.
spec fn has_same_setup(now: Parser, before: Parser) -> Bool {
  (now.quick is none) == (before.quick is none)
    and has_same_total(now, before)
    and has_same_roster(now, before)
}

spec fn has_same_roster(now: Parser, before: Parser) -> Bool {
  if before.body is some(earlier) {
    now.body is some(body) and identical(body.roster, earlier.roster)
  }
}

spec fn has_same_total(now: Parser, before: Parser) -> Bool {
  if before.body is not none { now.body is not none and now.total == before.total }
}
