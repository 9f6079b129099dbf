// Why a list that states its total can't be miscounted by being cut short. None of this runs.
part of ballot_text

// `start` has read a total and the candidates, and `text` is the rest of the list. If that's
// accepted both whole and cut at `size`, the two have just as many ballots with each ranking.
pub fn cut_changes_no_ballot(start: Parser, text: [u8], size: Size) -> ProofOnly<Bool> {
  require start.has_candidates(), start.total is not none, size <= text.size
  claim if succeeds { result }

  var whole = copy start, cut = copy start
  whole.add_lines(text)
  cut.add_lines(text[..size])
  spec (whole_body, cut_body) = (whole.body, cut.body)
  (whole_box, cut_box) = (whole.finish().box, cut.finish().box)
  proof if start.body is some(first) and cut_body is some(shorter) and whole_body is some(longer) {
    later_lines_only_add(first, shorter, longer, text, size)
  }

  proof cut_box.equal_cast_leaves_none_out(whole_box)
  proof_only(every words: List<u64> { cut_box.copies_of(words) == whole_box.copies_of(words) })
}

// The lines after a line feed can only add ballots.
proof fn later_lines_only_add(start: Body, cut: Body, whole: Body, text: [u8], size: Int) {
  require 0 <= size <= text.size, is_whole(text[..size])
  require has_lines(cut, start, text[..size]), has_lines(whole, start, text)
  claim every words: List<u64> { cut.box.copies_of(words) <= whole.box.copies_of(words) }

  prove every words: List<u64> { cut.box.copies_of(words) <= whole.box.copies_of(words) } by {
    opening_has_no_more(text, size, start.roster, start.box.digits, words)
  }
}

proof fn opening_has_no_more(text: [u8], size: Int, roster: Roster, digits: Digits, words: [u64]) {
  require 0 <= size <= text.size, is_whole(text[..size])
  claim text[..size].parts('\n').sum(line => copies_like(line, roster, digits, words))
    <= text.parts('\n').sum(line => copies_like(line, roster, digits, words))

  prove is_ignored("") and copies_like("", roster, digits, words) == 0
  prove every line in text[size..].parts('\n') { copies_like(line, roster, digits, words) >= 0 }

  if size > 0 {
    lines = text[..size - 1]
    prove text[..size] == lines + ['\n'] + "" and text == lines + ['\n'] + text[size..]
    parts_join(lines, '\n', text[size..])
  }
}
