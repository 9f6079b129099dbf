// What the quick reader has to find, for the claims. None of this runs.
part of quick_lines

// Whether this is one whole line, and lists just these candidates' names, in order and once each.
pub spec fn is_written(line: [u8], ranking: [Int], names: [Text]) -> Bool {
  line.last() == '\n'
    and not line[..line.size - 1].has('\n')
    and not line[..line.size - 1].has(':')
    and has_only_paired_returns(line)
    and lots.is_ranking(ranking, names.size)
    and line[..line.size - 1].parts(',').map(part => part.trim())
      == ranking.map(choice => name_of(choice, names))
}

// Whether each CR is part of a CR LF.
pub spec fn has_only_paired_returns(text: [u8]) -> Bool {
  every at, byte in text {
    if byte == '\r' { text.get(at + 1) == '\n' }
  }
}

spec fn name_of(candidate: Int, names: [Text]) -> [u8] { names.get(candidate) else "" }

// Where a line starts in the block that was scanned.
pub spec fn QuickLines.line_start(self, line: Int) -> Int {
  token_end(@block, @trace.first_token(line))
}

pub spec fn QuickLines.line_text(self, line: Int) -> [u8] {
  @block[@line_start(line)..max(@line_start(line), @line_start(line + 1))]
}

pub spec fn QuickLines.ranking(self, line: Int) -> List<Int> {
  @trace.choices(@trace.first_token(line), @trace.first_token(line + 1))
}

// How many of the lines from `first` up to `end` have a ranking with these words.
pub spec fn QuickLines.lines_like(self, first: Int, end: Int, words: [u64]) -> Int {
  decreases end - first

  if end <= first {
    0
  } else {
    @lines_like(first, end - 1, words) + Int(words == @digits.words_of(@ranking(end - 1)))
  }
}
