// Lemmas about making ballots of the lines that were found.
part of quick_lines

spec fn Trace.first_token(self, line: Int) -> Int { @firsts.get(line) else 0 }

spec fn Trace.choices(self, start: Int, end: Int) -> List<Int> {
  range_list(start, end).map(token => @choice(token))
}

spec fn Trace.choice(self, token: Int) -> Int {
  if @at(token + 1).token is some(found) { found.candidate } else { -1 }
}

// Whether these tokens are all known, and name different candidates.
spec fn Trace.are_distinct(self, start: Int, end: Int) -> Bool {
  every token in start..end {
    @choice(token) >= 0 and every earlier in start..token { @choice(earlier) != @choice(token) }
  }
}

proof fn adding_a_bit(marks: u64, bit: Int) {
  sum = marks +% (u64(1) << bit)

  require marks < 1 << count_shift, 0 <= bit < mark_bits

  claim sum.count_ones() <= marks.count_ones() + Int(not has_bit(marks, bit))
  claim if not has_bit(marks, bit) { sum == marks | (u64(1) << bit) }
}

spec fn Trace.marks_in(self, start: Int, end: Int) -> u64 {
  marks = @at(end).marks - @at(start).marks
  if 0 <= marks < 1 << count_shift { u64(marks) } else { 0 }
}

spec fn QuickLines.is_scanned(self) -> Bool { @line_count > 0 }

// A known token has two bytes or more, so the marks of a whole block can't reach the count.
proof fn QuickLines.marks_stay_low(self, start: Int, end: Int) {
  require @is_scanned(), 0 <= start <= end <= @token_count
  decreases end - start
  claim 0
    <= @trace.at(end).marks - @trace.at(start).marks
    <= (1 << 34) * (token_end(@block, end) - token_end(@block, start))

  if start < end {
    @marks_stay_low(start, end - 1)
    @token_is_step(end - 1)
  }
}

proof fn QuickLines.token_is_step(self, token: Int) {
  (before, state) = (@trace.at(token), @trace.at(token + 1))
  (start, end) = (token_end(@block, token), token_end(@block, token + 1))

  require @is_scanned(), 0 <= token < @token_count

  claim state.marks == before.marks + bit_of_token(state.token)
  claim state.window == (before.window <<% @digits.width) | digit_of_token(state.token)
  claim start <= end and @scratch.sizes.get(token) == end - start
  claim if state.token is some(found) {
    found.is_for(@names) and found.text == @block[start..end] and end - start >= 2
  }

  prove token == 0 or @trace.at(token - 1 + 1).end == start
}

proof fn QuickLines.ones_show_distinct(self, start: Int, end: Int) {
  marks = @trace.marks_in(start, end)

  require @is_scanned(), 0 <= start <= end <= @token_count
  decreases end - start

  claim marks.count_ones() <= end - start
  claim if marks.count_ones() == end - start {
    @trace.are_distinct(start, end)
      and every token in start..end { has_bit(marks, @trace.choice(token) % mark_bits) }
  }

  if start < end {
    @ones_show_distinct(start, end - 1)
    @marks_stay_low(start, end - 1)
    @token_is_step(end - 1)
    if @trace.at(end).token is some(found) {
      (before, bit) = (@trace.marks_in(start, end - 1), found.candidate % mark_bits)
      adding_a_bit(before, bit)
      prove marks == before +% (u64(1) << bit)
      prove every k in 0..64 {
        has_bit(before | (u64(1) << bit), k) == (k == bit or has_bit(before, k))
      }
    }
  }
}

proof fn QuickLines.sum_has_count(self, line: Int) {
  first = @trace.first_token(line)

  require @is_scanned(), 0 <= line <= @line_count

  claim line < @scratch.sums.size
    and 0 <= first <= @token_count
    and first <= @trace.count()
    and @scratch.sums[line] == @trace.sum_at(first)
  claim 0 <= @trace.at(first).marks < 1 << count_shift
    and @scratch.sums[line] >> count_shift == first
  claim line == 0 or @trace.is_line(@trace.first_token(line - 1), first)

  @marks_stay_low(0, first)
}

// Whether the line's tokens are all known and different, and are this many.
spec fn QuickLines.is_usual(self, line: Int, size: Int) -> Bool {
  (start, end) = (@trace.first_token(line), @trace.first_token(line + 1))
  @is_scanned()
    and 0 <= line < @line_count
    and 0 <= start < end <= @token_count
    and size == end - start
    and @trace.is_line(start, end)
    and @trace.are_distinct(start, end)
}

proof fn QuickLines.sums_show_usual(self, line: Int, sum: u64) {
  require @is_scanned(),
    0 <= line < @line_count,
    line + 1 < @scratch.sums.size,
    sum == @scratch.sums[line + 1] -% @scratch.sums[line]
  claim if (sum & bits.low_bits(count_shift)).count_ones() == sum >> count_shift {
    @is_usual(line, sum >> count_shift)
  }

  (start, end) = (@trace.first_token(line), @trace.first_token(line + 1))
  @marks_stay_low(start, end)
  prove sum == (end - start) * (1 << count_shift) + @trace.marks_in(start, end)
  @ones_show_distinct(start, end)
}

proof fn QuickLines.tokens_list_names(self, start: Int, end: Int) {
  (from, to) = (token_end(@block, start), token_end(@block, end))

  require @is_scanned(),
    0 <= start < end <= @token_count,
    every token in start..end { @trace.choice(token) >= 0 }
  require every count in start + 1..end { not ends_line(@trace.at(count).token) }
  decreases end - start

  claim not @block[from..max(from, to - 1)].has(':')
  claim has_only_paired_returns(@block[from..max(from, to)])
  claim from < to
    and not @block[from..to - 1].has('\n')
    and @block[to - 1] == if ends_line(@trace.at(end).token) { '\n' } else { ',' }
  claim @block[from..to - 1].parts(',').map(part => part.trim())
    == @trace.choices(start, end).map(choice => name_of(choice, @names))

  middle = token_end(@block, end - 1)
  @token_is_step(end - 1)
  body = @block[middle..to - 1]
  prove not body.has(',')
    and not body.has('\n')
    and body.trim() == name_of(@trace.choice(end - 1), @names)
  parts_one(body, ',')
  if start < end - 1 {
    @tokens_list_names(start, end - 1)
    prove @block[from..to - 1] == @block[from..middle - 1] + [','] + body
    parts_join(@block[from..middle - 1], ',', body)
    prove @trace.choices(start, end) == @trace.choices(start, end - 1) + [@trace.choice(end - 1)]
  }
}

proof fn QuickLines.usual_line_is_written(self, line: Int, size: Int) {
  require @is_usual(line, size)
  claim is_written(@line_text(line), @ranking(line), @names)

  (start, end) = (@trace.first_token(line), @trace.first_token(line + 1))
  @tokens_list_names(start, end)
  prove every token in start..end { @trace.choice(token) < @names.size }
}

proof fn shifts_add(window: u64, digit: u64, width: Int, shift: Int) {
  require 0 < width <= 62, 0 <= shift < 64, shift + width <= 64
  claim ((window <<% width) | digit) <<% shift
    == (if shift + width < 64 { window <<% (shift + width) } else { 0 }) | (digit <<% shift)
}

proof fn QuickLines.window_spells(self, line: Int, size: Int, start: Int, count: Int) {
  first = @trace.first_token(line)

  require @is_usual(line, size), 0 <= start, 0 < count <= @digits.per_word, start + count <= size
  decreases count

  claim 0 < count * @digits.width <= 62
  claim @trace.at(first + start + count).window <<% (64 - count * @digits.width)
    == @digits.spelling(@ranking(line), start, count)

  token = first + start + count - 1
  @token_is_step(token)
  prove @trace.choice(token) >= 0 and @ranking(line).get(start + count - 1) == @trace.choice(token)
  shifts_add(
    @trace.at(token).window,
    digit_of_token(@trace.at(token + 1).token),
    @digits.width,
    64 - count * @digits.width,
  )
  if count > 1 { @window_spells(line, size, start, count - 1) }
}

proof fn QuickLines.window_is_stored(self, count: Int) {
  require @is_scanned(), 0 < count <= @token_count
  claim count < @scratch.windows.size and @scratch.windows[count] == @trace.at(count).window
}

proof fn QuickLines.head_is_ranking(self, line: Int, size: u64) {
  end = @trace.first_token(line + 1)

  require @is_usual(line, size), size <= @digits.per_word

  claim end < @scratch.windows.size
    and @digits.words_of(@ranking(line))
      == [@scratch.windows[end] <<% Int((64 -% size *% u64(@digits.width)) & 63)]

  @window_spells(line, size, 0, size)
}

// How many of the first `end` lines from `first` on are chosen, and have a ranking with these
// words.
spec fn QuickLines.chosen_like(self, first: Int, chosen: u64, end: Int, words: [u64]) -> Int {
  if end <= 0 { return 0 }
  @chosen_like(first, chosen, end - 1, words)
    + Int(has_bit(chosen, end - 1) and words == @digits.words_of(@ranking(first + end - 1)))
}

proof fn QuickLines.unchosen_add_nothing(self, first: Int, chosen: u64, start: Int, end: Int) {
  require 0 <= start <= end, every k in start..end { not has_bit(chosen, k) }
  decreases end - start
  claim every words: List<u64> {
    @chosen_like(first, chosen, end, words) == @chosen_like(first, chosen, start, words)
  }

  if start < end { @unchosen_add_nothing(first, chosen, start, end - 1) }
}

proof fn QuickLines.short_and_long_are_all(
  self,
  first: Int,
  count: Int,
  heads: [u64; 64],
  short: u64,
  long: u64,
  end: Int,
  words: [u64],
) {
  require 0 <= end <= 64, 0 <= count
  require every k in 0..64 {
    Int(has_bit(short, k)) + Int(has_bit(long, k)) == Int(k < count)
  }

  require every k in 0..64 {
    if has_bit(short, k) { @digits.words_of(@ranking(first + k)) == [heads[k]] }
  }

  decreases end
  claim ballots.heads_like(heads, short, end, words) + @chosen_like(first, long, end, words)
    == @lines_like(first, first + min(end, count), words)

  if end > 0 {
    @short_and_long_are_all(first, count, heads, short, long, end - 1, words)
  }
}

proof fn QuickLines.lines_add_up(self, first: Int, middle: Int, end: Int) {
  require first <= middle <= end
  decreases end - middle
  claim every words: List<u64> {
    @lines_like(first, end, words)
      == @lines_like(first, middle, words) + @lines_like(middle, end, words)
  }

  if middle < end { @lines_add_up(first, middle, end - 1) }
}

proof fn QuickLines.sizes_add_up(self, start: Int, end: Int) {
  require @is_scanned(), 0 <= start <= end <= @token_count, end <= @scratch.sizes.size
  decreases end - start
  claim @scratch.sizes[start..end].sum() == token_end(@block, end) - token_end(@block, start)

  if start < end { @sizes_add_up(start, end - 1) }
}

pub proof fn QuickLines.line_follows_feed(self, line: Int) {
  require @line_count > 0, 0 <= line <= @line_count
  claim if line == 0 {
    @line_start(line) == 0
  } else {
    @line_start(line) > 0 and @block[@line_start(line) - 1] == '\n'
  }
}
