// Lemmas about looking a block's tokens up.
part of quick_lines

// What's known after a token. `marks` is the sum of the candidates' bits so far.
spec data State { token: Token? = none, end: Int = 0, window: u64 = 0, marks: Int = 0 }

// There's a state before the first token and after each, and `firsts` has each line's first token.
spec data Trace { states: List<State> = [State {}], firsts: List<Int> = [0] }

spec fn Trace.at(self, count: Int) -> State { @states.get(count) else State {} }

spec fn Trace.count(self) -> Int { @states.size - 1 }

spec fn Trace.sum_at(self, count: Int) -> Int { count * (1 << count_shift) + @at(count).marks }

spec fn State.after(self, token: Token?, size: u8, width: bits.Width) -> State {
  State {
    token,
    end: @end + size % 64,
    window: (@window <<% width) | digit_of_token(token),
    marks: @marks + bit_of_token(token),
  }
}

spec fn Trace.after(self, token: Token?, size: u8, width: bits.Width) -> Trace {
  Trace {
    states: @states + [@at(@count()).after(token, size, width)],
    firsts: if ends_line(token) { @firsts + [@states.size] } else { @firsts },
  }
}

// Whether each state follows from the one before. Only the first `real` tokens can be known.
spec fn Trace.follows(self, sizes: [u8], width: bits.Width, names: [Text], real: Int) -> Bool {
  opaque
  0 <= @count() <= sizes.size
    and @at(0).end == 0
    and @at(0).marks == 0
    and every token in 0..@count() {
      state = @at(token + 1)
      identical(state, @at(token).after(state.token, sizes[token], width))
        and if state.token is some(found) { found.is_for(names) and token < real }
    }
}

// Whether a line starts just after each token that ends one.
spec fn Trace.has_lines(self) -> Bool {
  opaque
  @firsts.size > 0
    and @firsts[0] == 0
    and (every first in @firsts { 0 <= first <= @count() })
    and (every line in 1..@firsts.size { @is_line(@firsts[line - 1], @firsts[line]) })
    and every token in @firsts[@firsts.size - 1]..@count() { not ends_line(@at(token + 1).token) }
}

spec fn Trace.is_line(self, start: Int, end: Int) -> Bool {
  start < end
    and ends_line(@at(end).token)
    and every count in start + 1..end { not ends_line(@at(count).token) }
}

spec fn Trace.is_stored(self, windows: [u64], sums: [u64]) -> Bool {
  opaque
  @count() < windows.size
    and @firsts.size <= sums.size
    and (every count in 1..@count() + 1 { windows[count] == @at(count).window })
    and every line, first in @firsts { 0 <= first <= @count() and sums[line] == @sum_at(first) }
}

// Whether each known token is in the text, which starts eight bytes early.
spec fn Trace.is_seen_in(self, text: [u8]) -> Bool {
  opaque
  every token in 0..@count() {
    if @at(token + 1).token is some(found) { appears_at(text, found.text, 8 + @at(token).end) }
  }
}

spec fn are_zeros(bytes: [u8]) -> Bool {
  every byte in bytes { byte == 0 }
}

spec fn Table.token_at(self, at: Int) -> Token? { @tokens.get(at / entry_size - 1) }

proof fn Table.slot_has_entry(self, names: [Text], hash: u16) {
  found = @token_at(@slots[hash])

  require @is_for(names)

  claim is_entry(@entries, @slots[hash], found)
    and if found is some(token) { token.is_for(names) and hash != 0 }
}

proof fn Trace.step_follows(
  self,
  token: Token?,
  sizes: [u8],
  width: bits.Width,
  names: [Text],
  real: Int,
) {
  require 0 <= @count() < sizes.size, @follows(sizes, width, names, real), @has_lines()
  require if token is some(found) { found.is_for(names) and @count() < real }
  claim @after(token, sizes[@count()], width).follows(sizes, width, names, real)
  claim @after(token, sizes[@count()], width).has_lines()
}

proof fn Trace.step_is_stored(
  self,
  token: Token?,
  size: u8,
  width: bits.Width,
  windows: [u64],
  sums: [u64],
  new_windows: [u64],
  new_sums: [u64],
) {
  next = @after(token, size, width)

  require @count() >= 0,
    @is_stored(windows, sums),
    @count() + 1 < new_windows.size,
    @firsts.size < new_sums.size
  require new_windows.size == windows.size, new_sums.size == sums.size
  require (every at in 0..@count() + 1 { new_windows[at] == windows[at] }),
    new_windows[@count() + 1] == next.at(next.count()).window
  require (every at in 0..@firsts.size { new_sums[at] == sums[at] }),
    new_sums[@firsts.size] == next.sum_at(next.count())

  claim next.is_stored(new_windows, new_sums)
}

proof fn Trace.step_is_seen(self, token: Token?, size: u8, width: bits.Width, text: [u8]) {
  require @count() >= 0,
    @is_seen_in(text),
    if token is some(found) { appears_at(text, found.text, 8 + @at(@count()).end) }
  claim @after(token, size, width).is_seen_in(text)
}

// Whether the first `real` tokens are the block's own, and each known one is the text that's there.
spec fn Trace.is_exact(self, block: [u8], real: Int) -> Bool {
  opaque
  0 <= real <= @count() and token_end(block, real) == block.size and every token in 0..real {
    @at(token + 1).end == token_end(block, token + 1)
      and if @at(token + 1).token is some(found) {
        found.text == block[token_end(block, token)..token_end(block, token + 1)]
      }
  }
}

// A size may be 64 too small, but can't be too large. So sizes that add up are all right.
proof fn Trace.shortfall_grows(
  self,
  block: [u8],
  sizes: [u8],
  width: bits.Width,
  names: [Text],
  real: Int,
  low: Int,
  high: Int,
) {
  require @follows(sizes, width, names, real),
    are_sizes(sizes, block, real),
    0 <= low <= high <= @count()
  require every token in real..@count() { sizes.get(token) == 0 }
  decreases high - low
  claim token_end(block, min(low, real)) - @at(low).end
    <= token_end(block, min(high, real)) - @at(high).end

  if low < high {
    @shortfall_grows(block, sizes, width, names, real, low, high - 1)
  }
}

proof fn token_is_whole(block: [u8], start: Int, text: [u8], token: Token, names: [Text]) {
  require token.is_for(names),
    0 <= start <= block.size,
    appears_at(text, block, 8),
    appears_at(text, token.text, 8 + start)
  require block.last() == '\n', start < block.size
  claim token.text == block[start..next_end(block, start)]
}

proof fn Trace.sizes_are_exact(
  self,
  block: [u8],
  text: [u8],
  sizes: [u8],
  width: bits.Width,
  names: [Text],
  real: Int,
) {
  require @follows(sizes, width, names, real), are_sizes(sizes, block, real), real <= @count()
  require every token in real..@count() { sizes.get(token) == 0 }
  require @at(@count()).end == block.size,
    @is_seen_in(text),
    appears_at(text, block, 8),
    block.last() == '\n'
  require every token in 0..real { token_end(block, token) < block.size }
  claim @is_exact(block, real)

  @shortfall_grows(block, sizes, width, names, real, 0, @count())
  prove every count in 0..real + 1 { @at(count).end == token_end(block, count) } by {
    @shortfall_grows(block, sizes, width, names, real, count, @count())
  }

  prove every token in 0..real {
    if @at(token + 1).token is some(found) {
      found.text == block[token_end(block, token)..token_end(block, token + 1)]
    }
  } by {
    if @at(token + 1).token is some(known) {
      token_is_whole(block, token_end(block, token), text, known, names)
    }
  }
}

// Whether these are the running values after the latest token.
spec fn Trace.is_at(self, end: Int, window: u64, sum: u64, line: u64) -> Bool {
  state = @at(@count())
  state.end == end
    and end >= 0
    and state.window == window
    and sum == @sum_at(@count())
    and 0 <= state.marks <= @count() * (1 << 35)
    and line == @firsts.size
    and 0 < line <= @states.size
}

proof fn match_is_token(
  text: [u8],
  start: Int,
  entries: [u8],
  at: Int,
  token: Token,
  names: [Text],
) {
  require token.is_for(names),
    is_entry(entries, at, token),
    0 <= start,
    start + max_token_size <= text.size
  require every k in 0..max_token_size {
    entries[at + k] == 0 or text[start + k] == entries[at + k]
  }

  claim appears_at(text, token.text, start)
}
