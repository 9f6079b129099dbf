// Reads the arrays eight entries at a time, into and out of the lanes of a vector.
part of bits

const lanes = 8

// Each list that's passed here needs this many entries after the real ones, since a word of flags
// or a vector may run past them.
pub const overrun = 64 + lanes

// Writes `size` of the numbers, from `start` on. They have to fit in 32 bits.
pub simd fn Numbers.unpack(self, start: Size, size: Size, edit out: [u32]) {
  require start + size <= @size, out.size >= size + overrun
  claim every at in 0..size { out[at] == @item(start + at) }

  if @width > 6 {
    for at in 0..size { out[at] = u32(@at(start + at)) }
    return
  }

  // Eight numbers take a whole number of bytes, and four fit in 32 bits wherever they start.
  (first, middle) = (start * @width, (start + 4) * @width)
  mask = u32(low_bits(@width))
  var shifts = [u32(0); lanes]
  for k in 0..lanes {
    shifts[k] = u32((if k < 4 { first } else { middle }) % 8 + k % 4 * @width)
  }

  var from = first / 8
  gap = middle / 8 - from
  for at in 0..size by lanes {
    invariant 8 * from + first % 8 == (start + at) * @width
    invariant every done in 0..at { out[done] == @item(start + done) }

    (low, high) = (@bytes.load_le32(from), @bytes.load_le32(from + gap))
    edit row = out[at..at + lanes]
    for k in 0..lanes {
      invariant every done in 0..k { row[done] == @item(start + at + done) }

      row[k] = ((if k < 4 { low } else { high }) >> Int(shifts[k] & 31)) & mask
      prove 8 * (if k < 4 { from } else { from + gap }) + shifts[k] == (start + at + k) * @width

      proof @half_word_has_item(if k < 4 { from } else { from + gap }, shifts[k], start + at + k)
    }

    from += @width
  }
}

// The same, for numbers of any width.
pub simd fn Numbers.unpack_wide(self, start: Size, size: Size, edit out: [Int]) {
  require start + size <= @size, out.size >= size + overrun
  claim every at in 0..size { out[at] == @item(start + at) }

  if @width > window_size / 4 {
    for at in 0..size { out[at] = @at(start + at) }
    return
  }

  mask = low_bits(@width)
  var shifts = [0; 4], from = start * @width
  for k in 0..4 { shifts[k] = k * @width }
  for at in 0..size by 4 {
    invariant from == (start + at) * @width
    invariant every done in 0..at { out[done] == @item(start + done) }

    word = @bytes.load_le64(from >> 3) >> (from & 7)
    edit row = out[at..at + 4]
    for k in 0..4 {
      invariant every done in 0..k { row[done] == @item(start + at + done) }

      row[k] = Int((word >> (shifts[k] & 63)) & mask)
      proof @window_has_item(from, shifts[k], start + at + k)
    }

    from += 4 * @width
  }
}

// For each byte, the positions of its set bits.
const set_positions: List<[u32; lanes]> = List.filled_by(256, byte => {
  var row = [u32(0); lanes]
  for k in 0..byte.count_ones() { row[k] = select_in_byte[8 * byte + k] }
  row
})

// For each byte, how many of its bits are set below each position.
const set_below: List<[u32; lanes]> = List.filled_by(256, byte => {
  var row = [u32(0); lanes]
  for k in 0..lanes { row[k] = u32((byte % (1 << k)).count_ones()) }
  row
})

// There's a value for each of `size` flags from `start` on. Copies those whose flag is set, and
// returns how many they are.
pub simd fn Flags.keep(self, start: Size, size: Size, values: [u32], edit out: [u32]) -> Size {
  claim result == @set_in(start, size)
  claim @are_kept(start, size, values, out)

  var kept: Size = 0
  for at in 0..size by window_size {
    invariant kept == @set_in(start, min(at, size)) and @are_kept(start, min(at, size), values, out)

    word = @between(start + at, start + size)
    spec before = out
    keep_in_word(word, values[at..at + window_size], edit out[kept..kept + overrun])
    prove every k in 0..at {
      if @has(start + k) { @set_in(start, k) < kept }
    } by {
      @rank_grows(start + k + 1, start + at)
    }

    prove every k in 0..at {
      if @has(start + k) { out[@set_in(start, k)] == before[@set_in(start, k)] }
    }

    prove every k in at..min(at + window_size, size) {
      if @has(start + k) {
        has_bit(word, k - at) and @set_in(start, k) == kept + ones_below(word, k - at)
      }
    }

    kept += word.count_ones()
  }

  kept
}

// How many of `size` flags from `start` on are set.
pub spec fn Flags.set_in(self, start: Int, size: Int) -> Int {
  @set_before(start + size) - @set_before(start)
}

pub spec fn Flags.are_kept(self, start: Int, size: Int, values: [u32], out: [u32]) -> Bool {
  every at in 0..size {
    if @has(start + at) {
      0 <= @set_in(start, at) < out.size
        and at < values.size
        and out[@set_in(start, at)] == values[at]
    }
  }
}

inline fn keep_in_word(word: u64, from: [u32], edit to: [u32]) {
  require from.size == window_size, to.size == overrun
  claim every at in 0..window_size {
    if has_bit(word, at) { to[ones_below(word, at)] == from[at] }
  }

  for k in 0..window_size / 8 {
    invariant every at in 0..8 * k {
      if has_bit(word, at) { to[ones_below(word, at)] == from[at] }
    }

    place = (word & low_bits(8 * k)).count_ones()
    order = set_positions[u8.wrap(word >> (8 * k))]
    prove place == ones_below(word, 8 * k)
    prove every at in 0..8 * k {
      if has_bit(word, at) { ones_below(word, at) < place }
    } by {
      set_bit_is_counted(word, at, 8 * k)
    }

    prove every at in 8 * k..8 * k + 8 {
      if has_bit(word, at) {
        0 <= ones_below(word, at) - place < 8
          and order[ones_below(word, at) - place] & 7 == at - 8 * k
      }
    } by {
      tables_find_bit(word, 8 * k, at - 8 * k)
    }

    shuffle(from.chunk(k, lanes), order, edit to[place..place + lanes])
  }
}

// Writes a value for each of `size` flags from `start` on, going on to the next value after each
// flag that's set.
pub simd fn Flags.spread(self, start: Size, size: Size, values: [u32], edit out: [u32]) {
  claim @are_spread(start, size, values, out)

  var used: Size = 0
  for at in 0..size by window_size {
    invariant used == @set_in(start, min(at, size))
      and @are_spread(start, min(at, size), values, out)

    word = @between(start + at, start + size)
    spread_in_word(word, values[used..used + overrun], edit out[at..at + window_size])

    used += word.count_ones()
  }
}

pub spec fn Flags.are_spread(self, start: Int, size: Int, values: [u32], out: [u32]) -> Bool {
  every at in 0..size {
    0 <= @set_in(start, at) < values.size
      and at < out.size
      and out[at] == values[@set_in(start, at)]
  }
}

inline fn spread_in_word(word: u64, from: [u32], edit to: [u32]) {
  require from.size == overrun, to.size == window_size
  claim every at in 0..window_size { to[at] == from[ones_below(word, at)] }

  for k in 0..window_size / 8 {
    place = (word & low_bits(8 * k)).count_ones()
    order = set_below[u8.wrap(word >> (8 * k))]
    prove place == ones_below(word, 8 * k)
    prove every at in 8 * k..8 * k + 8 {
      order[at - 8 * k] & 7 == ones_below(word, at) - place
    } by {
      tables_find_bit(word, 8 * k, at - 8 * k)
    }

    shuffle(from[place..place + lanes], order, edit to.chunk(k, lanes))
  }
}

inline fn shuffle(values: [u32], order: [u32; lanes], edit out: [u32]) {
  require values.size == lanes, out.size == lanes
  claim every k in 0..lanes { out[k] == values[Int(order[k] & 7)] }

  var row = [u32(0); lanes]
  for k in 0..lanes { row[k] = values[k] }
  for k in 0..lanes { out[k] = row[Int(order[k] & 7)] }
}

pub const skip_count = 256

// Many calls of `Flags.skip` at once.
pub type Skips {
  pub readonly positions: [Int; skip_count] = [0; skip_count],
  pub readonly counts: [Int; skip_count] = [0; skip_count],
  words: [u64; skip_count] = [0; skip_count],
  next_words: [u64; skip_count] = [0; skip_count],
}

pub fn Skips.new() -> Skips { Skips {} }

// Whether the entry is ready to skip `count` of these flags, from `start` on.
pub spec fn Skips.is_ready(self, at: Int, flags: Flags, start: Int, count: Int) -> Bool {
  0 <= at < skip_count
    and @positions[at] == start
    and @counts[at] == count
    and flags.is_loaded(start, @words[at], @next_words[at])
}

spec fn Flags.is_loaded(self, start: Int, word: u64, next_word: u64) -> Bool {
  opaque
  0 <= start <= 1 << 56
    and (start >> 3) + 8 <= @bytes.size
    and word == @bytes.load_le64(start >> 3)
    and next_word == @bytes.load_le64(min((start >> 3) + 8, @bytes.size - 8))
}

// Whether `position` is where the skip ends, or else is `~start`.
pub spec fn Flags.is_skip_answer(self, start: Int, count: Int, position: Int) -> Bool {
  if position >= 0 { @skips_to(start, count, position) } else { position == -1 - start }
}

pub inline fn Skips.set(edit self, at: Size, flags: Flags, start: Size, count: Size) {
  claim @is_ready(at, flags, start, count)

  @positions[at] = start
  @counts[at] = count
  @words[at] = flags.bytes.load_le64(start >> 3)

  // If the row ends before the next word, the skip does too.
  @next_words[at] = flags.bytes.load_le64(min((start >> 3) + 8, flags.bytes.size - 8))
}

// Moves the first `size` positions. One that would go beyond two words is left as `~start`.
pub simd fn Skips.run(edit self, size: Size) {
  require size <= skip_count
  claim @counts == old @counts
  claim every at in 0..size { @positions[at] == (old self).answer(at) }

  for row in 0..size.ceil_div(lanes) {
    invariant every at in 0..skip_count {
      @positions[at] == if at < lanes * row { (old self).answer(at) } else { (old @positions)[at] }
    }

    for k in 0..lanes {
      at = lanes * row + k
      @positions[at] = skip_in_words(@positions[at], @counts[at], @words[at], @next_words[at])
    }
  }
}

pub spec fn Skips.answer(self, at: Int) -> Int {
  require 0 <= at < skip_count

  skip_in_words(@positions[at], @counts[at], @words[at], @next_words[at])
}

inline fn skip_in_words(start: Int, count: Int, first_word: u64, next_word: u64) -> Int {
  first = first_word & ~low_bits(start & 7)
  is_past = count > first.count_ones()
  word = if is_past { next_word } else { first }
  rank = count -% 1 -% (if is_past { first.count_ones() } else { 0 })
  offset = select_by_halves(word, rank) +% (if is_past { 65 } else { 1 })
  found = if rank < word.count_ones() { (start & ~7) +% offset } else { ~start }
  if count == 0 { start } else { found }
}

// An entry's answer is right, as long as the row has that many set bits.
pub proof fn Skips.answer_is_right(self, at: Int, flags: Flags, start: Int, count: Int) {
  require @is_ready(at, flags, start, count), 0 <= count, flags.has_spare()
  require flags.set_before(start) + count <= flags.set_before(flags.size)
  claim flags.is_skip_answer(start, count, @answer(at))

  first = @words[at] & ~low_bits(start & 7)
  base = 8 * (start >> 3)
  prove start & ~7 == base
  flags.masked_load_counts(start)
  if count > first.count_ones() {
    if flags.size <= base + 64 { flags.rank_grows(flags.size, base + 64) }
    flags.load_counts((start >> 3) + 8, start)
    rank = count - 1 - first.count_ones()
    if rank < @next_words[at].count_ones() {
      flags.select_skips(
        @next_words[at],
        base + 64,
        rank,
        select_by_halves(@next_words[at], rank),
        start,
        count,
      )
    }
  } else if count > 0 {
    flags.select_skips(first, base, count - 1, select_by_halves(first, count - 1), start, count)
  }
}

// This is `select_in_word` with no table and no multiplying, which vectors can't do quickly.
inline fn select_by_halves(word: u64, rank: Int) -> Int {
  claim if 0 <= rank < word.count_ones() { is_nth(word, rank, result) }

  pairs = word -% ((word >> 1) & (0x55 * each_byte))
  nibbles = (pairs & (0x33 * each_byte)) +% ((pairs >> 2) & (0x33 * each_byte))
  bytes = (nibbles +% (nibbles >> 4)) & (0x0f * each_byte)
  quarters = bytes +% (bytes >> 8)
  var position = 0, left = rank
  spec is_valid = 0 <= rank < word.count_ones()
  prove if is_valid { narrows(word, rank, position, left, 64) }
  proof groups_are_counted(word)
  proof halving_narrows(word, rank, position, left, quarters +% (quarters >> 16), 32)
  pass_over(quarters +% (quarters >> 16), 32, edit position, edit left)
  prove if is_valid { narrows(word, rank, position, left, 32) }
  proof halving_narrows(word, rank, position, left, quarters, 16)
  pass_over(quarters, 16, edit position, edit left)
  prove if is_valid { narrows(word, rank, position, left, 16) }
  proof halving_narrows(word, rank, position, left, bytes, 8)
  pass_over(bytes, 8, edit position, edit left)
  proof halving_narrows(word, rank, position, left, nibbles, 4)
  pass_over(nibbles, 4, edit position, edit left)
  prove if is_valid { narrows(word, rank, position, left, 4) }
  proof halving_narrows(word, rank, position, left, pairs, 2)
  pass_over(pairs, 2, edit position, edit left)
  prove if is_valid { narrows(word, rank, position, left, 2) }
  proof halving_narrows(word, rank, position, left, word, 1)
  pass_over(word, 1, edit position, edit left)
  proof if is_valid { ones_below_step(word, position) }
  position
}

// `counts` has the number of set bits in each group of `size` bits.
inline fn pass_over(counts: u64, size: Int, edit position: Int, edit left: Int) {
  count = group_count(counts, position, size)
  is_past = count <= left
  position +%= if is_past { size } else { 0 }
  left -%= if is_past { count } else { 0 }
}

inline fn group_count(counts: u64, position: Int, size: Int) -> Int {
  Int((counts >> (position & 63)) & low_bits(min(size, 8)))
}
