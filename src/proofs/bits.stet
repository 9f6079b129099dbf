// Lemmas about rank and select.
part of bits

// Whether the lowest `size` bits of the word are the flags from `start` on.
pub spec fn Flags.matches(self, word: u64, start: Int, size: Int) -> Bool {
  every k in 0..size { has_bit(word, k) == @has(start + k) }
}

// How many of a word's lowest `size` bits are set.
pub spec fn ones_below(word: u64, size: Int) -> Int {
  if size <= 0 {
    0
  } else if size >= 64 {
    word.count_ones()
  } else {
    (word & low_bits(size)).count_ones()
  }
}

pub proof fn ones_below_step(word: u64, size: Int) {
  require 0 <= size < 64
  claim ones_below(word, size + 1) == ones_below(word, size) + Int(has_bit(word, size)) by {
    cases size
  }
}

pub proof fn Flags.rank_grows(self, low: Int, high: Int) {
  require low <= high
  decreases high - low
  claim 0 <= @set_before(high) - @set_before(low) <= high - low

  if low < high { @rank_grows(low, high - 1) }
}

pub proof fn Flags.word_counts(self, word: u64, start: Int, size: Int) {
  require 0 <= start, 0 <= size <= 64, @matches(word, start, size)
  decreases size
  claim ones_below(word, size) == @set_before(start + size) - @set_before(start)

  if size > 0 {
    @word_counts(word, start, size - 1)
    ones_below_step(word, size - 1)
  }
}

proof fn Flags.load_matches(self, at: Int) {
  require 0 <= at, at + 8 <= @bytes.size
  claim @matches(@bytes.load_le64(at), 8 * at, 64)

  stream.load_matches(@bytes, at)
}

// A position is before the end of `count` set bits exactly if fewer than that come before it.
pub proof fn Flags.select_undoes_rank(self, count: Int, at: Int) {
  require 0 <= at < @size
  claim (at < @after(count)) == (@set_before(at) < count)
}

pub proof fn Flags.select_grows(self, low: Int, high: Int) {
  require low <= high
  claim @after(low) <= @after(high)
}

pub proof fn Flags.rank_undoes_select(self, count: Int) {
  require 0 <= count <= @set_before(@size)
  claim @set_before(@after(count)) == count
}

pub proof fn Flags.skip_selects(self, first: Int, count: Int, end: Int) {
  require 0 <= first, 0 <= count, first + count <= @set_before(@size)
  require @skips_to(@after(first), count, end)
  claim end == @after(first + count)

  @rank_undoes_select(first)
  if count > 0 {
    if end > @size { @rank_grows(@size, end - 1) }
    if end < @size { @select_undoes_rank(first + count, end) }
  }
}

// Whether the word has a set bit at `position`, with `rank` others below it.
spec fn is_nth(word: u64, rank: Int, position: Int) -> Bool {
  0 <= position < 64 and has_bit(word, position) and ones_below(word, position) == rank
}

// Whether the word has the flags from `base` on, but for those before `start`, and `before` flags
// are set before the first that it has.
spec fn Flags.counts_from(self, word: u64, base: Int, before: Int, start: Int) -> Bool {
  opaque
  0 <= base
    and start < base + 8
    and before + word.count_ones() == @set_before(base + 64)
    and every k in 0..64 {
      if has_bit(word, k) {
        base + k >= start
          and @has(base + k)
          and before + ones_below(word, k) == @set_before(base + k)
      }
    }
}

proof fn Flags.load_counts(self, at: Int, start: Int) {
  require 0 <= at, at + 8 <= @bytes.size, start <= 8 * at
  claim @counts_from(@bytes.load_le64(at), 8 * at, @set_before(8 * at), start)

  word = @bytes.load_le64(at)
  @load_matches(at)
  prove every k in 0..65 {
    ones_below(word, k) == @set_before(8 * at + k) - @set_before(8 * at)
  } by {
    @word_counts(word, 8 * at, k)
  }
}

proof fn masking_drops_ones(word: u64, low: Int, size: Int) {
  require 0 <= low < 8, 0 <= size <= 64
  decreases size
  claim ones_below(word & ~low_bits(low), size)
    == ones_below(word, size) - ones_below(word, min(low, size))

  if size > 0 {
    masking_drops_ones(word, low, size - 1)
    ones_below_step(word, size - 1)
    ones_below_step(word & ~low_bits(low), size - 1)
    prove has_bit(word & ~low_bits(low), size - 1) == (size > low and has_bit(word, size - 1))
  }
}

proof fn Flags.masked_load_counts(self, start: Size) {
  require (start >> 3) + 8 <= @bytes.size
  claim @counts_from(
    @bytes.load_le64(start >> 3) & ~low_bits(start & 7),
    8 * (start >> 3),
    @set_before(start),
    start,
  )

  (at, low) = (start >> 3, start & 7)
  word = @bytes.load_le64(at)
  masked = word & ~low_bits(low)
  @load_matches(at)
  @word_counts(word, 8 * at, low)
  prove every k in 0..64 { has_bit(masked, k) == (k >= low and has_bit(word, k)) }
  prove every k in low..65 {
    ones_below(masked, k) == @set_before(8 * at + k) - @set_before(start)
  } by {
    @word_counts(word, 8 * at, k)
    masking_drops_ones(word, low, k)
  }
}

proof fn Flags.select_skips(
  self,
  word: u64,
  base: Int,
  rank: Int,
  offset: Int,
  start: Int,
  count: Int,
) {
  require count > 0, is_nth(word, rank, offset)
  require @counts_from(word, base, @set_before(start) + count - 1 - rank, start)
  claim @skips_to(start, count, base + offset + 1)
}

// The number of set bits in each byte of the word.
spec fn byte_counts(word: u64) -> u64 {
  pairs = word -% ((word >> 1) & (0x55 * each_byte))
  nibbles = (pairs & (0x33 * each_byte)) +% ((pairs >> 2) & (0x33 * each_byte))
  (nibbles +% (nibbles >> 4)) & (0x0f * each_byte)
}

proof fn ones_below_splits(word: u64, low: Int, size: Int) {
  require 0 <= low < 64, 0 <= size, low + size <= 64
  decreases size
  claim ones_below(word, low + size) == ones_below(word, low) + ones_below(word >> low, size)

  if size > 0 {
    ones_below_splits(word, low, size - 1)
    ones_below_step(word, low + size - 1)
    ones_below_step(word >> low, size - 1)
    prove has_bit(word >> low, size - 1) == has_bit(word, low + size - 1)
  }
}

proof fn table_selects(byte: u8, rank: Int) {
  require 0 <= rank < 8, rank < byte.count_ones()
  claim select_in_byte[8 * Int(byte) + rank] < 8
    and is_nth(u64(byte), rank, select_in_byte[8 * Int(byte) + rank]) by bits
}

proof fn byte_selects(word: u64, shift: Int, rank: Int) {
  require 0 <= shift <= 56
  require 0 <= rank < ones_below(word, shift + 8) - ones_below(word, shift)
  claim rank < 8
    and is_nth(
      word,
      ones_below(word, shift) + rank,
      shift + select_in_byte[8 * Int(u8.wrap(word >> shift)) + rank],
    )

  byte = u8.wrap(word >> shift)
  ones_below_splits(word, shift, 8)
  table_selects(byte, rank)
  position = Int(select_in_byte[8 * Int(byte) + rank])
  ones_below_splits(word, shift, position)
  prove ones_below(word >> shift, position) == ones_below(u64(byte), position)
  prove has_bit(word, shift + position)
}

proof fn totals_are_counted(word: u64) {
  claim every k in 0..8 {
    byte_of(byte_counts(word) *% each_byte, k) == ones_below(word, 8 * k + 8)
  }
}

// The top bit of each byte that's above `rank`.
spec fn bytes_above(totals: u64, rank: u8) -> u64 {
  ((totals | (0x80 * each_byte)) -% (u64(rank) +% 1) *% each_byte) & (0x80 * each_byte)
}

proof fn subtracting_compares_bytes(totals: u64, rank: u8) {
  require rank < 64, totals & (0x80 * each_byte) == 0
  claim every k in 0..8 {
    has_bit(bytes_above(totals, rank), 8 * k + 7) == (byte_of(totals, k) > rank)
  }
}

proof fn lowest_mark_is_first(marks: u64) {
  require marks & (0x80 * each_byte) == marks, has_bit(marks, 63)
  claim marks.trailing_zeros() < 64 and marks.trailing_zeros() % 8 == 7
  claim has_bit(marks, marks.trailing_zeros())
  claim not has_bit(marks, marks.trailing_zeros() - 8)
}

// Whether the set bit of this rank is among the `size` bits from `position` on, after `left`
// others.
spec fn narrows(word: u64, rank: Int, position: Int, left: Int, size: Int) -> Bool {
  size > 0
    and 0 <= position <= 64 - size
    and position % size == 0
    and 0 <= left == rank - ones_below(word, position)
    and rank < ones_below(word, position + size)
}

// Whether `counts` has the number of set bits in the lower half of each group of `2 * size`.
spec fn counts_groups(counts: u64, word: u64, size: Int) -> Bool {
  opaque
  0 < size <= 32 and every position in 0..64 {
    if position % (2 * size) == 0 {
      group_count(counts, position, size) == ones_below(word >> position, size)
    }
  }
}

proof fn groups_are_counted(word: u64) {
  pairs = word -% ((word >> 1) & (0x55 * each_byte))
  nibbles = (pairs & (0x33 * each_byte)) +% ((pairs >> 2) & (0x33 * each_byte))
  bytes = byte_counts(word)
  quarters = bytes +% (bytes >> 8)
  claim counts_groups(word, word, 1)
  claim counts_groups(pairs, word, 2)
  claim counts_groups(nibbles, word, 4)
  claim counts_groups(bytes, word, 8)
  claim counts_groups(quarters, word, 16)
  claim counts_groups(quarters +% (quarters >> 16), word, 32)
}

proof fn halving_narrows(word: u64, rank: Int, position: Int, left: Int, counts: u64, size: Int) {
  require counts_groups(counts, word, size), size is 1 | 2 | 4 | 8 | 16 | 32
  claim if narrows(word, rank, position, left, 2 * size) {
    group_count(counts, position, size)
      == ones_below(word, position + size) - ones_below(word, position)
  }

  if narrows(word, rank, position, left, 2 * size) { ones_below_splits(word, position, size) }
}

proof fn Flags.window_counts(self, window: u64, start: Int, size: Int) {
  require 0 <= start, size <= window_size, @matches(window, start, window_size)
  claim if size >= 0 { @are_in(window & low_bits(size), start, size) }

  if size >= 0 {
    word = window & low_bits(size)
    prove every k in 0..size { ones_below(word, k) == @set_in(start, k) } by {
      @word_counts(word, start, k)
    }

    @word_counts(window, start, size)
  }
}

proof fn Numbers.half_word_has_item(self, at: Int, shift: Int, index: Int) {
  require 0 <= at,
    at + 4 <= @bytes.size,
    0 <= shift < 32,
    shift + @width <= 32,
    8 * at + shift == index * @width
  claim (@bytes.load_le32(at) >> shift) & u32(low_bits(@width)) == @item(index)

  word = u64(@bytes.load_le32(at))

  stream.field_is_number(word, @bytes, 8 * at, shift, @width)
}

proof fn Numbers.window_has_item(self, from: Int, shift: Int, index: Int) {
  require 0 <= from,
    (from >> 3) + 8 <= @bytes.size,
    0 <= shift,
    shift + @width <= window_size,
    from + shift == index * @width
  claim ((@bytes.load_le64(from >> 3) >> (from & 7)) >> shift) & low_bits(@width) == @item(index)

  stream.shifted_load_matches(@bytes, from)
  stream.field_is_number(@bytes.load_le64(from >> 3) >> (from & 7), @bytes, from, shift, @width)
}

proof fn set_bit_is_counted(word: u64, at: Int, size: Int) {
  require 0 <= at < size <= 64, has_bit(word, at)
  decreases size
  claim ones_below(word, at) < ones_below(word, size)

  ones_below_step(word, size - 1)
  if at < size - 1 { set_bit_is_counted(word, at, size - 1) }
}

// The build works this out, since the tables are too large for a proof to search.
const are_tables_right: Bool = check_tables(set_positions, set_below)

fn check_tables(positions: [[u32; lanes]], below: [[u32; lanes]]) -> Bool {
  claim if result { are_byte_tables(positions, below) }

  positions.size == 256 and below.size == 256 and every byte in 0..256 {
    every k in 0..lanes {
      below[byte][k] == (u64(byte) & low_bits(k)).count_ones()
        and below[byte][k] < 8
        and ((byte >> k) & 1 == 0 or positions[byte][below[byte][k]] == k)
    }
  }
}

spec fn are_byte_tables(positions: [[u32; lanes]], below: [[u32; lanes]]) -> Bool {
  opaque
  positions.size == 256 and below.size == 256 and every byte in 0..256 {
    every k in 0..lanes {
      below[byte][k] == ones_below(u64(byte), k)
        and below[byte][k] < 8
        and (not has_bit(u64(byte), k) or positions[byte][below[byte][k]] == k)
    }
  }
}

proof fn tables_count_byte(positions: [[u32; lanes]], below: [[u32; lanes]], byte: u8, k: Int) {
  require 0 <= k < 8, are_byte_tables(positions, below)
  claim ones_below(u64(byte), k) < 8 and below[byte][k] == ones_below(u64(byte), k)
  claim if has_bit(u64(byte), k) { positions[byte][ones_below(u64(byte), k)] == k }
}

proof fn tables_find_bit(word: u64, shift: Int, k: Int) {
  byte = u8.wrap(word >> shift)
  rank = ones_below(word, shift + k) - ones_below(word, shift)

  require 0 <= shift <= 56, 0 <= k < 8

  claim 0 <= rank < 8 and set_below[byte][k] == rank
  claim if has_bit(word, shift + k) { set_positions[byte][rank] == k }

  ones_below_splits(word, shift, k)
  prove ones_below(word >> shift, k) == ones_below(u64(byte), k)
  prove are_tables_right
  tables_count_byte(set_positions, set_below, byte, k)
}
