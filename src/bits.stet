// The arrays that the tree is made of: numbers of one narrow width, and single bits that can be
// counted (rank) and searched (select). They're read in place, from the bytes of a packed file.
part bit_lanes, proofs/bits

import cursor { Cursor }
import cursor/low_bits as stream

pub type Width = Int where 0 <= it <= 63

// Returns the fewest bits that can hold each number from 0 to `largest`.
pub fn width_for(largest: Int) -> Width {
  require largest >= 0

  u64(largest).bit_width()
}

// An array has to be followed by this many bytes of anything, so that each read can take a word.
pub const spare_bytes = 8

// Numbers of one width, side by side and lowest bit first.
pub type Numbers { pub readonly width: Width, pub readonly size: Size, bytes: [u8] }

// Returns none if the input ends too soon, or if the last byte isn't filled with zeros.
pub fn Numbers.read(edit input: Cursor, width: Width, size: Size) -> Numbers? {
  claim if result is some(numbers) { numbers.width == width and numbers.size == size }

  bit_count = size * width
  bytes = try input.rest.slice(0, bit_count.ceil_div(8) + spare_bytes)
  _ = input.bytes(bytes.size - spare_bytes) catch _ { return none }
  if bit_count % 8 > 0 and bytes[bit_count / 8] >> (bit_count % 8) != 0 { return none }
  Numbers { width, size, bytes }
}

// The number at an index, read a bit at a time.
pub spec fn Numbers.item(self, index: Int) -> Int {
  opaque

  claim result >= 0

  stream.number_at(@bytes, index * @width, @width)
}

pub inline fn Numbers.at(self, index: Int) -> Int {
  require 0 <= index < @size
  claim result == @item(index)

  start = index * @width
  (at, shift) = (start >> 3, start & 7)
  var word = @bytes.load_le64(at) >> shift
  if @width > 57 { word |= (u64(@bytes[at + 8]) << 56) <<% (8 - shift) }
  proof stream.shifted_load_matches(@bytes, start)
  proof stream.field_is_number(word, @bytes, start, 0, @width)
  Int(word & low_bits(@width))
}

pub inline fn Numbers.prefetch(self, index: Int) { @bytes.prefetch((index *% @width) >> 3) }

// A row of bits.
pub type Flags { pub readonly size: Size, bytes: [u8] }

pub spec fn Flags.has_spare(self) -> Bool { @size + 8 * spare_bytes <= 8 * @bytes.size }

pub spec fn Flags.has(self, index: Int) -> Bool {
  opaque
  stream.bit_at(@bytes, index) == 1
}

// Rank, a bit at a time.
pub spec fn Flags.set_before(self, index: Int) -> Int {
  claim 0 <= result <= max(index, 0)

  if index <= 0 { 0 } else { @set_before(index - 1) + Int(@has(index - 1)) }
}

// Select, a bit at a time: the position just after `count` set bits, or else the end of the row.
pub spec fn Flags.after(self, count: Int) -> Int {
  opaque

  claim 0 <= result <= @size
  claim result == 0 or @set_before(result - 1) < count
  claim result == @size or @set_before(result) >= count

  @search(count, @size)
}

spec fn Flags.search(self, count: Int, end: Int) -> Int {
  claim 0 <= result <= max(end, 0)
  claim result == 0 or @set_before(result - 1) < count
  claim result >= end or @set_before(result) >= count

  if end <= 0 { 0 } else if @set_before(end - 1) < count { end } else { @search(count, end - 1) }
}

// Whether `end` is just after `count` set bits, looking from `start` on.
pub spec fn Flags.skips_to(self, start: Int, count: Int, end: Int) -> Bool {
  if count == 0 {
    end == start
  } else {
    end > start and @has(end - 1) and @set_before(end) == @set_before(start) + count
  }
}

pub fn Flags.read(edit input: Cursor, size: Size) -> Flags? {
  claim if result is some(flags) { flags.size == size and flags.has_spare() }

  Flags { size, bytes: (try Numbers.read(edit input, 1, size)).bytes }
}

pub inline fn Flags.is_set(self, index: Int) -> Bool {
  require 0 <= index < @size
  claim result == @has(index)

  (@bytes[index >> 3] >> (index & 7)) & 1 == 1
}

pub inline fn Flags.prefetch(self, index: Int) { @bytes.prefetch(index >> 3) }

// Returns 64 bits. Those past the end of the row could be anything.
pub inline fn Flags.word(self, number: Int) -> u64 {
  claim @matches(result, 64 * number, 64)

  @bytes.load_le64(8 * number)
}

// Returns the bits from `index` on, of which at least `window_size` are real unless the row ends.
pub inline fn Flags.window(self, index: Int) -> u64 {
  claim @matches(result, index, window_size) by { stream.shifted_load_matches(@bytes, index) }

  @bytes.load_le64(index >> 3) >> (index & 7)
}

pub const window_size = 56

// Whether the word has just `size` flags from `start` on, and so can be used to count them.
pub spec fn Flags.are_in(self, word: u64, start: Int, size: Int) -> Bool {
  word.count_ones() == @set_before(start + size) - @set_before(start)
    and (every k in 0..64 { has_bit(word, k) == (k < size and @has(start + k)) })
    and every k in 0..size {
      ones_below(word, k) == @set_before(start + k) - @set_before(start)
    }
}

// Returns the flags from `start` up to `end`, or the first `window_size` of them, and then zeros.
pub inline fn Flags.between(self, start: Int, end: Int) -> u64 {
  claim @are_in(result, start, min(end - start, window_size))

  proof @window_counts(@window(start), start, min(end - start, window_size))
  @window(start) & low_bits(min(end - start, window_size))
}

// Calls `visit` with the position of each of a word's set bits, lowest first.
pub inline fn each_set<E>(word: u64, visit: fn(Width) fails E) {
  var rest = word
  while rest != 0 { visit(take_lowest(edit rest)) }
}

// Clears the lowest bit that's set, and returns its position.
pub inline fn take_lowest(edit word: u64) -> Width {
  require word != 0
  claim has_bit(old word, result) and every k in 0..result { not has_bit(old word, k) }
  claim every k in 0..64 { has_bit(word, k) == (k > result and has_bit(old word, k)) }

  position = word.trailing_zeros()
  word &= word - 1
  position
}

pub simd fn Flags.set_count(self) -> Size {
  claim result == @set_before(@size)

  var set_count = (@word(@size >> 6) & low_bits(@size & 63)).count_ones()
  proof @word_counts(@word(@size >> 6), 64 * (@size >> 6), @size & 63)
  for number in 0..@size >> 6 {
    invariant set_count
      == @set_before(@size) - @set_before(64 * (@size >> 6)) + @set_before(64 * number)

    set_count += @word(number).count_ones()
    proof @word_counts(@word(number), 64 * number, 64)
  }

  set_count
}

// Returns the position just after `count` set bits, looking from `start` on. There have to be that
// many.
pub inline fn Flags.skip(self, start: Size, count: Size) -> Size {
  claim @skips_to(start, count, result)

  if count == 0 { return start }

  var at = start >> 3, rank = count - 1
  var word = @bytes.load_le64(at) & ~low_bits(start & 7)
  proof @masked_load_counts(start)
  while rank >= word.count_ones() {
    invariant @counts_from(word, 8 * at, @set_before(start) + count - 1 - rank, start)

    rank -= word.count_ones()
    at += 8
    word = @bytes.load_le64(at)
    proof @load_counts(at, start)
  }

  offset = select_in_word(word, rank)
  8 * at + offset + 1
}

// Flags with an index for `rank`.
pub type Counted { pub readonly flags: Flags, blocks: List<Block> }
  claim every number, block in @blocks {
    block.indexes(@flags, number, min(8, (@flags.size >> 6) - 8 * number))
  }

// The index for eight words. `within` has nine bits for each of words 1 to 7, which say how many
// bits of the block are set before that word.
type Block { set_before: Int, within: u64 }

// For a block's first word, this reads the top bit of `within`, which is always 0.
inline fn Block.set_within(self, word: Size) -> Int {
  Int((@within >> (9 * ((word + 7) & 7))) & 511)
}

// Whether the block gives the rank at the start of each of its words, up to `last`.
spec fn Block.indexes(self, flags: Flags, number: Int, last: Int) -> Bool {
  every word in 0..8 {
    if word <= last {
      @set_before + @set_within(word) == flags.set_before(512 * number + 64 * word)
    }
  }
}

pub fn Counted.new(flags: Flags) -> Counted {
  claim identical(result.flags, flags)

  var blocks = List<Block>(), set_count = 0
  blocks.reserve_exact((flags.size >> 9) + 1)
  for number in 0..(flags.size >> 9) + 1 {
    blocks.push(
      Block.of_words(flags, number, min(8, (flags.size >> 6) - 8 * number), edit set_count)
    )
  }

  Counted { flags, blocks }
}

inline fn Block.of_words(
  flags: Flags,
  number: Size,
  word_count: Size,
  edit set_count: Int,
) -> Block {
  proved require word_count <= 8, set_count == flags.set_before(512 * number)
  claim result.indexes(flags, number, word_count)
  claim set_count == flags.set_before(512 * number + 64 * word_count)

  var block = Block { set_before: set_count, within: 0 }, in_block = 0
  for word in 0..word_count {
    invariant 0 <= in_block <= 64 * word
      and set_count + in_block == flags.set_before(512 * number + 64 * word)

    in_block += flags.word(8 * number + word).count_ones()
    proof flags.word_counts(flags.word(8 * number + word), 512 * number + 64 * word, 64)
    if word < 7 { block.set_next(word, in_block) }
  }

  set_count += in_block
  block
}

inline fn Block.set_next(edit self, word: Int, count: Int) {
  proved require 0 <= word < 7, 0 <= count < 512, @within >> (9 * word) == 0
  claim @set_before == old @set_before and @within >> (9 * (word + 1)) == 0
  claim every k in 0..8 {
    @set_within(k) == if k == word + 1 { count } else { (old self).set_within(k) }
  }

  @within |= u64(count) << (9 * word)
}

pub inline fn Counted.prefetch(self, index: Int) {
  @blocks.prefetch(index >> 9)
  @flags.prefetch(index)
}

// Returns how many bits before `index` are set.
pub inline fn Counted.rank(self, index: Int) -> Int {
  require 0 <= index <= @flags.size
  claim result == @flags.set_before(index)

  word = index >> 6
  block = @blocks[word >> 3]
  proof @flags.word_counts(@flags.word(word), 64 * word, index & 63)
  block.set_before
    + block.set_within(word & 7)
    + (@flags.word(word) & low_bits(index & 63)).count_ones()
}

// Writes what `Numbers` and `Flags` read.
pub type Writer { words: List<u64> = [], latest: u64 = 0, pub readonly bit_count: Size = 0 }

pub fn Writer.new() -> Writer { Writer {} }

// Adds the lowest `width` bits. The others have to be zeros.
pub inline fn Writer.push(edit self, number: u64, width: Int) {
  require 0 <= width <= 64

  shift = @bit_count & 63
  @latest |= number <<% shift
  if shift + width >= 64 {
    @words.push(@latest)
    @latest = (number >> 1) >> (63 - shift)
  }

  @bit_count += width
}

// Adds the first `size` of the numbers. The next eight have to be zeros.
pub inline fn Writer.push_all(edit self, numbers: [u32; 64], size: Size, width: Width) {
  if width > 8 {
    for number in numbers[..size] { @push(number, width) }
    return
  }

  var pairs = [u64(0); 32], fours = [u64(0); 16], eights = [u64(0); 8]
  for k in 0..32 {
    pairs[k] = u64(numbers[2 * k]) | (u64(numbers[2 * k + 1]) <<% width)
  }

  for k in 0..16 { fours[k] = pairs[2 * k] | (pairs[2 * k + 1] <<% (2 * width)) }
  for k in 0..8 {
    eights[k] = fours[2 * k] | (fours[2 * k + 1] <<% (4 * width))
  }

  for at in 0..size by 8 { @push(eights[at / 8], min(size - at, 8) * width) }
}

pub fn Writer.shrink(edit self) { @words.shrink_to_fit() }

// Copies the bits to `position`, and moves that past them. `out` has to be zeros from there on.
pub fn Writer.copy_to(self, edit out: [u8], edit position: Int) {
  if @bit_count == 0 { return }

  (start, shift) = (position >> 3, position & 7)
  var carry = u64(out[start])
  for at, word in @words {
    out.store_le64(start + 8 * at, carry | (word <<% shift))
    carry = (word >> 1) >> (63 - shift)
  }

  position += @bit_count
  rest = [carry | (@latest <<% shift), (@latest >> 1) >> (63 - shift)]
  for at, edit byte in out[start + 8 * @words.size..position.ceil_div(8)] {
    byte = u8.wrap(rest[at / 8] >> (at % 8 * 8))
  }
}

pub inline fn low_bits(width: Width) -> u64 { (u64(1) << width) - 1 }

const each_byte: u64 = 0x0101_0101_0101_0101

// The position of a byte's set bit of some rank, at 8 * byte + rank.
const select_in_byte: List<u8> = List.filled_by(256 * 8, entry => {
  var byte = u8(entry / 8)
  for _ in 0..entry % 8 { byte &= byte -% 1 }
  u8(byte.trailing_zeros())
})

// Finds the right byte by comparing all eight running totals at once, and then looks in a table.
inline fn select_in_word(word: u64, rank: Int) -> Int {
  require 0 <= rank < word.count_ones()
  claim is_nth(word, rank, result)

  pairs = word - ((word >> 1) & (0x55 * each_byte))
  nibbles = (pairs & (0x33 * each_byte)) + ((pairs >> 2) & (0x33 * each_byte))
  totals = ((nibbles + (nibbles >> 4)) & (0x0f * each_byte)) *% each_byte
  prove totals == byte_counts(word) *% each_byte
  proof totals_are_counted(word)
  (shift, before) = first_byte_above(totals, rank)
  proof byte_selects(word, shift, rank - before)
  shift + select_in_byte[8 * Int(u8.wrap(word >> shift)) + rank - before]
}

// Returns where the first byte that's above `rank` starts, and the byte before it.
inline fn first_byte_above(totals: u64, rank: Int) -> (Int, Int) {
  proved require 0 <= rank < byte_of(totals, 7), every k in 0..8 { byte_of(totals, k) <= 64 }
  claim 0 <= result.0 <= 56 and result.0 % 8 == 0
  claim result.1 <= rank < byte_of(totals, result.0 / 8)
  claim result.1 == if result.0 == 0 { 0 } else { Int(byte_of(totals, result.0 / 8 - 1)) }

  is_past = ((totals | (0x80 * each_byte)) - u64(rank + 1) * each_byte) & (0x80 * each_byte)
  shift = is_past.trailing_zeros() - 7
  prove is_past == bytes_above(totals, u8(rank))
  prove totals & (0x80 * each_byte) == 0
  proof subtracting_compares_bytes(totals, u8(rank))
  proof lowest_mark_is_first(is_past)
  prove 0 <= shift <= 56 and shift % 8 == 0
  prove shift == 0 or u8.wrap((totals <<% 8) >> shift) == byte_of(totals, shift / 8 - 1)
  (shift, Int(u8.wrap((totals <<% 8) >> shift)))
}
