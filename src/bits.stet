// The arrays that the tree is made of: numbers of one narrow width, and single bits that can be
// counted (rank) and searched (select). They're read in place, from the bytes of a packed file.
part bit_lanes

import cursor { Cursor }

pub type Width = Int where 0 <= it <= 63

// Returns the fewest bits that can hold each number from 0 to `largest`.
pub fn width_for(largest: Int) -> Width {
  require largest >= 0

  u64(largest).bit_width()
}

// An array has to be followed by this many bytes of anything, so that each read can take a word.
pub const spare_bytes = 8

// Numbers of one width, side by side and lowest bit first.
pub type Numbers { pub readonly width: Width, pub readonly size: Size, bytes: [u8] }

// Returns none if the input ends too soon, or if the last byte isn't filled with zeros.
pub fn Numbers.read(edit input: Cursor, width: Width, size: Size) -> Numbers? {
  bit_count = size * width
  bytes = try input.rest.slice(0, bit_count.ceil_div(8) + spare_bytes)
  _ = input.bytes(bytes.size - spare_bytes) catch _ { return none }
  if bit_count % 8 > 0 and bytes[bit_count / 8] >> (bit_count % 8) != 0 { return none }
  Numbers { width, size, bytes }
}

pub inline fn Numbers.at(self, index: Int) -> Int {
  require 0 <= index < @size

  start = index * @width
  (at, shift) = (start >> 3, start & 7)
  var word = @bytes.load_le64(at) >> shift
  if @width > 57 { word |= (u64(@bytes[at + 8]) << 56) <<% (8 - shift) }
  Int(word & low_bits(@width))
}

pub inline fn Numbers.prefetch(self, index: Int) { @bytes.prefetch((index *% @width) >> 3) }

// A row of bits.
pub type Flags { pub readonly size: Size, bytes: [u8] }

pub fn Flags.read(edit input: Cursor, size: Size) -> Flags? {
  Flags { size, bytes: (try Numbers.read(edit input, 1, size)).bytes }
}

pub inline fn Flags.is_set(self, index: Int) -> Bool {
  require 0 <= index < @size

  (@bytes[index >> 3] >> (index & 7)) & 1 == 1
}

pub inline fn Flags.prefetch(self, index: Int) { @bytes.prefetch(index >> 3) }

// Returns 64 bits. Those past the end of the row could be anything.
pub inline fn Flags.word(self, number: Int) -> u64 { @bytes.load_le64(8 * number) }

// Returns the bits from `index` on, of which at least `window_size` are real unless the row ends.
pub inline fn Flags.window(self, index: Int) -> u64 { @bytes.load_le64(index >> 3) >> (index & 7) }

pub const window_size = 56

// Returns the flags from `start` up to `end`, or the first `window_size` of them, and then zeros.
pub inline fn Flags.between(self, start: Int, end: Int) -> u64 {
  @window(start) & low_bits(min(end - start, window_size))
}

// Calls `visit` with the position of each of a word's set bits, lowest first.
pub inline fn each_set<E>(word: u64, visit: fn(Width) fails E) {
  var rest = word
  while rest != 0 {
    visit(rest.trailing_zeros())
    rest &= rest - 1
  }
}

pub simd fn Flags.set_count(self) -> Size {
  var set_count = (@word(@size >> 6) & low_bits(@size & 63)).count_ones()
  for number in 0..@size >> 6 { set_count += @word(number).count_ones() }
  set_count
}

// Returns the position just after `count` set bits, looking from `start` on. There have to be that
// many.
pub inline fn Flags.skip(self, start: Size, count: Size) -> Size {
  if count == 0 { return start }

  var at = start >> 3, rank = count - 1
  var word = @bytes.load_le64(at) & ~low_bits(start & 7)
  while rank >= word.count_ones() {
    rank -= word.count_ones()
    at += 8
    word = @bytes.load_le64(at)
  }

  8 * at + select_in_word(word, rank) + 1
}

// Flags with an index for `rank`.
pub type Counted { pub readonly flags: Flags, blocks: List<Block> }

// The index for eight words. `within` has nine bits for each of words 1 to 7, which say how many
// bits of the block are set before that word.
type Block { set_before: Int, within: u64 }

pub fn Counted.new(flags: Flags) -> Counted {
  var set_count = 0
  blocks = List.filled_by((flags.size >> 9) + 1, number => {
    var block = Block { set_before: set_count, within: 0 }, in_block = 0
    for word in 0..min(8, (flags.size >> 6) - 8 * number) {
      in_block += flags.word(8 * number + word).count_ones()
      if word < 7 { block.within |= u64(in_block) << (9 * word) }
    }

    set_count += in_block
    block
  })

  Counted { flags, blocks }
}

pub inline fn Counted.prefetch(self, index: Int) {
  @blocks.prefetch(index >> 9)
  @flags.prefetch(index)
}

// Returns how many bits before `index` are set.
pub inline fn Counted.rank(self, index: Int) -> Int {
  require 0 <= index <= @flags.size

  word = index >> 6
  block = @blocks[word >> 3]

  // For a block's first word, this reads the top bit of `within`, which is always 0.
  within = (block.within >> (9 * ((word + 7) & 7))) & 511
  block.set_before + Int(within) + (@flags.word(word) & low_bits(index & 63)).count_ones()
}

// Writes what `Numbers` and `Flags` read.
pub type Writer { words: List<u64> = [], latest: u64 = 0, pub readonly bit_count: Size = 0 }

pub fn Writer.new() -> Writer { Writer {} }

// Adds the lowest `width` bits. The others have to be zeros.
pub inline fn Writer.push(edit self, number: u64, width: Int) {
  require 0 <= width <= 64

  shift = @bit_count & 63
  @latest |= number <<% shift
  if shift + width >= 64 {
    @words.push(@latest)
    @latest = (number >> 1) >> (63 - shift)
  }

  @bit_count += width
}

// Adds the first `size` of the numbers. The next eight have to be zeros.
pub inline fn Writer.push_all(edit self, numbers: [u32; 64], size: Size, width: Width) {
  if width > 8 {
    for number in numbers[..size] { @push(number, width) }
    return
  }

  var pairs = [u64(0); 32], fours = [u64(0); 16], eights = [u64(0); 8]
  for k in 0..32 {
    pairs[k] = u64(numbers[2 * k]) | (u64(numbers[2 * k + 1]) <<% width)
  }

  for k in 0..16 { fours[k] = pairs[2 * k] | (pairs[2 * k + 1] <<% (2 * width)) }
  for k in 0..8 {
    eights[k] = fours[2 * k] | (fours[2 * k + 1] <<% (4 * width))
  }

  for at in 0..size by 8 { @push(eights[at / 8], min(size - at, 8) * width) }
}

pub fn Writer.shrink(edit self) { @words.shrink_to_fit() }

// Copies the bits to `position`, and moves that past them. `out` has to be zeros from there on.
pub fn Writer.copy_to(self, edit out: [u8], edit position: Int) {
  if @bit_count == 0 { return }

  (start, shift) = (position >> 3, position & 7)
  var carry = u64(out[start])
  for at, word in @words {
    out.store_le64(start + 8 * at, carry | (word <<% shift))
    carry = (word >> 1) >> (63 - shift)
  }

  position += @bit_count
  rest = [carry | (@latest <<% shift), (@latest >> 1) >> (63 - shift)]
  for at, edit byte in out[start + 8 * @words.size..position.ceil_div(8)] {
    byte = u8.wrap(rest[at / 8] >> (at % 8 * 8))
  }
}

pub inline fn low_bits(width: Width) -> u64 { (u64(1) << width) - 1 }

const each_byte: u64 = 0x0101_0101_0101_0101

// The position of a byte's set bit of some rank, at 8 * byte + rank.
const select_in_byte: List<u8> = List.filled_by(256 * 8, entry => {
  var byte = u8(entry / 8)
  for _ in 0..entry % 8 { byte &= byte -% 1 }
  u8(byte.trailing_zeros())
})

// Finds the right byte by comparing all eight running totals at once, and then looks in a table.
inline fn select_in_word(word: u64, rank: Int) -> Int {
  require 0 <= rank < word.count_ones()

  pairs = word - ((word >> 1) & (0x55 * each_byte))
  nibbles = (pairs & (0x33 * each_byte)) + ((pairs >> 2) & (0x33 * each_byte))
  totals = ((nibbles + (nibbles >> 4)) & (0x0f * each_byte)) *% each_byte
  is_past = ((totals | (0x80 * each_byte)) - u64(rank + 1) * each_byte) & (0x80 * each_byte)
  shift = is_past.trailing_zeros() - 7
  rank_in_byte = rank - Int(u8.wrap((totals <<% 8) >> shift))
  shift + select_in_byte[8 * Int(u8.wrap(word >> shift)) + rank_in_byte]
}
