// The two arrays that the tree is made of: numbers of one narrow width, and single bits that can be
// counted (rank) and searched (select) without reading those before them.
import cursor { Cursor }

pub type Width = Int where 0 <= it <= 63

// Returns the fewest bits that can hold each number from 0 to `largest`.
pub fn width_for(largest: Int) -> Width {
  require largest >= 0

  u64(largest).bit_width()
}

// Numbers of one width, side by side and lowest bit first. A number may span two words.
pub type Numbers {
  pub readonly width: Width,
  pub readonly size: Size,
  words: List<u64>,  // There's a spare word after the last number, so a read can always take two.
}

pub fn Numbers.new(width: Width) -> Numbers { Numbers { width, size: 0, words: [0, 0] } }

pub inline fn Numbers.push(edit self, number: Int) {
  require number >> @width == 0

  start = @size * @width
  (word, shift) = (start >> 6, start & 63)
  if word + 1 == @words.size { @words.push(0) }
  @words[word] |= u64(number) <<% shift
  @words[word + 1] |= (u64(number) >> 1) >> (63 - shift)
  @size += 1
}

pub inline fn Numbers.at(self, index: Int) -> Int {
  require 0 <= index < @size

  start = index * @width
  (word, shift) = (start >> 6, start & 63)
  both = (@words[word] >> shift) | ((@words[word + 1] <<% 1) <<% (63 - shift))
  Int(both & low_bits(@width))
}

// Writes just the bits, with zeros to fill the last byte.
pub fn Numbers.write(self, edit out: List<u8>) { write_bits(@words, @size * @width, edit out) }

// Returns none if the input ends too soon, or if the last byte isn't filled with zeros.
pub fn Numbers.read(edit input: Cursor, width: Width, size: Size) -> Numbers? {
  bit_count = size * width
  bytes = input.bytes(bit_count.ceil_div(8)) catch _ { return none }
  whole = bytes.size - bytes.size % 8
  var words = List<u64>()
  words.reserve_exact(bit_count / 64 + 2)
  for at in 0..whole by 8 { words.push(bytes.load_le64(at)) }
  words.push(bytes[whole..].load_le64_padded())
  words.grow_to(bit_count / 64 + 2, 0)
  if words[bit_count / 64] >> (bit_count % 64) != 0 { return none }
  Numbers { width, size, words }
}

fn write_bits(words: [u64], bit_count: Int, edit out: List<u8>) {
  end = out.size + bit_count.ceil_div(8)
  out.put_le64s(words, word => word)
  out.truncate(end)
}

// A row of bits, with an index that's made once the row is complete.
pub type Flags {
  pub readonly size: Size,
  pub readonly set_count: Size,
  words: List<u64>,
  blocks: List<Block>,
  samples: List<Int>,  // The position of every 64th set bit.
}

// The index for eight words. `within` has nine bits for each of words 1 to 7, which say how many
// bits of the block are set before that word.
type Block { set_before: Int, within: u64 }

pub fn Flags.new(take bits: Numbers) -> Flags {
  require bits.width == 1

  var blocks = List<Block>(), samples = List<Int>(), set_count = 0
  for index, word in bits.words {
    if index % 8 == 0 {
      blocks.push(Block { set_before: set_count, within: 0 })
    } else {
      edit block = blocks[index / 8]
      block.within |= u64(set_count - block.set_before) << (9 * (index % 8 - 1))
    }

    until_sample = 64 * samples.size - set_count
    if until_sample < word.count_ones() {
      samples.push(64 * index + select_in_word(word, until_sample))
    }

    set_count += word.count_ones()
  }

  Flags { size: bits.size, set_count, words: take bits.words, blocks, samples }
}

// The index isn't written, since it's quicker to make again than to check.
pub fn Flags.write(self, edit out: List<u8>) { write_bits(@words, @size, edit out) }

pub fn Flags.read(edit input: Cursor, size: Size) -> Flags? {
  Flags(try Numbers.read(edit input, 1, size))
}

pub inline fn Flags.is_set(self, index: Int) -> Bool {
  require 0 <= index < @size

  (@words[index >> 6] >> (index & 63)) & 1 == 1
}

// Returns how many bits before `index` are set.
pub inline fn Flags.rank(self, index: Int) -> Int {
  require 0 <= index <= @size

  word = index >> 6
  block = @blocks[word >> 3]

  // For a block's first word, this reads the top bit of `within`, which is always 0.
  within = (block.within >> (9 * ((word + 7) & 7))) & 511
  block.set_before + Int(within) + (@words[word] & low_bits(index & 63)).count_ones()
}

// Returns the position of the set bit that has `rank` set bits before it.
pub inline fn Flags.select(self, rank: Int) -> Int {
  require 0 <= rank < @set_count

  sample = @samples[rank >> 6]
  var index = sample >> 6, to_skip = rank & 63
  var word = @words[index] & ~low_bits(sample & 63)
  while to_skip >= word.count_ones() {
    to_skip -= word.count_ones()
    index += 1
    word = @words[index]
  }

  64 * index + select_in_word(word, to_skip)
}

inline fn low_bits(width: Width) -> u64 { (u64(1) << width) - 1 }

const each_byte: u64 = 0x0101_0101_0101_0101

// The position of a byte's set bit of some rank, at 8 * byte + rank.
const select_in_byte: List<u8> = List.filled_by(256 * 8, entry => {
  var byte = u8(entry / 8)
  for _ in 0..entry % 8 { byte &= byte -% 1 }
  u8(byte.trailing_zeros())
})

// Finds the right byte by comparing all eight running totals at once, and then looks in a table.
inline fn select_in_word(word: u64, rank: Int) -> Int {
  require 0 <= rank < word.count_ones()

  pairs = word - ((word >> 1) & (0x55 * each_byte))
  nibbles = (pairs & (0x33 * each_byte)) + ((pairs >> 2) & (0x33 * each_byte))
  totals = ((nibbles + (nibbles >> 4)) & (0x0f * each_byte)) *% each_byte
  is_past = ((totals | (0x80 * each_byte)) - u64(rank + 1) * each_byte) & (0x80 * each_byte)
  shift = is_past.trailing_zeros() - 7
  rank_in_byte = rank - Int(u8.wrap((totals <<% 8) >> shift))
  shift + select_in_byte[8 * Int(u8.wrap(word >> shift)) + rank_in_byte]
}
