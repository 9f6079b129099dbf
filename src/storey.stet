// Packs the levels of a limb that one word of each ranking spells.
//
// In sorted order, the words below one node are neighbors. So a node opens at a word that differs
// from the one before it by that depth, and closes at one that differs from the next. Those places
// are found for a whole batch of words at once, a level at a time.
import leb128
import masks
import ./ballots { Digits, goes_on }
import ./bits { Writer }

// One limb's part of a level. Its arrays have the names of those in tree.stet's `Level`.
pub data Piece {
  size: Size = 0,
  candidates: Writer = Writer(),
  has_children: Writer = Writer(),
  ends_family: Writer = Writer(),
  is_shared: Writer = Writer(),
  shared_count: Size = 0,
  largest_count: Int = 0,
  shared_counts: List<u8> = [],  // In LEB128, since their width depends on the other limbs too.
}

// These are in the order that a tree's bytes have them, before the shared counts.
pub fn Piece.arrays(self) -> [read Writer; array_count] {
  [@candidates, @has_children, @ends_family, @is_shared]
}

pub const array_count = 4

// How many different words wait before their nodes are made.
const batch_size = 512

// A flag in a waiting word: the next word is below another node of the storey above.
const ends_parent: u64 = 1

pub type Storey {
  digit_width: ballots.BitCount,
  candidate_width: bits.Width,
  growing: List<GrowingPiece> = [],  // One for each level.

  // The words from 1 to `latest` are waiting. Each has the number of ballots up to and including
  // its own, and how many of its first bits the next word shares. At 0 is what came before the
  // batch.
  latest: Int where 0 <= it <= batch_size = 0,
  words: [u64; room] = [0; room],
  totals: [Int; room] = [0; room],
  shared_bits: [u8; room] = [0; room],
  last_bits: [u8; room] = [0; room],  // The place of each word's last set bit, counting from 1.

  // Scratch space, for the nodes of one level.
  node_words: [u64; room] = [0; room],
  node_shared_bits: [u8; room] = [0; room],
  totals_before: [Int; room] = [0; room],
  totals_after: [Int; room] = [0; room],
}

const room = batch_size + 128

type GrowingPiece {
  piece: Piece = Piece {},
  opened_after: Int? = none,  // If a node is open, the number of ballots before its own.
}

pub fn Storey.new(digits: Digits, candidate_width: bits.Width) -> Storey {
  Storey { digit_width: digits.width, candidate_width }
}

// Words have to come in order, below each parent. Returns false if this one repeats the latest.
pub inline fn Storey.add(edit self, word: u64, copies: Int, is_new_parent: Bool) -> ignorable Bool {
  if @latest == batch_size { @close_batch() }
  @words[@latest] |= u64(Int(is_new_parent))
  total = @totals[@latest] + copies
  is_new = @words[@latest] != word
  @latest += Int(is_new)
  (@words[@latest], @totals[@latest]) = (word, total)
  is_new
}

// Adds one ballot for each word.
pub fn Storey.add_singles(edit self, words: [u64]) {
  var rest = words
  while not rest.is_empty() {
    if @latest > batch_size - 32 { @close_batch() }
    some_words = rest.first_items(batch_size - @latest)
    var latest: Size = @latest, before = @words[@latest], total = @totals[@latest]
    for word in some_words {
      latest += Int(replace(edit before, word) != word)
      total += 1
      (@words[latest], @totals[latest]) = (word, total)
    }

    @latest = latest
    rest = rest[some_words.size..]
  }
}

// Closes the nodes that no later word can be below. The latest word goes on waiting.
simd fn Storey.close_batch(edit self) {
  var all_words: u64 = 0
  for at in 1..@latest {
    word = @words[at]
    difference = ((word ^ @words[at + 1]) & ~ends_parent) | goes_on | (word <<% 63)
    @shared_bits[at] = u8(difference.leading_zeros())
    @last_bits[at] = u8(64 - (word & ~(goes_on | ends_parent)).trailing_zeros())
    all_words |= word
  }

  @last_bits[@latest..].first_items(64).fill(0)
  level_count =
    (64 - (all_words & ~(goes_on | ends_parent)).trailing_zeros()).ceil_div(@digit_width)
  @growing.grow_to(level_count, GrowingPiece {})
  for depth in 0..level_count { @pack_nodes(depth, @find_nodes(depth)) }

  (@totals[0], @shared_bits[0]) = (@totals[@latest - 1], @shared_bits[@latest - 1])
  (@words[1], @totals[1]) = (@words[@latest], @totals[@latest])
  @latest = 1
}

// Puts the nodes that close at this depth in the scratch space, and returns how many they are.
simd fn Storey.find_nodes(edit self, depth: Size) -> Size {
  (above, through) = (u8(depth * @digit_width), u8((depth + 1) * @digit_width))
  var opened: Size = 0, closed: Size = 0
  if @growing[depth].opened_after is some(total) { (@totals_before[0], opened) = (total, 1) }
  for start in 1..@latest by 64 {
    reaches = masks.bitmask_x64(k => @last_bits[start + k] > above)
    bits.each_set(reaches & masks.bitmask_x64(k => @shared_bits[start - 1 + k] < through), k => {
      @totals_before[opened] = @totals[start - 1 + k]
      opened += 1
    })

    bits.each_set(reaches & masks.bitmask_x64(k => @shared_bits[start + k] < through), k => {
      @node_words[closed] = @words[start + k]
      @node_shared_bits[closed] = @shared_bits[start + k]
      @totals_after[closed] = @totals[start + k]
      closed += 1
    })
  }

  @growing[depth].opened_after = if opened > closed { @totals_before[closed] } else { none }
  closed
}

simd fn Storey.pack_nodes(edit self, depth: Size, count: Size) {
  require count <= batch_size

  (above, through): (u8, bits.Width) = (u8(depth * @digit_width), (depth + 1) * @digit_width)
  (shift, digit_mask) = (64 - through, bits.low_bits(@digit_width))
  later_choices = bits.low_bits(shift) & ~ends_parent
  edit piece = @growing[depth].piece
  for start in 0..count by 64 {
    size = min(count - start, 64)
    real = ~u64(0) >> (64 - size)
    words = @node_words[start..start + 64]
    var candidates = [u32(0); 64], counts = [0; 64]
    for k in 0..64 {
      candidates[k] = u32.wrap((words[k] >> shift) & digit_mask) -% 1
    }

    candidates[size..].first_items(8).fill(0)
    for k in 0..64 {
      counts[k] = @totals_after[start + k] -% @totals_before[start + k]
    }

    // A node closes at its last word, which is longer than the node's path if any of them is.
    has_children = masks.bitmask_x64(k => words[k] & later_choices != 0)
    ends_family = masks.bitmask_x64(k => @node_shared_bits[start + k] < above)
      | masks.bitmask_x64(k => words[k] & ends_parent != 0)
    is_shared = masks.bitmask_x64(k => counts[k] > 1) & real
    piece.candidates.push_all(candidates, size, @candidate_width)
    piece.has_children.push(has_children & real, size)
    piece.ends_family.push(ends_family & real, size)
    piece.is_shared.push(is_shared, size)
    piece.shared_count += is_shared.count_ones()
    bits.each_set(is_shared, k => {
      piece.largest_count = max(piece.largest_count, counts[k])
      leb128.put(edit piece.shared_counts, u64(counts[k]))
    })
  }

  piece.size += count
}

// `has_sibling` says whether the last node at the top has one after it, in another limb.
pub fn Storey.finish(take self, has_sibling: Bool) -> List<Piece> {
  var storey = self

  // This last word is never closed. It differs from the one before in its first bit.
  storey.add(~storey.words[storey.latest], 0, is_new_parent: not has_sibling)
  storey.close_batch()

  var pieces = List<Piece>()
  for each in take storey.growing { pieces.push(each.finish()) }
  pieces
}

fn GrowingPiece.finish(take self) -> Piece {
  var piece = take @piece
  piece.shared_counts.shrink_to_fit()
  piece.candidates.shrink()
  piece.has_children.shrink()
  piece.ends_family.shrink()
  piece.is_shared.shrink()
  piece
}
