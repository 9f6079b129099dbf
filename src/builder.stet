// Turns ballots into a tree's bytes, which tree_format.stet describes.
//
// Sorted ballots finish each level's nodes from left to right, so a limb is packed in one pass, and
// only the nodes on the latest ballot's path are open. The cores share the limbs, and then each
// level is put together from its pieces.
import leb128
import masks
import parallel
import ./ballots { BallotBox, Digits, Limb }
import ./bits { Writer }

pub data Built { bytes: List<u8>, node_count: Int }

// Returns `header`, then the tree, and then `bits.spare_bytes` zeros.
pub fn build(take box: BallotBox, header: [u8]) -> Built {
  (cast, digits, candidate_width) = (box.cast, box.digits, bits.width_for(box.candidate_count - 1))
  var jobs = List<Job>()
  for place, limb in take box.into_limbs() { jobs.push(Job { place, limb }) }

  // The largest go first, so that no core is left with one at the end.
  last_place = jobs.size - 1
  jobs.sort_by_int(job => -(job.limb?.size() else 0))
  jobs.threaded_each((_, edit job) => {
    limb = job.limb.take() else panic("each job is done once")
    job.pieces = pack_limb(limb, digits, candidate_width, is_last: job.place == last_place)
  })

  jobs.sort_by_int(job => job.place)
  var levels = List<List<Piece>>()
  for job in take jobs {
    for depth, piece in take job.pieces {
      if depth == levels.size { levels.push([]) }
      levels[depth].push(piece)
    }
  }

  var opening = copy header
  leb128.put(edit opening, u64(cast))
  leb128.put(edit opening, u64(levels.size))
  var bounds: List<Int> = [opening.size]
  for pieces in levels { bounds.push(bounds[bounds.size - 1] + level_bytes(pieces)) }
  var bytes = List.filled(bounds[levels.size] + bits.spare_bytes, u8(0))
  bytes[..opening.size].copy_from(opening)
  parallel.parts(edit bytes, bounds, (depth, edit out) => write_level(levels[depth], edit out))
  Built { bytes, node_count: levels.sum(pieces => pieces.sum(piece => piece.size)) }
}

type Job { place: Size, limb: Limb?, pieces: List<Piece> = [] }

// One limb's part of a level.
type Piece {
  size: Size = 0,
  arrays: [Writer; 4] = [Writer(); 4],  // The candidates, and the three kinds of flag.
  shared_count: Size = 0,
  count_width: bits.Width = 0,
  shared_counts: Writer = Writer(),
}

fn level_opening(pieces: [Piece]) -> List<u8> {
  var out = List<u8>()
  leb128.put(edit out, u64(pieces.sum(piece => piece.size)))
  out.push(u8(count_width(pieces)))
  out
}

fn count_width(pieces: [Piece]) -> bits.Width {
  pieces.map(piece => piece.count_width).max() else panic("a level has a piece")
}

fn level_bytes(pieces: [Piece]) -> Int {
  var size = level_opening(pieces).size
  for array in 0..4 {
    size += pieces.sum(piece => piece.arrays[array].bit_count).ceil_div(8)
  }

  size + (pieces.sum(piece => piece.shared_count) * count_width(pieces)).ceil_div(8)
}

fn write_level(pieces: [Piece], edit out: [u8]) {
  opening = level_opening(pieces)
  out[..opening.size].copy_from(opening)
  var position = 8 * opening.size
  for array in 0..4 {
    for piece in pieces { piece.arrays[array].copy_to(edit out, edit position) }
    position = position.round_up(8)
  }

  width = count_width(pieces)
  for piece in pieces {
    piece.shared_counts.widened(piece.count_width, width).copy_to(edit out, edit position)
  }
}

fn pack_limb(
  take limb: Limb,
  digits: Digits,
  candidate_width: bits.Width,
  is_last: Bool,
) -> List<Piece> {
  var builder = Builder {
    digits,
    candidate_width,
    digits_in: List.filled_by(65, count => u8(count / digits.width)),
  }

  limb.each_in_order((head, tail, copies) => builder.add(head, tail, copies))
  builder.close_nodes(0, has_sibling: not is_last)

  var pieces = List<Piece>()
  for draft in take builder.drafts { pieces.push(draft.finish(candidate_width)) }
  pieces
}

type Builder {
  digits: Digits,
  candidate_width: bits.Width,
  digits_in: List<u8>,  // How many whole digits fit in each number of bits, to save dividing.
  drafts: List<Draft> = [],

  // The latest ranking.
  size: Size = 0,
  head: u64 = 0,
  tail: List<u64> = [],
}

// A piece that's still growing. Its nodes wait here until there are 64 to pack.
type Draft {
  open_ballots: Int = 0,  // Those of the open node, apart from any in a child that's still open.
  waiting: Int where 0 <= it <= 64 = 0,
  childless: u64 = 0,
  has_sibling: u64 = 0,
  digits: [u32; 64] = [0; 64],
  counts: [Int; 64] = [0; 64],
  shared_counts: List<Int> = [],
  piece: Piece = Piece {},
}

inline fn Builder.add(edit self, head: u64, tail: [u64], copies: Int) {
  var shared = @same_digits(head, @head), size = @digit_count(head)
  if not tail.is_empty() {
    size += (tail.size - 1) * @digits.per_word + @digit_count(tail[tail.size - 1])
    for at in 0..min(tail.size, @tail.size) {
      if shared < (at + 1) * @digits.per_word { break }
      shared += @same_digits(tail[at], @tail[at])
    }
  }

  if shared < @size { @close_nodes(shared, has_sibling: true) }
  (@size, @head) = (size, head)
  @tail.clear()
  for word in tail { @tail.push(word) }
  if size > @drafts.size { @drafts.grow_to(size, Draft {}) }
  @drafts[size - 1].open_ballots += copies
}

inline fn Builder.same_digits(self, a: u64, b: u64) -> Size {
  @digits_in[((a ^ b) | ballots.goes_on).leading_zeros()]
}

inline fn Builder.digit_count(self, word: u64) -> Size {
  @digits_in[63 - (word & ~ballots.goes_on).trailing_zeros()] + 1
}

// Closes the latest ranking's nodes, from its last choice back to the one at `depth`.
inline fn Builder.close_nodes(edit self, depth: Size, has_sibling: Bool) {
  Digits { width, per_word } = @digits
  edit drafts = @drafts[..@size]
  edit deepest = drafts[@size - 1]
  if deepest.waiting == 64 { deepest.pack(@candidate_width) }
  deepest.childless |= u64(1) << deepest.waiting

  var count = 0, end = @size, word_number = @tail.size
  loop {
    first = word_number * per_word
    word = if word_number == 0 { @head } else { @tail[word_number - 1] }
    var rest = word >> (64 - (end - first) * width)
    for at in reverse max(first, depth)..end {
      edit draft = drafts[at]
      if draft.waiting == 64 { draft.pack(@candidate_width) }
      count += replace(edit draft.open_ballots, 0)
      draft.digits[draft.waiting] = u32.wrap(rest & bits.low_bits(width))
      draft.counts[draft.waiting] = count
      draft.waiting += 1
      rest >>= width
    }

    if first <= depth { break }
    (end, word_number) = (first, word_number - 1)
  }

  drafts[depth].has_sibling |= u64(Int(has_sibling)) << (drafts[depth].waiting - 1)
  if depth > 0 { drafts[depth - 1].open_ballots += count }
}

simd fn Draft.pack(edit self, candidate_width: bits.Width) {
  size = @waiting
  var candidates = [u32(0); 64]
  for k in 0..64 { candidates[k] = @digits[k] -% 1 }
  @piece.arrays[0].push_all(candidates, size, candidate_width)

  real = ~u64(0) >> (64 - size)
  is_shared = masks.bitmask_x64(k => @counts[k] > 1) & real
  @piece.arrays[1].push(~@childless & real, size)
  @piece.arrays[2].push(~@has_sibling & real, size)
  @piece.arrays[3].push(is_shared, size)
  bits.each_set(is_shared, k => @shared_counts.push(@counts[k]))
  @piece.size += size
  (@waiting, @childless, @has_sibling) = (0, 0, 0)
}

fn Draft.finish(take self, candidate_width: bits.Width) -> Piece {
  var draft = self
  draft.pack(candidate_width)
  var piece = take draft.piece
  piece.shared_count = draft.shared_counts.size
  piece.count_width = bits.width_for(draft.shared_counts.max() else 0)
  for count in draft.shared_counts { piece.shared_counts.push(u64(count), piece.count_width) }
  for edit array in piece.arrays { array.shrink() }
  piece.shared_counts.shrink()
  piece
}
