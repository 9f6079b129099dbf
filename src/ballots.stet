// Collects ballots, and gives them back in dictionary order, which is how the tree is built.
//
// Each ballot goes to the bucket for its first few choices, in as few bytes as its length allows.
// A bucket is then usually small enough to be sorted inside the processor's cache.
import hint
import sorted/numbers
import ./bits

// A candidate's position in the list of candidates.
pub type Candidate = Size

// More ballots were added than an Int can count.
pub data TooManyBallots {}

// How a ranking is spelled in words. Each choice is a digit, which is the candidate plus 1, with
// the first choice highest and zeros after the last. So words sort as their rankings do. The first
// word is the head, and any others are the tail.
pub data Digits { width: BitCount, per_word: Int where 1 <= it <= 62 }

pub type BitCount = Int where 1 <= it <= 62

// The lowest two bits of a word are flags.
pub const goes_on: u64 = 2  // The ranking has another word.
const has_copies: u64 = 1   // In a stored head: the number of copies follows the ranking.

pub type BallotBox {
  pub readonly candidate_count: Size,
  pub readonly digits: Digits,
  pub readonly cast: Int,
  short_bits: BitCount,     // Rankings that fit in this many bits are only counted,
  short_counts: List<Int>,  // and these are their counts.
  bucket_bits: BitCount,    // How much of a head picks its bucket.
  buckets: List<Bucket>,
  kinds: Box<[[u64; 256]; 3]> = Box.of([[0; 256]; 3]),  // Scratch space for `add_heads`.
}

type Bucket {
  narrow: Blocks<u32> = Blocks {},  // Single ballots with no more than 32 bits after the bucket's.
  wide: Blocks<u64> = Blocks {},    // Other single ballots with no tail.
  long: Blocks<u64> = Blocks {},    // The rest, each as its words and then any number of copies.
}

// A list that grows without being copied, and without much room to spare.
type Blocks<T> { latest: List<T> = [], earlier: List<List<T>> = [] }

const block_bytes = 1024

pub fn BallotBox.new(candidate_count: Size) -> BallotBox {
  require candidate_count > 0

  width = bits.width_for(candidate_count)
  short_bits = width * (15 / width).clamp(1, candidate_count)
  bucket_bits = width * (10 / width).clamp(1, candidate_count)
  BallotBox {
    candidate_count,
    digits: Digits { width, per_word: 62 / width },
    cast: 0,
    short_bits,
    short_counts: List.filled(1 << short_bits, 0),
    bucket_bits,
    buckets: List.filled(1 << bucket_bits, Bucket {}),
  }
}

// Adds some ballots with this ranking, which mustn't name a candidate twice.
pub fn BallotBox.add(edit self, ranking: [Candidate], copies: Int) {
  require copies > 0, ranking.all(choice => choice < @candidate_count)

  if ranking.size <= @digits.per_word { return @add_words([@digits.spell(ranking)], copies) }

  var words = ranking.chunks(@digits.per_word).map(choices => @digits.spell(choices) | goes_on)
  words[words.size - 1] &= ~goes_on
  @add_words(words, copies)
}

inline fn Digits.spell(self, choices: [Candidate]) -> u64 {
  var word: u64 = 0
  for at, choice in choices { word |= u64(choice + 1) << (64 - (at + 1) * @width) }
  word
}

// The same, for a ranking that's already spelled in words.
pub fn BallotBox.add_words(edit self, words: [u64], copies: Int) {
  require copies > 0, words.size > 0

  @cast = @cast.checked_add(copies) else fail TooManyBallots {}
  head = words[0]
  if ends_within(head, @short_bits) {
    @short_counts[top_bits(head, @short_bits)] += copies
    return
  }

  bucket_bits = @bucket_bits
  edit bucket = @buckets[top_bits(head, bucket_bits)]
  if words.size > 1 or copies > 1 {
    bucket.add_long(words, copies)
  } else if is_narrow(head, bucket_bits) {
    bucket.add_narrow(head, bucket_bits)
  } else {
    bucket.wide.push(head, 8)
  }
}

// Adds one ballot for each head. Their lengths are hard to predict, so they're first sorted by kind
// with no branches.
pub fn BallotBox.add_heads(edit self, heads: [u64]) {
  require heads.size <= max_heads

  hint.no_inline()
  @cast = @cast.checked_add(heads.size) else fail TooManyBallots {}
  (short_bits, bucket_bits) = (@short_bits, @bucket_bits)
  edit kinds = @kinds
  var short: u8 = 0, narrow: u8 = 0, wide: u8 = 0
  for head in heads {
    (kinds[0][short], kinds[1][narrow], kinds[2][wide]) = (head, head, head)
    (is_short, is_wide) =
      (u8(Int(ends_within(head, short_bits))), u8(Int(not is_narrow(head, bucket_bits))))
    short +%= is_short
    wide +%= is_wide
    narrow +%= 1 -% is_short -% is_wide
  }

  for head in kinds[0][..short] { @short_counts[top_bits(head, short_bits)] += 1 }
  edit buckets = @buckets[..]
  for head in kinds[1][..narrow] {
    buckets[top_bits(head, bucket_bits)].add_narrow(head, bucket_bits)
  }

  for head in kinds[2][..wide] { buckets[top_bits(head, bucket_bits)].wide.push(head, 8) }
}

pub const max_heads = 255

inline fn ends_within(head: u64, count: BitCount) -> Bool { head <<% count == 0 }

inline fn is_narrow(head: u64, bucket_bits: BitCount) -> Bool {
  u32.wrap(head <<% bucket_bits) == 0
}

inline fn Bucket.add_narrow(edit self, head: u64, bucket_bits: BitCount) {
  @narrow.push(u32((head <<% bucket_bits) >> 32), 4)
}

inline fn top_bits(word: u64, count: BitCount) -> Int { Int(word >> (64 - count)) }

inline fn Bucket.add_long(edit self, words: [u64], copies: Int) {
  @long.make_room(words.size + Int(copies > 1), 8)
  @long.latest.push(words[0] | if copies > 1 { has_copies } else { 0 })
  for word in words[1..] { @long.latest.push(word) }
  if copies > 1 { @long.latest.push(u64(copies)) }
}

inline fn Blocks.push(edit self, take item: T, item_bytes: Size) {
  @make_room(1, item_bytes)
  @latest.push(item)
}

// Afterward, this many items can be pushed without parting them.
inline fn Blocks.make_room(edit self, count: Size, item_bytes: Size) {
  if @latest.size + count > block_bytes / item_bytes { @start_block(block_bytes / item_bytes) }
}

fn Blocks.start_block(edit self, size: Size) {
  hint.no_inline()
  @earlier.push(@latest.take())
  @latest.reserve_exact(size)
}

fn Blocks.into_list(take self) -> List<List<T>> {
  var blocks = take @earlier
  blocks.push(take @latest)
  blocks
}

// Takes the ballots of another box, which is for the same candidates.
pub fn BallotBox.join(edit self, take other: BallotBox) {
  require other.candidate_count == @candidate_count

  @cast = @cast.checked_add(other.cast) else fail TooManyBallots {}
  for ranking, copies in other.short_counts {
    if copies > 0 { @short_counts[ranking] += copies }
  }

  for number, more in take other.buckets {
    edit bucket = @buckets[number]
    bucket.narrow.join(take more.narrow)
    bucket.wide.join(take more.wide)
    bucket.long.join(take more.long)
  }
}

fn Blocks.join(edit self, take other: Blocks<T>) {
  @earlier.append(take other.earlier)
  if not other.latest.is_empty() { @earlier.push(take other.latest) }
}

// The ballots with one first choice, as each bucket's bits in a head, and the bucket.
pub type Limb { bucket_bits: BitCount, buckets: List<(u64, Bucket)> }

// Returns the limbs that have ballots, in order. A blank ballot is in none.
pub fn BallotBox.into_limbs(take self) -> List<Limb> {
  var buckets = take @buckets
  for ranking, copies in @short_counts {
    if ranking == 0 or copies == 0 { continue }
    head = u64(ranking) << (64 - @short_bits)
    buckets[top_bits(head, @bucket_bits)].add_long([head], copies)
  }

  var limbs = List<Limb>(), latest_choice = 0
  for number, bucket in take buckets {
    if bucket.size() == 0 { continue }
    opening = u64(number) << (64 - @bucket_bits)
    first_choice = top_bits(opening, @digits.width)
    if replace(edit latest_choice, first_choice) != first_choice {
      limbs.push(Limb { bucket_bits: @bucket_bits, buckets: [] })
    }

    limbs[limbs.size - 1].buckets.push((opening, bucket))
  }

  limbs
}

fn Blocks.size(self) -> Int { @latest.size + @earlier.sum(block => block.size) }

fn Bucket.size(self) -> Int { @narrow.size() + @wide.size() + @long.size() }

// Roughly how much work the limb is.
pub fn Limb.size(self) -> Int { @buckets.sum(((_, bucket)) => bucket.size()) }

// Calls `visit` with each ranking's head, its tail and its number of copies. A ranking comes before
// those that continue it, and may come several times in a row. Memory is freed as it goes.
pub inline fn Limb.each_in_order(take self, visit: fn(u64, [u64], Int)) {
  for (opening, bucket) in take @buckets {
    Bucket { narrow, wide, long } = take bucket
    (heads, ends) = sort_singles(opening, @bucket_bits, narrow, wide)
    blocks = long.into_list()
    entries = sort_long(blocks, @bucket_bits)

    // There's just one call of `visit`, since it's inlined.
    var at = 0, next_entry = 0
    while at < heads.size or next_entry < entries.size {
      var entry = Entry { head: 0, tail: [], copies: 0 }
      if next_entry < entries.size and (at == heads.size or entries[next_entry].head < heads[at]) {
        entry = entries[next_entry]
        next_entry += 1
      } else {
        entry = Entry { head: heads[at], tail: [], copies: ends[at + 1] - ends[at] }
        at += 1
      }

      visit(entry.head, entry.tail, entry.copies)
    }
  }
}

// Returns the different heads in order, and how many ballots come before each and after the last.
simd fn sort_singles(
  opening: u64,
  bucket_bits: BitCount,
  take narrow: Blocks<u32>,
  take wide: Blocks<u64>,
) -> (List<u64>, List<Int>) {
  var heads = List<u64>()
  heads.reserve_exact(narrow.size() + wide.size())
  for block in take narrow.into_list() {
    for rest in block { heads.push(opening | ((u64(rest) << 32) >> bucket_bits)) }
  }

  for block in take wide.into_list() { heads.extend(block) }
  numbers.sort_u64s(edit heads)

  var ends = List.filled(heads.size + 1, 0), count: Size = 0, latest: u64 = 0
  for at in 0..heads.size {
    head = heads[at]
    (heads[count], ends[count]) = (head, at)
    count += Int(replace(edit latest, head) != head)
  }

  ends[count] = heads.size
  heads.truncate(count)
  (heads, ends)
}

type Entry { head: u64, tail: [u64], copies: Int }

fn sort_long(blocks: [List<u64>], bucket_bits: BitCount) -> List<Entry> {
  var entries = List<Entry>()
  for block in blocks {
    var at = 0
    while at < block.size {
      var end = at + 1
      while block[end - 1] & goes_on != 0 { end += 1 }
      is_counted = block[at] & has_copies != 0
      copies = if is_counted { Int(block[end]) } else { 1 }
      entries.push(Entry { head: block[at] & ~has_copies, tail: block[at + 1..end], copies })
      at = end + Int(is_counted)
    }
  }

  // Plain numbers sort fastest, so each is as much of a head as leaves room for its entry's place.
  // That does nearly all the work, and the rest of a ranking only matters where those are equal.
  place_mask = bits.low_bits(bits.width_for(entries.size))
  var keys =
    List.filled_by(entries.size, at => ((entries[at].head <<% bucket_bits) & ~place_mask) | u64(at))
  numbers.sort_u64s(edit keys)
  var in_order = keys.map(key => entries[Int(key & place_mask)]), start = 0
  for end in 1..=keys.size {
    if end < keys.size and (keys[end] ^ keys[start]) <= place_mask { continue }
    if end - start > 1 {
      in_order[start..end].sort_with(
        (a, b) => a.head < b.head or (a.head == b.head and a.tail < b.tail)
      )
    }

    start = end
  }

  in_order
}
