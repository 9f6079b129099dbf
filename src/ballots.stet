// Collects ballots, and gives them back in dictionary order, which is how the tree is built.
//
// Each ballot goes to the bucket for its first few choices, in as few bytes as its length allows.
// A bucket is then usually small enough to be sorted inside the processor's cache.
part ballots_added, proofs/ballots

import masks
import sorted/numbers
import ./bits
import ./fingerprint { key_of, mark_of }

// A candidate's position in the list of candidates. In a box or a tree of loaded ballots, it may
// also be an ending, since those are numbered after the candidates and stored just as they are.
// rules.stet describes them. A `symbol_count` includes them, and a `candidate_count` doesn't.
pub type Candidate = Size

// More ballots were added than an Int can count.
pub data TooManyBallots {}

// How a ranking is spelled in words. Each choice is a digit, which is the candidate plus 1, with
// the first choice highest and zeros after the last. So words sort as their rankings do. The first
// word is the head, and any others are the tail.
pub data Digits { width: BitCount, per_word: Int where 1 <= it <= 62 } where per_word * width <= 62

pub type BitCount = Int where 1 <= it <= 62

// The lowest two bits of a word are flags.
pub const goes_on: u64 = 2  // The ranking has another word.
const has_copies: u64 = 1   // In a stored head: the number of copies follows the ranking.

pub type BallotBox {
  pub readonly symbol_count: Size,  // The candidates, and any endings.
  pub readonly digits: Digits,
  pub readonly cast: Int,
  pub readonly fingerprint: u64,
  short_bits: BitCount,     // Rankings that fit in this many bits are only counted,
  short_counts: List<Int>,  // and these are their counts.
  bucket_bits: BitCount,    // How much of a head picks its bucket.
  buckets: List<Bucket>,
  added: ProofOnly<List<Spelled>>,
}
  // That the buckets keep these ballots isn't proved. It's what the fingerprint checks.
  claim @cast == @added.sum(lot => lot.copies) and @fingerprint == fingerprint_of(@added)
  claim could_be_held(@added)
  claim every method { @digits == old @digits }

type Bucket {
  narrow: Blocks<u32> = Blocks {},  // Single ballots with no more than 32 bits after the bucket's.
  wide: Blocks<u64> = Blocks {},    // Other single ballots with no tail.
  long: Blocks<u64> = Blocks {},    // The rest, each as its words and then any number of copies.
}

// A list that grows without being copied, and without much room to spare.
type Blocks<T> { latest: List<T> = [], earlier: List<List<T>> = [] }

const block_bytes = 1024

pub fn BallotBox.new(symbol_count: Size) -> BallotBox {
  require symbol_count > 0
  claim result.digits.have_room_for(symbol_count)

  width = bits.width_for(symbol_count)
  short_bits = width * (15 / width).clamp(1, symbol_count)
  bucket_bits = width * (10 / width).clamp(1, symbol_count)
  BallotBox {
    symbol_count,
    digits: Digits { width, per_word: 62 / width },
    cast: 0,
    fingerprint: 0,
    short_bits,
    short_counts: List.filled(1 << short_bits, 0),
    bucket_bits,
    buckets: List.filled(1 << bucket_bits, Bucket {}),
    added: proof_only([]),
  }
}

// Adds some ballots with this ranking, which mustn't name a candidate twice.
pub fn BallotBox.add(edit self, ranking: [Candidate], copies: Int) {
  require copies > 0, ranking.all(choice => choice < @symbol_count)
  claim if succeeds {
    @added == old @added + [Spelled { words: @digits.words_of(ranking), copies }]
  }

  if ranking.size <= @digits.per_word { return @add_words([@digits.spell(ranking, 0)], copies) }

  words = List.filled_by(
    (ranking.size - 1) / @digits.per_word + 1,
    number => @digits.spell(ranking, number * @digits.per_word),
  )
  @add_words(words, copies)
}

// Returns the word that begins with the choice at `start`.
inline fn Digits.spell(self, ranking: [Candidate], start: Size) -> u64 {
  claim result == @word_at(ranking, start)

  choices = ranking[start..].first_items(@per_word)
  var word: u64 = 0
  for at, choice in choices {
    invariant word == @spelling(ranking, start, at)

    word |= u64(choice + 1) << (64 - (at + 1) * @width)
  }

  if start + @per_word < ranking.size { word | goes_on } else { word }
}

fn BallotBox.add_words(edit self, words: [u64], copies: Int) {
  require copies > 0, words.size > 0
  claim if succeeds { @added == old @added + [Spelled { words, copies }] }

  var key: u32 = 0
  for number, word in words {
    invariant key == key_in(words[..number])

    key +%= key_of(word, number)
  }

  @cast = @cast.checked_add(copies) else fail TooManyBallots {}
  @fingerprint +%= mark_of(key) *% u64(copies)
  @added = proof_only(@added + [Spelled { words, copies }])

  head = words[0]
  if ends_within(head, @short_bits) {
    @short_counts[top_bits(head, @short_bits)] += copies
    return
  }

  bucket_bits = @bucket_bits
  edit bucket = @buckets[top_bits(head, bucket_bits)]
  if words.size > 1 or copies > 1 {
    bucket.add_long(words, copies)
  } else if is_narrow(head, bucket_bits) {
    bucket.add_narrow(head, bucket_bits)
  } else {
    bucket.wide.push(head, 8)
  }
}

// Adds one ballot for each head whose bit is set in `chosen`. Their lengths are hard to predict, so
// each kind has its own loop.
pub inline fn BallotBox.add_heads(edit self, heads: [u64; 64], chosen: u64) {
  claim if succeeds {
    every words: List<u64> {
      @copies_of(words) == (old self).copies_of(words) + heads_like(heads, chosen, 64, words)
    }
  }

  var marks: u64 = 0
  for k in 0..64 {
    invariant marks == fingerprint_of(chosen_heads(heads, chosen, k))

    prove key_in([heads[k]]) == key_of(heads[k], 0)
    marks +%= if (chosen >> k) & 1 == 1 { mark_of(key_of(heads[k], 0)) } else { 0 }
  }

  proof chosen_heads_add_up(heads, chosen, 64)
  proof fingerprints_add(@added, chosen_heads(heads, chosen, 64))
  @cast = @cast.checked_add(chosen.count_ones()) else fail TooManyBallots {}
  @fingerprint +%= marks
  @added = proof_only(@added + chosen_heads(heads, chosen, 64))

  (short_bits, bucket_bits) = (@short_bits, @bucket_bits)
  short = masks.bitmask_x64(k => ends_within(heads[k], short_bits))
  narrow = masks.bitmask_x64(k => is_narrow(heads[k], bucket_bits))
  edit counts = @short_counts[..]
  bits.each_set(chosen & short, k => { counts[top_bits(heads[k], short_bits)] += 1 })

  edit buckets = @buckets[..]
  bits.each_set(chosen & narrow & ~short, k => {
    buckets[top_bits(heads[k], bucket_bits)].add_narrow(heads[k], bucket_bits)
  })

  bits.each_set(
    chosen & ~narrow,
    k => buckets[top_bits(heads[k], bucket_bits)].wide.push(heads[k], 8),
  )
}

// Adds one ballot that has a tail. `word_at` gives each of its words.
pub inline fn BallotBox.add_long(edit self, word_count: Size, word_at: fn(Size) -> u64) {
  require word_count > 1
  claim if succeeds {
    every words: List<u64> {
      @copies_of(words) == (old self).copies_of(words) + Int(words == @latest_words())
    }
  }

  claim if succeeds {
    @latest_words().size == word_count
      and every number in 0..word_count { @latest_words()[number] == word_at(number) }
  }

  @cast = @cast.checked_add(1) else fail TooManyBallots {}
  head = word_at(0)
  edit long = @buckets[top_bits(head, @bucket_bits)].long
  long.make_room(word_count, 8)
  long.latest.push(head)
  var key = key_of(head, 0)
  spec var words = List<u64>() + [head]
  for number in 1..word_count {
    invariant key == key_in(words)
      and words.size == number
      and every done in 0..number { words[done] == word_at(done) }

    word = word_at(number)
    spec words = words + [word]
    long.latest.push(word)
    key +%= key_of(word, number)
  }

  @fingerprint +%= mark_of(key)
  @added = proof_only(@added + [Spelled { words, copies: 1 }])
}

inline fn ends_within(head: u64, count: BitCount) -> Bool { head <<% count == 0 }

inline fn is_narrow(head: u64, bucket_bits: BitCount) -> Bool {
  u32.wrap(head <<% bucket_bits) == 0
}

inline fn Bucket.add_narrow(edit self, head: u64, bucket_bits: BitCount) {
  @narrow.push(u32((head <<% bucket_bits) >> 32), 4)
}

inline fn top_bits(word: u64, count: BitCount) -> Int { Int(word >> (64 - count)) }

inline fn Bucket.add_long(edit self, words: [u64], copies: Int) {
  @long.make_room(words.size + Int(copies > 1), 8)
  @long.latest.push(words[0] | if copies > 1 { has_copies } else { 0 })
  for word in words[1..] { @long.latest.push(word) }
  if copies > 1 { @long.latest.push(u64(copies)) }
}

inline fn Blocks.push(edit self, take item: T, item_bytes: Size) {
  @make_room(1, item_bytes)
  @latest.push(item)
}

// Afterward, this many items can be pushed without parting them.
inline fn Blocks.make_room(edit self, count: Size, item_bytes: Size) {
  if @latest.size + count > block_bytes / item_bytes { @start_block(block_bytes / item_bytes) }
}

fn Blocks.start_block(edit self, size: Size) {
  @earlier.push(@latest.take())
  @latest.reserve_exact(size)
}

fn Blocks.into_list(take self) -> List<List<T>> {
  var blocks = take @earlier
  blocks.push(take @latest)
  blocks
}

// Takes the ballots of another box, which is for the same candidates.
pub fn BallotBox.join(edit self, take other: BallotBox) {
  require other.symbol_count == @symbol_count
  claim if succeeds { @added == old @added + other.added }

  proof fingerprints_add(@added, other.added)
  @cast = @cast.checked_add(other.cast) else fail TooManyBallots {}
  @fingerprint +%= other.fingerprint
  @added = proof_only(@added + other.added)
  for ranking, copies in other.short_counts {
    if copies > 0 { @short_counts[ranking] += copies }
  }

  for number, more in take other.buckets {
    edit bucket = @buckets[number]
    bucket.narrow.join(take more.narrow)
    bucket.wide.join(take more.wide)
    bucket.long.join(take more.long)
  }
}

fn Blocks.join(edit self, take other: Blocks<T>) {
  @earlier.append(take other.earlier)
  if not other.latest.is_empty() { @earlier.push(take other.latest) }
}

// The ballots with one first choice, or with several in a row if they're few.
pub type Limb {
  bucket_bits: BitCount,
  buckets: List<(u64, Bucket)>,  // Each is with its own bits of a head.
  pub readonly size: Int,        // Roughly how much work it is.
}

const max_limb_count = 64

// Returns the limbs that have ballots, in order. A blank ballot is in none.
pub fn BallotBox.into_limbs(take self) -> List<Limb> {
  var buckets = take @buckets
  for ranking, copies in @short_counts {
    if ranking == 0 or copies == 0 { continue }
    head = u64(ranking) << (64 - @short_bits)
    buckets[top_bits(head, @bucket_bits)].add_long([head], copies)
  }

  least_size = buckets.sum(bucket => bucket.size()) / max_limb_count
  var limbs = List<Limb>(), latest_choice = 0
  for number, bucket in take buckets {
    size = bucket.size()
    if size == 0 { continue }
    opening = u64(number) << (64 - @bucket_bits)
    first_choice = top_bits(opening, @digits.width)
    is_new_choice = replace(edit latest_choice, first_choice) != first_choice
    if limbs.is_empty() or (is_new_choice and limbs[limbs.size - 1].size > least_size) {
      limbs.push(Limb { bucket_bits: @bucket_bits, buckets: [], size: 0 })
    }

    edit limb = limbs[limbs.size - 1]
    limb.buckets.push((opening, bucket))
    limb.size += size
  }

  limbs
}

fn Blocks.size(self) -> Int { @latest.size + @earlier.sum(block => block.size) }

fn Bucket.size(self) -> Int { @narrow.size() + @wide.size() + @long.size() }

// The ballots of a bucket, in order. A ranking comes before those that continue it.
pub type Sorted {
  pub readonly single_heads: List<u64> = [],  // The head of each ballot that was added by itself.
  stored: List<u64> = [],                     // What was in the bucket's `long`,
  places: List<u64> = [],                     // and where each of those rankings starts.
}

// Calls `visit` with the words and copies of each ranking that has a tail or several copies. It may
// also get some that have neither.
pub inline fn Sorted.each_long(self, visit: fn(u64, [u64], Int)) {
  for at, place in @places {
    @stored.prefetch(Int(@places.get(at + 8) else 0))
    start = Int(place)
    end = ranking_end(@stored, start)
    head = @stored[start]
    copies = if head & has_copies != 0 { Int(@stored[end]) } else { 1 }
    visit(head & ~has_copies, @stored[start + 1..end], copies)
  }
}

inline fn ranking_end(stored: [u64], start: Size) -> Size {
  var end = start + 1
  while stored[end - 1] & goes_on != 0 { end += 1 }
  end
}

// Sorts a bucket at a time, and frees its memory.
pub inline fn Limb.each_bucket(take self, visit: fn(Sorted)) {
  var bucket_ballots = Sorted {}
  for (opening, bucket) in take @buckets {
    bucket_ballots.refill(bucket, opening, @bucket_bits)
    visit(bucket_ballots)
  }
}

simd fn Sorted.refill(edit self, take bucket: Bucket, opening: u64, bucket_bits: BitCount) {
  edit heads = @single_heads
  heads.clear()
  heads.reserve_exact(bucket.size())
  for block in take bucket.narrow.into_list() {
    for rest in block { heads.push(opening | ((u64(rest) << 32) >> bucket_bits)) }
  }

  for block in take bucket.wide.into_list() { heads.extend(block) }
  @stored.clear()
  @stored.reserve_exact(bucket.long.size())
  for block in take bucket.long.into_list() { @stored.extend(block) }

  // Plain numbers sort fastest, so each place is sorted with as much of its head as fits above it.
  place_mask = bits.low_bits(bits.width_for(@stored.size))
  @places.clear()
  var start: Size = 0
  while start < @stored.size {
    head = @stored[start]
    @places.push((((head & ~has_copies) <<% bucket_bits) & ~place_mask) | u64(start))
    if head & has_copies == 0 { heads.push(head) }
    start = ranking_end(@stored, start) + Int(head & has_copies)
  }

  numbers.sort_u64s(edit heads)
  numbers.sort_u64s(edit @places)
  sort_ties(edit @places, place_mask, @stored)
  for edit place in @places { place &= place_mask }
}

// The rest of a ranking only matters where the bits above the places are equal.
fn sort_ties(edit places: [u64], place_mask: u64, stored: [u64]) {
  var start = 0
  for end in 1..=places.size {
    if end < places.size and (places[end] ^ places[start]) <= place_mask { continue }
    if end - start > 1 {
      places[start..end].sort_with((a, b) => {
        is_before(stored, Int(a & place_mask), Int(b & place_mask))
      })
    }

    start = end
  }
}

fn is_before(stored: [u64], a: Size, b: Size) -> Bool {
  var at = 0
  loop {
    (word, other) = (stored[a + at] & ~has_copies, stored[b + at] & ~has_copies)
    if word != other or word & goes_on == 0 { return word < other }
    at += 1
  }
}
