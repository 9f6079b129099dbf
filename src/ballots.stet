// Collects ballots, and gives them back in dictionary order, which is how the tree is built.
import parallel
import ./bits

// A candidate's position in the list of candidates.
pub type Candidate = Size

// More ballots were added than an Int can count.
pub data TooManyBallots {}

pub type BallotBox {
  pub readonly candidate_count: Size,
  pub readonly cast: Int,
  digit_width: bits.Width,
  head_size: Size,  // How many choices fit in an entry's head.
  entries: List<Entry>,
  recent: List<Recent>,  // Indexed by a hash of the head.
  tails: List<u32>,      // Each tail is its size and then its choices. The first is the empty one.
}

// Some identical ballots. The head has their opening choices as digits, with the first choice
// highest. A digit is the candidate plus 1, or 0 once the ranking has ended, so heads sort as their
// rankings do. Any further choices are in the box's `tails`, at `tail_at`.
type Entry { head: Int, tail_at: Size, copies: Int }

// Ballots with no tail wait in a table that fits in the processor's cache, until another ranking
// needs their slot. A popular ranking then takes a few entries, and not one for each ballot.
type Recent { head: Int = 0, copies: Int = 0 }

const recent_bits = 14

pub fn BallotBox.new(candidate_count: Size) -> BallotBox {
  require candidate_count > 0

  digit_width = bits.width_for(candidate_count)
  head_size = min(63 / digit_width, candidate_count)
  recent = List.filled(1 << recent_bits, Recent {})
  BallotBox { candidate_count, cast: 0, digit_width, head_size, entries: [], recent, tails: [0] }
}

// Adds some ballots with this ranking, which mustn't name a candidate twice.
pub fn BallotBox.add(edit self, ranking: [Candidate], copies: Int) {
  require copies > 0, ranking.all(choice => choice < @candidate_count)

  @cast = @cast.checked_add(copies) else fail TooManyBallots {}

  var head = 0, shift = @head_size * @digit_width
  for choice in ranking.first_items(@head_size) {
    shift -= @digit_width
    head |= (choice + 1) << shift
  }

  if ranking.size > @head_size {
    @entries.push(Entry { head, tail_at: @tails.size, copies })
    @tails.push(u32(ranking.size - @head_size))
    for choice in ranking[@head_size..] { @tails.push(u32(choice)) }
    return
  }

  edit slot = @recent[Int((u64(head) *% 0x9e37_79b9_7f4a_7c15) >> (64 - recent_bits))]
  if slot.head != head { replace(edit slot, Recent { head }).file_in(edit @entries) }
  slot.copies += copies
}

inline fn Recent.file_in(self, edit entries: List<Entry>) {
  if @copies > 0 {
    entries.push(Entry { head: @head, tail_at: 0, copies: @copies })
  }
}

// Calls `visit` with each ranking and its number of copies. A ranking comes before those that
// continue it, and may come several times in a row.
pub inline fn BallotBox.each_in_order(take self, visit: fn([Candidate], Int)) {
  var entries = take @entries
  for slot in @recent { slot.file_in(edit entries) }
  sort(edit entries, @tails)

  var ranking = List<Candidate>()
  digit_mask = (1 << @digit_width) - 1
  for entry in entries {
    ranking.clear()
    for place in reverse 0..@head_size {
      digit = (entry.head >> (place * @digit_width)) & digit_mask
      if digit == 0 { break }
      ranking.push(digit - 1)
    }

    for choice in entry.tail(@tails) { ranking.push(choice) }
    visit(ranking, entry.copies)
  }
}

fn Entry.tail(self, tails: [u32]) -> [u32] { tails[@tail_at + 1..][..tails[@tail_at]] }

// A radix sort of the heads does nearly all the work. Tails only matter where the heads are equal.
fn sort(edit entries: [Entry], tails: [u32]) {
  parallel.sort_by_int(edit entries, entry => entry.head)
  if tails.size == 1 { return }

  var start = 0
  for end in 1..=entries.size {
    if end < entries.size and entries[end].head == entries[start].head { continue }
    if end - start > 1 {
      entries[start..end].sort_with((a, b) => a.tail(tails) < b.tail(tails))
    }

    start = end
  }
}
