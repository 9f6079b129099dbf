// Which ballots a box has been given, for the claims. None of this runs.
part of ballots

// Some ballots with one ranking, as its words.
pub spec data Spelled { words: List<u64>, copies: Int }

// How many ballots the box has been given with these words.
pub spec fn BallotBox.copies_of(self, words: [u64]) -> Int { copies_in(@added, words) }

spec fn copies_in(added: [Spelled], words: [u64]) -> Int {
  added.sum(lot => if lot.words == words { lot.copies } else { 0 })
}

// `every words: List<u64>` only covers lists that fit in a machine. This says that it misses none.
spec fn could_be_held(added: [Spelled]) -> Bool {
  every lot in added { lot.words.size <= 1 << 48 }
}

// Whether each candidate has a digit of their own, so that no two rankings have the same words.
pub spec fn Digits.have_room_for(self, symbol_count: Int) -> Bool {
  symbol_count < 1 << @width and symbol_count <= 1 << 56
}

// The words of a ranking, as `Digits` describes them.
pub spec fn Digits.words_of(self, ranking: [Int]) -> List<u64> {
  range_list(0, max(ranking.size - 1, 0) / @per_word + 1)
    .map(number => @word_at(ranking, number * @per_word))
}

pub spec fn Digits.word_at(self, ranking: [Int], start: Int) -> u64 {
  if start + @per_word < ranking.size {
    @spelling(ranking, start, @per_word) | goes_on
  } else {
    @spelling(ranking, start, ranking.size - start)
  }
}

// The digits of `count` choices, from `start` on.
pub spec fn Digits.spelling(self, ranking: [Int], start: Int, count: Int) -> u64 {
  decreases count

  if count <= 0 { return 0 }
  @spelling(ranking, start, count - 1)
    | digit_at(ranking.get(start + count - 1) else -1, count * @width)
}

// A choice's digit, ending this many bits from the top of a word.
pub spec fn digit_at(choice: Int, end: Int) -> u64 {
  if 0 < end <= 62 and 0 <= choice <= 1 << 56 { u64(choice + 1) <<% (64 - end) } else { 0 }
}

spec fn fingerprint_of(added: [Spelled]) -> u64 {
  lot = added.last() else return 0
  fingerprint_of(added[..added.size - 1]) +% marks_of(key_in(lot.words), lot.copies)
}

spec fn marks_of(key: u32, copies: Int) -> u64 {
  if 0 <= copies < 1 << 63 { mark_of(key) *% u64(copies) } else { 0 }
}

spec fn key_in(words: [u64]) -> u32 {
  last = words.last() else return 0
  key_in(words[..words.size - 1]) +% key_of(last, min(words.size - 1, 1 << 56))
}

// A ballot for each of the first `end` heads whose bit is set.
spec fn chosen_heads(heads: [u64; 64], chosen: u64, end: Int) -> List<Spelled> {
  if not (0 < end <= 64) { return [] }
  earlier = chosen_heads(heads, chosen, end - 1)
  if has_bit(chosen, end - 1) {
    earlier + [Spelled { words: [heads[end - 1]], copies: 1 }]
  } else {
    earlier
  }
}

// How many of those ballots have these words.
pub spec fn heads_like(heads: [u64; 64], chosen: u64, end: Int, words: [u64]) -> Int {
  if not (0 < end <= 64) { return 0 }
  heads_like(heads, chosen, end - 1, words)
    + Int(has_bit(chosen, end - 1) and words == [heads[end - 1]])
}

proof fn chosen_heads_add_up(heads: [u64; 64], chosen: u64, end: Int) {
  require 0 <= end <= 64
  decreases end
  claim chosen_heads(heads, chosen, end).sum(lot => lot.copies) == bits.ones_below(chosen, end)
  claim every words: List<u64> {
    copies_in(chosen_heads(heads, chosen, end), words) == heads_like(heads, chosen, end, words)
  }

  if end > 0 {
    chosen_heads_add_up(heads, chosen, end - 1)
    bits.ones_below_step(chosen, end - 1)
  }
}

proof fn fingerprints_add(first: [Spelled], second: [Spelled]) {
  decreases second.size
  claim fingerprint_of(first + second) == fingerprint_of(first) +% fingerprint_of(second)

  if second.size > 0 { fingerprints_add(first, second[..second.size - 1]) }
}

pub spec fn BallotBox.latest_words(self) -> List<u64> {
  if @added.last() is some(lot) { lot.words } else { [] }
}
