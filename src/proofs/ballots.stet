// Lemmas about how rankings are spelled.
part of ballots

// The claims about reading count ballots by their words, which is only enough because of this.
pub proof fn Digits.words_tell_apart(self, symbol_count: Int, a: [Int], b: [Int]) {
  require @have_room_for(symbol_count)
  require are_candidates(a, symbol_count), are_candidates(b, symbol_count)
  require @words_of(a) == @words_of(b)
  claim a == b

  prove every at in 0..max(a.size, b.size) { (a.get(at) else -1) == (b.get(at) else -1) } by {
    @rank_is_same(symbol_count, a, b, at)
  }
}

spec fn are_candidates(ranking: [Int], symbol_count: Int) -> Bool {
  every choice in ranking { 0 <= choice < symbol_count }
}

proof fn Digits.rank_is_same(self, symbol_count: Int, a: [Int], b: [Int], at: Int) {
  require @have_room_for(symbol_count)
  require are_candidates(a, symbol_count), are_candidates(b, symbol_count)
  require @words_of(a) == @words_of(b), 0 <= at < max(a.size, b.size)
  claim (a.get(at) else -1) == (b.get(at) else -1)

  number = at / @per_word
  start = number * @per_word
  prove @words_of(a)[number] == @word_at(a, start) and @words_of(b)[number] == @word_at(b, start)

  // Without their flags, the two words are the two spellings.
  @word_is_spelling(symbol_count, a, start)
  @word_is_spelling(symbol_count, b, start)
  @spellings_tell_apart(symbol_count, a, b, start, @per_word, at)
}

proof fn Digits.word_is_spelling(self, symbol_count: Int, ranking: [Int], start: Int) {
  require @have_room_for(symbol_count), are_candidates(ranking, symbol_count), start >= 0
  claim @word_at(ranking, start) & ~goes_on == @spelling(ranking, start, @per_word)

  @spelling_ends_within(symbol_count, ranking, start, @per_word)
  if start + @per_word >= ranking.size { @spelling_stops(ranking, start, @per_word) }
}

proof fn Digits.spelling_stops(self, ranking: [Int], start: Int, count: Int) {
  require start >= 0, count >= 0, ranking.size - start <= count
  decreases count
  claim @spelling(ranking, start, count) == @spelling(ranking, start, ranking.size - start)

  if count > 0 and ranking.size - start < count { @spelling_stops(ranking, start, count - 1) }
}

proof fn Digits.spelling_ends_within(
  self,
  symbol_count: Int,
  ranking: [Int],
  start: Int,
  count: Int,
) {
  require @have_room_for(symbol_count), are_candidates(ranking, symbol_count)
  require 0 <= count <= @per_word
  decreases count
  claim 0 <= count * @width <= 62 and @spelling(ranking, start, count) <<% (count * @width) == 0

  if count > 0 {
    @spelling_ends_within(symbol_count, ranking, start, count - 1)
    digit_ends_word(
      @spelling(ranking, start, count - 1),
      ranking.get(start + count - 1) else -1,
      (count - 1) * @width,
      count * @width,
    )
  }
}

proof fn digit_ends_word(word: u64, choice: Int, start: Int, end: Int) {
  require 0 <= start < end <= 62, word <<% start == 0
  claim (word | digit_at(choice, end)) <<% end == 0 by bits
}

proof fn Digits.spellings_tell_apart(
  self,
  symbol_count: Int,
  a: [Int],
  b: [Int],
  start: Int,
  count: Int,
  at: Int,
) {
  require @have_room_for(symbol_count)
  require are_candidates(a, symbol_count), are_candidates(b, symbol_count)
  require count <= @per_word, start <= at < start + count
  require @spelling(a, start, count) == @spelling(b, start, count)
  decreases count
  claim (a.get(at) else -1) == (b.get(at) else -1)

  (mine, theirs) = (a.get(start + count - 1) else -1, b.get(start + count - 1) else -1)
  (before, end) = ((count - 1) * @width, count * @width)

  // Each spelling is its earlier digits and its last, which don't overlap.
  @spelling_ends_within(symbol_count, a, start, count - 1)
  @spelling_ends_within(symbol_count, b, start, count - 1)
  digit_fits(mine, end, @width)
  digit_fits(theirs, end, @width)
  halves_are_same(
    @spelling(a, start, count - 1),
    digit_at(mine, end),
    @spelling(b, start, count - 1),
    digit_at(theirs, end),
    before,
  )

  if at < start + count - 1 {
    @spellings_tell_apart(symbol_count, a, b, start, count - 1, at)
  }
}

// A digit that fits its width leaves the digits before it alone, and can be read back.
proof fn digit_fits(choice: Int, end: Int, width: Int) {
  require 0 < width <= end <= 62, -1 <= choice <= 1 << 56, choice + 1 < 1 << width
  claim digit_at(choice, end) >> (64 - end) == u64(choice + 1)
  claim digit_at(choice, end) <= ~u64(0) >> (end - width)

  number_fits(u64(choice + 1), end, width)
}

proof fn number_fits(number: u64, end: Int, width: Int) {
  require 0 < width <= end <= 62, number >> width == 0
  claim (number <<% (64 - end)) >> (64 - end) == number by bits
  claim number <<% (64 - end) <= ~u64(0) >> (end - width) by bits
}

proof fn halves_are_same(high: u64, low: u64, other_high: u64, other_low: u64, split: Int) {
  require 0 <= split <= 62, high <<% split == 0, other_high <<% split == 0
  require low <= ~u64(0) >> split, other_low <= ~u64(0) >> split
  require high | low == other_high | other_low
  claim high == other_high and low == other_low by bits
}

// If a box has no ballot that another lacks, and as many in all, then they have the same ones.
pub proof fn BallotBox.equal_cast_leaves_none_out(self, other: BallotBox) {
  require @cast == other.cast,
    every words: List<u64> { @copies_of(words) <= other.copies_of(words) }
  claim every words: List<u64> { @copies_of(words) == other.copies_of(words) }

  prove every words: List<u64> { @copies_of(words) == other.copies_of(words) } by {
    ranking_is_taken_out(@added, words)
    ranking_is_taken_out(other.added, words)
    fewer_of_each_is_fewer(without(@added, words), without(other.added, words))
  }
}

spec fn without(added: [Spelled], words: [u64]) -> List<Spelled> {
  added.filter(lot => lot.words != words)
}

proof fn ranking_is_taken_out(added: [Spelled], words: [u64]) {
  rest = without(added, words)

  decreases added.size

  claim added.sum(lot => lot.copies) == copies_in(added, words) + rest.sum(lot => lot.copies)
  claim rest.size <= added.size and if added.last()?.words == words { rest.size < added.size }
  claim every each: List<u64> {
    copies_in(rest, each) == if each == words { 0 } else { copies_in(added, each) }
  }

  if added.size > 0 { ranking_is_taken_out(added[..added.size - 1], words) }
}

proof fn fewer_of_each_is_fewer(fewer: [Spelled], more: [Spelled]) {
  require could_be_held(fewer), could_be_held(more)
  require every words: List<u64> { copies_in(fewer, words) <= copies_in(more, words) }
  decreases fewer.size + more.size
  claim fewer.sum(lot => lot.copies) <= more.sum(lot => lot.copies)

  if (fewer.last() else more.last()) is some(lot) {
    ranking_is_taken_out(fewer, lot.words)
    ranking_is_taken_out(more, lot.words)
    fewer_of_each_is_fewer(without(fewer, lot.words), without(more, lot.words))
  }
}
