// Reads the usual kind of ballot quickly: one copy, with different names, and at most a space
// before each. Any other line is left for ballot_text.stet, which alone decides what's an error.
//
// A token is the text up to and including a comma or a line feed. Every way to write a name as a
// token is in a hash table. A block of lines is read in three passes, which find the tokens, look
// them up, and make ballots of them. Few of their branches depend on the text.
part quick_lines_meaning, proofs/quick_ballots, proofs/quick_lookup, proofs/quick_tokens

import masks
import random
import ./ballots { BallotBox, Digits }
import ./bits
import ./lots

pub const max_block_size = 1 << 14

// A block needs this many bytes of anything before and after it, since reads run past its tokens.
pub const margin = 64 * group_size + 16

// How many tokens are looked up with one check of the text's bounds.
const group_size = 4

const max_token_size = 32
const entry_size = 64
const max_entries = (1 << 16) / entry_size - 1

type Table {
  // For each size of token, what its first and last eight bytes are multiplied by for its hash.
  multipliers: [[u64; 2]; 256] = [[0; 2]; 256],

  // For each hash, where its entry is. The first entry is for tokens that aren't known.
  slots: [u16; 1 << 16] = [0; 1 << 16],

  // An entry is a token filled out with zeros, then its digit, its mark, and 1 if it ends a line.
  entries: [u8; (1 << 16) + entry_size] = [0; (1 << 16) + entry_size],
  tokens: ProofOnly<List<Token>> = proof_only([]),  // Those that have entries, in order.
}

// The marks of a line's tokens are added up. Each has a 1 at `count_shift`, which counts them, and
// a known token has a bit for its candidate below that. So if the sum has as many of those bits as
// tokens, they were all known and all different.
const count_shift = 49
const mark_bits = 36  // This leaves room for the carries of a whole block.

pub type QuickLines {
  pub readonly digits: Digits,
  known: Box<Table>,
  scratch: Box<Scratch>,
  token_count: Size = 0,
  pub readonly line_count: Size = 0,
  pub readonly names: ProofOnly<List<Text>>,
  pub readonly block: ProofOnly<List<u8>> = proof_only([]),  // The latest, without its margins.
  trace: ProofOnly<Trace> = proof_only(Trace {}),
}
  claim @known.is_for(@names) and @scratch.sums[0] == 0
  claim @line_count == 0
    or @scratch.has_lines(@trace, @block, @names, @digits.width, @token_count, @line_count)

const room = max_block_size + 128

type Scratch {
  offsets: [u8; room] = [0; room],  // Where each token ends, within its 64 bytes.
  sizes: [u8; room] = [0; room],
  windows: [u64; room] = [0; room],  // The digits before each token, with the latest lowest.
  sums: [u64; room / 2 + 64] = [0; room / 2 + 64],  // The sum of the marks before each line.
}

spec fn Scratch.has_lines(
  self,
  trace: Trace,
  block: [u8],
  names: [Text],
  width: bits.Width,
  token_count: Int,
  line_count: Int,
) -> Bool {
  block.size <= max_block_size
    and line_count == trace.firsts.size - 1
    and trace.follows(@sizes, width, names, token_count)
    and trace.has_lines()
    and trace.is_stored(@windows, @sums)
    and are_sizes(@sizes, block, token_count)
    and trace.is_exact(block, token_count)
}

pub fn QuickLines.new(names: [Text], digits: Digits) -> QuickLines {
  claim result.names == names

  QuickLines {
    digits,
    known: Table.of_names(names),
    scratch: Box.of(Scratch {}),
    names: proof_only(names),
  }
}

type Token { text: List<u8>, candidate: Size }

fn tokens_for(names: [Text]) -> List<Token> {
  var tokens = List<Token>()
  for ending in [",", "\n", "\r\n"] {
    for candidate, name in names.first_items(max_entries) {
      for space in [" ", ""] {
        text = concat([space, name, ending])
        if text.size <= max_token_size { tokens.push(Token { text, candidate }) }
      }
    }
  }

  tokens.truncate(max_entries)
  tokens
}

// A token that's too long or finds no room is left out, which only makes its lines slower.
fn Table.of_names(names: [Text]) -> Box<Table> {
  claim result.is_for(names)

  var table = Box.of(Table {}), rng = random.new(1), count: Size = 0
  write_entry(edit table.entries, 0, none)
  for size, alike in tokens_for(names).group_by(token => token.text.size) {
    table.choose_multipliers(size, alike, edit rng)
    for token in alike {
      hash = table.hash_of(token)
      if not (table.is_free(hash) and token.spells_name(names)) { continue }
      count += 1
      table.add(token, hash, count, proof_only(names))
    }
  }

  table
}

fn Table.choose_multipliers(edit self, size: Size, alike: [Token], edit rng: random.Rng) {
  require size > 0
  claim identical(self, Table { ..old self, multipliers: @multipliers })
    and @multipliers[0] == (old @multipliers)[0]

  for _ in 0..16 {
    // Shifting a multiplier left drops the bytes after a short token.
    first = (rng.next() | 1) <<% (8 * max(8 - size, 0))
    @multipliers[size] = [first, if size > 8 { rng.next() | 1 } else { 0 }]
    hashes = alike.map(token => @hash_of(token))
    if hashes.all(hash => @is_free(hash)) and Set.of(hashes).size == hashes.size { break }
  }
}

// This is true of every name that a list allows. Testing it means that the reader needn't rely on
// that.
fn Token.spells_name(self, names: [Text]) -> Bool {
  claim if result { @is_for(names) }

  if not (2 <= @text.size <= max_token_size) { return false }
  (body, ending) = (@text[..@text.size - 1], @text[@text.size - 1])
  (ending == ',' or ending == '\n')
    and body.all(byte => byte != 0 and byte != ':' and byte != ',' and byte != '\n')
    and not (@text.strip_suffix("\r\n") else @text).has('\r')
    and body.trim() == names[@candidate].bytes
}

fn Table.add(edit self, token: Token, hash: u16, number: Size, names: ProofOnly<List<Text>>) {
  proved require @is_for(names), token.is_for(names), hash != 0, number == @tokens.size + 1
  claim @is_for(names) and @tokens.size == number

  @slots[hash] = u16(number * entry_size)
  write_entry(edit @entries, number * entry_size, token)
  @tokens = proof_only(@tokens + [token])
}

fn write_entry(edit entries: [u8], at: Size, found: Token?) {
  require entries.size <= 1 << 20,
    at + entry_size <= entries.size,
    (found?.text.size else 0) <= max_token_size
  claim is_entry(entries, at, found)
    and every each in 0..at { entries[each] == (old entries)[each] }

  var digit: u64 = 0, mark: u64 = 1 << count_shift, is_last = false
  if found is some(token) {
    entries[at..at + token.text.size].copy_from(token.text)
    digit = u64(token.candidate + 1)
    mark += u64(1) << (token.candidate % mark_bits)
    is_last = token.text.last() == '\n'
  }

  entries.store_le64(at + max_token_size, digit)
  entries.store_le64(at + max_token_size + 8, mark)
  entries.store_le64(at + max_token_size + 16, u64(Int(is_last)))
}

// Every token of a size that no name has gets the hash 0.
fn Table.is_free(self, hash: u16) -> Bool { hash != 0 and @slots[hash] == 0 }

fn Table.hash_of(self, token: Token) -> u16 {
  @hash(concat([[u8(0); 8], token.text, [u8(0); 256]]), u8(token.text.size))
}

// The token starts after the first eight bytes of `text`.
inline fn Table.hash(self, text: [u8], size: u8) -> u16 {
  by = @multipliers[size]
  u16((text.load_le64(8) *% by[0] +% text.load_le64(size) *% by[1]) >> 48)
}

// Finds the lines of a block, which has to end with a line feed. `text` includes its margins. A
// line that ends with an unknown token is joined to the next, or else is left over at the end.
pub fn QuickLines.scan(edit self, text: [u8]) {
  require 2 * margin < text.size <= max_block_size + 2 * margin,
    text[text.size - margin - 1] == '\n'
  claim @block == text[margin..text.size - margin] and @names == old @names

  size = text.size - 2 * margin
  @token_count = @scratch.find_tokens(text[margin..], size)
  @block = proof_only(text[margin - 8..][8..8 + size])
  @line_count = @scratch.look_up(
    @known,
    text[margin - 8..],
    @token_count,
    size,
    @digits.width,
    @names,
    edit @trace,
  )
}

// Returns how many there are. A size is only right if it's less than 64.
simd fn Scratch.find_tokens(edit self, text: [u8], size: Size) -> Size {
  require size <= max_block_size, size + 64 <= text.size
  claim are_sizes(@sizes, text[..size], result) and @sums == old @sums
  claim every token in 0..result { token_end(text[..size], token) < size }

  var count: Size = 0
  @offsets[0] = 63
  for at in 0..size by 64 {
    invariant are_offsets(@offsets, text[..size], min(at, size), count)

    row = text[at..at + 64]
    var ends = masks.bitmask_x64(k => (row[k] == ',') | (row[k] == '\n'))
    if size - at < 64 { ends &= bits.low_bits(size - at) }
    spec before = @offsets
    write_all_offsets(ends, edit @offsets[count + 1..count + 81])
    proof row_adds_offsets(before, @offsets, text[..size], at, count, ends)
    count += ends.count_ones()
  }

  for token in 0..count {
    prove @offsets[token] == (token_end(text[..size], token) + 63) % 64
      and @offsets[token + 1] == (token_end(text[..size], token + 1) + 63) % 64
    @sizes[token] = (@offsets[token + 1] -% @offsets[token]) & 63
  }

  count
}

// Writing a fixed number is quicker than a loop whose length is hard to predict.
inline fn write_all_offsets(ends: u64, edit out: [u8]) {
  require out.size >= 64
  claim every k in 0..ends.count_ones() { out[k] == cleared(ends, k).trailing_zeros() }

  var rest = ends
  write_offsets(edit rest, edit out[..6])
  if ends.count_ones() > 6 {
    write_offsets(edit rest, edit out[6..16])
    prove every k in 0..11 { cleared(cleared(ends, 6), k) == cleared(ends, 6 + k) }
    if ends.count_ones() > 16 {
      write_offsets(edit rest, edit out[16..64])
      prove every k in 0..48 { cleared(cleared(ends, 16), k) == cleared(ends, 16 + k) }
    }
  }
}

inline fn write_offsets(edit ends: u64, edit out: [u8]) {
  claim ends == cleared(old ends, out.size)
  claim every k in 0..out.size { out[k] == cleared(old ends, k).trailing_zeros() }

  for at, edit offset in out {
    invariant ends == cleared(old ends, at)

    offset = u8(ends.trailing_zeros())
    ends &= ends -% 1
  }
}

// Returns the number of lines, or 0 if a token wasn't what it seemed.
simd fn Scratch.look_up(
  edit self,
  known: Table,
  text: [u8],
  token_count: Size,
  size: Size,
  digit_width: bits.Width,
  names: ProofOnly<List<Text>>,
  edit result_trace: ProofOnly<Trace>,
) -> Size {
  spec block = text[8..8 + size]
  require token_count <= max_block_size, size + margin <= text.size
  proved require known.is_for(names), @sums[0] == 0, size <= max_block_size, block.last() == '\n'
  proved require are_sizes(@sizes, block, token_count),
    every token in 0..token_count { token_end(block, token) < size }
  claim @sums[0] == 0
  claim result == 0 or @has_lines(result_trace, block, names, digit_width, token_count, result)

  var start = 0, window: u64 = 0, sum: u64 = 0, line: u64 = 1
  var differences = [u8(0); max_token_size]

  // This goes on to a whole number of groups. A size of 0 makes an unknown token of no bytes.
  @sizes[token_count..token_count + group_size].fill(0)
  spec var trace = Trace {}
  for first in 0..token_count by group_size {
    invariant trace.count() == first and trace.is_at(start, window, sum, line) and @sums[0] == 0
    invariant if are_zeros(differences) { trace.is_seen_in(text) }

    around = text[start..start + margin]
    var offset = 0
    for step in 0..group_size {
      invariant trace.count() == first + step
        and trace.is_at(start + offset, window, sum, line)
        and @sums[0] == 0
        and 0 <= offset <= 64 * step
      invariant trace.follows(@sizes, digit_width, names, token_count)
        and trace.has_lines()
        and trace.is_stored(@windows, @sums)

      token = first + step
      token_size = @sizes[token] & 63
      hash = known.hash(around[offset..], token_size)
      at = Int(known.slots[hash])
      spec found = known.token_at(at)
      proof known.slot_has_entry(names, hash)
      compare(
        around[offset + 8..offset + 8 + max_token_size],
        known.entries[at..at + max_token_size],
        edit differences,
      )
      proof if are_zeros(differences) {
        if found is some(each) {
          match_is_token(text, start + offset + 8, known.entries, at, each, names)
        }

        trace.step_is_seen(found, @sizes[token], digit_width, text)
      }

      spec (windows, sums) = (@windows, @sums)
      offset += token_size
      window = (window <<% digit_width) | known.entries.load_le64(at + max_token_size)
      sum +%= known.entries.load_le64(at + max_token_size + 8)
      @windows[token + 1] = window
      @sums[line] = sum
      line +%= known.entries.load_le64(at + max_token_size + 16)
      proof trace.step_follows(found, @sizes, digit_width, names, token_count)
      proof trace.step_is_stored(found, @sizes[token], digit_width, windows, sums, @windows, @sums)
      spec trace = trace.after(found, @sizes[token], digit_width)
    }

    start += offset
  }

  var any: u8 = 0
  for at, difference in differences {
    invariant if any == 0 { are_zeros(differences[..at]) }

    any |= difference
  }

  if start != size or any != 0 { return 0 }
  proof trace.sizes_are_exact(block, text, @sizes, digit_width, names, token_count)
  result_trace = proof_only(trace)
  Int(line) - 1
}

// Notes any byte of the text that isn't the one that's expected. A zero there matches anything.
inline fn compare(text: [u8], expected: [u8], edit differences: [u8; max_token_size]) {
  require text.size == max_token_size, expected.size == max_token_size
  claim if are_zeros(differences) {
    are_zeros(old differences)
      and every k in 0..max_token_size { expected[k] == 0 or text[k] == expected[k] }
  }

  for k in 0..max_token_size { differences[k] |= min(text[k] ^ expected[k], expected[k]) }
}

// Adds the lines from `first` on, and returns the first that has to be read slowly, or else
// `line_count`. The box needs room for them all.
pub simd fn QuickLines.add_lines(self, first: Size, edit box: BallotBox) -> Size {
  require first <= @line_count <= max_block_size / 2, box.digits == @digits
  claim if succeeds { first <= result <= @line_count }

  // Each of those lines lists different candidates by their exact names, and adds one ballot that
  // ranks just them, in that order.
  claim if succeeds {
    every line in first..result { is_written(@line_text(line), @ranking(line), @names) }
  }

  claim if succeeds {
    every words: List<u64> {
      box.copies_of(words) == (old box).copies_of(words) + @lines_like(first, result, words)
    }
  }

  var heads = [u64(0); 64], sizes = [u64(0); 64]
  for line in first..@line_count by 64 {
    count = @count_usual(line, edit sizes)
    if count == 0 { return line }
    prove every done in line..line + count {
      is_written(@line_text(done), @ranking(done), @names)
    } by {
      @usual_line_is_written(done, sizes[done - line])
    }

    @add_usual(line, count, sizes, edit heads, edit box)
    proof @lines_add_up(first, line, line + count)
    if count < 64 { return line + count }
  }

  @line_count
}

// Returns how many of the next 64 lines come before an odd one, and writes their numbers of tokens.
inline fn QuickLines.count_usual(self, line: Size, edit sizes: [u64; 64]) -> Size {
  proved require line < @line_count
  claim result <= 64 and line + result <= @line_count
  claim every k in 0..result { @is_usual(line + k, sizes[k]) }

  sums = @scratch.sums[line..line + 65]
  for k in 0..64 { sizes[k] = (sums[k + 1] -% sums[k]) >> count_shift }
  is_odd = masks.bitmask_x64(k => {
    u64(((sums[k + 1] -% sums[k]) & bits.low_bits(count_shift)).count_ones()) != sizes[k]
  })

  count = min(is_odd.trailing_zeros(), @line_count - line)
  prove every k in 0..count { @is_usual(line + k, sizes[k]) } by {
    prove not has_bit(is_odd, k)
    @sums_show_usual(line + k, sums[k + 1] -% sums[k])
  }

  count
}

// `heads` is scratch space.
inline fn QuickLines.add_usual(
  self,
  line: Size,
  count: Size,
  sizes: [u64; 64],
  edit heads: [u64; 64],
  edit box: BallotBox,
) {
  require 0 < count <= 64
  proved require every k in 0..count { @is_usual(line + k, sizes[k]) }
  claim if succeeds {
    every words: List<u64> {
      box.copies_of(words) == (old box).copies_of(words) + @lines_like(line, line + count, words)
    }
  }

  Digits { width, per_word } = @digits
  sums = @scratch.sums[line..line + 65]
  for k in 0..count {
    invariant every done in 0..k {
      @scratch.windows.get(@trace.first_token(line + done + 1)) == heads[done]
    }

    proof @sum_has_count(line + k + 1)
    heads[k] = @scratch.windows[sums[k + 1] >> count_shift]
  }

  for k in 0..64 { heads[k] <<%= Int((64 -% sizes[k] *% u64(width)) & 63) }

  usual = ~u64(0) >> (64 - count)
  is_long = masks.bitmask_x64(k => sizes[k] > u64(per_word)) & usual
  prove every k in 0..64 {
    has_bit(usual & ~is_long, k) == (k < count and sizes[k] <= per_word)
  }

  prove every k in 0..64 {
    if has_bit(usual & ~is_long, k) { @digits.words_of(@ranking(line + k)) == [heads[k]] }
  } by {
    @head_is_ranking(line + k, sizes[k])
  }

  box.add_heads(heads, usual & ~is_long)

  var rest = is_long
  spec with_short = box
  spec var from = 0
  while rest != 0 {
    invariant 0 <= from <= 64
      and every k in 0..64 { has_bit(rest, k) == (from <= k and has_bit(is_long, k)) }
    invariant every words: List<u64> {
      box.copies_of(words) == with_short.copies_of(words) + @chosen_like(line, is_long, from, words)
    }

    k = bits.take_lowest(edit rest)
    proof @unchosen_add_nothing(line, is_long, from, k)
    @add_long(line + k, edit box)
    spec from = k + 1
  }

  proof @unchosen_add_nothing(line, is_long, from, 64)
  prove every words: List<u64> {
    ballots.heads_like(heads, usual & ~is_long, 64, words) + @chosen_like(line, is_long, 64, words)
      == @lines_like(line, line + count, words)
  } by {
    @short_and_long_are_all(line, count, heads, usual & ~is_long, is_long, 64, words)
  }
}

inline fn QuickLines.add_long(self, line: Size, edit box: BallotBox) {
  proved require @is_usual(line, @ranking(line).size)
  claim if succeeds {
    every words: List<u64> {
      box.copies_of(words)
        == (old box).copies_of(words) + Int(words == @digits.words_of(@ranking(line)))
    }
  }

  (start, end) =
    (Int(@scratch.sums[line] >> count_shift), Int(@scratch.sums[line + 1] >> count_shift))
  proof @sum_has_count(line)
  proof @sum_has_count(line + 1)
  count = (end - start - 1) / @digits.per_word + 1
  its_line: ProofOnly<Int> = proof_only(line)
  box.add_long(count, number => @word_from(start + number * @digits.per_word, end, its_line))
}

// Returns the word that begins with the token at `start`, in a line whose tokens stop at `end`.
inline fn QuickLines.word_from(self, start: Size, end: Size, line: ProofOnly<Int>) -> u64 {
  spec first = @trace.first_token(line)
  claim if @is_usual(line, end - first) and first <= start < end {
    result == @digits.word_at(@ranking(line), start - first)
  }

  size = min(end - start, @digits.per_word)
  proof if @is_usual(line, end - first) and first <= start < end {
    @window_spells(line, end - first, start - first, size)
    @window_is_stored(start + size)
  }

  word = @scratch.windows[start + size] <<% (64 - size * @digits.width)
  if start + size < end { word | ballots.goes_on } else { word }
}

// Returns how many bytes these lines take.
pub fn QuickLines.size_of(self, first: Size, end: Size) -> Size {
  require first <= end <= @line_count, @line_count > 0
  claim result == @line_start(end) - @line_start(first)

  proof @sum_has_count(first)
  proof @sum_has_count(end)
  @size_of_tokens(@scratch.sums[first] >> count_shift, @scratch.sums[end] >> count_shift)
}

simd fn QuickLines.size_of_tokens(self, first: u64, end: u64) -> Size {
  proved require @is_scanned(), end <= @token_count
  claim result == token_end(@block, end) - token_end(@block, first)

  var size: u16 = 0
  sizes = @scratch.sizes[Int(first)..Int(end)]
  for at, each in sizes {
    invariant size == sizes[..at].sum() % (1 << 16)

    size +%= u16(each)  // A block's size fits.
  }

  proof @sizes_add_up(first, end)
  size
}
