// Lemmas about finding a block's tokens, and about the table of those that are known.
part of quick_lines

// Where the first `count` tokens end.
spec fn token_end(text: [u8], count: Int) -> Int {
  claim 0 <= result <= text.size

  if count <= 0 { 0 } else { next_end(text, token_end(text, count - 1)) }
}

spec fn next_end(text: [u8], start: Int) -> Int {
  require 0 <= start <= text.size
  decreases text.size - start
  claim start <= result <= text.size and (start == text.size or start < result)
  claim result == text.size or is_delimiter(text[result - 1])
  claim every at in start..result - 1 { not is_delimiter(text[at]) }

  if start == text.size {
    start
  } else if is_delimiter(text[start]) {
    start + 1
  } else {
    next_end(text, start + 1)
  }
}

spec fn is_delimiter(byte: u8) -> Bool { byte == ',' or byte == '\n' }

// Whether `count` tokens end by `end`, and the offsets are theirs.
spec fn are_offsets(offsets: [u8], text: [u8], end: Int, count: Int) -> Bool {
  opaque
  0 <= count < offsets.size
    and token_end(text, count) <= end <= text.size
    and (every token in 0..count { token_end(text, token) < text.size })
    and (every at in token_end(text, count)..end { not is_delimiter(text[at]) })
    and every token in 0..count + 1 { offsets[token] == (token_end(text, token) + 63) % 64 }
}

spec fn are_sizes(sizes: [u8], text: [u8], count: Int) -> Bool {
  0 <= count <= sizes.size and every token in 0..count {
    sizes[token] == (token_end(text, token + 1) - token_end(text, token)) % 64
  }
}

// The word without its lowest `count` set bits.
spec fn cleared(word: u64, count: Int) -> u64 {
  if count <= 0 { return word }
  rest = cleared(word, count - 1)
  rest & (rest -% 1)
}

proof fn clearing_takes_lowest(word: u64) {
  low = word.trailing_zeros()

  require word != 0

  claim (word & (word -% 1)).count_ones() == word.count_ones() - 1
  claim has_bit(word, low) and every k in 0..low { not has_bit(word, k) }
  claim every k in 0..64 {
    has_bit(word & (word -% 1), k) == (k > low and has_bit(word, k))
  }
}

// Whether the word marks the delimiters of 64 bytes, from `start` on.
spec fn marks_delimiters(word: u64, text: [u8], at: Int, start: Int) -> Bool {
  0 <= at and every k in 0..64 {
    has_bit(word, k) == (start <= at + k < text.size and is_delimiter(text[at + k]))
  }
}

proof fn set_bits_end_tokens(text: [u8], at: Int, count: Int, ends: u64, done: Int) {
  require 0 <= count,
    0 <= done <= ends.count_ones(),
    marks_delimiters(ends, text, at, at),
    token_end(text, count) <= at <= text.size
  require every each in token_end(text, count)..at { not is_delimiter(text[each]) }
  decreases done
  claim cleared(ends, done).count_ones() == ends.count_ones() - done
  claim marks_delimiters(cleared(ends, done), text, at, max(at, token_end(text, count + done)))
  claim done == 0
    or (cleared(ends, done - 1).trailing_zeros() < 64
      and token_end(text, count + done) == at + cleared(ends, done - 1).trailing_zeros() + 1)

  if done > 0 {
    set_bits_end_tokens(text, at, count, ends, done - 1)
    rest = cleared(ends, done - 1)
    clearing_takes_lowest(rest)
    (start, last) = (token_end(text, count + done - 1), at + rest.trailing_zeros())
    prove start <= last < text.size and is_delimiter(text[last])

    prove next_end(text, start) == last + 1
  }
}

proof fn row_adds_offsets(before: [u8], after: [u8], text: [u8], at: Int, count: Int, ends: u64) {
  found = ends.count_ones()

  require at % 64 == 0,
    are_offsets(before, text, at, count),
    marks_delimiters(ends, text, at, at),
    count + found < after.size
  require every token in 0..count + 1 { after[token] == before[token] }
  require every k in 0..found { after[count + 1 + k] == cleared(ends, k).trailing_zeros() }

  claim are_offsets(after, text, min(at + 64, text.size), count + found)

  prove every token in count + 1..count + found + 1 {
    after[token] == (token_end(text, token) + 63) % 64
  } by {
    set_bits_end_tokens(text, at, count, ends, token - count)
  }

  prove every token in count..count + found { token_end(text, token) < text.size } by {
    set_bits_end_tokens(text, at, count, ends, token - count)
    clearing_takes_lowest(cleared(ends, token - count))
  }

  set_bits_end_tokens(text, at, count, ends, found)
  prove every each in token_end(text, count + found)..min(at + 64, text.size) {
    not is_delimiter(text[each])
  }
}

// Whether the token is a name and a delimiter, with only spaces around the name.
spec fn Token.is_for(self, names: [Text]) -> Bool {
  opaque
  @candidate < names.size
    and 2 <= @text.size <= max_token_size
    and is_delimiter(@text[@text.size - 1])
    and (every at in 0..@text.size - 1 {
      @text[at] != 0 and @text[at] != ':' and not is_delimiter(@text[at])
    })
    and has_only_paired_returns(@text)
    and @text[..@text.size - 1].trim() == names[@candidate].bytes
}

spec fn digit_of_token(found: Token?) -> u64 {
  if found is some(token) { u64(token.candidate + 1) } else { 0 }
}

spec fn bit_of_token(found: Token?) -> Int {
  claim 0 <= result <= 1 << 35

  if found is some(token) { 1 << (token.candidate % mark_bits) } else { 0 }
}

spec fn ends_line(found: Token?) -> Bool { found is some(token) and token.text.last() == '\n' }

spec fn is_entry(entries: [u8], at: Int, found: Token?) -> Bool {
  0 <= at
    and at + entry_size <= entries.size
    and entries.size <= 1 << 20
    and entries.load_le64(at + max_token_size) == digit_of_token(found)
    and entries.load_le64(at + max_token_size + 8) == (1 << count_shift) + bit_of_token(found)
    and entries.load_le64(at + max_token_size + 16) == Int(ends_line(found))
    and if found is some(token) {
      token.text.size <= max_token_size and appears_at(entries, token.text, at)
    }
}

spec fn Table.is_for(self, names: [Text]) -> Bool {
  @slots[0] == 0
    and @multipliers[0][0] == 0
    and @multipliers[0][1] == 0
    and (every slot in @slots { slot % entry_size == 0 and slot / entry_size <= @tokens.size })
    and (every token in @tokens { token.is_for(names) })
    and every number in 0..@tokens.size + 1 {
      is_entry(@entries, entry_size * number, @tokens.get(number - 1))
    }
}
