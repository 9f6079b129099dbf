import random
import ./samples

fn written(numbers: [Int], width: Width) -> List<u8> {
  var writer = Writer(), position = 0
  for number in numbers { writer.push(u64(number), width) }
  var bytes = List.filled(writer.bit_count.ceil_div(8), u8(0))
  writer.copy_to(edit bytes, edit position)
  samples.with_spare(bytes)
}

fn numbers_in(bytes: [u8], width: Width, size: Size) -> Numbers {
  var input = cursor.new(bytes)
  Numbers.read(edit input, width, size) else panic("they were refused")
}

test "a width holds the largest number, with no bit to spare" {
  expect [0, 1, 2, 3, 4, 255, 256, Int.max_value()].map(width_for) == [0, 1, 2, 2, 3, 8, 9, 63]
}

test "numbers of every width read back as they were pushed" {
  var rng = random.new(1)
  for width in 0..=63 {
    largest = Int.max_value() >> (63 - width)
    plain =
      List.filled_by(200, i => if i % 3 == 0 { largest } else { Int.wrap(rng.next()) & largest })
    bytes = written(plain, width)
    numbers = numbers_in(bytes, width, plain.size)
    expect List.filled_by(numbers.size, i => numbers.at(i)) == plain
  }
}

fn expect_plain_answers(plain: [Bool]) {
  bytes = written(plain.map(is_set => Int(is_set)), 1)
  flags = Flags { size: plain.size, bytes }
  counted = Counted(flags)
  var set_at = List<Size>()
  for index, is_set in plain {
    expect flags.is_set(index) == is_set and counted.rank(index) == set_at.size
    if is_set {
      set_at.push(index)
      expect flags.skip(0, set_at.size) == index + 1
    }
  }

  expect flags.set_count() == set_at.size and counted.rank(plain.size) == set_at.size

  var skips = Skips()
  for start in 0..min(plain.size, 300) {
    before = counted.rank(start)
    count = min(start % 64, set_at.size - before)
    expected = if count == 0 { start } else { set_at[before + count - 1] + 1 }
    expect flags.skip(start, count) == expected

    skips.set(0, flags, start, count)
    skips.run(1)
    expect skips.positions[0] == if expected <= start - start % 8 + 128 { expected } else { ~start }
  }
}

test "rank and select agree with counting one bit at a time" (plain: List<Bool>) {
  expect_plain_answers(plain)
}

test "rank and select are right at the edges of words and blocks, however many bits are set" {
  size = each(0, 1, 63, 64, 65, 511, 512, 513, 1024, 20_000)
  chance = each(0.0, 0.005, 0.5, 0.99, 1.0)
  var rng = random.new(size)
  expect_plain_answers(List.filled_by(size, _ => rng.chance(chance)))
}

test "eight lanes at a time give what one at a time does" {
  (start, size) = (each(0, 1, 7, 61), each(0, 1, 8, 55, 56, 57, 200))
  var rng = random.new(start + size), out = List.filled(size + overrun, u32(0))
  var wide = List.filled(size + overrun, 0)
  for width in 0..=20 {
    plain = List.filled_by(start + size, _ => rng.below(1 << width))
    packed = written(plain, width)
    numbers = numbers_in(packed, width, plain.size)
    numbers.unpack(start, size, edit out)
    numbers.unpack_wide(start, size, edit wide)
    expect wide[..size] == plain[start..]
    expect out[..size].map(number => Int(number)) == plain[start..]
  }

  plain = List.filled_by(start + size, _ => rng.below(2))
  bytes = written(plain, 1)
  flags = Flags { size: plain.size, bytes }
  positions = List.filled_by(size + overrun, at => u32(at))
  kept = flags.keep(start, size, positions, edit out)
  expect out[..kept] == positions[..size].filter(at => plain[start + at] == 1)
  flags.spread(start, size, positions, edit out)
  for at in 0..size { expect out[at] == plain[start..start + at].sum() }
}
