import ./samples { Sample }

fn unpack(file: [u8]) -> Election { Election.unpack(file) }

fn sample() -> Sample { samples.forking(3, 40, seed: 8) }

fn example() -> List<u8> {
  Poll { roster: Roster.parse("Ada, Ben Ode, Zoë"), box: sample().box() }.pack().file
}

test "a packed file has the same names and ballots" {
  file = example()
  unpacked = unpack(file)
  expect unpacked.roster.names == ["Ada", "Ben Ode", "Zoë"]
  expect samples.unpack(unpacked.tree) == sample().ballots.sorted()
}

fn loaded_example(rules: Rules) -> List<u8> {
  roster = Roster.parse("Ode, Ben\n\"Cy\nZoë", '\n')
  Poll { roster, box: sample().loaded(seed: 1).box(), rules }.pack().file
}

test "a loaded file keeps its names and its rules" {
  rules = Rules { overvote: each(:stop, :skip), max_skips: each(none, 0, 127, Int.max_value()) }
  file = loaded_example(rules)
  unpacked = unpack(file)
  expect unpacked.roster.names == ["Ode, Ben", "\"Cy", "Zoë"] and unpacked.rules == rules
}

test "any flipped bit is noticed, and so is a file that's cut short" {
  file = each(example(), loaded_example(Rules { overvote: :skip, max_skips: 1 }))
  for at in 0..file.size {
    problem: Unreadable = if at < signature_size { :other_format } else { :damaged }
    expect unpack(file[..at]) fails problem
    for bit in 0..8 {
      var changed = copy file
      changed[at] ^= u8(1) << bit
      expect unpack(changed) fails problem
    }
  }
}

fn with_checksum(contents: [u8], version: Version = :listed) -> List<u8> {
  var file = concat([version.signature(), contents])
  file.put_le64(xxh.xxh64(file))
  file
}

test "a right checksum doesn't excuse bad names or a bad tree" {
  expect unpack(with_checksum([3, 'A', ',', 'B', 9, 0])).tree.cast == 9
  expect unpack(with_checksum([3, 'A', ',', 'A', 9, 0])) fails :impossible
  expect unpack(with_checksum([3, 'A', ',', 'B', 9, 1])) fails :impossible
}

test "no contents of a packed file make unpacking panic" (tree_bytes: List<u8>) {
  _ = unpack(with_checksum(concat([[3, 'A', ',', 'B'], tree_bytes]))) catch e {
    expect e == :impossible
  }
}

test "no contents of a loaded file make unpacking panic" (rest: List<u8>) {
  _ = unpack(with_checksum(concat([[3, 'A', '\n', 'B'], rest]), :loaded)) catch e {
    expect e == :impossible
  }
}

test "a right checksum doesn't excuse bad rules" {
  expect unpack(with_checksum([1, 'A', 1, 0, 9, 0], :loaded)).tree.cast == 9
  expect unpack(with_checksum([1, 'A', 2, 0, 9, 0], :loaded)) fails :impossible
  too_high = concat([[1, 'A', 1], [u8(0xff); 9], [1, 9, 0]])
  expect unpack(with_checksum(too_high, :loaded)) fails :impossible
}

test "a file is refused if anything follows a ballot's ending" {
  var box = BallotBox(symbol_count(2, is_loaded: true))
  box.add([0, 1, 3], 5)
  box.add(each([2, 0], [0, 3, 1], [1, 0, 4, 3]), 1)
  rules = Rules { overvote: :stop, max_skips: 1 }
  expect unpack(Poll { roster: Roster.parse("A, B"), box, rules }.pack().file) fails :impossible
}
