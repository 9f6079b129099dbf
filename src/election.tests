import ./samples { Sample }

fn unpack(file: [u8]) -> Election { Election.unpack(file) }

fn sample() -> Sample { samples.forking(3, 40, seed: 8) }

fn example() -> List<u8> {
  Poll { roster: Roster.parse("Ada, Ben Ode, Zoë"), box: sample().box() }.pack().file
}

test "a packed file has the same names and ballots" {
  file = example()
  unpacked = unpack(file)
  expect unpacked.roster.names == ["Ada", "Ben Ode", "Zoë"]
  expect samples.unpack(unpacked.tree) == sample().ballots.sorted()
}

test "any flipped bit is noticed, and so is a file that's cut short" {
  file = example()
  for at in 0..file.size {
    problem: Unreadable = if at < signature.size { :other_format } else { :damaged }
    expect unpack(file[..at]) fails problem
    for bit in 0..8 {
      var changed = copy file
      changed[at] ^= u8(1) << bit
      expect unpack(changed) fails problem
    }
  }
}

fn with_checksum(contents: [u8]) -> List<u8> {
  var file = concat([signature, contents])
  file.put_le64(xxh.xxh64(file))
  file
}

test "a right checksum doesn't excuse bad names or a bad tree" {
  expect unpack(with_checksum([3, 'A', ',', 'B', 9, 0])).tree.cast == 9
  expect unpack(with_checksum([3, 'A', ',', 'A', 9, 0])) fails :impossible
  expect unpack(with_checksum([3, 'A', ',', 'B', 9, 1])) fails :impossible
}

test "no contents make it panic" (tree_bytes: List<u8>) {
  _ = unpack(with_checksum(concat([[3, 'A', ',', 'B'], tree_bytes]))) catch e {
    expect e == :impossible
  }
}
