import random
import ./ballots { BallotBox }
import ./samples { Sample }

fn Flags.text(self) -> Text { List.filled_by(@size, i => "{Int(@is_set(i))}").join("") }

fn Numbers.list(self) -> List<Int> { List.filled_by(@size, i => @at(i)) }

fn small() -> Sample {
  Sample { candidate_count: 3, ballots: [[2, 0], [0, 1], [0], [], [0, 2], [0, 1], [1]] }
}

test "a small tree, worked by hand" {
  built = small().built()
  tree = built.tree()
  expect tree.cast == 7 and tree.levels.size == 2 and tree.node_count() == 6

  (first, second) = (tree.levels[0], tree.levels[1])
  expect first.candidates.list() == [0, 1, 2] and first.candidates.width == 2
  expect first.has_children.text() == "101" and first.ends_family.text() == "001"
  expect first.is_shared.flags.text() == "100" and first.shared_counts.list() == [4]
  expect second.candidates.list() == [1, 2, 0]
  expect second.has_children.text() == "000" and second.ends_family.text() == "011"
  expect second.is_shared.flags.text() == "100" and second.shared_counts.list() == [2]
}

fn expect_exact_tree(sample: Sample) {
  built = sample.built()
  tree = built.tree()
  expect samples.unpack(tree) == sample.ballots.sorted()

  var openings = Set<List<Candidate>>()
  for ballot in sample.ballots {
    for size in 1..=ballot.size { openings.add(copy ballot[..size]) }
  }

  expect tree.node_count() == openings.size
}

test "a tree holds just the ballots cast, with one node for each opening" (
  marks: List<List<samples.OneOfFive>>,
) {
  expect_exact_tree(samples.of_five(marks))
}

test "a wide tree and a deep one hold just the ballots cast, with one node for each opening" {
  (candidate_count, ballot_count) = each((1, 9), (2, 50), (9, 3000), (17, 1000), (130, 100))
  expect_exact_tree(samples.forking(candidate_count, ballot_count, seed: 2))
}

test "a tree whose levels end at or near the end of a word holds just the ballots cast" {
  (candidate_count, ballot_count) = each((1, 9), (9, 3000), (130, 100))
  expect_exact_tree(samples.forking(candidate_count, ballot_count, seed: 4))

  size = each(63, 64, 65, 512)
  expect_exact_tree(Sample { candidate_count: 512, ballots: List.filled_by(size, i => [i]) })
}

test "a small tree's bytes, worked by hand" {
  first: List<u8> = [3, 3, 0b10_01_00, 0b101, 0b100, 0b001, 4]
  second: List<u8> = [3, 2, 0b00_10_01, 0b000, 0b110, 0b001, 2]
  expect small().built().bytes == samples.with_spare(concat([[7, 2], first, second]))
}

test "a tree that's cut short, or has more after it, is refused" {
  bytes = samples.forking(5, 30, seed: 5).built().bytes
  for size in 0..bytes.size { expect Tree.read(bytes[..size], 5) is none }

  expect Tree.read(bytes + [0], 5) is none
}

// This is what's left to stop a forged file, whose checksum is right.
test "whatever byte is changed, a tree is refused or else holds possible ballots" {
  original = samples.forking(5, 25, seed: each(6, 7)).built().bytes
  for at in 0..original.size - bits.spare_bytes {
    for byte in 0..256 {
      var bytes = copy original
      bytes[at] = u8(byte)
      (tree, _) = Tree.read(bytes, 5) else continue
      found = samples.unpack(tree)
      expect found.size == tree.cast and found.is_sorted()
      expect found.all(ballot => ballot.all(c => c < 5) and Set.of(ballot).size == ballot.size)
      expect Sample { candidate_count: 5, ballots: found }.built().tree().node_count()
        == tree.node_count()
    }
  }
}

// The plain version of the check. It goes a node at a time in dictionary order, which reads each
// level from left to right, so `done` has the nodes and the shared nodes that it has met in each.
fn Tree.is_possible(self, ballots: Int, path: List<Candidate>, edit done: [(Size, Size)]) -> Bool {
  depth = path.size
  level = @levels[depth]
  var ballots_left = ballots, latest = -1
  loop {
    (node, shared) = done[depth]
    (next, is_shared) = (level.candidates.at(node), level.is_shared.flags.is_set(node))
    count = if is_shared { level.shared_counts.at(shared) } else { 1 }
    done[depth] = (node + 1, shared + Int(is_shared))
    if not (latest < next < @symbol_count and 1 <= count <= ballots_left) { return false }
    if path.has(next) { return false }
    if level.has_children.is_set(node) and not @is_possible(count, path + [next], edit done) {
      return false
    }

    if level.ends_family.is_set(node) { return true }
    (ballots_left, latest) = (ballots_left - count, next)
  }
}

fn plain_verdict(bytes: [u8], candidate_count: Size) -> Bool {
  tree = Tree.read_shape(bytes, candidate_count) else return false
  var done = List<(Size, Size)>.filled(tree.levels.size, (0, 0))
  done.is_empty() or tree.is_possible(tree.cast, [], edit done)
}

fn expect_plain_verdict(bytes: [u8], candidate_count: Size) {
  is_accepted = Tree.read(bytes, candidate_count) is not none
  expect is_accepted == plain_verdict(bytes, candidate_count)
}

test "the check of a tree agrees with a plain one, whichever bit is flipped" {
  (candidate_count, ballot_count) = each((1, 9), (3, 200), (6, 80), (33, 4), (70, 2))
  var bytes = samples.forking(candidate_count, ballot_count, seed: 9).built().bytes
  for bit in 0..8 * bytes.size {
    bytes[bit / 8] ^= u8(1) << (bit % 8)
    expect_plain_verdict(bytes, candidate_count)
    bytes[bit / 8] ^= u8(1) << (bit % 8)
  }
}

test "the check of a tree agrees with a plain one on levels that are longer than a run" {
  var rng = random.new(1), box = BallotBox(25)
  everyone: List<Candidate> = List.filled_by(25, candidate => candidate)
  for _ in 0..12_000 { box.add(rng.sample(everyone, 4), 1 + rng.below(2)) }
  var bytes = samples.build(box).bytes
  for _ in 0..12 {
    bit = rng.below(8 * bytes.size)
    bytes[bit / 8] ^= u8(1) << (bit % 8)
    expect_plain_verdict(bytes, 25)
    bytes[bit / 8] ^= u8(1) << (bit % 8)
  }
}

test "a repeat that would overflow a total is refused, and doesn't crash" {
  var box = BallotBox(40)
  box.add([0, 35, 35], Int.max_value() - each(0, Int.max_value() / 2))
  expect Tree.read(samples.build(box).bytes, 40) is none
}
