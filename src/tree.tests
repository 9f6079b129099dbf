import ./samples { Sample }

fn Flags.text(self) -> Text { List.filled_by(@size, i => "{Int(@is_set(i))}").join("") }

fn Numbers.list(self) -> List<Int> { List.filled_by(@size, i => @at(i)) }

test "a small tree, worked by hand" {
  tree =
    Sample { candidate_count: 3, ballots: [[2, 0], [0, 1], [0], [], [0, 2], [0, 1], [1]] }.tree()
  expect tree.cast == 7 and tree.levels.size == 2 and tree.node_count() == 6

  (first, second) = (tree.levels[0], tree.levels[1])
  expect first.candidates.list() == [0, 1, 2] and first.candidates.width == 2
  expect first.has_children.text() == "101" and first.ends_family.text() == "001"
  expect first.is_shared.text() == "100" and first.shared_counts.list() == [4]
  expect second.candidates.list() == [1, 2, 0]
  expect second.has_children.text() == "000" and second.ends_family.text() == "011"
  expect second.is_shared.text() == "100" and second.shared_counts.list() == [2]
}

fn expect_exact_tree(sample: Sample) {
  tree = sample.tree()
  expect samples.unpack(tree) == sample.ballots.sorted()

  var openings = Set<List<Candidate>>()
  for ballot in sample.ballots {
    for size in 1..=ballot.size { openings.add(copy ballot[..size]) }
  }

  expect tree.node_count() == openings.size
}

test "a tree holds just the ballots cast, with one node for each opening" (
  marks: List<List<samples.OneOfFive>>,
) {
  expect_exact_tree(samples.of_five(marks))
}

test "so does a wide tree, and a deep one" {
  (candidate_count, ballot_count) = each((1, 9), (2, 50), (9, 3000), (17, 1000), (130, 100))
  expect_exact_tree(samples.forking(candidate_count, ballot_count, seed: 2))
}
