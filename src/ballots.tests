import ./samples

fn contents(take box: BallotBox) -> List<List<Candidate>> {
  var found = List<List<Candidate>>()
  box.each_in_order((ranking, copies) => {
    for _ in 0..copies { found.push(copy ranking) }
  })

  found
}

test "ballots come back in dictionary order" (marks: List<List<samples.OneOfFive>>) {
  sample = samples.of_five(marks)
  expect contents(sample.box()) == sample.ballots.sorted()
}

// From 16 candidates on, a full ranking doesn't fit in a head.
test "so do long ballots, and those with many candidates" {
  sample = samples.forking(each(1, 2, 7, 8, 15, 16, 31, 64, 300), 200, seed: 1)
  expect contents(sample.box()) == sample.ballots.sorted()
}

test "a total that's too large to count is refused" {
  var box = BallotBox(2)
  box.add([1], Int.max_value() - 1)
  box.add([], 1)
  expect box.add([0], 1) fails TooManyBallots {}
  expect box.cast == Int.max_value()
}

test "repeats of a ranking take no more room" {
  var box = BallotBox(3)
  for i in 0..30_000 { box.add([i % 3], 1) }
  expect box.entries.is_empty() and contents(box).size == 30_000
}

test "no ballot is lost when there are more rankings than slots" {
  ballots: List<List<Candidate>> = List.filled_by(50_000, i => [i % 101, 101 + i % 199])
  sample = samples.Sample { candidate_count: 300, ballots }
  expect Set.of(ballots).size > 1 << recent_bits
  expect contents(sample.box()) == ballots.sorted()
}
