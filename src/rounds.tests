import random
import ./ballots { BallotBox }
import ./by_hand
import ./samples { OneOfFive, Sample }

test "a ballot passes over candidates who have withdrawn or been dropped" {
  var box = BallotBox(5)
  box.add([0], 8_000_000)
  box.add([1], 7_000_000)
  box.add([2, 4, 3, 1], 3_000_000)
  box.add([4, 2], 1_000_000)
  box.add([3, 2, 0], 1)
  box.add([4], 5)
  rounds = count(samples.build(box).tree(), 5, withdrawn: [4], tie_order: [])

  expect rounds.map(round => round.votes) == [
    [8_000_000, 7_000_000, 4_000_000, 1, none],
    [8_000_000, 7_000_000, 4_000_001, none, none],
    [8_000_001, 10_000_000, none, none, none],
  ]
  expect rounds.map(round => round.exhausted) == [5, 5, 1_000_005]
  expect rounds.map(round => round.branches_moved) == [1, 3, 0]
  expect rounds[2].decision == :stop(:winner(1))
}

fn expect_count_by_hand(sample: Sample, withdrawn: [Candidate], tie_order: [Candidate]) {
  is_loaded = sample.causes is not none
  expect count(sample.built().tree(), sample.candidate_count, withdrawn, tie_order, is_loaded)
    == by_hand.count(sample, withdrawn, tie_order)
}

test "the rounds match a count by hand" (
  marks: List<List<OneOfFive>>,
  withdrawn: List<OneOfFive>,
  named_first: List<OneOfFive>,
  names_everyone: Bool,
) {
  sample = samples.of_five(marks)
  out = samples.without_repeats(withdrawn)
  order = samples.without_repeats(
    if names_everyone { named_first + [3, 0, 4, 1, 2] } else { named_first }
  )
  expect_count_by_hand(sample, out, order)
}

test "the rounds of a long count match a count by hand" {
  (candidate_count, ballot_count) = each((1, 5), (4, 20), (9, 2000), (17, 500), (70, 150))
  seed = each(0..4)
  sample = samples.forking(candidate_count, ballot_count, seed)
  var rng = random.new(seed), order: List<Candidate> = List.filled_by(candidate_count, i => i)
  rng.shuffle(edit order)
  out = rng.sample(order, seed)
  expect_count_by_hand(sample, out, order)
}

test "the rounds match a count by hand when a pile takes several batches to open" {
  var rng = random.new(1)
  everyone: List<Candidate> = List.filled_by(12, candidate => candidate)
  ballots = List.filled_by(30_000, _ => rng.sample(everyone, rng.between(0, 12)))
  sample = Sample { candidate_count: 12, ballots }
  out = copy everyone[..9]
  expect_count_by_hand(sample, out, everyone)
}

test "a loaded count matches one by hand, with each exhausted ballot under its cause" (
  marks: List<List<OneOfFive>>,
  withdrawn: List<OneOfFive>,
  seed: Int,
) {
  sample = samples.of_five(marks).loaded(seed)
  (out, order) = (samples.without_repeats(withdrawn), samples.without_repeats([3, 0, 4, 1, 2]))
  expect_count_by_hand(sample, out, order)
}

test "a loaded count matches one by hand where the endings need another bit or another walk" {
  (candidate_count, ballot_count) = each((1, 20), (7, 2000), (14, 500), (31, 300), (62, 150))
  seed = each(0..4)
  sample = samples.forking(candidate_count, ballot_count, seed).loaded(seed)
  var rng = random.new(seed), order: List<Candidate> = List.filled_by(candidate_count, i => i)
  rng.shuffle(edit order)
  out = rng.sample(order, seed)
  expect_count_by_hand(sample, out, order)
}
