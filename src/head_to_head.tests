import random
import ./ballots { BallotBox }
import ./by_hand
import ./samples { Built, Sample }
import ./tree { Tree }

fn totals_of(built: Built) -> HeadToHead {
  found = Tree.read(built.bytes, built.symbol_count, with_totals: true)
  some((_, some(totals))) = found else panic("the builder's tree was refused")
  totals
}

test "a ranked candidate is above an unranked one, and two unranked ones are level" {
  sample = Sample { candidate_count: 3, ballots: [[0, 1], [0, 1], [1], [2, 1, 0], [2], []] }
  totals = totals_of(sample.built())
  expect (totals.preferring(0, 1), totals.preferring(1, 0)) == (2, 2)
  expect (totals.preferring(1, 2), totals.preferring(2, 1)) == (3, 2)
}

fn expect_totals_by_hand(sample: Sample) {
  totals = totals_of(sample.built())
  for a in 0..sample.candidate_count {
    for b in 0..sample.candidate_count {
      if a != b {
        expect totals.preferring(a, b) == by_hand.preferring(sample, a, b)
      }
    }
  }
}

test "the head-to-head totals match a count by hand" (marks: List<List<samples.OneOfFive>>) {
  expect_totals_by_hand(samples.of_five(marks))
}

test "the head-to-head totals match a count by hand in a wide tree, and a deep one" {
  (candidate_count, ballot_count) = each((2, 50), (9, 3000), (17, 1000), (70, 100))
  expect_totals_by_hand(samples.forking(candidate_count, ballot_count, seed: 3))
}

test "the totals are right when the small counters fill many times, and in levels of many spans" {
  var rng = random.new(1), box = BallotBox(20), expected = [[0; 20]; 20]
  others: List<Candidate> = List.filled_by(19, i => i + 1)
  for _ in 0..5000 {
    ranking = [0] + rng.sample(others, rng.below(6))
    copies = [1, 1, 2, 1024, 1025, 1 << 40][rng.below(6)]
    box.add(ranking, copies)
    for at, a in ranking {
      for b in 0..20 {
        if not ranking[..at + 1].has(b) { expected[a][b] += copies }
      }
    }
  }

  totals = totals_of(samples.build(box))
  for a in 0..20 {
    for b in 0..20 { expect totals.preferring(a, b) == expected[a][b] }
  }
}
