import ./by_hand
import ./samples { Sample }

test "a ranked candidate is above an unranked one, and two unranked ones are level" {
  sample = Sample { candidate_count: 3, ballots: [[0, 1], [0, 1], [1], [2, 1, 0], [2], []] }
  totals = HeadToHead(sample.built().tree())
  expect (totals.preferring(0, 1), totals.preferring(1, 0)) == (2, 2)
  expect (totals.preferring(1, 2), totals.preferring(2, 1)) == (3, 2)
}

fn expect_totals_by_hand(sample: Sample) {
  totals = HeadToHead(sample.built().tree())
  for a in 0..sample.candidate_count {
    for b in 0..sample.candidate_count {
      if a != b {
        expect totals.preferring(a, b) == by_hand.preferring(sample, a, b)
      }
    }
  }
}

test "the totals match a count by hand" (marks: List<List<samples.OneOfFive>>) {
  expect_totals_by_hand(samples.of_five(marks))
}

test "they match in a wide tree, and a deep one" {
  (candidate_count, ballot_count) = each((2, 50), (9, 3000), (17, 1000), (70, 100))
  expect_totals_by_hand(samples.forking(candidate_count, ballot_count, seed: 3))
}
