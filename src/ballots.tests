import sim
import tasks
import ./election { Poll }
import ./roster { Roster }
import ./samples

fn contents(take box: BallotBox) -> List<List<Candidate>> {
  var found = List<List<Candidate>>()
  (digits, cast) = (box.digits, box.cast)
  for limb in take box.into_limbs() {
    limb.each_bucket(bucket => {
      var long = List<List<Candidate>>(), long_heads = List<u64>()
      bucket.each_long((head, tail, copies) => {
        long.grow_by(copies, digits.ranking([head].list() + copy tail))
        if copies == 1 and not tail.is_empty() { long_heads.push(head) }
        if copies == 1 and tail.is_empty() { long.pop() }
      })

      heads = bucket.single_heads
      expect long.is_sorted() and heads.is_sorted()
      expect heads.filter(head => head & goes_on != 0) == long_heads
      whole = heads.filter(head => head & goes_on == 0).map(head => digits.ranking([head]))
      found.append((whole + long).sorted())
    })
  }

  List.filled(cast - found.size, List<Candidate>()) + found
}

fn Digits.ranking(self, words: [u64]) -> List<Candidate> {
  var ranking = List<Candidate>()
  for word in words {
    for at in 1..=@per_word {
      digit = (word >> (64 - at * @width)) & bits.low_bits(@width)
      if digit > 0 { ranking.push(Int(digit) - 1) }
    }
  }

  ranking
}

test "ballots come back in dictionary order" (marks: List<List<samples.OneOfFive>>) {
  sample = samples.of_five(marks)
  expect contents(sample.box()) == sample.ballots.sorted()
}

// From 16 candidates on, a full ranking doesn't fit in a head.
test "long ballots, and those with many candidates, come back in dictionary order" {
  sample = samples.forking(each(1, 2, 7, 8, 15, 16, 31, 64, 300), 200, seed: 1)
  expect contents(sample.box()) == sample.ballots.sorted()
}

test "a total that's too large to count is refused" {
  var box = BallotBox(2)
  box.add([1], Int.max_value() - 1)
  box.add([], 1)
  expect box.add([0], 1) fails TooManyBallots {}
  expect box.cast == Int.max_value()
}

test "repeats of a short ranking take no more room" {
  var box = BallotBox(3)
  for i in 0..30_000 { box.add([i % 3], 1) }
  expect box.buckets.all(bucket => bucket.size() == 0) and contents(box).size == 30_000
}

test "no ballot is lost when there are many different rankings" {
  ballots: List<List<Candidate>> = List.filled_by(50_000, i => [i % 101, 101 + i % 199])
  sample = samples.Sample { candidate_count: 300, ballots }
  expect Set.of(ballots).size > 1 << 14
  expect contents(sample.box()) == ballots.sorted()
}

test "nothing is packed if a ballot goes missing after it was collected" {
  var box = BallotBox(2)
  box.add([1, 0], 3)
  box.short_counts[box.short_counts.find(3) else panic("they were counted")] = 2
  sim.allow_panics(1)
  expect tasks.isolated(
    () => Poll { roster: Roster.parse("A, B"), box }.pack()
  ) fails tasks.StopReport { .. }
}
