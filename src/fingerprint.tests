import random
import ./ballots { BallotBox, Candidate }
import ./bits
import ./samples
import ./tree

fn expect_same_in_tree(take box: BallotBox) {
  (cast, collected, digits) = (box.cast, box.fingerprint, box.digits)
  built = samples.build(box)
  expect tree.fingerprint_of(built.bytes, built.symbol_count, digits) == (cast, collected)
}

test "a tree has the fingerprint of its ballots" (lots: List<(List<samples.OneOfFive>, u32)>) {
  var box = BallotBox(5)
  for (marks, more) in lots {
    box.add(samples.without_repeats(marks), 1 + (Int(more) << 20))
  }

  expect_same_in_tree(box)
}

test "a deep tree and a wide one have the fingerprints of their ballots" {
  (candidate_count, ballot_count) = each((1, 9), (16, 900), (33, 300), (300, 30))
  expect_same_in_tree(samples.forking(candidate_count, ballot_count, seed: 1).box())
}

test "a tree whose stretches grow too long for a core has the fingerprint of its ballots" {
  var rng = random.new(1), box = BallotBox(600)
  others: List<Candidate> = List.filled_by(300, at => 300 + at)
  for first in 0..300 { box.add([first, 300], 1) }
  for _ in 0..9000 { box.add([7] + rng.sample(others, 4), 1 + rng.below(2)) }
  expect_same_in_tree(box)
}

test "a fingerprint changes if a ballot is lost or altered, or two trade their later choices" {
  candidate_count = each(3, 25, 300)
  sample = samples.forking(candidate_count, 12, seed: 2)
  original = sample.box().fingerprint
  for at, ballot in sample.ballots {
    for other, partner in sample.ballots {
      for cut in 0..min(min(ballot.size, partner.size), 14) {
        var changed = copy sample
        changed.ballots[at] = copy ballot[..cut]
        expect changed.box().fingerprint != original

        changed.ballots[at] = copy ballot[..cut] + partner[cut..]
        if changed.ballots[at] != ballot { expect changed.box().fingerprint != original }

        changed.ballots[other] = copy partner[..cut] + ballot[cut..]
        is_same = changed.ballots.sorted() == sample.ballots.sorted()
        expect (changed.box().fingerprint == original) == is_same
      }
    }
  }
}

test "no change to one byte of a tree gives other ballots with the same fingerprint" {
  sample = samples.forking(5, 25, seed: each(6, 7))
  (box, original) = (sample.box(), sample.built().bytes)
  for at in 0..original.size - bits.spare_bytes {
    for byte in 0..256 {
      var bytes = copy original
      bytes[at] = u8(byte)
      if tree.fingerprint_of(bytes, 5, box.digits) != (box.cast, box.fingerprint) { continue }
      (found, _) = tree.Tree.read(bytes, 5) else continue
      expect samples.unpack(found) == sample.ballots.sorted()
    }
  }
}
