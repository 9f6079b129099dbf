import random
import ./ballots { Candidate }
import ./samples

type Lot { ranking: List<Candidate>, copies: Int }

// The plain version, which is written from tree_format.stet. It lists every opening of each length.
fn plain_bytes(candidate_count: Size, lots: [Lot]) -> List<u8> {
  var counts = Map<List<Candidate>, Int>(), parents = Set<List<Candidate>>(), level_count = 0
  for lot in lots {
    level_count = max(level_count, lot.ranking.size)
    for size in 1..=lot.ranking.size {
      counts.get_or_insert(lot.ranking[..size], 0) += lot.copies
      parents.add(copy lot.ranking[..size - 1])
    }
  }

  var out = List<u8>()
  leb128.put(edit out, u64(lots.sum(lot => lot.copies)))
  leb128.put(edit out, u64(level_count))
  openings = counts.keys().sorted()
  for depth in 0..level_count {
    nodes = openings.filter(opening => opening.size == depth + 1)
    held = nodes.map(node => counts.get(node) else 0)
    shared = held.filter(count => count > 1)
    width = bits.width_for(shared.max() else 0)
    leb128.put(edit out, u64(nodes.size))
    out.push(u8(width))
    put_bits(edit out, nodes.map(node => node[depth]), bits.width_for(candidate_count - 1))
    put_bits(edit out, nodes.map(node => Int(parents.has(node))), 1)
    ends = List.filled_by(nodes.size, at => {
      Int(at + 1 == nodes.size or nodes[at][..depth] != nodes[at + 1][..depth])
    })

    put_bits(edit out, ends, 1)
    put_bits(edit out, held.map(count => Int(count > 1)), 1)
    put_bits(edit out, shared, width)
  }

  out
}

fn put_bits(edit out: List<u8>, numbers: [Int], width: Int) {
  for at in 0..numbers.size * width {
    if at % 8 == 0 { out.push(0) }
    out[out.size - 1] |= u8((numbers[at / width] >> (at % width)) & 1) << (at % 8)
  }
}

fn expect_plain_bytes(candidate_count: Size, lots: [Lot]) {
  var box = BallotBox(candidate_count)
  for lot in lots { box.add(lot.ranking, lot.copies) }
  expected = concat(["head", plain_bytes(candidate_count, lots), [u8(0); bits.spare_bytes]])
  expect build(box, header: "head").bytes == expected
}

test "a tree has the plain builder's bytes" (lots: List<(List<samples.OneOfFive>, u32)>) {
  expect_plain_bytes(5, lots.map(((marks, more)) => {
    Lot { ranking: samples.without_repeats(marks), copies: 1 + Int(more) }
  }))
}

test "wide and deep trees, with counts of every width, have the plain builder's bytes" {
  (candidate_count, ballot_count) =
    each((1, 9), (3, 99), (7, 900), (15, 900), (25, 900), (32, 300), (64, 90), (130, 40), (300, 9))
  var rng = random.new(each(1, 2))
  lots = samples.forking(candidate_count, ballot_count, rng.below(99)).ballots.map(ranking => {
    Lot { ranking, copies: if rng.chance(0.9) { 1 } else { 1 << rng.below(53) } }
  })

  expect_plain_bytes(candidate_count, lots + [Lot { ranking: [0], copies: 1 << 62 }])
}

test "trees of full buckets, and of very many candidates, have the plain builder's bytes" {
  candidate_count = each(25, 70_000)
  var rng = random.new(1)
  others: List<Candidate> = List.filled_by(16, at => candidate_count - 1 - at)
  lots = List.filled_by(1500, _ => {
    Lot { ranking: [1, 0] + rng.sample(others, rng.between(0, 16)), copies: 1 }
  })

  expect_plain_bytes(candidate_count, lots)
}
