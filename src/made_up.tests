import ./ballot_text

fn lines_of(ballot_count: Int, candidate_count: Size, seed: Int) -> List<List<u8>> {
  var text = List<u8>()
  write(ballot_count, candidate_count, seed, piece => text.extend(piece))
  text.lines().map(line => copy line)
}

test "a made-up list has as many ballots and candidates as were asked for" {
  (ballot_count, candidate_count) =
    each((0, 1), (1, 60), (batch_size, 5), (batch_size * batches_at_once + 1, 2))

  poll =
    ballot_text.parse_lines(lines_of(ballot_count, candidate_count, seed: 1).map(line => line[..]))
  expect poll.box.cast == ballot_count and poll.roster.size() == candidate_count
}

test "the seed decides the ballots, and batches don't repeat each other" {
  lines = lines_of(2 * batch_size, 6, seed: 1)
  expect lines == lines_of(2 * batch_size, 6, seed: 1)
  expect lines[2..] != lines_of(2 * batch_size, 6, seed: 2)[2..]
  expect lines[2..][..batch_size] != lines[2..][batch_size..]
}
