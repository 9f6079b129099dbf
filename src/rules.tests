// A digit is a candidate, x is an overvote, and - is a skipped rank.
fn ballot(marks: Str, overvote: OvervoteRule, max_skips: SkipCount?) -> (List<Candidate>, Cause) {
  ranks: List<Rank> = marks.bytes.map(mark => match mark {
    '-' => Rank.skipped
    'x' => Rank.overvote
    else => Rank.name(Int(mark - '0'))
  })

  var choices: List<Candidate> = [9]
  cause = Rules { overvote, max_skips }.read(ranks, edit choices)
  (choices, cause)
}

test "an overvote stops a ballot, unless it's passed over" {
  expect ballot("1x2", :stop, none) == ([1], :overvote)
  expect ballot("x12", :stop, none) == ([], :overvote)
  expect ballot("1x2", :skip, none) == ([1, 2], :out_of_choices)
}

test "only a ballot with no marks is blank" {
  expect ballot("---", each(:stop, :skip), each(none, 0, 1)) == ([], :blank)
  expect ballot("-x-", :skip, none) == ([], :out_of_choices)
}

test "a ballot stops just before a mark that follows too many skipped ranks" {
  expect ballot("1-2--3", :stop, 0) == ([1], :skipped_ranks)
  expect ballot("1-2--3", :stop, 1) == ([1, 2], :skipped_ranks)
  expect ballot("1-2--3", :stop, each(2, Int.max_value(), none)) == ([1, 2, 3], :out_of_choices)
  expect ballot(each("--1", "--x1"), each(:stop, :skip), 1) == ([], :skipped_ranks)
  expect ballot("1--1", :stop, 1) == ([1], :skipped_ranks)
}

test "skipped ranks after the last mark stop nothing" {
  expect ballot("12---", :stop, 0) == ([1, 2], :out_of_choices)
}

test "every mark ends a run of skipped ranks" {
  expect ballot(each("1-1-2", "1-x-2"), :skip, 1) == ([1, 2], :out_of_choices)
}

test "the first stop is the cause" {
  expect ballot("1x--2", :stop, 1) == ([1], :overvote)
  expect ballot("1--2x", :stop, 1) == ([1], :skipped_ranks)
}

test "the rules are given as their options" {
  expect Rules { overvote: :skip, max_skips: none }.options() == "--overvote skip"
  expect Rules { overvote: :stop, max_skips: 0 }.options() == "--overvote stop --max-skips 0"
}
