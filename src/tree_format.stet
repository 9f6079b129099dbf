// A tree as bytes. It's the number of ballots cast and the number of levels, both in LEB128, and
// then this for each level:
//
//   LEB128    the number of nodes
//   1 byte    the width in bits of a shared count
//   5 arrays  Level's fields in order, each lowest bit first, with zeros to fill its last byte
part of tree

// Returns none unless the bytes are a tree that some real ballots would give, and then
// `bits.spare_bytes` more. The walk that checks this also gives the head-to-head totals, which take
// a lot of memory if there are very many candidates.
pub fn Tree.read(
  bytes: [u8],
  symbol_count: Size,
  with_totals: Bool = false,
) -> (Tree, HeadToHead?)? {
  from bytes
  claim if result is some((tree, totals)) {
    tree.symbol_count == symbol_count and (totals is not none) == with_totals
  }

  // No branch hands on more ballots than it holds, and no ballot ranks anyone twice.
  claim if result is some((tree, _)) { lots.are_possible(tree.ballots(), symbol_count) }

  // A head-to-head total is the number of ballots that rank one candidate above the other.
  claim if result is some((tree, some(totals))) { totals.is_of(tree.ballots(), symbol_count) }

  tree = try Tree.read_shape(bytes, symbol_count)
  var totals = HeadToHead()
  for band in 0..bands_for(symbol_count) {
    // Each walk so far has found no fault, and has given its band of the totals.
    invariant every done in 0..band { tree.scored_below(0, 0, band_width * done, :faults) == 0 }
    invariant if with_totals { tree.has_cells(totals, band) }

    tally = tree.walk(band * band_width) catch _ { return none }
    prove every measure: Measure {
      measured(tally, measure) == tree.scored_below(0, 0, band_width * band, measure)
    } by {
      tree.nothing_is_before_first(0, band_width * band, measure)
    }

    if with_totals { totals.add(tally) }
  }

  proof tree.clean_branch_is_possible(0, 0, [])
  proof if with_totals { tree.cells_are_all_totals(totals) }
  (tree, if with_totals { some(totals) } else { none })
}

// Whether only real candidates have anything below them, so that nothing counts after an ending.
pub fn Tree.has_endings_last(self, candidate_count: Size) -> Bool {
  claim if result { lots.endings_are_last(@ballots(), candidate_count) }

  answers = parallel.map(@levels, level => level.has_endings_last(candidate_count))
  if answers.has(false) { return false }
  proof @branch_has_endings_last(0, 0, [], candidate_count)
  true
}

fn Level.has_endings_last(self, candidate_count: Size) -> Bool {
  claim result == @has_no_parent_from(candidate_count)

  for node in 0..@size() {
    if @candidates.at(node) >= candidate_count and @has_children.is_set(node) { return false }
  }

  true
}

// The tree can be walked, but its candidates and counts could be anything.
fn Tree.read_shape(bytes: [u8], symbol_count: Size) -> Tree? {
  require symbol_count > 0
  claim if result is some(tree) { tree.symbol_count == symbol_count and tree.cast >= 0 }

  var input = cursor.new(bytes), arrays = List<Arrays>()
  cast = try read_number(edit input)
  level_count = try read_number(edit input)
  if level_count > symbol_count { return none }
  for _ in 0..level_count {
    arrays.push(try Arrays.read(edit input, bits.width_for(symbol_count - 1)))
  }

  if input.remaining() != bits.spare_bytes { return none }
  if not fit_together(arrays) { return none }
  levels = parallel.filled_by(arrays.size, depth => {
    arrays[depth].indexed(arrays.get(depth + 1)?.ends_family)
  })

  Tree { symbol_count, cast, levels }
}

fn read_number(edit input: Cursor) -> Int? {
  Int.of(input.varint() catch _ { return none })
}

// A level without its indexes. They aren't saved, since they're quicker to make than to check.
type Arrays {
  candidates: Numbers,
  has_children: Flags,
  ends_family: Flags,
  is_shared: Flags,
  shared_counts: Numbers,
}
  claim @has_children.size == @candidates.size and @ends_family.size == @candidates.size
  claim @ends_family.has_spare()

spec fn Arrays.parent_count(self) -> Int { @has_children.set_before(@has_children.size) }

fn Arrays.read(edit input: Cursor, candidate_width: bits.Width) -> Arrays? {
  size = try Size.of(try read_number(edit input))
  count_width = try bits.Width.of(input.u8() catch _ { return none })
  candidates = try Numbers.read(edit input, candidate_width, size)
  has_children = try Flags.read(edit input, size)
  ends_family = try Flags.read(edit input, size)
  is_shared = try Flags.read(edit input, size)
  shared_counts = try Numbers.read(edit input, count_width, is_shared.set_count())
  Arrays { candidates, has_children, ends_family, is_shared, shared_counts }
}

simd fn Arrays.indexed(self, ends_below: Flags?) -> Level {
  claim identical(result.has_children, @has_children)
    and identical(result.ends_family, @ends_family)
  claim if ends_below is some(ends) and has_families(ends, @parent_count()) {
    result.leads_to(ends)
  }

  var first_children: List<Size> = [0]
  if ends_below is some(ends) {
    first_children.reserve_exact(@has_children.size >> 6)
    var start: Size = 0
    for number in 0..@has_children.size >> 6 {
      invariant first_children.size == number + 1 and start == first_children[number]
      invariant if has_families(ends, @parent_count()) {
        every done, each in first_children {
          each == ends.after(@has_children.set_before(64 * done))
        }
      }

      count = @has_children.word(number).count_ones()
      start = ends.skip(start, count)
      first_children.push(start)
      proof if has_families(ends, @parent_count()) {
        @has_children.word_counts(@has_children.word(number), 64 * number, 64)
        @has_children.rank_grows(64 * number + 64, @has_children.size)
        ends.skip_selects(@has_children.set_before(64 * number), count, start)
      }
    }
  }

  Level {
    candidates: @candidates,
    has_children: @has_children,
    ends_family: @ends_family,
    is_shared: Counted(@is_shared),
    shared_counts: @shared_counts,
    first_children,
  }
}

// Whether each level has one whole family for each parent above it, so that the tree can be walked.
fn fit_together(levels: [Arrays]) -> Bool {
  claim if result and levels.size > 0 {
    has_families(levels[0].ends_family, 1) and levels[levels.size - 1].parent_count() == 0
  }

  claim if result {
    every depth in 1..levels.size {
      has_families(levels[depth].ends_family, levels[depth - 1].parent_count())
    }
  }

  var parent_count = 1
  for at, level in levels {
    invariant parent_count == if at == 0 { 1 } else { levels[at - 1].parent_count() }
    invariant at == 0 or has_families(levels[0].ends_family, 1)
    invariant every depth in 1..at {
      has_families(levels[depth].ends_family, levels[depth - 1].parent_count())
    }

    if parent_count == 0 or level.ends_family.set_count() != parent_count { return false }
    if not level.ends_family.is_set(level.ends_family.size - 1) { return false }
    parent_count = level.has_children.set_count()
  }

  levels.is_empty() or parent_count == 0
}
