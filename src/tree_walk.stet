// One walk checks that real ballots could give a tree, and adds up its head-to-head totals.
//
// It checks that each family names real candidates in rising order, that its nodes each hold a
// ballot and together hold no more than their parent does, and that no path names anyone twice.
// A path is a set with a bit for each candidate of one band, so each band takes a walk.
//
// Neighbors' children are neighbors too, so the walk takes a run of families at a time, and works
// on them with vectors. tree_fingerprint.stet has a lighter walk like this one, and says why.
//
// The claims speak of scores, which proofs/tree_walk.stet explains.
part of tree

type Impossible {}

// Some neighboring families, with what the walk knows of each one's parent. Each list has room at
// the end for a vector or a word to run over.
type Run {
  depth: Size,
  start: Size,             // The first node.
  family: ProofOnly<Int>,  // How many families come before it.
  size: Size,              // The number of families.
  paths: List<u32>,
  spare: List<Int>,  // How many ballots the parent holds beyond one.
}

// The top of the tree is cut into this many runs, for the cores to share.
const part_count = 32

// A run has at most this many families, so that the work on it stays in the processor's cache.
const max_run_size = 4096

// Covers the band of candidates that starts at `first`.
fn Tree.walk(self, first: Candidate) -> Tally {
  proved require first % band_width == 0
  claim if succeeds {
    result.first == first and result.row_count() == @symbol_count and result.is_carried()
  }

  claim if succeeds {
    every measure: Measure {
      measured(result, measure) == @scored_before(0, 1, first, measure)
    }
  }

  var walker = Walker { tally: Tally(@symbol_count, first) }
  if @levels.is_empty() { return take walker.tally }
  if @cast < 1 { fail Impossible {} }

  (paths, spare) = (List.filled(1 + overrun, u32(0)), List.filled(1 + overrun, @cast - 1))
  var top = Run { depth: 0, start: 0, family: proof_only(0), size: 1, paths, spare }
  prove every measure: Measure { @scored_before(0, 0, first, measure) == 0 } by {
    @nothing_is_before_first(0, first, measure)
  }

  while 0 < top.size < 8 * part_count {
    invariant every measure: Measure {
      measured(walker.tally, measure) + @scored_in(top, first, measure)
        == @scored_before(0, 1, first, measure)
    }

    top = walker.descend(self, top)
  }

  runs = top.cut(self, top.size / part_count + 1, proof_only(first))
  parts = parallel.map(runs, run => @walk_below(run, first))
  for at, part in parts {
    invariant every measure: Measure {
      measured(walker.tally, measure) + @scored_in_all(runs, first, measure)
        == @scored_before(0, 1, first, measure) + @scored_in_all(runs[..at], first, measure)
    }

    walker.tally.join(part)
  }

  walker.tally.carry()
  take walker.tally
}

// Checks and tallies a run, and all that's below it.
fn Tree.walk_below(self, top: Run, first: Candidate) -> Tally {
  proved require first % band_width == 0, @has_run(top, first)
  claim if succeeds { @is_tally_of(result, top, first) }

  var walker = Walker { tally: Tally(@symbol_count, first) }
  var runs = top.cut(self, max_run_size, proof_only(first))
  while runs.pop() is some(run) {
    invariant walker.tally.first == first
      and every each in runs { each.size > 0 and @has_run(each, first) }
    invariant every measure: Measure {
      measured(walker.tally, measure) + @scored_in_all(runs, first, measure)
        == @scored_in(top, first, measure)
    }

    below = walker.descend(self, run)
    if below.size > max_run_size {
      runs.append(below.cut(self, max_run_size, proof_only(first)))
    } else if below.size > 0 {
      runs.push(below)
    }
  }

  take walker.tally
}

// Returns pieces of even size, with the first one last.
fn Run.cut(self, tree: Tree, max_size: Size, first: ProofOnly<Candidate>) -> List<Run> {
  proved require tree.has_run(self, first), max_size > 0
  claim every piece in result { piece.size > 0 and tree.has_run(piece, first) }
  claim every measure: Measure {
    tree.scored_in_all(result, first, measure) == tree.scored_in(self, first, measure)
  }

  var pieces = List<Run>(), start = @start, done: Size = 0
  while done < @size {
    invariant done <= @size
    invariant @size == 0 or start == tree.levels[@depth].ends_family.after(@family + done)
    invariant every piece in pieces { piece.size > 0 and tree.has_run(piece, first) }
    invariant every measure: Measure {
      tree.scored_in_all(pieces, first, measure)
        == tree.scored_before(@depth, @family + done, first, measure)
          - tree.scored_before(@depth, @family, first, measure)
    }

    size = (@size - done).ceil_div((@size - done).ceil_div(max_size))
    prove 0 < size <= @size - done
    end = done + size
    (paths, spare) = (copy @paths[done..end + overrun], copy @spare[done..end + overrun])
    piece = Run { depth: @depth, start, family: proof_only(@family + done), size, paths, spare }
    pieces.push(piece)
    start = tree.levels[@depth].ends_family.skip(start, size)
    proof tree.levels[@depth].ends_family.skip_selects(@family + done, size, start)
    done = end
  }

  pieces.reverse()
  pieces
}

// The lists are scratch space, for the nodes of one run.
type Walker {
  tally: Tally,
  candidates: List<u32> = [],
  paths: List<u32> = [],
  counts: List<Int> = [],
  shared_nodes: List<u32> = [],
}

// Checks and tallies the nodes of a run, and returns the run of their children.
fn Walker.descend(edit self, tree: Tree, take run: Run) -> Run {
  spec first = old @tally.first
  proved require first % band_width == 0, run.size > 0, tree.has_run(run, first)
  claim if succeeds {
    @tally.first == first
      and @tally.row_count() == (old @tally).row_count()
      and tree.has_run(result, first)
  }

  claim if succeeds {
    every measure: Measure {
      measured(@tally, measure) + tree.scored_in(result, first, measure)
        == measured(old @tally, measure) + tree.scored_in(run, first, measure)
    }
  }

  spec given = run
  level = tree.levels[run.depth]
  (start, end) = (run.start, level.ends_family.skip(run.start, run.size))
  proof level.ends_family.skip_selects(run.family, run.size, end)
  size = end - start
  level.first_children.prefetch(start >> 6)
  level.is_shared.prefetch(start)
  tree.check_paths(run, end, @tally.first, edit @candidates, edit @paths)
  @tally.add_one_each(@candidates[..size], @paths[..size])

  var paths = take run.paths, spare_above = take run.spare
  paths.grow_to(size + overrun, 0)
  parent_count = level.has_children.keep(start, size, @paths, edit paths)

  var spare = List.filled(parent_count + overrun, 0)
  shared_count =
    level.check_counts(start, end, edit spare_above, edit spare, edit @counts, edit @shared_nodes)
  @tally.add_the_rest(@shared_nodes[..shared_count], @counts[..shared_count], @candidates, @paths)
  first_child = if parent_count == 0 {
    0
  } else {
    level.first_child(start, tree.levels[run.depth + 1])
  }

  below = Run {
    depth: run.depth + 1,
    start: first_child,
    family: proof_only(level.has_children.set_before(start)),
    size: parent_count,
    paths,
    spare,
  }

  proof tree.children_are_run(given.depth, start, end, first, @candidates, @paths, below)
  prove every node in start..end { tree.is_sound(given.depth + 1, node, first) } by {
    tree.checks_show_sound(given, end, first, @candidates, @paths, spare_above, node)
  }

  prove every measure: Measure {
    measured(@tally, measure) - measured(old @tally, measure)
      == tree.scores(given.depth + 1, end, first, measure)
        - tree.scores(given.depth + 1, start, first, measure)
  } by {
    if measure is :ballots(cell) {
      tree.tally_is_scores(
        given.depth,
        start,
        end,
        first,
        cell,
        @candidates,
        @paths,
        @shared_nodes[..shared_count],
        @counts[..shared_count],
        end,
      )
    } else {
      tree.sound_nodes_score_nothing(given.depth + 1, start, end, first)
    }
  }

  below
}

// Writes the candidate and the path of each node of the run, which ends at `end`.
inline fn Tree.check_paths(
  self,
  run: Run,
  end: Size,
  first: Candidate,
  edit candidates: List<u32>,
  edit paths: List<u32>,
) {
  proved require first % band_width == 0, @has_run(run, first), @spans(run, run.start, end)
  claim if succeeds {
    @are_paths(run.depth, run.start, end, first, candidates, paths)
  }

  (level, start, size) = (@levels[run.depth], run.start, end - run.start)
  candidates.grow_to(size + overrun, 0)
  paths.grow_to(size + overrun, 0)
  level.candidates.unpack(start, size, edit candidates)
  check_candidates(candidates, level.ends_family, start, size, @symbol_count)

  level.ends_family.spread(start, size, run.paths, edit paths)
  extend_paths(edit paths[..size], candidates[..size], u32(first))
  prove every node in start..end {
    @is_path_node(run.depth + 1, node, first, candidates[node - start], paths[node - start])
  } by {
    @run_has_parent(run, end, first, node)
  }
}

// Charges the nodes to their parents. Lists the shared ones with their counts, and returns how many
// they are.
inline fn Level.check_counts(
  self,
  start: Size,
  end: Size,
  edit spare_above: [Int],
  edit spare: [Int],
  edit counts: List<Int>,
  edit nodes: List<u32>,
) -> Size {
  proved require start <= end, every each in spare { each == 0 }
  claim if succeeds {
    @are_all_charged(start, end, old spare_above, spare_above) and @have_spare(start, end, spare)
  }

  claim if succeeds {
    result == @shared_in(start, end) and result <= counts.size and result <= nodes.size
  }

  claim if succeeds {
    @are_counts(start, end, counts[..result]) and @are_listed(start, end, nodes[..result])
  }

  first_shared = @is_shared.rank(start)
  shared_count = @is_shared.rank(end) - first_shared
  counts.grow_to(shared_count + overrun, 0)
  nodes.grow_to(shared_count + overrun, 0)
  @shared_counts.unpack_wide(first_shared, shared_count, edit counts)
  charge_siblings(@ends_family, start, end, edit spare_above)
  @charge_shared(start, end, counts, edit spare_above, edit spare, edit nodes)
  prove every node in start..end {
    if @is_shared.flags.has(node) { @shared_in(start, node) < shared_count }
  } by {
    @count_is_held(start, end, counts, node)
  }

  shared_count
}

simd fn check_candidates(candidates: [u32], ends: Flags, start: Size, size: Size, limit: Size) {
  claim if succeeds {
    every at in 0..size { candidates[at] < limit }
  }

  claim if succeeds {
    every at in 0..size {
      ends.has(start + at) or (at + 1 < candidates.size and candidates[at] < candidates[at + 1])
    }
  }

  var highest: u32 = 0
  for candidate in candidates[..size] { highest = max(highest, candidate) }
  if highest >= limit { fail Impossible {} }

  // This 32 is how many nodes one mask compares, and has nothing to do with a band.
  for at in 0..size by 32 {
    row = candidates[at..at + 33]
    falls = masks.bitmask_x32(k => row[k] >= row[k + 1])
    has_sibling = ~ends.window(start + at) & bits.low_bits(min(size - at, 32))
    if falls & has_sibling != 0 { fail Impossible {} }
  }
}

// Adds each node's own candidate to the path above it, and fails if it's there already.
simd fn extend_paths(edit paths: [u32], candidates: [u32], first: u32) {
  require paths.size == candidates.size
  claim if succeeds and first % band_width == 0 {
    every at in 0..paths.size { extends((old paths)[at], paths[at], candidates[at] - first) }
  }

  var repeats: u32 = 0
  for at in 0..paths.size {
    invariant if repeats == 0 and first % band_width == 0 {
      every done in 0..at {
        extends((old paths)[done], paths[done], candidates[done] - first)
      }
    }

    column = candidates[at] -% first  // An earlier candidate wraps to a large number.
    bit = if column < band_width { u32(1) << Int(column & (band_width - 1)) } else { 0 }

    repeats |= paths[at] & bit
    paths[at] |= bit
  }

  if repeats != 0 { fail Impossible {} }
}

// Whether the column is new to the path, and is all that was added.
spec fn extends(before: u32, after: u32, column: Int) -> Bool {
  not has_bit(before, column)
    and every k in 0..band_width { has_bit(after, k) == (k == column or has_bit(before, k)) }
}

// Most families are one node with one ballot, which any parent can hold. So only the further
// siblings and the further ballots are visited, and charged to what the parent has to spare.
simd fn charge_siblings(ends: Flags, start: Size, end: Size, edit spare: [Int]) {
  proved require start <= end
  claim if succeeds { are_siblings_charged(ends, start, end, old spare, spare) }

  var family: Size = 0
  for at in start..end by bits.window_size {
    invariant family == ends.set_before(min(at, end)) - ends.set_before(start)

    (last_ones, size) = (ends.between(at, end), min(end - at, bits.window_size))
    var rest = last_ones ^ bits.low_bits(size)
    spec var from = 0
    while rest != 0 {
      invariant 0 <= from <= size and every k in 0..64 {
        has_bit(rest, k) == (from <= k < size and not ends.has(at + k))
      }

      invariant are_siblings_charged(ends, start, at + from, old spare, spare)

      offset = bits.take_lowest(edit rest)

      proof last_ones_are_free(ends, at + from, at + offset)
      prove (last_ones & bits.low_bits(offset)).count_ones() == bits.ones_below(last_ones, offset)
      charge(edit spare[family + (last_ones & bits.low_bits(offset)).count_ones()], 1)
      spec from = offset + 1
    }

    proof last_ones_are_free(ends, at + from, at + size)
    family += last_ones.count_ones()
  }
}

// This also finds what the shared nodes have to spare for their own children, and lists them.
simd fn Level.charge_shared(
  self,
  start: Size,
  end: Size,
  counts: [Int],
  edit spare_above: [Int],
  edit spare: [Int],
  edit nodes: [u32],
) {
  proved require start <= end, every each in spare { each == 0 }
  proved require @are_counts(start, end, counts)
  claim if succeeds {
    @are_extras_charged(start, end, old spare_above, spare_above)
  }

  claim if succeeds {
    @have_spare(start, end, spare) and @are_listed(start, end, nodes)
  }

  var family: Size = 0, parent: Size = 0, shared: Size = 0
  for at in start..end by bits.window_size {
    invariant family == @ends_family.set_before(min(at, end)) - @ends_family.set_before(start)
    invariant parent == @has_children.set_before(min(at, end)) - @has_children.set_before(start)
    invariant shared == @shared_in(start, min(at, end))

    (ends, parents) = (@ends_family.between(at, end), @has_children.between(at, end))
    var rest = @is_shared.flags.between(at, end)
    spec size = min(end - at, bits.window_size)
    spec var from = 0
    while rest != 0 {
      invariant 0 <= from <= size and every k in 0..64 {
        has_bit(rest, k) == (from <= k < size and @is_shared.flags.has(at + k))
      }

      invariant shared == @shared_in(start, at + from)

      offset = bits.take_lowest(edit rest)
      spec node = at + offset

      proof @singles_change_nothing(
        start,
        at + from,
        node,
        old spare_above,
        spare_above,
        spare,
        nodes,
      )
      proof @count_is_held(start, end, counts, node)
      spec (above_before, spare_before, nodes_before) = (spare_above, spare, nodes)

      ballots = counts[shared]
      if ballots < 1 { fail Impossible {} }
      prove (ends & bits.low_bits(offset)).count_ones() == bits.ones_below(ends, offset)
      charge(edit spare_above[family + (ends & bits.low_bits(offset)).count_ones()], ballots - 1)
      proof @extra_is_charged(start, node, old spare_above, above_before, spare_above)

      // A node with no children writes a 0 in the place of the next parent, who comes later.
      prove (parents & bits.low_bits(offset)).count_ones() == bits.ones_below(parents, offset)
      prove (ballots - 1) & -Int((parents >> offset) & 1)
        == if has_bit(parents, offset) { ballots - 1 } else { 0 }
      spare[parent + (parents & bits.low_bits(offset)).count_ones()] =
        (ballots - 1) & -Int((parents >> offset) & 1)
      proof @spare_is_written(start, node, spare_before, spare)
      nodes[shared] = u32(at - start + offset)
      proof @node_is_listed(start, node, nodes_before, nodes)
      shared += 1
      spec from = offset + 1
    }

    proof @singles_change_nothing(
      start,
      at + from,
      at + size,
      old spare_above,
      spare_above,
      spare,
      nodes,
    )
    family += ends.count_ones()
    parent += parents.count_ones()
  }
}

inline fn charge(edit spare: Int, ballots: Int) {
  if ballots > spare { fail Impossible {} }
  spare -= ballots
}
