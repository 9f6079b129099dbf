// One walk checks that real ballots could give a tree, and adds up its head-to-head totals.
//
// It checks that each family names real candidates in rising order, that its nodes each hold a
// ballot and together hold no more than their parent does, and that no path names anyone twice.
// A path is a set with a bit for each of 32 candidates, so more than that take several walks.
//
// Neighbors' children are neighbors too, so the walk takes a run of families at a time, and works
// on them with vectors.
part of tree

type Impossible {}

// Some neighboring families, with what the walk knows of each one's parent. Each list has room at
// the end for a vector or a word to run over.
type Run {
  depth: Size,
  start: Size,  // The first node.
  size: Size,   // The number of families.
  paths: List<u32>,
  spare: List<Int>,  // How many ballots the parent holds beyond one.
}

// The top of the tree is cut into this many runs, for the cores to share.
const part_count = 32

// A run has at most this many families, so that the work on it stays in the processor's cache.
const max_run_size = 4096

// Covers 32 candidates from `first` on.
fn Tree.walk(self, first: Candidate) -> Tally {
  var walker = Walker { tally: Tally(@candidate_count, first) }
  if @levels.is_empty() { return take walker.tally }
  if @cast == 0 { fail Impossible {} }

  (paths, spare) = (List.filled(1 + overrun, u32(0)), List.filled(1 + overrun, @cast - 1))
  var top = Run { depth: 0, start: 0, size: 1, paths, spare }
  while 0 < top.size < 8 * part_count { top = walker.descend(self, top) }

  parts = parallel.map(top.cut(self, top.size / part_count + 1), part => {
    var each = Walker { tally: Tally(@candidate_count, first) }, runs = part.cut(self, max_run_size)
    while runs.pop() is some(run) {
      below = each.descend(self, run)
      if below.size > max_run_size {
        runs.append(below.cut(self, max_run_size))
      } else if below.size > 0 {
        runs.push(below)
      }
    }

    take each.tally
  })

  for part in parts { walker.tally.join(part) }
  walker.tally.carry()
  take walker.tally
}

// Returns pieces of even size, with the first one last.
fn Run.cut(self, tree: Tree, max_size: Size) -> List<Run> {
  count = @size.ceil_div(max_size)
  var pieces = List<Run>(), start = @start
  for piece in 0..count {
    (first, end) = (piece * @size / count, (piece + 1) * @size / count)
    (paths, spare) = (copy @paths[first..end + overrun], copy @spare[first..end + overrun])
    pieces.push(Run { depth: @depth, start, size: end - first, paths, spare })
    start = tree.levels[@depth].ends_family.skip(start, end - first)
  }

  pieces.reverse()
  pieces
}

// The lists are scratch space, for the nodes of one run.
type Walker {
  tally: Tally,
  candidates: List<u32> = [],
  paths: List<u32> = [],
  counts: List<Int> = [],
  shared_nodes: List<u32> = [],
}

// Checks and tallies the nodes of a run, and returns the run of their children.
fn Walker.descend(edit self, tree: Tree, take run: Run) -> Run {
  level = tree.levels[run.depth]
  (start, end) = (run.start, level.ends_family.skip(run.start, run.size))
  size = end - start
  level.first_children.prefetch(start >> 6)
  level.is_shared.prefetch(start)
  @candidates.grow_to(size + overrun, 0)
  @paths.grow_to(size + overrun, 0)
  level.candidates.unpack(start, size, edit @candidates)
  check_candidates(@candidates, level.ends_family, start, size, tree.candidate_count)

  level.ends_family.spread(start, size, run.paths, edit @paths)
  extend_paths(edit @paths[..size], @candidates[..size], u32(@tally.first))
  @tally.add_one_each(@candidates[..size], @paths[..size])

  var paths = take run.paths
  paths.grow_to(size + overrun, 0)
  parent_count = level.has_children.keep(start, size, @paths, edit paths)

  first_shared = level.is_shared.rank(start)
  shared_count = level.is_shared.rank(end) - first_shared
  @counts.grow_to(shared_count + overrun, 0)
  @shared_nodes.grow_to(shared_count + overrun, 0)
  level.shared_counts.unpack_wide(first_shared, shared_count, edit @counts)

  var spare = List.filled(parent_count + overrun, 0)
  charge_siblings(level.ends_family, start, end, edit run.spare)
  level.charge_shared(start, end, @counts, edit run.spare, edit spare, edit @shared_nodes)
  @tally.add_the_rest(@shared_nodes[..shared_count], @counts[..shared_count], @candidates, @paths)
  first_child = if parent_count == 0 {
    0
  } else {
    level.first_child(start, tree.levels[run.depth + 1])
  }

  Run { depth: run.depth + 1, start: first_child, size: parent_count, paths, spare }
}

simd fn check_candidates(candidates: [u32], ends: Flags, start: Size, size: Size, limit: Size) {
  var highest: u32 = 0
  for candidate in candidates[..size] { highest = max(highest, candidate) }
  if highest >= limit { fail Impossible {} }

  for at in 0..size by 32 {
    row = candidates[at..at + 33]
    falls = masks.bitmask_x32(k => row[k] >= row[k + 1])
    has_sibling = ~ends.window(start + at) & bits.low_bits(min(size - at, 32))
    if falls & has_sibling != 0 { fail Impossible {} }
  }
}

// Adds each node's own candidate to the path above it, and fails if it's there already.
simd fn extend_paths(edit paths: [u32], candidates: [u32], first: u32) {
  require paths.size == candidates.size

  var repeats: u32 = 0
  for at in 0..paths.size {
    column = candidates[at] -% first  // An earlier candidate wraps to a large number.
    bit = if column < 32 { u32(1) << Int(column & 31) } else { 0 }
    repeats |= paths[at] & bit
    paths[at] |= bit
  }

  if repeats != 0 { fail Impossible {} }
}

// Most families are one node with one ballot, which any parent can hold. So only the further
// siblings and the further ballots are visited, and charged to what the parent has to spare.
simd fn charge_siblings(ends: Flags, start: Size, end: Size, edit spare: [Int]) {
  var family: Size = 0
  for at in start..end by bits.window_size {
    last_ones = ends.between(at, end)
    edit nearby = spare[family..family + overrun]
    bits.each_set(last_ones ^ bits.low_bits(min(end - at, bits.window_size)), offset => {
      charge(edit nearby[(last_ones & bits.low_bits(offset)).count_ones()], 1)
    })

    family += last_ones.count_ones()
  }
}

// This also finds what the shared nodes have to spare for their own children, and lists them.
simd fn Level.charge_shared(
  self,
  start: Size,
  end: Size,
  counts: [Int],
  edit spare_above: [Int],
  edit spare: [Int],
  edit nodes: [u32],
) {
  var family: Size = 0, parent: Size = 0, shared: Size = 0
  for at in start..end by bits.window_size {
    (ends, parents) = (@ends_family.between(at, end), @has_children.between(at, end))
    edit above = spare_above[family..family + overrun]
    edit own = spare[parent..parent + overrun]
    bits.each_set(@is_shared.flags.between(at, end), offset => {
      ballots = counts[shared]
      if ballots < 1 { fail Impossible {} }
      charge(edit above[(ends & bits.low_bits(offset)).count_ones()], ballots - 1)

      // A node with no children writes a 0 in the place of the next parent, who comes later.
      own[(parents & bits.low_bits(offset)).count_ones()] =
        (ballots - 1) & -Int((parents >> offset) & 1)
      nodes[shared] = u32(at - start + offset)
      shared += 1
    })

    family += ends.count_ones()
    parent += parents.count_ones()
  }
}

inline fn charge(edit spare: Int, ballots: Int) {
  if ballots > spare { fail Impossible {} }
  spare -= ballots
}
