// Lemmas about the walk. It adds up a score for each node, which is either what the node adds to
// one cell of the tally, or whether it has a fault. The tally has no faults, so neither has the
// tree.
part of tree

spec type Measure = faults | ballots(Cell)

spec fn measured(tally: Tally, measure: Measure) -> Int {
  if measure is :ballots(cell) { tally.value(cell) } else { 0 }
}

spec fn Tree.parent(self, depth: Int, node: Int) -> Int {
  if not (1 < depth <= @levels.size) { return 0 }
  @levels[depth - 2].has_children.after(@levels[depth - 1].ends_family.set_before(node) + 1) - 1
}

// Whether the candidate is on the path to the node, or is its own.
spec fn Tree.ranks(self, depth: Int, node: Int, candidate: Int) -> Bool {
  decreases depth

  depth > 0
    and (@choice(depth, node) == candidate or @ranks(depth - 1, @parent(depth, node), candidate))
}

// Whether the node names a real candidate, before its next sibling's, and doesn't repeat one of the
// band that starts at `first`.
spec fn Tree.is_well_named(self, depth: Int, node: Int, first: Int) -> Bool {
  choice = @choice(depth, node)
  0 < depth <= @levels.size
    and choice < @symbol_count
    and (@levels[depth - 1].ends_family.has(node) or choice < @choice(depth, node + 1))
    and not (first <= choice < first + band_width
      and @ranks(depth - 1, @parent(depth, node), choice))
}

spec fn Tree.is_sound(self, depth: Int, node: Int, first: Int) -> Bool {
  opaque
  @is_well_named(depth, node, first)
    and @held(depth, node) >= 1
    and @ending_at(depth - 1, @parent(depth, node)) >= 0
}

spec fn Tree.score(self, depth: Int, node: Int, first: Int, measure: Measure) -> Int {
  :ballots(cell) = measure else return Int(not @is_sound(depth, node, first))
  if @choice(depth, node) == cell.row and @ranks(depth, node, first + cell.column) {
    @held(depth, node)
  } else {
    0
  }
}

// The scores of a level's nodes before `end`.
spec fn Tree.scores(self, depth: Int, end: Int, first: Int, measure: Measure) -> Int {
  decreases end

  if end <= 0 {
    0
  } else {
    @scores(depth, end - 1, first, measure) + @score(depth, end - 1, first, measure)
  }
}

// The scores of the families before this one, whose parents are at `depth`, and of all below them.
spec fn Tree.scored_before(self, depth: Int, family: Int, first: Int, measure: Measure) -> Int {
  decreases @levels.size - depth

  if not (0 <= depth < @levels.size) { return 0 }
  end = @levels[depth].ends_family.after(family)
  @scores(depth + 1, end, first, measure)
    + @scored_before(depth + 1, @parents_before(depth + 1, end), first, measure)
}

spec fn Tree.scored_in(self, run: Run, first: Int, measure: Measure) -> Int {
  @scored_before(run.depth, run.family + run.size, first, measure)
    - @scored_before(run.depth, run.family, first, measure)
}

spec fn Tree.scored_in_all(self, runs: [Run], first: Int, measure: Measure) -> Int {
  runs.sum(run => @scored_in(run, first, measure))
}

spec fn Tree.is_tally_of(self, tally: Tally, run: Run, first: Int) -> Bool {
  every measure: Measure { measured(tally, measure) == @scored_in(run, first, measure) }
}

spec fn Tree.is_path(self, depth: Int, node: Int, first: Int, path: u32) -> Bool {
  every k in 0..band_width { has_bit(path, k) == @ranks(depth, node, first + k) }
}

spec fn Tree.is_parent(self, depth: Int, node: Int) -> Bool {
  0 <= node < @size_at(depth)
    and @parents_before(depth, node + 1) == @parents_before(depth, node) + 1
}

// Whether this entry of the run has the node's path and what it has to spare.
spec fn Tree.is_entry(self, run: Run, at: Int, node: Int, first: Int) -> Bool {
  0 <= at < run.paths.size
    and at < run.spare.size
    and @is_path(run.depth, node, first, run.paths[at])
    and 0 <= run.spare[at] == @held(run.depth, node) - 1
}

spec fn Tree.has_run(self, run: Run, first: Int) -> Bool {
  run.size == 0
    or (run.depth < @levels.size
      and 0 <= run.family
      and run.family + run.size <= @parents_before(run.depth, @size_at(run.depth))
      and run.start == @levels[run.depth].ends_family.after(run.family)
      and every node in 0..@size_at(run.depth) {
        if @is_parent(run.depth, node)
            and 0 <= @parents_before(run.depth, node) - run.family < run.size {
          @is_entry(run, @parents_before(run.depth, node) - run.family, node, first)
        }
      })
}

// Whether these are the run's nodes.
spec fn Tree.spans(self, run: Run, start: Int, end: Int) -> Bool {
  run.size > 0
    and run.depth < @levels.size
    and start == run.start
    and start <= end
    and end == @levels[run.depth].ends_family.after(run.family + run.size)
}

spec fn Tree.is_path_node(
  self,
  depth: Int,
  node: Int,
  first: Int,
  candidate: u32,
  path: u32,
) -> Bool {
  candidate == @choice(depth, node)
    and @is_path(depth, node, first, path)
    and @is_well_named(depth, node, first)
}

spec fn Tree.are_paths(
  self,
  depth: Int,
  start: Int,
  end: Int,
  first: Int,
  candidates: [u32],
  paths: [u32],
) -> Bool {
  end - start <= candidates.size and end - start <= paths.size and every node in start..end {
    @is_path_node(depth + 1, node, first, candidates[node - start], paths[node - start])
  }
}

proof fn Tree.nothing_is_before_first(self, depth: Int, first: Int, measure: Measure) {
  decreases @levels.size - depth
  claim @scored_before(depth, 0, first, measure) == 0

  if 0 <= depth < @levels.size { @nothing_is_before_first(depth + 1, first, measure) }
}

proof fn Tree.families_match_parents(self, depth: Int) {
  require 0 <= depth < @levels.size
  claim has_families(@levels[depth].ends_family, @parents_before(depth, @size_at(depth)))
}

proof fn Tree.parent_owns_family(self, depth: Int, node: Int) {
  parent = @parent(depth + 1, node)

  require 0 <= depth < @levels.size, 0 <= node < @levels[depth].size()

  claim @is_parent(depth, parent)
    and @parents_before(depth, parent) == @levels[depth].ends_family.set_before(node)

  ends = @levels[depth].ends_family
  ends.rank_grows(node, ends.size - 1)
}

proof fn Tree.run_has_parent(self, run: Run, end: Int, first: Int, node: Int) {
  ends = @levels[run.depth].ends_family

  require @spans(run, run.start, end), @has_run(run, first), run.start <= node < end

  claim ends.set_before(run.start) == run.family
    and ends.set_before(end) == run.family + run.size
    and ends.has(end - 1)
  claim run.family <= ends.set_before(node) < run.family + run.size
  claim @is_entry(run, ends.set_before(node) - run.family, @parent(run.depth + 1, node), first)

  @families_match_parents(run.depth)
  ends.select_undoes_rank(run.family + run.size, node)
}

proof fn Tree.checks_show_sound(
  self,
  run: Run,
  end: Int,
  first: Int,
  candidates: [u32],
  paths: [u32],
  spare_left: [Int],
  node: Int,
) {
  require @spans(run, run.start, end), @has_run(run, first), run.start <= node < end
  require @are_paths(run.depth, run.start, end, first, candidates, paths)
  require @levels[run.depth].are_all_charged(run.start, end, run.spare, spare_left),
    @levels[run.depth].held(node) >= 1
  claim @is_sound(run.depth + 1, node, first)

  level = @levels[run.depth]
  family = level.ends_family.set_before(node)
  parent = @parent(run.depth + 1, node)
  @run_has_parent(run, end, first, node)
  @parent_owns_family(run.depth, node)
  level.charges_add_up(run.start, family)
  level.charges_add_up(end, family)
  level.ends_family.select_grows(run.family, family)
  level.ends_family.select_grows(family + 1, run.family + run.size)
  prove level.charges(end, family) <= run.spare[family - run.family]
  sum_same(
    @children(run.depth, parent),
    child => level.held(child),
    child => @held(run.depth + 1, child),
  )
}

proof fn Tree.children_are_run(
  self,
  depth: Int,
  start: Int,
  end: Int,
  first: Int,
  candidates: [u32],
  paths: [u32],
  below: Run,
) {
  level = @levels[depth]

  require 0 <= depth < @levels.size, 0 <= start <= end <= level.size()
  require @are_paths(depth, start, end, first, candidates, paths)
  require level.has_children.are_kept(start, end - start, paths, below.paths),
    level.have_spare(start, end, below.spare)
  require below.depth == depth + 1,
    below.family == level.has_children.set_before(start),
    below.size == level.parents_in(start, end)
  require below.size <= below.spare.size
  require below.size == 0
    or (depth + 1 < @levels.size and below.start == @child_start(depth + 1, start))

  claim @has_run(below, first)

  prove every node in 0..level.size() {
    if @is_parent(depth + 1, node) and 0 <= level.parents_in(start, node) < below.size {
      @is_entry(below, level.parents_in(start, node), node, first)
    }
  } by {
    if node < start { level.has_children.rank_grows(node + 1, start) }
    if node >= end { level.has_children.rank_grows(end, node) }
    prove below.paths[level.has_children.set_in(start, node - start)] == paths[node - start]
  }
}

proof fn Tree.sound_nodes_score_nothing(self, depth: Int, start: Int, end: Int, first: Int) {
  require 0 <= start <= end, every node in start..end { @is_sound(depth, node, first) }
  decreases end - start
  claim @scores(depth, end, first, :faults) == @scores(depth, start, first, :faults)

  if start < end { @sound_nodes_score_nothing(depth, start, end - 1, first) }
}

proof fn Tree.tally_is_scores(
  self,
  depth: Int,
  start: Int,
  end: Int,
  first: Int,
  cell: Cell,
  candidates: [u32],
  paths: [u32],
  nodes: [u32],
  counts: [Int],
  done: Int,
) {
  level = @levels[depth]

  require 0 <= depth < @levels.size, 0 <= start <= done <= end
  require @are_paths(depth, start, end, first, candidates, paths)
  require level.are_counts(start, end, counts), level.are_listed(start, end, nodes)
  decreases done - start

  claim cell.ones(candidates[..end - start], paths[..end - start], done - start)
      + cell.rest(nodes, counts, candidates, paths, level.shared_in(start, done))
    == @scores(depth + 1, done, first, :ballots(cell))
      - @scores(depth + 1, start, first, :ballots(cell))

  if start < done {
    node = done - 1
    @tally_is_scores(depth, start, end, first, cell, candidates, paths, nodes, counts, node)
    prove @is_path_node(depth + 1, node, first, candidates[node - start], paths[node - start])
    if level.is_shared.flags.has(node) { level.count_is_held(start, end, counts, node) }
  }
}
