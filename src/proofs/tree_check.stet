// Lemmas that turn the walks' scores into facts about the tree's ballots.
part of tree

// The scores of all that's below a node.
spec fn Tree.scored_below(self, depth: Int, node: Int, first: Int, measure: Measure) -> Int {
  @scored_before(depth, @parents_before(depth, node + 1), first, measure)
    - @scored_before(depth, @parents_before(depth, node), first, measure)
}

spec fn Tree.scored_from(self, depth: Int, node: Int, first: Int, measure: Measure) -> Int {
  @score(depth, node, first, measure) + @scored_below(depth, node, first, measure)
}

proof fn Tree.neighbors_add_up(
  self,
  depth: Int,
  start: Int,
  end: Int,
  first: Int,
  measure: Measure,
) {
  require 0 <= start <= end
  decreases end - start
  claim range_list(start, end).sum(node => @scored_from(depth, node, first, measure))
    == @scores(depth, end, first, measure)
      + @scored_before(depth, @parents_before(depth, end), first, measure)
      - @scores(depth, start, first, measure)
      - @scored_before(depth, @parents_before(depth, start), first, measure)

  if start < end { @neighbors_add_up(depth, start, end - 1, first, measure) }
}

proof fn Tree.children_add_up(self, depth: Int, node: Int, first: Int, measure: Measure) {
  require 0 <= depth, 0 <= node
  claim @scored_below(depth, node, first, measure)
    == @children(depth, node).sum(child => @scored_from(depth + 1, child, first, measure))

  if depth < @levels.size {
    @levels[depth].ends_family.select_grows(
      @parents_before(depth, node),
      @parents_before(depth, node + 1),
    )
    @neighbors_add_up(
      depth + 1,
      @child_start(depth, node),
      @child_start(depth, node + 1),
      first,
      measure,
    )
  }
}

proof fn Tree.child_has_parent(self, depth: Int, node: Int, child: Int) {
  require 0 <= depth,
    0 <= node < @size_at(depth),
    @child_start(depth, node) <= child < @child_start(depth, node + 1)
  claim 0 <= child < @size_at(depth + 1) and @parent(depth + 1, child) == node

  ends = @levels[depth].ends_family
  ends.select_undoes_rank(@parents_before(depth, node + 1), child)
  if depth > 0 {
    flags = @levels[depth - 1].has_children
    flags.select_undoes_rank(ends.set_before(child) + 1, node)
    if node + 1 < flags.size {
      flags.select_undoes_rank(ends.set_before(child) + 1, node + 1)
    }
  }
}

proof fn Tree.faults_are_a_count(self, depth: Int, node: Int, first: Int) {
  require 0 <= depth, 0 <= node
  decreases @levels.size - depth
  claim @scored_below(depth, node, first, :faults) >= 0

  if depth < @levels.size {
    @children_add_up(depth, node, first, :faults)
    prove every child in @children(depth, node) {
      @scored_from(depth + 1, child, first, :faults) >= 0
    } by {
      @faults_are_a_count(depth + 1, child, first)
    }
  }
}

// Whether no walk finds a fault below the node. Each covers a band of candidates.
spec fn Tree.is_clean(self, depth: Int, node: Int) -> Bool {
  opaque
  0 <= depth
    and 0 <= node < @size_at(depth)
    and @symbol_count > 0
    and every band in 0..bands_for(@symbol_count) {
      @scored_below(depth, node, band_width * band, :faults) == 0
    }
}

// Whether the child is clean too, and adds a new candidate to the path.
spec fn Tree.is_clean_child(self, depth: Int, node: Int, child: Int) -> Bool {
  choice = @choice(depth + 1, child)
  @is_clean(depth + 1, child)
    and @parent(depth + 1, child) == node
    and 0 <= choice < @symbol_count
    and not @ranks(depth, node, choice)
    and @ending_at(depth, node) >= 0
}

proof fn no_item_is_above_sum(xs: [Int], at: Int, f: fn(Int) -> Int) {
  require 0 <= at < xs.size, every x in xs { f(x) >= 0 }
  claim f(xs[at]) <= xs.sum(f)
}

proof fn Tree.child_has_no_faults(self, depth: Int, node: Int, child: Int, first: Int) {
  require 0 <= depth, 0 <= node, @scored_below(depth, node, first, :faults) == 0
  require @child_start(depth, node) <= child < @child_start(depth, node + 1)
  claim @is_sound(depth + 1, child, first) and @scored_below(depth + 1, child, first, :faults) == 0

  @children_add_up(depth, node, first, :faults)

  no_item_is_above_sum(
    @children(depth, node),
    child - @child_start(depth, node),
    each => @scored_from(depth + 1, each, first, :faults),
  )
  @faults_are_a_count(depth + 1, child, first)
}

proof fn Tree.child_is_clean(self, depth: Int, node: Int, child: Int) {
  require @is_clean(depth, node), @child_start(depth, node) <= child < @child_start(depth, node + 1)
  claim @is_clean_child(depth, node, child)

  @child_has_parent(depth, node, child)
  prove every band in 0..bands_for(@symbol_count) {
    @scored_below(depth + 1, child, band_width * band, :faults) == 0
  } by {
    @child_has_no_faults(depth, node, child, band_width * band)
  }

  @child_has_no_faults(depth, node, child, band_width * 0)
  @child_has_no_faults(depth, node, child, band_width * (@choice(depth + 1, child) / band_width))
}

proof fn Tree.clean_branch_is_possible(self, depth: Int, node: Int, ranking: List<Int>) {
  require @is_clean(depth, node), @held(depth, node) >= 0
  require lots.is_ranking(ranking, @symbol_count),
    every choice in ranking { @ranks(depth, node, choice) }
  decreases @levels.size - depth
  claim lots.are_possible(@ballots_in(depth, node, ranking), @symbol_count)

  if @child_start(depth, node) < @child_start(depth, node + 1) {
    @child_is_clean(depth, node, @child_start(depth, node))
  }

  prove @ending_at(depth, node) >= 0
  if depth < @levels.size {
    prove every child in @children(depth, node) {
      lots.are_possible(
        @ballots_in(depth + 1, child, ranking + [@choice(depth + 1, child)]),
        @symbol_count,
      )
    } by {
      @child_is_clean(depth, node, child)
      @clean_branch_is_possible(depth + 1, child, ranking + [@choice(depth + 1, child)])
    }
  }
}

// What the nodes below this one add to the cell for a candidate and a rival.
spec fn Tree.cell_below(self, depth: Int, node: Int, candidate: Int, rival: Int) -> Int {
  @scored_below(
    depth,
    node,
    band_width * (rival / band_width),
    :ballots(head_to_head.cell_for(candidate, rival)),
  )
}

spec fn Tree.cell_from(self, depth: Int, node: Int, candidate: Int, rival: Int) -> Int {
  @scored_from(
    depth,
    node,
    band_width * (rival / band_width),
    :ballots(head_to_head.cell_for(candidate, rival)),
  )
}

proof fn Tree.cells_give_votes(self, depth: Int, node: Int, rival: Int, query: Query) {
  candidate = query.candidate

  require @is_clean(depth, node),
    0 <= candidate < @symbol_count,
    0 <= rival < @symbol_count,
    candidate != rival
  require query.is_standing == lots.just_two(@symbol_count, candidate, rival)
  decreases @levels.size - depth

  claim @cell_below(depth, node, candidate, candidate) - @cell_below(depth, node, candidate, rival)
    == if @ranks(depth, node, candidate) or @ranks(depth, node, rival) {
      0
    } else {
      @votes_below(depth, node, query)
    }

  if depth < @levels.size {
    is_settled = @ranks(depth, node, candidate) or @ranks(depth, node, rival)
    @children_add_up(
      depth,
      node,
      band_width * (candidate / band_width),
      :ballots(head_to_head.cell_for(candidate, candidate)),
    )
    @children_add_up(
      depth,
      node,
      band_width * (rival / band_width),
      :ballots(head_to_head.cell_for(candidate, rival)),
    )
    prove every child in @children(depth, node) {
      @cell_from(depth + 1, child, candidate, candidate)
          - @cell_from(depth + 1, child, candidate, rival)
        == if is_settled { 0 } else { @votes_from(depth + 1, child, query) }
    } by {
      @child_is_clean(depth, node, child)
      @cells_give_votes(depth + 1, child, rival, query)
    }
  }
}

// Whether the totals have the cells that the walks give.
spec fn Tree.has_cells(self, totals: HeadToHead, band_count: Int) -> Bool {
  totals.band_count() == band_count and every candidate in 0..@symbol_count {
    every rival in 0..band_width * band_count {
      totals.cell(candidate, rival) == @cell_below(0, 0, candidate, rival)
    }
  }
}

proof fn Tree.cells_are_totals(self, totals: HeadToHead, candidate: Int, rival: Int) {
  require @is_clean(0, 0), @has_cells(totals, bands_for(@symbol_count))
  require 0 <= candidate < @symbol_count, 0 <= rival < @symbol_count, candidate != rival
  claim totals.cell(candidate, candidate) - totals.cell(candidate, rival)
    == lots.preferring(@ballots(), candidate, rival)

  query = Query { is_standing: lots.just_two(@symbol_count, candidate, rival), candidate }
  @cells_give_votes(0, 0, rival, query)
  @votes_are_the_ballots(query)
  lots.preferring_is_a_count(@ballots(), @symbol_count, candidate, rival)
}

proof fn Tree.cells_are_all_totals(self, totals: HeadToHead) {
  require @is_clean(0, 0), @has_cells(totals, bands_for(@symbol_count))
  claim totals.is_of(@ballots(), @symbol_count)

  prove every candidate in 0..@symbol_count {
    every rival in 0..@symbol_count {
      candidate == rival
        or totals.cell(candidate, candidate) - totals.cell(candidate, rival)
          == lots.preferring(@ballots(), candidate, rival)
    }
  } by {
    @cells_are_totals(totals, candidate, rival)
  }
}

spec fn Level.has_no_parent_from(self, first: Int) -> Bool {
  every node in 0..@size() {
    @candidates.item(node) < first or not @has_children.has(node)
  }
}

proof fn Tree.branch_has_endings_last(
  self,
  depth: Int,
  node: Int,
  ranking: List<Int>,
  candidate_count: Int,
) {
  require every level in @levels { level.has_no_parent_from(candidate_count) }
  require 0 <= depth, 0 <= node < @size_at(depth), ranking.size == depth
  require every at in 0..depth - 1 { ranking[at] < candidate_count }
  require depth == 0 or ranking[depth - 1] == @choice(depth, node)
  decreases @levels.size - depth
  claim lots.endings_are_last(@ballots_in(depth, node, ranking), candidate_count)

  if depth < @levels.size {
    prove every child in @children(depth, node) {
      lots.endings_are_last(
        @ballots_in(depth + 1, child, ranking + [@choice(depth + 1, child)]),
        candidate_count,
      )
    } by {
      @child_has_parent(depth, node, child)
      prove depth == 0 or @levels[depth - 1].has_children.has(node)
      @branch_has_endings_last(
        depth + 1,
        child,
        ranking + [@choice(depth + 1, child)],
        candidate_count,
      )
    }
  }
}
