// Lemmas about checking a level's counts.
part of tree

// How many of the nodes before `end` are in this family, and aren't its last.
spec fn siblings(ends: Flags, end: Int, family: Int) -> Int {
  claim result >= 0

  if end <= 0 { return 0 }
  siblings(ends, end - 1, family)
    + Int(ends.set_before(end - 1) == family and not ends.has(end - 1))
}

// What the nodes before `end` that are in this family hold, beyond one ballot each.
spec fn Level.extras(self, end: Int, family: Int) -> Int {
  if end <= 0 { return 0 }
  @extras(end - 1, family)
    + if @ends_family.set_before(end - 1) == family { @held(end - 1) - 1 } else { 0 }
}

spec fn is_charged(before: Int, after: Int, ballots: Int) -> Bool {
  after == before - ballots and (before < 0 or after >= 0)
}

spec fn are_siblings_charged(
  ends: Flags,
  start: Int,
  end: Int,
  before: [Int],
  after: [Int],
) -> Bool {
  after.size == before.size and every at in 0..after.size {
    is_charged(
      before[at],
      after[at],
      siblings(ends, end, ends.set_before(start) + at)
        - siblings(ends, start, ends.set_before(start) + at),
    )
  }
}

spec fn Level.are_extras_charged(self, start: Int, end: Int, before: [Int], after: [Int]) -> Bool {
  opaque
  after.size == before.size and every at in 0..after.size {
    is_charged(
      before[at],
      after[at],
      @extras(end, @ends_family.set_before(start) + at)
        - @extras(start, @ends_family.set_before(start) + at),
    )
  }
}

spec fn Level.shared_in(self, start: Int, end: Int) -> Int {
  @is_shared.flags.set_before(end) - @is_shared.flags.set_before(start)
}

spec fn Level.parents_in(self, start: Int, end: Int) -> Int {
  @has_children.set_before(end) - @has_children.set_before(start)
}

// Whether these are the counts of the shared nodes from `start` up to `end`.
spec fn Level.are_counts(self, start: Int, end: Int, counts: [Int]) -> Bool {
  opaque
  @shared_in(start, end) <= counts.size and every at in 0..@shared_in(start, end) {
    counts[at] == @shared_counts.item(@is_shared.flags.set_before(start) + at)
  }
}

// Whether each of these nodes holds a ballot, and `spare` has the rest of each parent's, then
// zeros.
spec fn Level.have_spare(self, start: Int, end: Int, spare: [Int]) -> Bool {
  opaque
  (every node in start..end {
    @held(node) >= 1
      and (not @has_children.has(node)
        or (spare.get(@parents_in(start, node)) else @held(node) - 1) == @held(node) - 1)
  }) and every at in 0..spare.size { at < @parents_in(start, end) or spare[at] == 0 }
}

// Whether the list has the shared nodes in order, counting from `start`.
spec fn Level.are_listed(self, start: Int, end: Int, nodes: [u32]) -> Bool {
  opaque
  every node in start..end {
    if @is_shared.flags.has(node) {
      0 <= @shared_in(start, node) < nodes.size and nodes[@shared_in(start, node)] == node - start
    }
  }
}

proof fn last_ones_are_free(ends: Flags, start: Int, end: Int) {
  require start <= end, every node in start..end { ends.has(node) }
  decreases end - start
  claim every family: Int { siblings(ends, end, family) == siblings(ends, start, family) }

  if start < end { last_ones_are_free(ends, start, end - 1) }
}

proof fn Level.singles_change_nothing(
  self,
  start: Int,
  from: Int,
  to: Int,
  given: [Int],
  above: [Int],
  spare: [Int],
  nodes: [u32],
) {
  require 0 <= start <= from <= to, every node in from..to { not @is_shared.flags.has(node) }
  require @are_extras_charged(start, from, given, above),
    @have_spare(start, from, spare),
    @are_listed(start, from, nodes)
  decreases to - from
  claim @shared_in(from, to) == 0
  claim @are_extras_charged(start, to, given, above)
  claim @have_spare(start, to, spare)
  claim @are_listed(start, to, nodes)

  if from < to {
    @singles_change_nothing(start, from, to - 1, given, above, spare, nodes)
  }
}

proof fn Level.count_is_held(self, start: Int, end: Int, counts: [Int], node: Int) {
  require 0 <= start <= node < end, @are_counts(start, end, counts), @is_shared.flags.has(node)
  claim 0 <= @shared_in(start, node) < @shared_in(start, end) <= counts.size
    and counts[@shared_in(start, node)] == @held(node)
}

proof fn Level.extra_is_charged(
  self,
  start: Int,
  node: Int,
  given: [Int],
  before: [Int],
  after: [Int],
) {
  family = @ends_family.set_before(node) - @ends_family.set_before(start)

  require 0 <= start <= node,
    @are_extras_charged(start, node, given, before),
    0 <= family < before.size
  require @held(node) - 1 <= before[family],
    after == before.with_item_at(family, before[family] - (@held(node) - 1))

  claim @are_extras_charged(start, node + 1, given, after)
}

proof fn Level.spare_is_written(self, start: Int, node: Int, before: [Int], after: [Int]) {
  require 0 <= start <= node,
    @have_spare(start, node, before),
    0 <= @parents_in(start, node) < before.size,
    @held(node) >= 1
  require after == before.with_item_at(
    @parents_in(start, node),
    if @has_children.has(node) { @held(node) - 1 } else { 0 },
  )
  claim @have_spare(start, node + 1, after)

  prove every each in start..node {
    if @has_children.has(each) { @parents_in(start, each) < @parents_in(start, node) }
  } by {
    @has_children.rank_grows(each + 1, node)
  }
}

proof fn Level.node_is_listed(self, start: Int, node: Int, before: [u32], after: [u32]) {
  at = @shared_in(start, node)

  require 0 <= start <= node,
    @are_listed(start, node, before),
    0 <= at < before.size,
    after.size == before.size
  require after[at] == node - start, every other in 0..at { after[other] == before[other] }

  claim @are_listed(start, node + 1, after)
}

spec fn Level.are_all_charged(self, start: Int, end: Int, before: [Int], after: [Int]) -> Bool {
  after.size == before.size and every at in 0..after.size {
    is_charged(
      before[at],
      after[at],
      @charges(end, @ends_family.set_before(start) + at)
        - @charges(start, @ends_family.set_before(start) + at),
    )
  }
}

spec fn Level.charges(self, end: Int, family: Int) -> Int {
  siblings(@ends_family, end, family) + @extras(end, family)
}

// A family is charged for all its ballots but one, once its last node has been passed.
proof fn Level.charges_add_up(self, end: Int, family: Int) {
  (low, high) = (@ends_family.after(family), @ends_family.after(family + 1))

  require 0 <= family, 0 <= end <= @size()
  decreases end

  claim @charges(end, family) + Int(@ends_family.set_before(end) > family)
    == range_list(low, min(high, end)).sum(node => @held(node))

  if end > 0 {
    @charges_add_up(end - 1, family)
    @ends_family.select_undoes_rank(family, end - 1)
    @ends_family.select_undoes_rank(family + 1, end - 1)
  }
}
