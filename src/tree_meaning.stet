// Which ballots a tree holds, for the claims. This reads the arrays a bit at a time, and none of it
// runs. A node is named by its depth, which is how many choices lead to it, and its place in its
// level. The root is node 0 at depth 0.
part of tree

// The tree's ballots. There's a lot for each node, of those that end there, which may be none.
pub spec fn Tree.ballots(self) -> List<Lot> { @ballots_in(0, 0, []) }

spec fn Tree.ballots_in(self, depth: Int, node: Int, ranking: List<Int>) -> List<Lot> {
  decreases @levels.size - depth

  own = [Lot { ranking, copies: @ending_at(depth, node) }]
  if depth >= @levels.size { return own }
  own + @children(depth, node).flat_map(child => {
    @ballots_in(depth + 1, child, ranking + [@choice(depth + 1, child)])
  })
}

// How many of a node's ballots have no further choice.
spec fn Tree.ending_at(self, depth: Int, node: Int) -> Int {
  @held(depth, node) - @children(depth, node).sum(child => @held(depth + 1, child))
}

spec fn Tree.held(self, depth: Int, node: Int) -> Int {
  if 0 < depth <= @levels.size { @levels[depth - 1].held(node) } else { @cast }
}

spec fn Level.held(self, node: Int) -> Int {
  claim result >= 0

  if @is_shared.flags.has(node) {
    @shared_counts.item(@is_shared.flags.set_before(node))
  } else {
    1
  }
}

// The candidate that a node names. The root names nobody.
spec fn Tree.choice(self, depth: Int, node: Int) -> Int {
  if 0 < depth <= @levels.size { @levels[depth - 1].candidates.item(node) } else { -1 }
}

spec fn Tree.children(self, depth: Int, node: Int) -> List<Int> {
  range_list(@child_start(depth, node), @child_start(depth, node + 1))
}

// The nth node that has children owns the nth family of the next level.
spec fn Tree.child_start(self, depth: Int, node: Int) -> Int {
  if 0 <= depth < @levels.size {
    @levels[depth].ends_family.after(@parents_before(depth, node))
  } else {
    0
  }
}

spec fn Tree.parents_before(self, depth: Int, node: Int) -> Int {
  if 0 < depth <= @levels.size { @levels[depth - 1].has_children.set_before(node) } else { node }
}

// Whether the row is whole families, and has this many.
spec fn has_families(ends: Flags, count: Int) -> Bool {
  ends.size > 0 and ends.has(ends.size - 1) and ends.set_before(ends.size) == count
}

spec fn Level.parent_count(self) -> Int { @has_children.set_before(@has_children.size) }

// Whether there's a family below for each parent, and the index of first children is right.
spec fn Level.leads_to(self, ends_below: Flags) -> Bool {
  has_families(ends_below, @parent_count()) and every number, start in @first_children {
    start == ends_below.after(@has_children.set_before(64 * number))
  }
}

spec fn are_linked(levels: [Level]) -> Bool {
  (levels.is_empty()
      or (has_families(levels[0].ends_family, 1) and levels[levels.size - 1].parent_count() == 0))
    and every depth in 1..levels.size { levels[depth - 1].leads_to(levels[depth].ends_family) }
}

spec fn Tree.size_at(self, depth: Int) -> Int {
  if 0 < depth <= @levels.size { @levels[depth - 1].size() } else { Int(depth == 0) }
}

pub spec fn Tree.has_bundle(self, bundle: Bundle) -> Bool {
  every node in bundle.nodes { node < @size_at(bundle.depth) }
}

// How many ballots are in a bundle's branches.
pub spec fn Tree.held_in(self, bundle: Bundle) -> Int {
  bundle.nodes.sum(node => @held(bundle.depth, node))
}

// Whether each branch of the bundle starts at a node that names this candidate.
pub spec fn Tree.names(self, bundle: Bundle, candidate: Int) -> Bool {
  @has_bundle(bundle) and every node in bundle.nodes { @choice(bundle.depth, node) == candidate }
}

pub spec fn Tree.is_share(self, share: Share, is_standing: [Bool]) -> Bool {
  lots.stands(is_standing, share.candidate)
    and @names(share.bundle, share.candidate)
    and share.ballots == @held_in(share.bundle)
}
