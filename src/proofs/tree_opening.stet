// Lemmas about opening branches.
part of tree

// A query's answer for a bundle's ballots, from the choice that its nodes name on.
pub spec fn Tree.votes_in(self, bundle: Bundle, query: Query) -> Int {
  bundle.nodes.sum(node => @votes_from(bundle.depth, node, query))
}

// The same, passing over that choice.
pub spec fn Tree.votes_past(self, bundle: Bundle, query: Query) -> Int {
  @votes_under(bundle.depth, bundle.nodes, query)
}

spec fn Tree.votes_under(self, depth: Int, nodes: [Size], query: Query) -> Int {
  nodes.sum(node => @votes_below(depth, node, query))
}

pub spec fn Tree.votes_shared(self, shares: [Share], query: Query) -> Int {
  shares.sum(share => @votes_in(share.bundle, query))
}

pub spec fn Tree.votes_waiting(self, bundles: [Bundle], query: Query) -> Int {
  bundles.sum(bundle => @votes_past(bundle, query))
}

spec fn joined(batch: [[Size]]) -> List<Size> { batch.flat_map(piece => piece) }

spec fn Level.family(self, node: Int, below: Level) -> List<Int> {
  range_list(
    below.ends_family.after(@has_children.set_before(node)),
    below.ends_family.after(@has_children.set_before(node + 1)),
  )
}

// A family ends at the next flag that's set.
proof fn Level.family_ends(self, node: Int, below: Level, count: Int) {
  start = below.ends_family.after(@has_children.set_before(node))

  require @leads_to(below.ends_family), 0 <= node < @size(), @has_children.has(node)
  require below.ends_family.skips_to(start, 1, start + count)

  claim @family(node, below) == range_list(start, start + count) and count > 0

  below.ends_family.skip_selects(@has_children.set_before(node), 1, start + count)
}

proof fn Level.near_skip_finds(self, node: Size, below: Level, start: Int) {
  require @leads_to(below.ends_family), node < @size(), node >> 6 < @first_children.size
  require below.ends_family.skips_to(@first_children[node >> 6], @parents_since(node), start)
  claim start == below.ends_family.after(@has_children.set_before(node))

  @has_children.rank_grows(node, @size())
  below.ends_family.skip_selects(
    @has_children.set_before(64 * (node >> 6)),
    @parents_since(node),
    start,
  )
}

spec fn Level.parents_since(self, node: Int) -> Int {
  @has_children.set_before(node) - @has_children.set_before(64 * (node >> 6))
}

// Whether the entry is ready to find the node's first child.
spec fn Level.is_sought(self, node: Size, below: Level, skips: Skips, at: Int) -> Bool {
  node < @size()
    and @has_children.has(node)
    and node >> 6 < @first_children.size
    and skips.is_ready(at, below.ends_family, @first_children[node >> 6], @parents_since(node))
}

// Whether an entry's position and count lead to the node's first child.
spec fn Level.is_found(self, node: Size, below: Level, position: Int, count: Int) -> Bool {
  node < @size()
    and @has_children.has(node)
    and node >> 6 < @first_children.size
    and count == @parents_since(node)
    and below.ends_family.is_skip_answer(@first_children[node >> 6], count, position)
}

proof fn Level.sought_is_found(self, node: Size, below: Level, skips: Skips, at: Int) {
  require @leads_to(below.ends_family), @is_sought(node, below, skips, at)
  claim @is_found(node, below, skips.answer(at), skips.counts[at])

  @has_children.rank_grows(node, @size())
  skips.answer_is_right(at, below.ends_family, @first_children[node >> 6], @parents_since(node))
}

proof fn Tree.opening_keeps_votes(
  self,
  depth: Int,
  nodes: [Size],
  children: [Size],
  is_standing: [Bool],
  query: Query,
) {
  require 0 <= depth < @levels.size, query.is_within(is_standing)
  require children == nodes.flat_map(node => @children(depth, node))
  claim @votes_under(depth, nodes, query)
    == children
        .filter(node => @levels[depth].is_for(node, is_standing))
        .sum(node => @votes_from(depth + 1, node, query))
      + @votes_under(
        depth + 1,
        children.filter(node => not @levels[depth].is_for(node, is_standing)),
        query,
      )

  sum_of_pieces(
    nodes,
    node => @children(depth, node),
    child => @votes_from(depth + 1, child, query),
    node => @votes_below(depth, node, query),
  )
  filter_sum(
    children,
    node => @levels[depth].is_for(node, is_standing),
    node => @votes_from(depth + 1, node, query),
  )
  sum_same(
    children.filter(node => not @levels[depth].is_for(node, is_standing)),
    node => @votes_from(depth + 1, node, query),
    node => @votes_below(depth + 1, node, query),
  )
}

spec fn Level.is_for(self, node: Int, is_standing: [Bool]) -> Bool {
  lots.stands(is_standing, @candidates.item(node))
}

proof fn Tree.batching_keeps_votes(
  self,
  depth: Int,
  bundles: [Bundle],
  batches: [List<[Size]>],
  query: Query,
) {
  require every bundle in bundles { bundle.depth == depth }
  require batches.flat_map(batch => joined(batch)) == bundles.flat_map(bundle => bundle.nodes)
  claim batches.sum(batch => @votes_under(depth, joined(batch), query))
    == @votes_waiting(bundles, query)

  sum_of_pieces(
    batches,
    batch => joined(batch),
    node => @votes_below(depth, node, query),
    batch => @votes_under(depth, joined(batch), query),
  )
  sum_of_pieces(
    bundles,
    bundle => bundle.nodes,
    node => @votes_below(depth, node, query),
    bundle => @votes_past(bundle, query),
  )
}

// Whether opening these nodes gave shares and further nodes that hold just their ballots.
spec fn Tree.opens_to(
  self,
  depth: Int,
  nodes: [Size],
  is_standing: [Bool],
  opened: Opened,
) -> Bool {
  (every share in opened.found { @is_share(share, is_standing) })
    and (every node in opened.passed { node < @size_at(depth + 1) })
    and every query: Query {
      if query.is_within(is_standing) {
        @votes_under(depth, nodes, query)
          == @votes_shared(opened.found, query) + @votes_under(depth + 1, opened.passed, query)
      }
    }
}

// What the listed nodes that name a candidate hold, beyond one ballot each.
spec fn Level.extra_for(self, candidate: Int, listed: [Size], nodes: [Size]) -> Int {
  listed.sum(at => if nodes.get(at) is some(node) and @candidates.item(node) == candidate {
    @held(node) - 1
  } else {
    0
  })
}

proof fn Level.extra_starts(self, candidate: Int, listed: [Size], nodes: [Size]) {
  require listed.size > 0, listed[0] < nodes.size
  claim @extra_for(candidate, listed, nodes)
    == @extra_for(candidate, listed[1..], nodes)
      + if @candidates.item(nodes[listed[0]]) == candidate {
        @held(nodes[listed[0]]) - 1
      } else {
        0
      }
}
