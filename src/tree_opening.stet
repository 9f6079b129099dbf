// Opens branches as far as the next choices that are still standing.
//
// This goes down a level at a time, and does each step for many branches before the next step.
// Their reads of the tree then overlap, where one branch alone would wait for each in turn.
part of tree

// Some branches. A branch is a node with all that's below it, and `depth` is how many choices lead
// to it, so the root's is 0.
pub type Bundle { depth: Size, nodes: List<Size> }

pub fn Bundle.root() -> Bundle { Bundle { depth: 0, nodes: [0] } }

pub fn Bundle.size(self) -> Size { @nodes.size }

// Branches that a standing candidate receives.
pub data Share { candidate: Candidate, ballots: Int, bundle: Bundle }

// How many branches one core opens at a time.
const max_batch_size = 2048

// Finds the first node that names a standing candidate, on each path down from these branches.
pub fn Tree.open(self, take bundles: List<Bundle>, is_standing: [Bool]) -> List<Share> {
  proved require every bundle in bundles { @has_bundle(bundle) }
  claim every share in result { @is_share(share, is_standing) }

  // Whoever is dropped later, the shares give each candidate the votes that the branches would.
  claim every query: Query {
    if query.is_within(is_standing) {
      @votes_shared(result, query) == @votes_waiting(bundles, query)
    }
  }

  spec given = bundles
  bundles.sort_by_int(bundle => -bundle.depth)
  var shares = List<Share>()
  while bundles.last()?.depth is some(depth) and depth < @levels.size {
    invariant are_deepest_first(bundles)
    invariant every bundle in bundles { @has_bundle(bundle) }
    invariant every query: Query {
      if query.is_within(is_standing) {
        @votes_shared(shares, query) + @votes_waiting(bundles, query)
          == @votes_waiting(given, query)
      }
    }

    same_depth = bundles.split_off(bundles.partition_point(bundle => bundle.depth > depth))
    @open_level(depth, same_depth, is_standing, edit shares, edit bundles)
  }

  prove every query: Query { @votes_waiting(bundles, query) == 0 }

  shares
}

spec fn are_deepest_first(bundles: [Bundle]) -> Bool {
  every j in 0..bundles.size {
    every i in 0..j { bundles[i].depth >= bundles[j].depth }
  }
}

// Opens bundles of one depth. Children whose candidates aren't standing are added to `deeper`.
fn Tree.open_level(
  self,
  depth: Size,
  bundles: [Bundle],
  is_standing: [Bool],
  edit shares: List<Share>,
  edit deeper: List<Bundle>,
) {
  proved require depth < @levels.size
  proved require every bundle in bundles { bundle.depth == depth and @has_bundle(bundle) }
  proved require are_deepest_first(deeper),
    every bundle in deeper { bundle.depth > depth and @has_bundle(bundle) }
  proved require every share in shares { @is_share(share, is_standing) }
  claim are_deepest_first(deeper), every bundle in deeper { @has_bundle(bundle) }
  claim every share in shares { @is_share(share, is_standing) }
  claim every query: Query {
    if query.is_within(is_standing) {
      @votes_shared(shares, query) + @votes_waiting(deeper, query)
        == @votes_shared(old shares, query)
          + @votes_waiting(old deeper, query)
          + @votes_waiting(bundles, query)
    }
  }

  batches = batches_of(bundles)
  prove every batch in batches {
    every node in joined(batch) { node < @size_at(depth) }
  }

  results = parallel.map(batches, batch => @open_batch(depth, batch, is_standing))

  for at, opened in take results {
    invariant are_deepest_first(deeper),
      every bundle in deeper { bundle.depth > depth and @has_bundle(bundle) }
    invariant every query: Query {
      if query.is_within(is_standing) {
        @votes_shared(shares, query) + @votes_waiting(deeper, query)
          == @votes_shared(old shares, query)
            + @votes_waiting(old deeper, query)
            + batches[..at].sum(batch => @votes_under(depth, joined(batch), query))
      }
    }

    Opened { found, passed } = take opened
    shares.append(found)
    if not passed.is_empty() { deeper.push(Bundle { depth: depth + 1, nodes: passed }) }
  }

  prove every query: Query {
    batches.sum(batch => @votes_under(depth, joined(batch), query))
      == @votes_waiting(bundles, query)
  } by {
    @batching_keeps_votes(depth, bundles, batches, query)
  }
}

// Cuts the bundles into batches of equal size. A batch may have pieces of several.
fn batches_of(bundles: [Bundle]) -> List<List<[Size]>> {
  claim result.flat_map(batch => joined(batch)) == bundles.flat_map(bundle => bundle.nodes)

  batch_size = (bundles.sum(bundle => bundle.size()) / 8).clamp(bits.skip_count, max_batch_size)
  var batches = List<List<[Size]>>(), room = 0
  for at, bundle in bundles {
    invariant batches.flat_map(batch => joined(batch)) == bundles[..at].flat_map(each => each.nodes)

    var rest = bundle.nodes[..]
    while not rest.is_empty() {
      invariant batches.flat_map(batch => joined(batch)) + rest
        == bundles[..at].flat_map(each => each.nodes) + bundle.nodes

      if room == 0 {
        batches.push([])
        room = batch_size
      }

      piece = rest.first_items(room)
      batches[batches.size - 1].push(piece)
      (rest, room) = (rest[piece.size..], room - piece.size)
    }
  }

  batches
}

// `passed` has the children whose candidates aren't standing.
type Opened { found: List<Share>, passed: List<Size> }

fn Tree.open_batch(self, depth: Size, batch: [[Size]], is_standing: [Bool]) -> Opened {
  proved require depth < @levels.size, every node in joined(batch) { node < @size_at(depth) }
  claim @opens_to(depth, joined(batch), is_standing, result)

  var children = List<Size>(), skips = Skips()
  children.reserve(2 * batch.sum(piece => piece.size))
  for at, piece in batch {
    invariant children == joined(batch[..at]).flat_map(node => @children(depth, node))

    prove every node in piece { node < @size_at(depth) }
    @add_children(depth, piece, edit skips, edit children)
  }

  spec all_children = children
  prove every node in children { node < @size_at(depth + 1) }
  (nodes, candidates) = @levels[depth].take_standing(edit children, is_standing)
  found = @share_out(depth + 1, nodes, candidates, is_standing)
  prove every query: Query {
    if query.is_within(is_standing) {
      @votes_under(depth, joined(batch), query)
        == @votes_shared(found, query) + @votes_under(depth + 1, children, query)
    }
  } by {
    @opening_keeps_votes(depth, joined(batch), all_children, is_standing, query)
  }

  Opened { found, passed: children }
}

// Adds the children of these nodes, in order.
fn Tree.add_children(
  self,
  depth: Size,
  nodes: [Size],
  edit skips: Skips,
  edit children: List<Size>,
) {
  proved require depth < @levels.size, every node in nodes { node < @size_at(depth) }
  claim children == old children + nodes.flat_map(node => @children(depth, node))

  level = @levels[depth]
  var at: Size = 0
  while at < nodes.size {
    invariant at <= nodes.size
      and children == old children + nodes[..at].flat_map(node => @children(depth, node))

    end = min(at + if depth == 0 { 1 } else { bits.skip_count }, nodes.size)
    if depth == 0 {
      children.append(List.filled_by(level.size(), node => node))
      proof level.ends_family.select_undoes_rank(1, level.size() - 1)
      prove @children(0, 0) == range_list(0, level.size())
    } else {
      @levels[depth - 1].add_families(nodes[at..end], level, edit skips, edit children)
      proof flat_map_same(
        nodes[at..end],
        node => @levels[depth - 1].family(node, level),
        nodes[at..end],
        node => @children(depth, node),
      )
    }

    prove nodes[..end] == nodes[..at] + nodes[at..end]
    at = end
  }
}

simd fn Level.add_families(
  self,
  nodes: [Size],
  below: Level,
  edit skips: Skips,
  edit children: List<Size>,
) {
  require nodes.size <= bits.skip_count
  proved require @leads_to(below.ends_family), every node in nodes { node < @size() }
  claim children == old children + nodes.flat_map(node => @family(node, below))

  ends = below.ends_family
  for node in nodes {
    @first_children.prefetch(node >> 6)
    @has_children.prefetch(node)
  }

  for node in nodes { ends.prefetch(@first_children[node >> 6]) }

  // A node with no children is overwritten by the next.
  var size: Size = 0
  spec var parents = List<Size>()
  for at, node in nodes {
    invariant size == parents.size and size <= at
    invariant parents.flat_map(each => @family(each, below))
      == nodes[..at].flat_map(each => @family(each, below))
    invariant every k, parent in parents { @is_sought(parent, below, skips, k) }

    skips.set(size, ends, @first_children[node >> 6], @parents_near(node))
    prove Int((@has_children.word(node >> 6) >> (node & 63)) & 1) == Int(@has_children.has(node))
    size += Int((@has_children.word(node >> 6) >> (node & 63)) & 1)
    spec parents = if @has_children.has(node) { parents + [node] } else { parents }
  }

  prove every k, parent in parents {
    @is_found(parent, below, skips.answer(k), skips.counts[k])
  } by {
    @sought_is_found(parent, below, skips, k)
  }

  skips.run(size)
  prove every k, parent in parents {
    @is_found(parent, below, skips.positions[k], skips.counts[k])
  }

  var filled = children.size
  children.grow_by(4 * size, 0)
  for at, position in skips.positions[..size] {
    invariant filled + 4 * (size - at) <= children.size
    invariant children[..filled]
      == old children + parents[..at].flat_map(each => @family(each, below))

    prove @is_found(parents[at], below, position, skips.counts[at])
    start = if position >= 0 { position } else { ends.skip(~position, skips.counts[at]) }
    proof @near_skip_finds(parents[at], below, start)
    below.candidates.prefetch(start)
    count = write_family(ends, start, filled, edit children)
    proof @family_ends(parents[at], below, count)
    filled += count
  }

  children.truncate(filled)
}

// Writes the nodes of the family at `start`, and returns how many they are. It uses up no more than
// four of the places after `filled`.
inline fn write_family(ends: Flags, start: Size, filled: Size, edit children: List<Size>) -> Size {
  proved require filled + 4 <= children.size
  claim ends.skips_to(start, 1, start + result)
  claim children.size - result >= old children.size - 4
  claim children[..filled + result] == (old children)[..filled] + range_list(start, start + result)

  // Writing four for each family is quicker than a loop whose length is hard to predict.
  var count = ends.window(start).trailing_zeros() + 1
  if count <= 4 {
    proof ends.word_counts(ends.window(start), start, count)
    edit row = children[filled..filled + 4]
    for k in 0..4 { row[k] = start +% k }
  } else {
    count = ends.skip(start, 1) - start
    children.grow_by(count - 4, 0)
    for k in 0..count { children[filled + k] = start + k }
  }

  count
}

// Removes the nodes whose candidates are standing, and returns them with those candidates.
simd fn Level.take_standing(
  self,
  edit nodes: List<Size>,
  is_standing: [Bool],
) -> (List<Size>, List<u32>) {
  claim nodes == (old nodes).filter(node => not @is_for(node, is_standing))
  claim result.0 == (old nodes).filter(node => @is_for(node, is_standing))
  claim result.1.size == result.0.size
  claim every at, node in result.0 { result.1[at] == @candidates.item(node) }

  var standing = List<Size>.filled(nodes.size, 0), named = List<u32>.filled(nodes.size, 0)
  var taken: Size = 0
  candidates = @candidates
  for at in 0..nodes.size {
    invariant taken <= at and nodes[at..] == (old nodes)[at..]
    invariant nodes[..at - taken]
      == (old nodes)[..at].filter(node => not @is_for(node, is_standing))
    invariant standing[..taken] == (old nodes)[..at].filter(node => @is_for(node, is_standing))

    node = nodes[at]
    candidate = candidates.at(node)
    (standing[taken], named[taken], nodes[at - taken]) = (node, u32(candidate), node)
    taken += Int(is_standing[candidate])
  }

  nodes.truncate(nodes.size - taken)
  standing.truncate(taken)
  named.truncate(taken)
  (standing, named)
}

// Makes an empty share for each of these candidates, in their order, and says where each one's is.
inline fn empty_shares(
  depth: Size,
  candidates: [u32],
  is_standing: [Bool],
) -> (List<Share>, List<Size>) {
  proved require every candidate in candidates { lots.stands(is_standing, candidate) }
  claim are_placed(result.0, result.1, candidates)
  claim every share in result.0 {
    lots.stands(is_standing, share.candidate)
      and share.ballots == 0
      and share.bundle.depth == depth
      and share.bundle.nodes.is_empty()
  }

  // Each place has its candidate's number of nodes at first, and then the position of their share.
  var places = List<Size>.filled(is_standing.size, 0), shares = List<Share>()
  for at, candidate in candidates {
    invariant every k in 0..at { places[candidates[k]] > 0 }
    invariant every each, place in places { place == 0 or is_standing[each] }

    places[candidate] += 1
  }

  spec counts = places
  for candidate in 0..places.size {
    invariant every each in 0..candidate {
      counts[each] == 0 or (places[each] < shares.size and shares[places[each]].candidate == each)
    }

    if places[candidate] == 0 { continue }
    var bundle = Bundle { depth, nodes: [] }
    bundle.nodes.reserve_exact(places[candidate])
    places[candidate] = shares.size
    shares.push(Share { candidate, ballots: 0, bundle })
  }

  (shares, places)
}

// Whether each of these candidates has just one share, and `places` says where it is.
spec fn are_placed(shares: [Share], places: [Size], candidates: [u32]) -> Bool {
  (every candidate in candidates {
    candidate < places.size
      and places[candidate] < shares.size
      and shares[places[candidate]].candidate == candidate
  })
    and every at, share in shares {
      share.candidate < places.size and places[share.candidate] == at
    }
}

// Makes one share for each candidate that these nodes name, in order of the candidates.
simd fn Tree.share_out(
  self,
  depth: Size,
  nodes: [Size],
  candidates: [u32],
  is_standing: [Bool],
) -> List<Share> {
  require nodes.size == candidates.size
  proved require 0 < depth <= @levels.size
  proved require every at, node in nodes {
    node < @size_at(depth)
      and candidates[at] == @choice(depth, node)
      and lots.stands(is_standing, candidates[at])
  }

  claim every share in result { @is_share(share, is_standing) }
  claim every query: Query {
    @votes_shared(result, query) == nodes.sum(node => @votes_from(depth, node, query))
  }

  if nodes.is_empty() { return [] }

  level = @levels[depth - 1]
  for node in nodes { level.is_shared.prefetch(node) }
  var (shares, places) = empty_shares(depth, candidates, is_standing)
  var shared = List<Size>.filled(nodes.size, 0), shared_count: Size = 0
  for at, node in nodes {
    invariant are_placed(shares, places, candidates) and shared_count <= at
    invariant every k in 0..shared_count {
      shared[k] < nodes.size and level.is_shared.flags.has(nodes[shared[k]])
    }

    invariant every share in shares {
      lots.stands(is_standing, share.candidate)
        and share.bundle.depth == depth
        and @names(share.bundle, share.candidate)
    }

    invariant every share in shares {
      share.ballots + level.extra_for(share.candidate, shared[..shared_count], nodes)
        == @held_in(share.bundle)
    }

    invariant every query: Query {
      @votes_shared(shares, query) == nodes[..at].sum(each => @votes_from(depth, each, query))
    }

    edit share = shares[places[candidates[at]]]
    share.bundle.nodes.push(node)
    share.ballots += 1
    shared[shared_count] = at
    shared_count += Int(level.is_shared.flags.is_set(node))
  }

  for done, at in shared[..shared_count] {
    invariant are_placed(shares, places, candidates)
    invariant every share in shares {
      lots.stands(is_standing, share.candidate)
        and share.bundle.depth == depth
        and @names(share.bundle, share.candidate)
    }

    invariant every share in shares {
      share.ballots + level.extra_for(share.candidate, shared[done..shared_count], nodes)
        == @held_in(share.bundle)
    }

    invariant every query: Query {
      @votes_shared(shares, query) == nodes.sum(each => @votes_from(depth, each, query))
    }

    prove every share in shares {
      level.extra_for(share.candidate, shared[done..shared_count], nodes)
        == level.extra_for(share.candidate, shared[done + 1..shared_count], nodes)
          + if share.candidate == candidates[at] { level.held(nodes[at]) - 1 } else { 0 }
    } by {
      level.extra_starts(share.candidate, shared[done..shared_count], nodes)
    }

    shares[places[candidates[at]]].ballots += level.shared_counts.at(
      level.is_shared.rank(nodes[at])
    ) - 1
  }

  shares
}
