// Opens branches as far as the next choices that are still standing.
//
// This goes down a level at a time, and does each step for many branches before the next step.
// Their reads of the tree then overlap, where one branch alone would wait for each in turn.
part of tree

// Some branches. A branch is a node with all that's below it, and `depth` is how many choices lead
// to it, so the root's is 0.
pub type Bundle { depth: Size, nodes: List<Size> }

pub fn Bundle.root() -> Bundle { Bundle { depth: 0, nodes: [0] } }

pub fn Bundle.size(self) -> Size { @nodes.size }

// Branches that a standing candidate receives.
pub data Share { candidate: Candidate, ballots: Int, bundle: Bundle }

// How many branches one core opens at a time.
const max_batch_size = 2048

// Finds the first node that names a standing candidate, on each path down from these branches.
pub fn Tree.open(self, take bundles: List<Bundle>, is_standing: [Bool]) -> List<Share> {
  bundles.sort_by_int(bundle => -bundle.depth)
  var shares = List<Share>()
  while bundles.last()?.depth is some(depth) and depth < @levels.size {
    same_depth = bundles.split_off(bundles.partition_point(bundle => bundle.depth > depth))
    batches = batches_of(same_depth)
    for opened in take parallel.map(batches, batch => @open_batch(depth, batch, is_standing)) {
      Opened { found, passed } = take opened
      shares.append(found)
      if not passed.is_empty() { bundles.push(Bundle { depth: depth + 1, nodes: passed }) }
    }
  }

  shares
}

// Cuts the bundles into batches of equal size. A batch may have pieces of several.
fn batches_of(bundles: [Bundle]) -> List<List<[Size]>> {
  batch_size = (bundles.sum(bundle => bundle.size()) / 8).clamp(bits.skip_count, max_batch_size)
  var batches = List<List<[Size]>>(), room = 0
  for bundle in bundles {
    var rest = bundle.nodes[..]
    while not rest.is_empty() {
      if room == 0 {
        batches.push([])
        room = batch_size
      }

      piece = rest.first_items(room)
      batches[batches.size - 1].push(piece)
      (rest, room) = (rest[piece.size..], room - piece.size)
    }
  }

  batches
}

// `passed` has the children whose candidates aren't standing.
type Opened { found: List<Share>, passed: List<Size> }

fn Tree.open_batch(self, depth: Size, batch: [[Size]], is_standing: [Bool]) -> Opened {
  level = @levels[depth]
  var children = List<Size>()
  if depth == 0 {
    children = List.filled_by(level.size(), node => node)
  } else {
    var skips = Skips()
    children.reserve(2 * batch.sum(piece => piece.size))
    for piece in batch {
      for nodes in piece.chunks(bits.skip_count) {
        @levels[depth - 1].add_children(nodes, level, edit skips, edit children)
      }
    }
  }

  (nodes, candidates) = level.take_standing(edit children, is_standing)
  Opened {
    found: level.share_out(depth + 1, nodes, candidates, is_standing.size),
    passed: children,
  }
}

// Adds the children of these nodes, in order.
simd fn Level.add_children(
  self,
  nodes: [Size],
  below: Level,
  edit skips: Skips,
  edit children: List<Size>,
) {
  require nodes.size <= bits.skip_count

  ends = below.ends_family
  for node in nodes {
    @first_children.prefetch(node >> 6)
    @has_children.prefetch(node)
  }

  for node in nodes { ends.prefetch(@first_children[node >> 6]) }

  // A node with no children is overwritten by the next.
  var size: Size = 0
  for node in nodes {
    skips.set(size, ends, @first_children[node >> 6], @parents_near(node))
    size += Int((@has_children.word(node >> 6) >> (node & 63)) & 1)
  }

  skips.run(size)
  var filled = children.size
  children.grow_by(4 * size, 0)
  for at, position in skips.positions[..size] {
    start = if position >= 0 { position } else { ends.skip(~position, skips.counts[at]) }
    below.candidates.prefetch(start)

    // Writing four for each family is quicker than a loop whose length is hard to predict.
    var count = ends.window(start).trailing_zeros() + 1
    if count <= 4 {
      edit row = children[filled..filled + 4]
      for k in 0..4 { row[k] = start +% k }
    } else {
      count = ends.skip(start, 1) - start
      children.grow_by(count - 4, 0)
      for k in 0..count { children[filled + k] = start + k }
    }

    filled += count
  }

  children.truncate(filled)
}

// Removes the nodes whose candidates are standing, and returns them with those candidates.
simd fn Level.take_standing(
  self,
  edit nodes: List<Size>,
  is_standing: [Bool],
) -> (List<Size>, List<u32>) {
  var standing = List<Size>.filled(nodes.size, 0), named = List<u32>.filled(nodes.size, 0)
  var taken: Size = 0
  candidates = @candidates
  for at in 0..nodes.size {
    node = nodes[at]
    candidate = candidates.at(node)
    (standing[taken], named[taken], nodes[at - taken]) = (node, u32(candidate), node)
    taken += Int(is_standing[candidate])
  }

  nodes.truncate(nodes.size - taken)
  standing.truncate(taken)
  named.truncate(taken)
  (standing, named)
}

// Makes one share for each candidate that these nodes name, in order of the candidates.
simd fn Level.share_out(
  self,
  depth: Size,
  nodes: [Size],
  candidates: [u32],
  candidate_count: Size,
) -> List<Share> {
  require nodes.size == candidates.size

  if nodes.is_empty() { return [] }

  // Each place has its candidate's number of nodes at first, and then the position of their share.
  var places = List<Size>.filled(candidate_count, 0), shares = List<Share>()
  for at, candidate in candidates {
    places[candidate] += 1
    @is_shared.prefetch(nodes[at])
  }

  for candidate, edit place in places {
    if place == 0 { continue }
    var bundle = Bundle { depth, nodes: [] }
    bundle.nodes.reserve_exact(place)
    shares.push(Share { candidate, ballots: place, bundle })
    place = shares.size - 1
  }

  var shared = List<Size>.filled(nodes.size, 0), shared_count: Size = 0
  for at, node in nodes {
    shares[places[candidates[at]]].bundle.nodes.push(node)
    shared[shared_count] = at
    shared_count += Int(@is_shared.flags.is_set(node))
  }

  for at in shared[..shared_count] {
    shares[places[candidates[at]]].ballots += @shared_counts.at(@is_shared.rank(nodes[at])) - 1
  }

  shares
}
