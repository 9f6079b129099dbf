// Works out the fingerprint of the ballots that a tree holds, as fingerprint.stet describes.
//
// A node's ballots take its mark in place of its parent's. So each is left with the mark of the
// node where it ends.
//
// `Stretch`, `cut` and `descend` follow the plan of tree_walk.stet's `Run`, `cut` and `descend`.
// Neither walk checks the other, so they don't have to stay apart, but they could share little. A
// run also carries what its parents have to spare, and its `cut` and `descend` are proved in terms
// of that and of its paths. This walk carries only keys, checks nothing, and is made once however
// many bands there are. What it has to stay apart from is the building, which it does check, in
// builder.stet and storey.stet.
part of tree

// Some neighboring families, with the key of each one's parent.
type Stretch { depth: Size, start: Size, size: Size, keys: List<u32> }

// Returns the number of ballots cast and their fingerprint, or none if the bytes aren't a tree.
pub fn fingerprint_of(bytes: [u8], symbol_count: Size, digits: Digits) -> (Int, u64)? {
  tree = try Tree.read_shape(bytes, symbol_count)
  var marker = Marker { digits }
  var top = Stretch {
    depth: 0,
    start: 0,
    size: min(tree.levels.size, 1),
    keys: List.filled(1 + overrun, 0),
  }

  while 0 < top.size < 8 * part_count { top = marker.descend(tree, top) }

  sums = parallel.map(top.cut(tree, top.size / part_count + 1), part => {
    var each = Marker { digits }, waiting = part.cut(tree, max_run_size)
    while waiting.pop() is some(stretch) {
      below = each.descend(tree, stretch)
      if below.size > max_run_size {
        waiting.append(below.cut(tree, max_run_size))
      } else if below.size > 0 {
        waiting.push(below)
      }
    }

    each.sum
  })

  for sum in sums { marker.sum +%= sum }
  (tree.cast, marker.sum)
}

simd fn Stretch.cut(self, tree: Tree, max_size: Size) -> List<Stretch> {
  var pieces = List<Stretch>(), start = @start
  for done in 0..@size by max_size {
    size = min(@size - done, max_size)
    pieces.push(Stretch {
      depth: @depth,
      start,
      size,
      keys: copy @keys[done..done + size + overrun],
    })

    start = tree.levels[@depth].ends_family.skip(start, size)
  }

  pieces
}

// The lists are scratch space, for the nodes of one stretch.
type Marker {
  digits: Digits,
  sum: u64 = 0,
  above: List<u32> = [],
  keys: List<u32> = [],
  shared_above: List<u32> = [],
  shared_keys: List<u32> = [],
  counts: List<Int> = [],
}

// Adds the marks of a stretch's nodes, and returns the stretch of their children.
simd fn Marker.descend(edit self, tree: Tree, take stretch: Stretch) -> Stretch {
  (depth, start, level) = (stretch.depth, stretch.start, tree.levels[stretch.depth])
  size = level.ends_family.skip(start, stretch.size) - start
  @above.grow_to(size + overrun, 0)
  @keys.grow_to(size + overrun, 0)
  level.ends_family.spread(start, size, stretch.keys, edit @above)
  level.candidates.unpack(start, size, edit @keys)
  @sum +%= mark_one_each(edit @keys[..size], @above[..size], @digits, depth)

  first_shared = level.is_shared.rank(start)
  shared_count = level.is_shared.rank(start + size) - first_shared
  if shared_count > 0 {
    @shared_above.grow_to(size + overrun, 0)
    @shared_keys.grow_to(size + overrun, 0)
    @counts.grow_to(shared_count + overrun, 0)
    _ = level.is_shared.flags.keep(start, size, @above, edit @shared_above)
    _ = level.is_shared.flags.keep(start, size, @keys, edit @shared_keys)
    level.shared_counts.unpack_wide(first_shared, shared_count, edit @counts)
    @sum +%= mark_the_rest(
      @shared_keys[..shared_count],
      @shared_above[..shared_count],
      @counts[..shared_count],
    )
  }

  var keys = take stretch.keys
  keys.grow_to(size + overrun, 0)
  parent_count = level.has_children.keep(start, size, @keys, edit keys)
  first_child = if parent_count == 0 { 0 } else { level.first_child(start, tree.levels[depth + 1]) }
  Stretch { depth: depth + 1, start: first_child, size: parent_count, keys }
}

// Turns each node's candidate into its key, and returns the change in one ballot's mark for each.
simd fn mark_one_each(edit keys: [u32], above: [u32], digits: Digits, depth: Size) -> u64 {
  require keys.size == above.size

  (number, shift) = (depth / digits.per_word, 64 - (depth % digits.per_word + 1) * digits.width)
  var sum: u64 = 0
  for at in 0..keys.size {
    keys[at] = above[at] +% fingerprint.key_of(u64(keys[at] +% 1) <<% (shift & 63), number)
    sum +%= fingerprint.mark_of(keys[at]) -% fingerprint.mark_of(above[at])
  }

  sum
}

// The same, for the ballots that shared nodes hold beyond the first.
simd fn mark_the_rest(keys: [u32], above: [u32], counts: [Int]) -> u64 {
  require keys.size == counts.size, above.size == counts.size

  var sum: u64 = 0
  for at, count in counts {
    sum +%= (fingerprint.mark_of(keys[at]) -% fingerprint.mark_of(above[at]))
      *% u64.wrap(count -% 1)
  }

  sum
}
