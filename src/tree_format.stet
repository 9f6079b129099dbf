// A tree as bytes. It's the number of ballots cast and the number of levels, both in LEB128, and
// then this for each level:
//
//   LEB128    the number of nodes
//   1 byte    the width in bits of a shared count
//   5 arrays  Level's fields in order, each lowest bit first, with zeros to fill its last byte
part of tree

pub fn Tree.write(self, edit out: List<u8>) {
  leb128.put(edit out, u64(@cast))
  leb128.put(edit out, u64(@levels.size))
  for level in @levels {
    leb128.put(edit out, u64(level.size()))
    out.push(u8(level.shared_counts.width))
    level.candidates.write(edit out)
    level.has_children.write(edit out)
    level.ends_family.write(edit out)
    level.is_shared.write(edit out)
    level.shared_counts.write(edit out)
  }
}

// Returns none unless the bytes are a tree that some real ballots would give.
pub fn Tree.read(bytes: [u8], candidate_count: Size) -> Tree? {
  require candidate_count > 0

  var input = cursor.new(bytes), levels = List<Level>()
  cast = try read_number(edit input)
  level_count = try read_number(edit input)
  if level_count > candidate_count { return none }
  for _ in 0..level_count {
    levels.push(try Level.read(edit input, bits.width_for(candidate_count - 1)))
  }

  if not (input.is_at_end() and fit_together(levels)) { return none }
  tree = Tree { candidate_count, cast, levels }
  tree.check_ballots() catch _ { return none }
  tree
}

fn read_number(edit input: Cursor) -> Int? {
  Int.of(input.varint() catch _ { return none })
}

fn Level.read(edit input: Cursor, candidate_width: bits.Width) -> Level? {
  size = try Size.of(try read_number(edit input))
  count_width = try bits.Width.of(input.u8() catch _ { return none })
  candidates = try Numbers.read(edit input, candidate_width, size)
  has_children = try Flags.read(edit input, size)
  ends_family = try Flags.read(edit input, size)
  is_shared = try Flags.read(edit input, size)
  shared_counts = try Numbers.read(edit input, count_width, is_shared.set_count)
  Level { candidates, has_children, ends_family, is_shared, shared_counts }
}

// Whether each level has one whole family for each parent above it, so that the tree can be walked.
fn fit_together(levels: [Level]) -> Bool {
  var parent_count = 1
  for level in levels {
    if parent_count == 0 or level.ends_family.set_count != parent_count { return false }
    if not level.ends_family.is_set(level.size() - 1) { return false }
    parent_count = level.has_children.set_count
  }

  levels.is_empty() or parent_count == 0
}

type Impossible {}

fn Tree.check_ballots(self) {
  var first_choices = Family { ballots_left: @cast }
  @each_child(@root(), (candidate, limb) => first_choices.admit(candidate, limb.ballots))
  _ = parallel.filled_by(@limb_count(), limb => @check_limb(limb))
}

fn Tree.check_limb(self, limb: Size) {
  var families = List.filled(@levels.size + 1, Family { ballots_left: @cast })
  var latest_depths = List.filled(@candidate_count, @levels.size)
  @each_node(limb, (path, ballots) => {
    depth = path.size - 1
    candidate = path[depth]
    if candidate >= @candidate_count { fail Impossible {} }

    // If the candidate is already on the path, that's where the walk last met them.
    met_at = latest_depths[candidate]
    if met_at < depth and path[met_at] == candidate { fail Impossible {} }
    latest_depths[candidate] = depth

    families[depth].admit(candidate, ballots)
    families[depth + 1] = Family { ballots_left: ballots }
  })
}

// Children come in order of their candidates, and hold no more ballots than their parent does.
type Family { ballots_left: Int, latest_candidate: Int = -1 }

inline fn Family.admit(edit self, candidate: Candidate, ballots: Int) {
  if candidate <= @latest_candidate or not 1 <= ballots <= @ballots_left { fail Impossible {} }
  @latest_candidate = candidate
  @ballots_left -= ballots
}
