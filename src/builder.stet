// Turns ballots into a tree's bytes, which tree_format.stet describes.
import leb128
import ./ballots { BallotBox, Candidate }
import ./bits { Writer }

// Sorted ballots finish each level's nodes from left to right, so the tree is written in its packed
// form in one pass, and only the nodes on the latest ballot's path are ever unpacked. Returns the
// number of nodes.
pub fn write_tree(take box: BallotBox, edit out: List<u8>) -> Int {
  leb128.put(edit out, u64(box.cast))
  var builder = Builder { candidate_width: bits.width_for(box.candidate_count - 1) }
  box.each_in_order((ranking, copies) => builder.add(ranking, copies))
  while not builder.path.is_empty() { builder.close_node(ends_family: true) }

  leb128.put(edit out, u64(builder.drafts.size))
  for draft in builder.drafts { draft.write(edit out) }
  builder.drafts.sum(draft => draft.size)
}

type Builder { candidate_width: bits.Width, path: List<OpenNode> = [], drafts: List<Draft> = [] }

// `ballots` leaves out those in a child that's still open.
type OpenNode { candidate: Candidate, ballots: Int = 0, has_children: Bool = false }

// A level that's still growing.
type Draft {
  size: Size = 0,
  candidates: Writer = Writer(),
  has_children: Writer = Writer(),
  ends_family: Writer = Writer(),
  is_shared: Writer = Writer(),
  shared_counts: List<Int> = [],
}

fn Builder.add(edit self, ranking: [Candidate], copies: Int) {
  if ranking.is_empty() { return }  // A blank ballot ends at the root.

  var shared = 0
  while shared < @path.size and @path[shared].candidate == ranking[shared] { shared += 1 }
  while @path.size > shared { @close_node(ends_family: @path.size > shared + 1) }
  for candidate in ranking[shared..] { @path.push(OpenNode { candidate }) }
  while @drafts.size < @path.size { @drafts.push(Draft {}) }

  @path[@path.size - 1].ballots += copies
}

inline fn Builder.close_node(edit self, ends_family: Bool) {
  node = @path.pop() else panic("there's an open node")
  edit draft = @drafts[@path.size]
  draft.size += 1
  draft.candidates.push(node.candidate, @candidate_width)
  draft.has_children.push(Int(node.has_children), 1)
  draft.ends_family.push(Int(ends_family), 1)
  draft.is_shared.push(Int(node.ballots > 1), 1)
  if node.ballots > 1 { draft.shared_counts.push(node.ballots) }

  if @path.is_empty() { return }
  edit parent = @path[@path.size - 1]
  parent.ballots += node.ballots
  parent.has_children = true
}

fn Draft.write(self, edit out: List<u8>) {
  count_width = bits.width_for(@shared_counts.max() else 0)
  var shared_counts = Writer()
  for count in @shared_counts { shared_counts.push(count, count_width) }

  leb128.put(edit out, u64(@size))
  out.push(u8(count_width))
  @candidates.write(edit out)
  @has_children.write(edit out)
  @ends_family.write(edit out)
  @is_shared.write(edit out)
  shared_counts.write(edit out)
}
