// The ballots as a succinct counted trie.
//
// A node stands for all the ballots that open with the choices on the path to it. There are no
// pointers. The nodes of each depth form a level, in dictionary order, so a node's children (its
// family) sit together, and the nth node that has children owns the nth family of the next level.
// That takes two bits a node, beside its candidate and its count. Most nodes of a large tree hold
// one ballot, and then the count takes one bit too.
part tree_format, tree_walk

import cursor { Cursor }
import masks
import parallel
import ./ballots { Candidate }
import ./bits { Counted, Flags, Numbers, Searchable, overrun }
import ./head_to_head { Tally }

// A tree borrows its bytes, which builder.stet writes.
pub type Tree {
  pub readonly candidate_count: Size,
  pub readonly cast: Int,
  levels: List<Level>,  // First choices are at 0. The root isn't stored.
}

type Level {
  candidates: Numbers,
  has_children: Counted,
  ends_family: Searchable,
  is_shared: Counted,      // Set for each node that holds more than one ballot.
  shared_counts: Numbers,  // The counts of just those nodes.
}

// A node with all that's below it. `depth` is how many choices lead to it, so the root's is 0.
pub type Branch { pub readonly ballots: Int, depth: Size, index: Size }

pub fn Tree.root(self) -> Branch { Branch { ballots: @cast, depth: 0, index: 0 } }

pub fn Tree.node_count(self) -> Int { @levels.sum(level => level.size()) }

// Calls `visit` with each candidate that some of the branch's ballots rank next, and with the
// branch of those ballots. The rest of its ballots rank nobody else.
pub inline fn Tree.each_child<E>(self, branch: Branch, visit: fn(Candidate, Branch) fails E) {
  var index = @first_child(branch) else return
  level = @levels[branch.depth]
  loop {
    child = Branch { ballots: level.ballots(index), depth: branch.depth + 1, index }
    visit(level.candidates.at(index), child)
    if level.ends_family.flags.is_set(index) { return }
    index += 1
  }
}

inline fn Tree.first_child(self, branch: Branch) -> Size? {
  if branch.depth == @levels.size { return none }
  if branch.depth == 0 { return 0 }
  has_children = @levels[branch.depth - 1].has_children
  if not has_children.flags.is_set(branch.index) { return none }
  @levels[branch.depth].family_start(has_children.rank(branch.index))
}

fn Level.size(self) -> Size { @candidates.size }

inline fn Level.ballots(self, index: Size) -> Int {
  if @is_shared.flags.is_set(index) { @shared_counts.at(@is_shared.rank(index)) } else { 1 }
}

// For the family after the last, this is the level's size.
inline fn Level.family_start(self, family: Int) -> Size {
  if family == 0 { 0 } else { @ends_family.select(family - 1) + 1 }
}
