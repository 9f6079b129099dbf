// The ballots as a succinct counted trie.
//
// A node stands for all the ballots that open with the choices on the path to it. There are no
// pointers. The nodes of each depth form a level, in dictionary order, so a node's children (its
// family) sit together, and the nth node that has children owns the nth family of the next level.
// That takes two bits a node, beside its candidate and its count. Most nodes of a large tree hold
// one ballot, and then the count takes one bit too.
part tree_fingerprint, tree_format, tree_meaning, tree_opening, tree_walk
part proofs/tree, proofs/tree_check, proofs/tree_counts, proofs/tree_opening, proofs/tree_walk

import cursor { Cursor }
import masks
import parallel
import ./ballots { Candidate, Digits }
import ./bits { Counted, Flags, Numbers, Skips, overrun }
import ./head_to_head { Cell, HeadToHead, Tally, band_width, bands_for }
import ./fingerprint
import ./lots { Lot }

// A tree borrows its bytes, which builder.stet writes.
pub type Tree {
  pub readonly symbol_count: Size,  // The candidates, and any endings.
  pub readonly cast: Int,
  levels: List<Level>,  // First choices are at 0. The root isn't stored.
}
  claim are_linked(@levels)

type Level {
  candidates: Numbers,
  has_children: Flags,
  ends_family: Flags,
  is_shared: Counted,          // Set for each node that holds more than one ballot.
  shared_counts: Numbers,      // The counts of just those nodes.
  first_children: List<Size>,  // For every 64th node, how many children those before it have.
}
  claim @has_children.size == @candidates.size and @ends_family.size == @candidates.size
  claim @ends_family.has_spare()

pub fn Tree.node_count(self) -> Int { @levels.sum(level => level.size()) }

fn Level.size(self) -> Size { @candidates.size }

// Returns where a node's family starts in the level below, or would if it had one.
inline fn Level.first_child(self, node: Size, below: Level) -> Size {
  proved require @leads_to(below.ends_family)
  claim if node <= @size() {
    result == below.ends_family.after(@has_children.set_before(node))
  } by {
    @has_children.rank_grows(node, @size())
    below.ends_family.skip_selects(
      @has_children.set_before(64 * (node >> 6)),
      @parents_near(node),
      result,
    )
  }

  below.ends_family.skip(@first_children[node >> 6], @parents_near(node))
}

// How many nodes have children, from the latest 64th node up to this one.
inline fn Level.parents_near(self, node: Size) -> Size {
  claim result == @has_children.set_before(node) - @has_children.set_before(64 * (node >> 6)) by {
    @has_children.word_counts(@has_children.word(node >> 6), 64 * (node >> 6), node & 63)
  }

  (@has_children.word(node >> 6) & bits.low_bits(node & 63)).count_ones()
}
