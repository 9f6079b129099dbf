// The elimination rounds.
//
// Each standing candidate has a pile of branches, which hold just the ballots that count for them.
// Dropping a candidate opens the branches of that one pile, as far as the next choices that are
// still standing. So no node of the tree is visited twice in a whole count.
import ./ballots { Candidate }
import ./decision { Decision }
import ./tree { Branch, Tree }

pub data Round {
  votes: List<Int?>,  // This is none for a candidate who has withdrawn or been dropped.
  exhausted: Int,
  decision: Decision,
  branches_moved: Size,  // The size of the pile that this round's decision broke up, if any.
}

// Returns the rounds in order. Each but the last drops one candidate.
pub fn count(tree: Tree, withdrawn: [Candidate], tie_order: [Candidate]) -> List<Round> {
  var piles = List.filled_by(tree.candidate_count, candidate => {
    if withdrawn.has(candidate) { none } else { some(Pile {}) }
  })

  var exhausted = hand_on(tree, [tree.root()], edit piles)
  var rounds = List<Round>()
  loop {
    votes = piles.map(pile => pile?.votes)
    decided = decision.decide(votes, tie_order)
    :drop(drop) = decided else {
      rounds.push(Round { votes, exhausted, decision: decided, branches_moved: 0 })
      return rounds
    }

    pile = piles[drop.loser].take() else panic("only a standing candidate is dropped")
    rounds.push(Round { votes, exhausted, decision: decided, branches_moved: pile.branches.size })
    exhausted += hand_on(tree, take pile.branches, edit piles)
  }
}

type Pile { branches: List<Branch> = [], votes: Int = 0 }

inline fn Pile.add(edit self, branch: Branch) {
  @branches.push(branch)
  @votes += branch.ballots
}

// Moves the ballots of these branches to the piles of their next choices, passing over candidates
// who have no pile. Returns how many of them have no choice left.
fn hand_on(tree: Tree, take branches: List<Branch>, edit piles: List<Pile?>) -> Int {
  var pending = branches, exhausted = 0
  while pending.pop() is some(branch) {
    var ending_here = branch.ballots
    tree.each_child(branch, (next, child) => {
      ending_here -= child.ballots
      if edit piles[next] is some(pile) { pile.add(child) } else { pending.push(child) }
    })

    exhausted += ending_here
  }

  exhausted
}
