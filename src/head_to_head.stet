// How each candidate would do against each other one alone.
import parallel
import ./ballots { Candidate }
import ./tree { Tree }

// Row a, column b, has the number of ballots that rank a, and rank b no lower. So row a, column a,
// has all that rank a.
pub type HeadToHead { candidate_count: Size, cells: List<Int> }

pub fn HeadToHead.new(tree: Tree) -> HeadToHead {
  size = tree.candidate_count
  cells = parallel.fold(
    tree.limb_count(),
    16,
    List.filled(size * size, 0),
    (edit sums, limb) => tree.each_node(limb, (path, ballots) => {
      row = path[path.size - 1] * size
      for candidate in path { sums[row + candidate] += ballots }
    }),
    (edit sums, take more) => {
      for at, ballots in more { sums[at] += ballots }
    },
  )

  HeadToHead { candidate_count: size, cells }
}

// Returns how many ballots rank `candidate` above `rival`, or rank `candidate` and not `rival`.
pub fn HeadToHead.preferring(self, candidate: Candidate, rival: Candidate) -> Int {
  require candidate < @candidate_count, rival < @candidate_count

  row = candidate * @candidate_count
  @cells[row + candidate] - @cells[row + rival]
}
