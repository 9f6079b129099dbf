// Lemmas that tie the votes in a branch to the ballots that it holds.
part of tree

// Asks how many ballots would count for a candidate, if just these were standing.
pub spec data Query { is_standing: List<Bool>, candidate: Int }

// Whether everyone who stands in the query stands here too.
pub spec fn Query.is_within(self, is_standing: [Bool]) -> Bool {
  every candidate, each in @is_standing {
    if each { lots.stands(is_standing, candidate) }
  }
}

// The query's answer for the choices that come after a node's own.
spec fn Tree.votes_below(self, depth: Int, node: Int, query: Query) -> Int {
  decreases (@levels.size - depth, 0)

  if depth >= @levels.size { return 0 }
  @children(depth, node).sum(child => @votes_from(depth + 1, child, query))
}

// The same, from the node's own choice on.
spec fn Tree.votes_from(self, depth: Int, node: Int, query: Query) -> Int {
  decreases (@levels.size - depth, 1)

  choice = @choice(depth, node)
  if not lots.stands(query.is_standing, choice) { return @votes_below(depth, node, query) }
  if choice == query.candidate { @held(depth, node) } else { 0 }
}

proof fn sum_of_pieces<A: Exact, B: Exact>(
  xs: [A],
  piece: fn(A) -> List<B>,
  f: fn(B) -> Int,
  total: fn(A) -> Int,
) {
  require every x in xs { piece(x).sum(f) == total(x) }
  claim xs.flat_map(piece).sum(f) == xs.sum(total)
}

proof fn Tree.branch_holds_its_count(self, depth: Int, node: Int, ranking: List<Int>) {
  decreases @levels.size - depth
  claim lots.cast(@ballots_in(depth, node, ranking)) == @held(depth, node)

  if depth < @levels.size {
    prove every child in @children(depth, node) {
      lots.cast(@ballots_in(depth + 1, child, ranking + [@choice(depth + 1, child)]))
        == @held(depth + 1, child)
    } by {
      @branch_holds_its_count(depth + 1, child, ranking + [@choice(depth + 1, child)])
    }

    sum_of_pieces(
      @children(depth, node),
      child => @ballots_in(depth + 1, child, ranking + [@choice(depth + 1, child)]),
      lot => lot.copies,
      child => @held(depth + 1, child),
    )
  }
}

spec fn Tree.votes_after(self, depth: Int, node: Int, ranking: List<Int>, query: Query) -> Int {
  top = lots.top_choice(ranking, query.is_standing) else return @votes_below(depth, node, query)
  if top == query.candidate { @held(depth, node) } else { 0 }
}

proof fn top_choice_extends(ranking: List<Int>, next: Int, is_standing: [Bool]) {
  claim lots.top_choice(ranking + [next], is_standing)
    == if lots.top_choice(ranking, is_standing) is some(top) {
      some(top)
    } else if lots.stands(is_standing, next) {
      some(next)
    } else {
      none
    }
}

proof fn Tree.branch_votes(self, depth: Int, node: Int, ranking: List<Int>, query: Query) {
  decreases @levels.size - depth
  claim lots.votes_for(@ballots_in(depth, node, ranking), query.is_standing, query.candidate)
    == @votes_after(depth, node, ranking, query)

  if depth < @levels.size {
    children = @children(depth, node)
    prove every child in children {
      lots.votes_for(
        @ballots_in(depth + 1, child, ranking + [@choice(depth + 1, child)]),
        query.is_standing,
        query.candidate,
      ) == @votes_after(depth + 1, child, ranking + [@choice(depth + 1, child)], query)
    } by {
      @branch_votes(depth + 1, child, ranking + [@choice(depth + 1, child)], query)
    }

    sum_of_pieces(
      children,
      child => @ballots_in(depth + 1, child, ranking + [@choice(depth + 1, child)]),
      lot => if lots.top_choice(lot.ranking, query.is_standing) == query.candidate {
        lot.copies
      } else {
        0
      },
      child => @votes_after(depth + 1, child, ranking + [@choice(depth + 1, child)], query),
    )
    prove every child in children {
      @votes_after(depth + 1, child, ranking + [@choice(depth + 1, child)], query)
        == match lots.top_choice(ranking, query.is_standing) {
          some(top) => if top == query.candidate { @held(depth + 1, child) } else { 0 }
          none => @votes_from(depth + 1, child, query)
        }
    } by {
      top_choice_extends(ranking, @choice(depth + 1, child), query.is_standing)
    }
  }
}

pub spec fn Tree.votes(self, query: Query) -> Int { @votes_below(0, 0, query) }

pub proof fn Tree.votes_are_the_ballots(self, query: Query) {
  claim @votes(query) == lots.votes_for(@ballots(), query.is_standing, query.candidate)

  @branch_votes(0, 0, [], query)
}

// The tree holds as many ballots as it says were cast.
pub proof fn Tree.holds_all_cast(self) {
  claim lots.cast(@ballots()) == @cast

  @branch_holds_its_count(0, 0, [])
}
