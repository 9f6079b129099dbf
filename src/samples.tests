// Elections for the tests, as plain lists of ballots.
import random
import ./ballots { BallotBox, Candidate }
import ./bits
import ./builder
import ./election { Poll }
import ./rules { Cause }
import ./tree { Bundle, Tree }

pub data Sample {
  candidate_count: Size,
  ballots: List<List<Candidate>>,
  causes: List<Cause>? = none,  // If the ballots were loaded, each has one.
}

// Gives each ballot a cause at random.
pub fn Sample.loaded(self, seed: Int) -> Sample {
  var rng = random.new(seed)
  causes = @ballots.map(ballot => Cause.all[rng.between(Int(not ballot.is_empty()), 3)])
  Sample { ..self, causes }
}

// With so few candidates, generated ballots often share their openings, and candidates often tie.
pub type OneOfFive = Int where 0 <= it < 5

pub fn of_five(marks: [List<OneOfFive>]) -> Sample {
  Sample { candidate_count: 5, ballots: marks.map(ballot => without_repeats(ballot)) }
}

pub fn without_repeats(marks: [OneOfFive]) -> List<Candidate> {
  var ranking = List<Candidate>()
  for mark in marks { ranking.push_unique(mark) }
  ranking
}

// Each ballot copies some or all of an earlier one and goes on at random, so the tree forks at
// every depth.
pub fn forking(candidate_count: Size, ballot_count: Size, seed: Int) -> Sample {
  var rng = random.new(seed), ballots = List<List<Candidate>>()
  for _ in 0..ballot_count {
    var ranking: List<Candidate> = rng.choice(ballots) else []
    if rng.chance(0.8) {
      ranking.truncate(if rng.chance(0.3) { 0 } else { rng.between(0, ranking.size) })
      for _ in 0..rng.between(0, 2 * candidate_count) {
        ranking.push_unique(rng.below(candidate_count))
      }
    }

    ballots.push(ranking)
  }

  Sample { candidate_count, ballots }
}

pub fn Sample.box(self) -> BallotBox {
  var box = BallotBox(rules.symbol_count(@candidate_count, is_loaded: @causes is not none))
  for at, ballot in @ballots {
    var ranking = copy ballot
    if @causes is some(causes) { causes[at].add_ending(edit ranking, @candidate_count) }
    box.add(ranking, 1)
  }

  box
}

// The bytes that a tree can borrow.
pub data Built { symbol_count: Size, bytes: List<u8> }

pub fn build(take box: BallotBox) -> Built {
  symbol_count = box.symbol_count
  bytes = builder.build(box, header: []).bytes
  Built { symbol_count, bytes: with_spare(bytes[..bytes.size - bits.spare_bytes]) }
}

// The spare bytes aren't zeros, so that a test notices if they're taken as part of an array.
pub fn with_spare(bytes: [u8]) -> List<u8> { concat([bytes, [u8(0xff); bits.spare_bytes]]) }

pub fn Sample.built(self) -> Built { build(@box()) }

pub fn Built.tree(self) -> Tree {
  (tree, _) = Tree.read(@bytes, @symbol_count) else panic("the builder's tree was refused")
  tree
}

// Returns the ballots that a tree holds, in dictionary order.
pub fn unpack(tree: Tree) -> List<List<Candidate>> {
  ballots_below(tree, Bundle.root(), tree.cast, [])
}

pub fn ballots_of(poll: Poll) -> List<List<Candidate>> { unpack(build(poll.box).tree()) }

fn ballots_below(
  tree: Tree,
  branch: Bundle,
  count: Int,
  opening: List<Candidate>,
) -> List<List<Candidate>> {
  var longer = List<List<Candidate>>()
  for child in tree.open([branch], is_standing: List.filled(tree.symbol_count, true)) {
    longer.append(ballots_below(tree, child.bundle, child.ballots, opening + [child.candidate]))
  }

  List.filled(count - longer.size, opening) + longer
}

pub fn rosters() -> List<List<Text>> {
  [
    List.filled_by(25, at => "Candidate {"x".repeat(at % 9)}{at}"),
    ["A"],
    ["A", "AA", "7", "A A", "Zoë", "1234567", "12345678", "123456789"],
    List.filled_by(5, at => "The same at first {at} and at last"),
    List.filled_by(12, at => "n".repeat(26 + at)) + ["n".repeat(62), "n".repeat(90)],
    List.filled_by(36, at => "c{at}"),
    List.filled_by(400, at => "c{at}"),
  ]
}

// A valid list of ballots, in which some lines are written in unusual ways.
pub fn list_text(names: [Text], line_count: Size, odd_chance: F64, seed: Int) -> Text {
  var rng = random.new(seed), text = "candidates: {names.join(", ")}\n"
  for _ in 0..line_count {
    longest = min(names.size, if rng.chance(0.2) { 40 } else { 5 })
    ranking = rng.sample(names, rng.between(1, longest))
    line = ranking.join(", ")
    odd_ones: List<Text> = [
      "",
      "1:",
      "# {line}",
      "{rng.below(300)}: {line}",
      "{line}\r",
      "{line}, {ranking[0]}",
      "{line},",
      ", {line}",
      " {line} ",
      ranking.join(","),
      ranking.join(" ,\t"),
    ]
    text.add(if rng.chance(odd_chance) { odd_ones[rng.below(odd_ones.size)] } else { line })
    text.push('\n')
  }

  text
}
