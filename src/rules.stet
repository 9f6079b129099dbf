// The local rules that turn the ranks of a cast vote record into a ballot.
import ./ballots { Candidate }
import ./lots

// What one rank of a record holds. A name and an overvote are both marks.
pub type Rank = name(Candidate) | overvote | skipped

pub type OvervoteRule = stop | skip
pub type SkipCount = Int where it >= 0
pub data Rules { overvote: OvervoteRule, max_skips: SkipCount? }

// Why a ballot is exhausted, once none of its choices is standing. That depends only on the ballot.
pub table Cause  | label: Str {
  blank          | "blank"
  overvote       | "overvote"
  skipped_ranks  | "skipped ranks"
  out_of_choices | "out of choices"
}

// In a tree, a loaded ballot's choices are followed by an ending, which gives its cause. Endings
// are numbered after the candidates. The last cause is the commonest, and has none.
pub const ending_count = 3

// How many different things a stored ranking can name.
pub fn symbol_count(candidate_count: Size, is_loaded: Bool) -> Int {
  if is_loaded { candidate_count + ending_count } else { candidate_count }
}

pub fn Cause.add_ending(self, edit ranking: List<Candidate>, candidate_count: Size) {
  claim ranking == old ranking + @ending(candidate_count)

  if self != :out_of_choices { ranking.push(candidate_count + Int(self)) }
}

// The options that give these rules.
pub fn Rules.options(self) -> Text {
  limit = if @max_skips is some(count) { " --max-skips {count}" } else { "" }
  "--overvote {@overvote.name}{limit}"
}

// Replaces `choices` with those that the ballot has before it stops, and returns its cause.
pub fn Rules.read(self, ranks: [Rank], edit choices: List<Candidate>) -> Cause {
  claim choices == @choices_of(ranks) and result == @cause_of(ranks)

  choices.clear()
  var skips = 0
  for at, rank in ranks {
    invariant 0 <= skips <= at and are_skipped(ranks, at - skips, at)
    invariant skips == at or ranks[at - skips - 1] is not :skipped
    invariant choices == names_in(ranks[..at]) and @stop(ranks, 0) == @stop(ranks, at)

    if rank is :skipped {
      skips += 1
      continue
    }

    if @max_skips is some(limit) and skips > limit { return :skipped_ranks }
    if rank is :overvote and @overvote == :stop { return :overvote }
    if rank is :name(candidate) { choices.push_unique(candidate) }
    skips = 0
  }

  if skips == ranks.size { :blank } else { :out_of_choices }
}

// The rest is for the claims. It's written from the rules in README.md, and none of it runs.

// A record's ballot, as a tree holds it.
pub spec fn Rules.ballot_of(self, ranks: [Rank], candidate_count: Int) -> List<Int> {
  @choices_of(ranks) + @cause_of(ranks).ending(candidate_count)
}

// A count finds the record's own cause on its ballot, and only the choices that it had before it
// stopped, whoever is standing.
pub proof fn Rules.ballot_is_true_to_record(self, ranks: [Rank], is_standing: [Bool]) {
  ballot = @ballot_of(ranks, is_standing.size)

  require every rank in ranks {
    if rank is :name(candidate) { candidate < is_standing.size }
  }

  claim lots.cause_of(ballot, is_standing.size) == @cause_of(ranks)
  claim lots.top_choice(ballot, is_standing) == lots.top_choice(@choices_of(ranks), is_standing)
}

// Whatever is written after a ballot's stop, it makes no difference.
pub proof fn Rules.nothing_counts_after_stop(self, ranks: [Rank], later: [Rank]) {
  require @cause_of(ranks) is :overvote | :skipped_ranks
  claim @choices_of(ranks + later) == @choices_of(ranks)
    and @cause_of(ranks + later) == @cause_of(ranks)

  @stop_stays(ranks, later, 0)
}

proof fn Rules.stop_stays(self, ranks: [Rank], later: [Rank], start: Int) {
  require 0 <= start <= ranks.size, @stop(ranks, start) < ranks.size
  decreases ranks.size - start
  claim @stop(ranks + later, start) == @stop(ranks, start)
  claim @reason_to_stop(ranks + later, @stop(ranks, start))
    == @reason_to_stop(ranks, @stop(ranks, start))

  if @reason_to_stop(ranks, start) is none { @stop_stays(ranks, later, start + 1) }
}

spec fn Cause.ending(self, candidate_count: Int) -> List<Int> {
  match self {
    :blank => [candidate_count]
    :overvote => [candidate_count + 1]
    :skipped_ranks => [candidate_count + 2]
    :out_of_choices => []
  }
}

spec fn Rules.choices_of(self, ranks: [Rank]) -> List<Int> { names_in(ranks[..@stop(ranks, 0)]) }

spec fn Rules.cause_of(self, ranks: [Rank]) -> Cause {
  if are_skipped(ranks, 0, ranks.size) { return :blank }
  @reason_to_stop(ranks, @stop(ranks, 0)) else :out_of_choices
}

// The first rank from `start` on that stops the ballot, or else the number of ranks.
spec fn Rules.stop(self, ranks: [Rank], start: Int) -> Int {
  require 0 <= start <= ranks.size
  decreases ranks.size - start
  claim start <= result <= ranks.size

  if start == ranks.size or @reason_to_stop(ranks, start) is not none { return start }
  @stop(ranks, start + 1)
}

spec fn Rules.reason_to_stop(self, ranks: [Rank], at: Int) -> Cause? {
  mark = ranks.get(at) else return none
  if mark is :skipped { return none }
  if @max_skips is some(limit) and are_skipped(ranks, at - limit - 1, at) { return :skipped_ranks }
  if mark is :overvote and @overvote == :stop { :overvote } else { none }
}

spec fn are_skipped(ranks: [Rank], start: Int, end: Int) -> Bool {
  0 <= start and end <= ranks.size and every at in start..end { ranks[at] is :skipped }
}

// Each candidate is at the highest of their ranks.
spec fn names_in(ranks: [Rank]) -> List<Int> {
  claim every choice in result {
    any rank in ranks { rank is :name(candidate) and candidate == choice }
  }

  rank = ranks.last() else return []
  higher = names_in(ranks[..ranks.size - 1])
  if rank is :name(candidate) and not higher.has(candidate) { higher + [candidate] } else { higher }
}
