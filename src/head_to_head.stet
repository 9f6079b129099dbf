// How each candidate would do against each other one alone.
import ./ballots { Candidate, TooManyBallots }
import ./bits

// Row a, column b, has the number of ballots that rank a, and rank b no lower. So row a, column a,
// has all that rank a.
pub type HeadToHead { candidate_count: Size, cells: List<Int> }

// It has no candidates until a tally is added.
pub fn HeadToHead.new() -> HeadToHead { HeadToHead { candidate_count: 0, cells: [] } }

// The tally has to have been carried.
pub fn HeadToHead.add(edit self, tally: Tally) {
  @candidate_count = tally.totals.size
  @cells.grow_to(@candidate_count * @candidate_count, 0)
  for candidate in 0..@candidate_count {
    edit row = @cells.chunk(candidate, @candidate_count)[tally.first..].first_items(column_count)
    for column in 0..row.size { row[column] = tally.totals[candidate][column] }
  }
}

// Returns how many ballots rank `candidate` above `rival`, or rank `candidate` and not `rival`.
pub fn HeadToHead.preferring(self, candidate: Candidate, rival: Candidate) -> Int {
  require candidate < @candidate_count, rival < @candidate_count

  row = candidate * @candidate_count
  @cells[row + candidate] - @cells[row + rival]
}

pub const column_count = 32

// The cells of 32 columns, from `first` on, as they're added up. A node of the tree adds its
// ballots to its candidate's row, in the column of each candidate on its path.
//
// Small amounts go to counters of 16 bits, so that one vector holds a whole row. Lane k has those
// for columns k and k + 16. They're carried into `totals` before they could overflow.
pub type Tally {
  pub readonly first: Candidate,
  totals: List<[Int; column_count]>,
  recent: List<[u32; 16]>,

  // Each lane's own number. With constants here, the compiler adds a shuffle to each shift.
  shifts: [u32; 16],
  room: Int where 0 <= it <= counter_limit,  // How much more any counter is sure to hold.
}

const counter_limit = 0xffff

pub fn Tally.new(candidate_count: Size, first: Candidate) -> Tally {
  Tally {
    first,
    totals: List.filled(candidate_count, [0; column_count]),
    recent: List.filled(candidate_count, [0; 16]),
    shifts: [0, 1, 2, 3, 4, 5, 6, 7, 8, 9, 10, 11, 12, 13, 14, 15],
    room: counter_limit,
  }
}

// Adds one ballot for each node.
pub fn Tally.add_one_each(edit self, candidates: [u32], paths: [u32]) {
  require candidates.size == paths.size

  var at: Size = 0
  while at < paths.size {
    if @room == 0 { @carry() }
    end = min(at + @room, paths.size)
    @count_one_each(candidates[at..end], paths[at..end])
    at = end
  }
}

// This and `count_while_room` leave out the rare cases, so that they get a version for AVX-512.
simd fn Tally.count_one_each(edit self, candidates: [u32], paths: [u32]) {
  require candidates.size == paths.size, paths.size <= @room

  @room -= paths.size
  var at: Size = 0, shifts = [u32(0); 16]
  for k in 0..16 { shifts[k] = @shifts[k] }
  edit recent = @recent[..]
  while at + 8 <= paths.size {
    (eight, their_paths) = (candidates[at..at + 8], paths[at..at + 8])
    for k in 0..8 { count_in(edit recent[eight[k]], their_paths[k], shifts, 1) }
    at += 8
  }

  for node in at..paths.size {
    count_in(edit recent[candidates[node]], paths[node], shifts, 1)
  }
}

// Adds the ballots that some of those nodes hold beyond the first.
pub fn Tally.add_the_rest(edit self, nodes: [u32], counts: [Int], candidates: [u32], paths: [u32]) {
  require nodes.size == counts.size

  var at = @count_while_room(nodes, counts, candidates, paths)
  while at < nodes.size {
    (candidate, ballots) = (candidates[nodes[at]], counts[at] - 1)
    bits.each_set(paths[nodes[at]], column => add_to(edit @totals[candidate][column], ballots))
    if @room < counter_limit / 16 { @carry() }
    at += 1 + @count_while_room(nodes[at + 1..], counts[at + 1..], candidates, paths)
  }
}

// Returns how many of the nodes it counted.
simd fn Tally.count_while_room(
  edit self,
  nodes: [u32],
  counts: [Int],
  candidates: [u32],
  paths: [u32],
) -> Size {
  require nodes.size == counts.size, candidates.size == paths.size

  var at: Size = 0, room = @room, shifts = [u32(0); 16]
  for k in 0..16 { shifts[k] = @shifts[k] }
  edit recent = @recent[..]
  while at < nodes.size and 0 <= counts[at] - 1 <= room {
    (node, ballots) = (nodes[at], counts[at] - 1)
    room -= ballots
    count_in(edit recent[candidates[node]], paths[node], shifts, u32(ballots))
    at += 1
  }

  @room = room
  at
}

inline fn count_in(edit row: [u32; 16], path: u32, shifts: [u32; 16], ballots: u32) {
  for k in 0..16 {
    row[k] +%= ((path >> Int(shifts[k] & 31)) & 0x1_0001) *% ballots
  }
}

// This has to be called before the totals are read.
pub fn Tally.carry(edit self) {
  add_counters(edit @totals, @recent)
  @recent.fill([0; 16])
  @room = counter_limit
}

pub fn Tally.join(edit self, other: Tally) {
  add_counters(edit @totals, other.recent)
  for candidate, row in other.totals {
    for column, ballots in row { add_to(edit @totals[candidate][column], ballots) }
  }
}

fn add_counters(edit totals: [[Int; column_count]], counters: [[u32; 16]]) {
  for candidate, row in counters {
    for k, pair in row {
      add_to(edit totals[candidate][k], pair & 0xffff)
      add_to(edit totals[candidate][k + 16], pair >> 16)
    }
  }
}

// A forged tree can count a ballot twice, by repeating a candidate whose columns come later.
inline fn add_to(edit total: Int, ballots: Int) {
  total = total.checked_add(ballots) else fail TooManyBallots {}
}
