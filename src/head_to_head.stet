// How each candidate would do against each other one alone.
import ./ballots { Candidate, TooManyBallots }
import ./lots { Lot }

// Row a, column b, has the number of ballots that rank a, and rank b no lower. So row a, column a,
// has all that rank a. The columns are in bands, which each come from one tally.
pub type HeadToHead { bands: List<List<[Int; band_width]>> }

// It has no candidates until a tally is added.
pub fn HeadToHead.new() -> HeadToHead { HeadToHead { bands: [] } }

// Adds the next band.
pub fn HeadToHead.add(edit self, take tally: Tally) {
  proved require tally.is_carried()
  claim @band_count() == (old self).band_count() + 1
  claim every candidate in 0..tally.row_count() {
    every rival in 0..band_width * @band_count() {
      @cell(candidate, rival)
        == if rival < band_width * (old self).band_count() {
          (old self).cell(candidate, rival)
        } else {
          tally.value(cell_for(candidate, rival))
        }
    }
  }

  @bands.push(take tally.totals)
}

// Returns how many ballots rank `candidate` above `rival`, or rank `candidate` and not `rival`.
pub fn HeadToHead.preferring(self, candidate: Candidate, rival: Candidate) -> Int {
  claim result == @cell(candidate, candidate) - @cell(candidate, rival)

  @bands[candidate / band_width][candidate][candidate % band_width]
    - @bands[rival / band_width][candidate][rival % band_width]
}

// Whether `preferring` gives the totals of these ballots, for every two candidates.
pub spec fn HeadToHead.is_of(self, ballots: [Lot], symbol_count: Int) -> Bool {
  every candidate in 0..symbol_count {
    every rival in 0..symbol_count {
      candidate == rival
        or @cell(candidate, candidate) - @cell(candidate, rival)
          == lots.preferring(ballots, candidate, rival)
    }
  }
}

pub spec fn HeadToHead.band_count(self) -> Int { @bands.size }

pub spec fn HeadToHead.cell(self, candidate: Int, rival: Int) -> Int {
  if 0 <= rival and rival / band_width < @bands.size {
    carried(@bands[rival / band_width], cell_for(candidate, rival))
  } else {
    0
  }
}

pub spec fn cell_for(candidate: Int, rival: Int) -> Cell {
  Cell { row: candidate, column: max(rival, 0) % band_width }
}

// A band has a column for each bit of a path, which is a u32.
pub const band_width = 32

pub fn bands_for(symbol_count: Size) -> Size { (symbol_count + band_width - 1) / band_width }

// The cells of one band, from column `first` on, as they're added up. A node of the tree adds its
// ballots to its candidate's row, in the column of each candidate on its path.
//
// Small amounts go to counters of 16 bits, so that one vector holds a whole row. Lane k has those
// for columns k and k + 16. They're carried into `totals` before they could overflow.
pub type Tally {
  pub readonly first: Candidate,
  totals: List<[Int; band_width]>,
  recent: List<[u32; 16]>,

  // Each lane's own number. With constants here, the compiler adds a shuffle to each shift.
  shifts: [u32; 16],
  room: Int where 0 <= it <= counter_limit,  // How much more any counter is sure to hold.
}
  claim have_room(@recent, @room), every k in 0..16 { @shifts[k] == k }
  claim every pub method { @first == old @first and @totals.size == old @totals.size }

pub spec fn Tally.row_count(self) -> Int { @totals.size }

const counter_limit = 0xffff

pub fn Tally.new(symbol_count: Size, first: Candidate) -> Tally {
  claim result.first == first and result.row_count() == symbol_count
  claim result.is_carried() and every cell: Cell { result.value(cell) == 0 }

  Tally {
    first,
    totals: List.filled(symbol_count, [0; band_width]),
    recent: List.filled(symbol_count, [0; 16]),
    shifts: [0, 1, 2, 3, 4, 5, 6, 7, 8, 9, 10, 11, 12, 13, 14, 15],
    room: counter_limit,
  }
}

// One cell of a tally.
pub spec data Cell { row: Int, column: Int } where 0 <= column < band_width

pub spec fn Tally.value(self, cell: Cell) -> Int { carried(@totals, cell) + counted(@recent, cell) }

spec fn carried(totals: [[Int; band_width]], cell: Cell) -> Int {
  if 0 <= cell.row < totals.size { totals[cell.row][cell.column] } else { 0 }
}

spec fn counted(recent: [[u32; 16]], cell: Cell) -> Int {
  if 0 <= cell.row < recent.size { counter(recent[cell.row], cell.column) } else { 0 }
}

spec fn counter(row: [u32; 16], column: Int) -> Int {
  require 0 <= column < band_width

  if column < 16 { row[column] & 0xffff } else { row[column - 16] >> 16 }
}

spec fn have_room(recent: [[u32; 16]], room: Int) -> Bool {
  every cell: Cell { counted(recent, cell) + room <= counter_limit }
}

pub spec fn Tally.is_carried(self) -> Bool {
  every cell: Cell { counted(@recent, cell) == 0 }
}

// Whether a node adds its ballots to this cell.
pub spec fn Cell.takes(self, candidates: [u32], paths: [u32], node: Int) -> Bool {
  0 <= node < candidates.size
    and node < paths.size
    and candidates[node] == @row
    and has_bit(paths[node], @column)
}

// What the first `end` nodes add to the cell, with one ballot each.
pub spec fn Cell.ones(self, candidates: [u32], paths: [u32], end: Int) -> Int {
  if end <= 0 {
    0
  } else {
    @ones(candidates, paths, end - 1) + Int(@takes(candidates, paths, end - 1))
  }
}

// What the first `end` of the listed nodes add to it, beyond that.
pub spec fn Cell.rest(
  self,
  nodes: [u32],
  counts: [Int],
  candidates: [u32],
  paths: [u32],
  end: Int,
) -> Int {
  if end <= 0 { return 0 }
  is_taken = end <= nodes.size and end <= counts.size and @takes(candidates, paths, nodes[end - 1])
  @rest(nodes, counts, candidates, paths, end - 1) + if is_taken { counts[end - 1] - 1 } else { 0 }
}

// Adds one ballot for each node.
pub fn Tally.add_one_each(edit self, candidates: [u32], paths: [u32]) {
  require candidates.size == paths.size
  claim if succeeds {
    every cell: Cell {
      @value(cell) == (old self).value(cell) + cell.ones(candidates, paths, paths.size)
    }
  }

  var at: Size = 0
  while at < paths.size {
    if @room == 0 { @carry() }
    end = min(at + @room, paths.size)
    @count_one_each(candidates, paths, at, end)
    at = end
  }
}

// This and `count_while_room` leave out the rare cases, so that they get a version for AVX-512.
simd fn Tally.count_one_each(edit self, candidates: [u32], paths: [u32], start: Size, end: Size) {
  require candidates.size == paths.size, start <= end <= paths.size, end - start <= @room
  claim every cell: Cell {
    @value(cell) - cell.ones(candidates, paths, end)
      == (old self).value(cell) - cell.ones(candidates, paths, start)
  }

  @room -= end - start
  var at = start, shifts = [u32(0); 16]
  for k in 0..16 { shifts[k] = @shifts[k] }
  edit recent = @recent[..]
  while at + 8 <= end {
    invariant start <= at <= end and have_room(recent, @room + end - at)

    (eight, their_paths) = (candidates[at..at + 8], paths[at..at + 8])
    for k in 0..8 {
      invariant have_room(recent, @room + end - at - k)
      invariant every cell: Cell {
        counted(recent, cell) - cell.ones(candidates, paths, at + k)
          == counted(old @recent, cell) - cell.ones(candidates, paths, start)
      }

      count_in(edit recent, eight[k], their_paths[k], shifts, 1)
    }

    at += 8
  }

  for node in at..end {
    invariant have_room(recent, @room + end - node)
    invariant every cell: Cell {
      counted(recent, cell) - cell.ones(candidates, paths, node)
        == counted(old @recent, cell) - cell.ones(candidates, paths, start)
    }

    count_in(edit recent, candidates[node], paths[node], shifts, 1)
  }
}

// Adds the ballots that some of those nodes hold beyond the first.
pub fn Tally.add_the_rest(edit self, nodes: [u32], counts: [Int], candidates: [u32], paths: [u32]) {
  require nodes.size == counts.size
  claim if succeeds {
    every cell: Cell {
      @value(cell)
        == (old self).value(cell) + cell.rest(nodes, counts, candidates, paths, nodes.size)
    }
  }

  var at = @count_while_room(nodes, counts, candidates, paths, 0)
  while at < nodes.size {
    invariant every cell: Cell {
      @value(cell) == (old self).value(cell) + cell.rest(nodes, counts, candidates, paths, at)
    }

    add_on_path(edit @totals, candidates[nodes[at]], paths[nodes[at]], counts[at] - 1)
    if @room < counter_limit / 16 { @carry() }
    at = @count_while_room(nodes, counts, candidates, paths, at + 1)
  }
}

fn add_on_path(edit totals: [[Int; band_width]], candidate: u32, path: u32, ballots: Int) {
  claim if succeeds {
    every cell: Cell {
      carried(totals, cell)
        == carried(old totals, cell)
          + if cell.row == candidate and has_bit(path, cell.column) { ballots } else { 0 }
    }
  }

  for column in 0..band_width {
    invariant every cell: Cell {
      carried(totals, cell)
        == carried(old totals, cell)
          + if cell.row == candidate and cell.column < column and has_bit(path, cell.column) {
            ballots
          } else {
            0
          }
    }

    add_to(edit totals[candidate][column], if (path >> column) & 1 == 1 { ballots } else { 0 })
  }
}

// Counts the nodes from `start` on, and returns the first that there was no room for.
simd fn Tally.count_while_room(
  edit self,
  nodes: [u32],
  counts: [Int],
  candidates: [u32],
  paths: [u32],
  start: Size,
) -> Size {
  require nodes.size == counts.size, candidates.size == paths.size, start <= nodes.size
  claim start <= result <= nodes.size
  claim every cell: Cell {
    @value(cell) - cell.rest(nodes, counts, candidates, paths, result)
      == (old self).value(cell) - cell.rest(nodes, counts, candidates, paths, start)
  }

  var at = start, room = @room, shifts = [u32(0); 16]
  for k in 0..16 { shifts[k] = @shifts[k] }
  edit recent = @recent[..]
  while at < nodes.size and 0 <= counts[at] - 1 <= room {
    invariant start <= at <= nodes.size and have_room(recent, room)

    (node, ballots) = (nodes[at], counts[at] - 1)
    room -= ballots
    count_in(edit recent, candidates[node], paths[node], shifts, u32(ballots))
    at += 1
  }

  @room = room
  at
}

inline fn count_in(
  edit recent: [[u32; 16]],
  candidate: u32,
  path: u32,
  shifts: [u32; 16],
  ballots: u32,
) {
  proved require have_room(recent, ballots), every k in 0..16 { shifts[k] == k }
  claim every cell: Cell {
    counted(recent, cell)
      == counted(old recent, cell)
        + if cell.row == candidate and has_bit(path, cell.column) { Int(ballots) } else { 0 }
  }

  prove candidate >= recent.size or every column in 0..band_width {
    counter(recent[candidate], column) + ballots <= counter_limit
  } by {
    prove every column in 0..band_width {
      counted(recent, Cell { row: candidate, column }) + ballots <= counter_limit
    }
  }

  count_in_row(edit recent[candidate], path, shifts, ballots)
}

inline fn count_in_row(edit row: [u32; 16], path: u32, shifts: [u32; 16], ballots: u32) {
  proved require every k in 0..16 { shifts[k] == k }
  proved require every column in 0..band_width { counter(row, column) + ballots <= counter_limit }
  claim every column in 0..band_width {
    counter(row, column)
      == counter(old row, column) + if has_bit(path, column) { Int(ballots) } else { 0 }
  }

  for k in 0..16 {
    invariant every lane in 0..k { adds_pair((old row)[lane], row[lane], path, lane, ballots) }

    proof product_adds_pair(row[k], path, k, ballots)
    row[k] +%= ((path >> Int(shifts[k] & (band_width - 1))) & 0x1_0001) *% ballots
  }
}

spec fn adds_pair(before: u32, after: u32, path: u32, lane: Int, ballots: Int) -> Bool {
  after & 0xffff == (before & 0xffff) + (if has_bit(path, lane) { ballots } else { 0 })
    and after >> 16 == (before >> 16) + if has_bit(path, lane + 16) { ballots } else { 0 }
}

proof fn product_adds_pair(pair: u32, path: u32, lane: Int, ballots: u32) {
  require 0 <= lane < 16,
    (pair & 0xffff) + ballots <= counter_limit,
    (pair >> 16) + ballots <= counter_limit
  claim adds_pair(pair, pair +% ((path >> lane) & 0x1_0001) *% ballots, path, lane, ballots)

  prove (path >> lane) & 0x1_0001
    == Int(has_bit(path, lane)) + 0x1_0000 * Int(has_bit(path, lane + 16))
}

// This has to be called before the totals are read.
pub fn Tally.carry(edit self) {
  claim if succeeds {
    @is_carried() and every cell: Cell { @value(cell) == (old self).value(cell) }
  }

  add_counters(edit @totals, @recent)
  @recent.fill([0; 16])
  @room = counter_limit
}

pub fn Tally.join(edit self, other: Tally) {
  claim if succeeds {
    every cell: Cell { @value(cell) == (old self).value(cell) + other.value(cell) }
  }

  add_counters(edit @totals, other.recent)
  spec before = @totals
  for candidate, row in other.totals {
    for column, ballots in row {
      invariant every cell: Cell {
        carried(@totals, cell)
          == carried(before, cell)
            + if cell.row < candidate or (cell.row == candidate and cell.column < column) {
              carried(other.totals, cell)
            } else {
              0
            }
      }

      add_to(edit @totals[candidate][column], ballots)
    }
  }
}

fn add_counters(edit totals: [[Int; band_width]], counters: [[u32; 16]]) {
  claim if succeeds {
    every cell: Cell {
      carried(totals, cell) == carried(old totals, cell) + counted(counters, cell)
    }
  }

  for candidate, row in counters {
    for k, pair in row {
      invariant every cell: Cell {
        carried(totals, cell)
          == carried(old totals, cell)
            + if cell.row < candidate or (cell.row == candidate and cell.column % 16 < k) {
              counted(counters, cell)
            } else {
              0
            }
      }

      add_to(edit totals[candidate][k], pair & 0xffff)
      add_to(edit totals[candidate][k + 16], pair >> 16)
    }
  }
}

// A forged tree can count a ballot twice, by repeating a candidate whose columns come later.
inline fn add_to(edit total: Int, ballots: Int) {
  total = total.checked_add(ballots) else fail TooManyBallots {}
}
