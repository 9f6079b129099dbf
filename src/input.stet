// Reads a packed file whole, or a list of ballots or other text a piece at a time.
import cores
import io
import ./ballot_text { BadLine, Parser }
import ./ballots { TooManyBallots }
import ./election { Poll }

pub type Ballots = listed(Poll) | packed(List<u8>)

// A piece of text should stay in the processor's cache from when it's read until it's parsed.
pub const usual_piece_size = 1 << 19

const byte_order_mark = "\u{feff}"

// There's no file if the input is standard input, and has to be read in order.
pub fn read(file: io.File?, piece_size: Size = usual_piece_size) -> Ballots {
  require piece_size > 0

  unless_changed(file, stat_of(file), () => read_contents(file, piece_size))
}

// Passes on a file's lines, several at a time, and fails unless it stays as it was `before`.
pub fn read_lines<E>(path: Path, before: io.Stat, add_lines: fn([u8]) fails E) {
  file = io.open(path)
  unless_changed(file, before, () => {
    var reader = file.reader()
    skip_byte_order_mark(edit reader)
    read_in_order(reader, add_lines)
  })
}

// What's read from a file while it's being written could be part of a list, or a mix of two. So a
// change is reported even in place of `read_it`'s own failure, which may be a half-written line.
fn unless_changed<T, E>(file: read io.File?, before: io.Stat?, read_it: fn() -> T fails E) -> T {
  contents = read_it() catch e {
    check_unchanged(file, before)
    fail e
  }

  check_unchanged(file, before)
  contents
}

// A named pipe is meant to be written while it's read.
fn check_unchanged(file: read io.File?, before: io.Stat?) {
  now = stat_of(file)
  if before?.kind == :file and now != before {
    fail io.Error { path: file?.name else "standard input", reason: :changed }
  }
}

// Standard input may be a file even if it has to be read in order, as when some of it has been read
// already, or it's open for writing too.
fn stat_of(file: read io.File?) -> io.Stat? {
  if file is some(opened) { opened.stat() } else { io.stat("/dev/stdin") }
}

fn read_contents(file: io.File?, piece_size: Size) -> Ballots {
  require piece_size > 0

  var reader = if file is some(opened) { opened.reader() } else { io.stdin() }
  is_packed = reader.fill(1) > 0 and reader.buffered()[0] == election.first_packed_byte
  size = reader.size() else 0
  if is_packed {
    if file is some(opened) and size > 0 { return :packed(read_whole(opened, size)) }
    return :packed(reader.read_all())
  }

  var parser = read_to_candidates(edit reader)

  // After a bad line, the list is read again in order, which finds the first and gives its number.
  start = reader.position()
  if file is some(opened) and size - start > 4 * piece_size {
    pieces = Pieces { start, end: size, piece_size }
    if read_on_all_cores(opened, pieces, parser) is some(whole) { return :listed(whole.finish()) }
  }

  read_in_order(reader, lines => parser.add_lines(lines))
  :listed(parser.finish())
}

fn read_whole(file: io.File, size: Size) -> List<u8> {
  // It takes longer to get fresh memory than to read into it, and the cores can share that.
  var bytes = List.filled(size, u8(0))
  bytes.parallel_chunks(1 << 21, (_, edit chunk) => {
    for at in 0..chunk.size by 4096 { chunk[at] = 1 }
  })

  fill(file, 0, edit bytes)
  bytes
}

// Like a `Reader`, this fails if the file has become shorter.
fn fill(file: io.File, at: Int, edit bytes: [u8]) {
  claim every contents: List<u8> {
    if succeeds and io.holds(file.name, contents) and bytes.size > 0 {
      appears_at(contents, bytes, at)
    }
  }

  if file.read_at(at, edit bytes) < bytes.size { fail file.error(:busy) }
}

fn skip_byte_order_mark(edit reader: io.Reader) {
  _ = reader.fill(byte_order_mark.size)
  if reader.buffered().starts_with(byte_order_mark) { reader.skip(byte_order_mark.size) }
}

// `read_line` wouldn't do, since it hides whether the line of candidates has its line feed.
fn read_to_candidates(edit reader: io.Reader) -> Parser {
  skip_byte_order_mark(edit reader)
  var parser = Parser()
  while not parser.has_candidates() {
    start = reader.position()
    var line = reader.read_until('\n') else break
    if reader.position() - start > line.size { line.push('\n') }
    parser.add_lines(line)
  }

  parser
}

fn read_in_order<E>(take reader: io.Reader, add_lines: fn([u8]) fails E) {
  var searched = 0
  while reader.fill(searched + 1) > searched {
    if reader.buffered()[searched..].find_last('\n') is some(last) {
      add_lines(reader.buffered()[..searched + last + 1])
      reader.skip(searched + last + 1)
    }

    searched = reader.buffered().size
  }

  add_lines(reader.buffered())
}

// The part of a file that's still to be dealt out to the cores.
type Pieces { start: Int, end: Int, piece_size: Size } where start <= end

fn Pieces.next(edit self) -> (Int, Int)? {
  // Each piece starts where the one before it ended, until the last ends with the file.
  claim @end == old @end and (result is none) == (old @start == @end)
  claim if result is some((start, end)) { start == old @start and end == @start }

  if @start == @end { return none }
  piece = (@start, @start + min(@piece_size, @end - @start))
  @start = piece.1
  piece
}

locked port Unread = Pieces { next }

// `parser` has read just the candidates. Returns none if the list has a bad line.
fn read_on_all_cores(file: io.File, pieces: Pieces, parser: Parser) -> Parser? {
  core_count = min(cores.count(), (pieces.end - pieces.start) / pieces.piece_size / 2)
  {
    var shares = with Unread = copy pieces {
      cores.map(List.filled(core_count, 0), _ => {
        var own = parser.fresh(), buffer = List<u8>()
        while Unread.next() is some((start, end)) {
          (first, last) = read_piece(start, end, file, pieces.end, edit buffer)
          own.add_lines(buffer[first..last])
        }

        own
      })
    }

    var whole = shares.pop() else panic("there's a core")
    for share in take shares { whole.join(share) }
    some(whole)
  } catch e {
    match e {
      BadLine(_) | TooManyBallots(_) => none
      io.Error(error) => fail error
    }
  }
}

// Whether `cut` is the first place from `at` on where a line starts, or else the end of the file.
spec fn is_cut(contents: [u8], at: Int, cut: Int) -> Bool {
  0 < at <= cut <= contents.size
    and (cut == contents.size or contents[cut - 1] == '\n')
    and every earlier in at - 1..cut - 1 { contents[earlier] != '\n' }
}

spec fn cut_at(contents: [u8], at: Int) -> Int {
  require 0 < at <= contents.size
  decreases contents.size - at
  claim is_cut(contents, at, result)

  if at == contents.size or contents[at - 1] == '\n' { at } else { cut_at(contents, at + 1) }
}

// The lines that start from `start` up to `end`, each of them whole.
spec fn lines_between(contents: [u8], start: Int, end: Int) -> [u8] {
  require 0 < start <= end <= contents.size

  contents[cut_at(contents, start)..cut_at(contents, end)]
}

proof fn first_feed_is_cut(contents: [u8], bytes: [u8], start: Int) {
  require 0 < start, start + bytes.size <= contents.size, appears_at(contents, bytes, start - 1)
  decreases bytes.size
  claim cut_at(contents, start)
    == if bytes.find('\n') is some(at) { start + at } else { cut_at(contents, start + bytes.size) }

  if bytes.size > 0 { first_feed_is_cut(contents, bytes[1..], start + 1) }
}

// Wherever a file is cut, no byte is left out or read twice.
pub proof fn pieces_fit_together(contents: [u8], start: Int, middle: Int, end: Int) {
  require 0 < start <= middle <= end <= contents.size
  claim lines_between(contents, start, middle) + lines_between(contents, middle, end)
    == lines_between(contents, start, end)
  claim if contents[start - 1] == '\n' {
    lines_between(contents, start, contents.size) == contents[start..]
  }
}

// A line belongs to the piece that it starts in. Returns where the piece's lines are in `buffer`.
fn read_piece(
  start: Int,
  end: Int,
  file: io.File,
  file_size: Int,
  edit buffer: List<u8>,
) -> (Int, Int) {
  require 0 < start <= end <= file_size
  claim never uses files except [files.read]
  claim every contents: List<u8> {
    if succeeds and io.holds(file.name, contents) and contents.size == file_size {
      0 <= result.0 <= result.1 <= buffer.size
        and buffer[result.0..result.1] == lines_between(contents, start, end)
    }
  }

  // This begins a byte early, to see whether a line ends just before the piece.
  (offset, size) = (start - 1, end - start)
  var filled = min(size + size / 256 + 1, file_size - offset)
  buffer.grow_to(filled, 0)
  fill(file, offset, edit buffer[..filled])
  line_end = buffer[..size].find('\n')
  prove every contents: List<u8> {
    if io.holds(file.name, contents) and contents.size == file_size {
      appears_at(contents, buffer[..filled], offset)
        and cut_at(contents, start)
          == if line_end is some(at) { start + at } else { cut_at(contents, end) }
    }
  } by {
    first_feed_is_cut(contents, buffer[..size], start)
  }

  first = (line_end else return (0, 0)) + 1

  var searched = size
  loop {
    invariant first <= size <= searched <= filled <= buffer.size and offset + filled <= file_size
    invariant every contents: List<u8> {
      if io.holds(file.name, contents) and contents.size == file_size {
        appears_at(contents, buffer[..filled], offset)
          and cut_at(contents, start) == offset + first
          and every at in offset + size..offset + searched { contents[at] != '\n' }
      }
    }

    if buffer[searched..filled].find('\n') is some(at) { return (first, searched + at + 1) }
    if offset + filled == file_size { return (first, filled) }
    (searched, filled) = (filled, min(2 * filled, file_size - offset))
    buffer.grow_to(filled, 0)
    fill(file, offset + searched, edit buffer[searched..filled])
  }
}
