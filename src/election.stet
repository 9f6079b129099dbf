// The candidates with their ballots, and the packed file that holds them:
//
//   8 bytes   the signature, whose last byte is the format's version
//   LEB128    the size of the names
//   the names in UTF-8, with commas between them
//   the tree  as in tree_format.stet
//   8 bytes   the XXH64 of all of the above, lowest byte first
import cursor
import parallel
import xxh
import ./ballots { BallotBox }
import ./builder { Built }
import ./head_to_head { HeadToHead }
import ./lots
import ./roster { Roster }
import ./tree { Tree }

// Ballots that haven't been packed yet.
pub data Poll { roster: Roster, box: BallotBox }

pub data Packed { file: List<u8>, cast: Int, node_count: Int }

// This borrows a packed file.
pub type Election {
  pub readonly roster: Roster,
  pub readonly tree: Tree,
  pub readonly head_to_head: HeadToHead?,
} where roster.size() == tree.candidate_count
  claim lots.are_possible(@tree.ballots(), @tree.candidate_count)
  claim if @head_to_head is some(totals) { totals.is_of(@tree.ballots(), @tree.candidate_count) }

// No UTF-8 text starts with this byte, so it's enough to tell a packed file from a list of ballots.
pub const first_packed_byte: u8 = 0x89

const signature: [u8; 8] = [first_packed_byte, 'B', 'A', 'L', 'L', 'O', 'T', 1]

pub table Unreadable | message: LogLine {
  other_format       | "this isn't a packed file that this version can read"
  damaged            | "the packed file is damaged or incomplete"
  impossible         | "the packed file's checksum is right, but no ballots could give its contents"
}

pub fn Poll.pack(take self) -> Packed {
  (cast, digits, collected) = (@box.cast, @box.digits, @box.fingerprint)
  var header = copy signature[..]
  cursor.put_length_prefixed(edit header, @roster.names.join(","))
  Built { bytes, node_count } = builder.build(take @box, header)
  var file = bytes
  (found, checksum) = parallel.both_complete(
    () => tree.fingerprint_of(file[header.size..], @roster.size(), digits),
    () => xxh.xxh64(file[..file.size - 8]),
  )

  if found != (cast, collected) { panic("the tree doesn't hold the ballots that were read") }
  file.store_le64(file.size - 8, checksum)
  Packed { file, cast, node_count }
}

// Checks a packed file, which can also give the head-to-head totals.
pub fn Election.unpack(file: [u8], with_totals: Bool = false) -> Election {
  from file
  claim if succeeds {
    file.size >= 8 and file.load_le64(file.size - 8) == xxh.xxh64(file[..file.size - 8])
  }

  if not file.starts_with(signature) { fail Unreadable.other_format }
  end = file.size - 8
  if end < signature.size { fail Unreadable.damaged }

  // The contents can safely be read even if they're damaged, so one core works out the checksum
  // while the others start on them.
  var contents: Election? = none
  (_, checksum) = parallel.both_complete(
    () => {
      contents = read_contents(file[signature.size..], with_totals)
    },
    () => xxh.xxh64(file[..end]),
  )

  if file.load_le64(end) != checksum { fail Unreadable.damaged }
  contents else fail Unreadable.impossible
}

// The checksum serves as the spare bytes that have to follow a tree.
fn read_contents(bytes: [u8], with_totals: Bool) -> Election? {
  from bytes

  var input = cursor.new(bytes)
  names = input.length_prefixed() catch _ { return none }
  roster = Roster.parse(try names.utf8()) catch _ { return none }
  (tree, head_to_head) = try Tree.read(input.rest, roster.size(), with_totals)
  Election { roster, tree, head_to_head }
}
