// The candidates with their ballots, and the packed file that holds them:
//
//   8 bytes   the signature, whose last byte is the format's version
//   LEB128    the size of the names
//   the names in UTF-8, with commas between them
//   the tree  as in tree_format.stet
//   8 bytes   the XXH64 of all of the above, lowest byte first
//
// That's version 1. A loaded file is version 2. Its names have line feeds between them, its tree
// has the endings of rules.stet, and its rules come before the tree:
//
//   1 byte    0 if an overvote stops a ballot, and 1 if it's passed over
//   LEB128    0 if there's no limit on skipped ranks, or else 1 more than the limit
import cursor { Cursor }
import leb128
import parallel
import xxh
import ./ballots { BallotBox }
import ./builder { Built }
import ./head_to_head { HeadToHead }
import ./lots
import ./roster { Roster }
import ./rules { OvervoteRule, Rules, SkipCount, symbol_count }
import ./tree { Tree }

// Ballots that haven't been packed yet. Only loaded ones have rules.
pub data Poll { roster: Roster, box: BallotBox, rules: Rules? = none }

pub data Packed { file: List<u8>, cast: Int, node_count: Int }

// This borrows a packed file.
pub type Election {
  pub readonly roster: Roster,
  pub readonly rules: Rules?,
  pub readonly tree: Tree,
  pub readonly head_to_head: HeadToHead?,
} where tree.symbol_count == symbol_count(roster.size(), is_loaded: rules is not none)
  claim if @rules is not none { lots.endings_are_last(@tree.ballots(), @roster.size()) }
  claim lots.are_possible(@tree.ballots(), @tree.symbol_count)
  claim if @head_to_head is some(totals) { totals.is_of(@tree.ballots(), @tree.symbol_count) }

// No UTF-8 text starts with this byte, so it's enough to tell a packed file from a list of ballots.
pub const first_packed_byte: u8 = 0x89

pub const signature_size = 8

// The versions of the format. `separator` goes between the names.
table Version | number: u8 | separator: Ascii {
  listed      | 1          | ','
  loaded      | 2          | '\n'
}

fn Version.signature(self) -> [u8; signature_size] {
  [first_packed_byte, 'B', 'A', 'L', 'L', 'O', 'T', @number]
}

fn version_of(file: [u8]) -> Version? {
  Version.all.first_where(version => file.starts_with(version.signature()))
}

pub fn has_signature(file: [u8]) -> Bool { version_of(file) is not none }

pub table Unreadable | message: LogLine {
  other_format       | "this isn't a packed file that this version can read"
  damaged            | "the packed file is damaged or incomplete"
  impossible         | "the packed file's checksum is right, but no ballots could give its contents"
}

pub fn Poll.pack(take self) -> Packed {
  (cast, digits, collected) = (@box.cast, @box.digits, @box.fingerprint)
  (header, symbols) = (@header(), @box.symbol_count)
  Built { bytes, node_count } = builder.build(take @box, header)
  var file = bytes
  (found, checksum) = parallel.both_complete(
    () => tree.fingerprint_of(file[header.size..], symbols, digits),
    () => xxh.xxh64(file[..file.size - 8]),
  )

  if found != (cast, collected) { panic("the tree doesn't hold the ballots that were read") }
  file.store_le64(file.size - 8, checksum)
  Packed { file, cast, node_count }
}

fn Poll.header(self) -> List<u8> {
  version: Version = if @rules is none { :listed } else { :loaded }
  var header = version.signature().list()
  cursor.put_length_prefixed(edit header, @roster.names.join("{Char(version.separator)}"))
  if @rules is some(rules) {
    header.push(u8(Int(rules.overvote)))
    leb128.put(edit header, if rules.max_skips is some(limit) { u64(limit) + 1 } else { 0 })
  }

  header
}

// Checks a packed file, which can also give the head-to-head totals.
pub fn Election.unpack(file: [u8], with_totals: Bool = false) -> Election {
  from file
  claim if succeeds {
    file.size >= 8 and file.load_le64(file.size - 8) == xxh.xxh64(file[..file.size - 8])
  }

  version = version_of(file) else fail Unreadable.other_format
  end = file.size - 8
  if end < signature_size { fail Unreadable.damaged }

  // The contents can safely be read even if they're damaged, so one core works out the checksum
  // while the others start on them.
  var contents: Election? = none
  (_, checksum) = parallel.both_complete(
    () => {
      contents = read_contents(file[signature_size..], version, with_totals)
    },
    () => xxh.xxh64(file[..end]),
  )

  if file.load_le64(end) != checksum { fail Unreadable.damaged }
  contents else fail Unreadable.impossible
}

// The checksum serves as the spare bytes that have to follow a tree.
fn read_contents(bytes: [u8], version: Version, with_totals: Bool) -> Election? {
  from bytes

  var input = cursor.new(bytes)
  names = input.length_prefixed() catch _ { return none }
  roster = Roster.parse(try names.utf8(), version.separator, :packed) catch _ { return none }
  is_loaded = version == :loaded
  rules = if is_loaded { some(try read_rules(edit input)) } else { none }
  (tree, head_to_head) =
    try Tree.read(input.rest, symbol_count(roster.size(), is_loaded), with_totals)
  if is_loaded and not tree.has_endings_last(roster.size()) { return none }
  Election { roster, rules, tree, head_to_head }
}

fn read_rules(edit input: Cursor) -> Rules? {
  overvote = try OvervoteRule.all.get(input.u8() catch _ { return none })
  limit = input.varint() catch _ { return none }
  Rules { overvote, max_skips: if limit == 0 { none } else { some(try SkipCount.of(limit - 1)) } }
}
