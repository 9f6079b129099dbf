// The candidates' names.
import unicode
import ./ballots { Candidate }

pub type Roster { pub readonly names: List<Text>, by_name: Map<List<u8>, Candidate> }
  where names.size > 0
  claim are_listed(@names, @by_name)

// Whether each name leads to its own position, nothing else leads anywhere, and no name looks like
// a skipped rank or a comment.
spec fn are_listed(names: [Text], by_name: Map<List<u8>, Candidate>) -> Bool {
  (every at, name in names {
    by_name.get(name.bytes) == at and name.size > 0 and name[0] != '#'
  }) and every name, at in by_name { at < names.size and names[at].bytes == name }
}

pub spec fn Roster.position(self, name: [u8]) -> Int? {
  @names.find_where(each => each.bytes == name)
}

pub type NameError = empty | unusable(Text) | repeated(Text) | unknown(Text)

NameError is Shown {
  fn text(self) -> LogLine {
    match self {
      :empty => "a candidate's name is missing"
      :unusable(name) => "the name {name} has a colon or a control character, or starts with #"
      :repeated(name) => "the name {name} is listed twice"
      :unknown(name) => "there's no candidate named {name}"
    }
  }
}

// A file that's already packed may have two names that would be refused if they were supplied now.
pub type Source = supplied | packed

// Reads names that have this separator between them.
pub fn Roster.parse(list: Str, separator: Ascii = ',', source: Source = :supplied) -> Roster {
  var draft = Draft(source)
  for part in list.split(separator) { draft.add(part) }
  draft.finish()
}

// A roster that's given one name at a time.
pub type Draft {
  source: Source,
  names: List<Text>,
  by_name: Map<List<u8>, Candidate>,
  keys: Set<Text>,
}
  claim are_listed(@names, @by_name)

pub fn Draft.new(source: Source = :supplied) -> Draft {
  Draft { source, names: [], by_name: Map(), keys: Set() }
}

pub fn Draft.add(edit self, text: Str) {
  name = text.trim()
  if name.is_empty() or unicode.trim(name).is_empty() { fail NameError.empty }
  if not is_usable(name) { fail NameError.unusable(name) }

  // Names that differ only in case, encoding, spaces or kinds of i are most likely one person,
  // whose vote would be split. A packed file's names are only compared for the first two.
  key = if @source == :packed { unicode.name_key(name) } else { look_alike_key(name) }
  if @by_name.has(name.bytes) or not @keys.add(key) { fail NameError.repeated(name) }

  @by_name[copy name.bytes] = @names.size
  @names.push(name)
}

pub fn Draft.finish(take self) -> Roster {
  if @names.is_empty() { fail NameError.empty }
  Roster { names: take @names, by_name: take @by_name }
}

// Names have the same key if `name_key` says so, or if they differ only in their kinds of spaces,
// or in the dot on an i. So names that can be supplied together can be unpacked together.
fn look_alike_key(name: Str) -> Text {
  letters = unicode.nfd(unicode.name_key(name).replace("\u{200b}", "").replace("ı", "i"))
  var key = "", is_on_i = false
  for char in unicode.words(letters).join(" ").chars {
    // İ has become an i and a combining dot, which may have another accent between them.
    if unicode.category(char) != :nonspacing_mark { is_on_i = char == 'i' }
    if not (is_on_i and char == '\u{307}') { key.push_char(char) }
  }

  key
}

// A ballot's line mustn't look like a comment or a number of copies because of its first choice.
fn is_usable(name: Str) -> Bool {
  not (name.starts_with("#") or name.has(':') or name.chars.any(c => c.is_unsafe_to_print()))
}

pub fn Roster.size(self) -> Size { @names.size }

pub inline fn Roster.find(self, name: [u8]) -> Candidate {
  claim if succeeds { @position(name) == result } else { @position(name) is none }

  @by_name.get(name) else fail NameError.unknown(name.utf8_lossy())
}

// Reads some of the candidates' names. Each value is one name, or else several with commas between.
pub fn Roster.find_all(self, values: [Text]) -> List<Candidate> {
  spec parts = values.flat_map(value => @parts_of(value))
  claim if succeeds {
    result.size == parts.size and every at, each in result { @position(parts[at].trim()) == each }
  }

  var found = List<Candidate>()
  given = values.flat_map(value => @split(value))
  prove given.size == parts.size and every at, part in given { part.bytes == parts[at] }
  for part in given {
    name = part.trim()
    if name.is_empty() { fail NameError.empty }
    candidate = @find(name)
    if found.has(candidate) { fail NameError.repeated(name) }
    found.push(candidate)
  }

  found
}

fn Roster.split(self, value: Str) -> List<Str> {
  from value
  claim result.map(part => part.bytes) == @parts_of(value)

  if @by_name.has(value.trim().bytes) { [value] } else { value.split(',').list() }
}

spec fn Roster.parts_of(self, value: [u8]) -> List<[u8]> {
  if @position(value.trim()) is none { value.parts(',') } else { [value] }
}

pub fn Roster.list(self, candidates: [Candidate]) -> Text {
  separator = if @names.any(name => name.has(',')) { "; " } else { ", " }
  candidates.map(candidate => @names[candidate]).join(separator)
}
