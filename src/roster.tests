fn with_commas() -> Roster { Roster.parse("Smith, Jo\nSmith\nJo\nBen", '\n') }

test "a value that is one name means that candidate, and others are split at each comma" {
  roster = with_commas()
  expect roster.find_all([]) == []
  expect roster.find_all([each("Smith, Jo", " Smith, Jo ")]) == [0]
  expect roster.find_all(["Smith,Jo"]) == [1, 2]
  expect roster.find_all(["Ben, Smith, Jo", "Smith, Jo"]) == [3, 1, 2, 0]
}

test "a name can't be missing, unknown or given twice" {
  roster = with_commas()
  expect roster.find_all(["Ben", each("", "Jo,")]) fails :empty
  expect roster.find_all(["Smith, Al"]) fails :unknown("Al")
  expect roster.find_all(["Smith, Jo", "Ben", "Smith, Jo"]) fails :repeated("Smith, Jo")
}

test "names are listed with semicolons if any candidate's has a comma" {
  expect with_commas().list([3, 0]) == "Ben; Smith, Jo"
  expect with_commas().list([1, 2]) == "Smith; Jo"
  expect Roster.parse("Smith, Jo").list([0, 1]) == "Smith, Jo"
}

// Spellings with the same meaning are the same part of a name.
table Spelling   | text: Str          | meaning: Str {
  small_i        | "i"                | "i"
  capital_i      | "I"                | "i"
  dotless_i      | "ı"                | "i"
  dotted_i       | "İ"                | "i"
  i_and_dot      | "I\u{307}"         | "i"
  acute_i        | "Í"                | "í"
  dotless_acute  | "ı\u{301}"         | "í"
  low_dot        | "\u{1ecb}"         | "ị"
  both_dots      | "İ\u{323}"         | "ị"
  small_z        | "z"                | "z"
  dotted_z       | "Ż"                | "ż"
  z_and_dot      | "z\u{200b}\u{307}" | "ż"
  space          | " "                | " "
  no_break_space | "\u{a0}"           | " "
  wide_spaces    | "\u{2003}\u{3000}" | " "
  zero_width     | "\u{200b}"         | ""
}

type Spellings = List<Spelling> where it.size <= 2

test "two names are refused just if they mean the same" (before: Spellings, after: Spellings) {
  var names = List<(Text, Text)>()
  for middle in Spelling.all {
    parts = before + [middle] + after
    meaning = parts.map(part => part.meaning).join("")
    name = parts.map(part => part.text).join("")
    names.push(("{name}x", "{meaning}x".words().list().join(" ")))
    names.push(("x{name}", "x{meaning}".words().list().join(" ")))
  }

  for (first, first_meaning) in names {
    for (second, second_meaning) in names {
      if first_meaning == second_meaning {
        expect Roster.parse("{first},Ben,{second}") fails :repeated(_)
      } else {
        expect Roster.parse("{first},Ben,{second}").names == [first.trim(), "Ben", second.trim()]
      }
    }
  }
}
