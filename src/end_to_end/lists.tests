// Which lists of ballots are accepted, and which are refused.
import server/scenarios { CommandResult, read_file_bytes, run_command, write_file }
import ./setup { refused, with_tool }

test "a spreadsheet's byte-order mark and line endings are accepted" with scenarios {
  with_tool(() => {
    expect run_command("count -", input: "\u{feff}candidates: A, B\r\nB,\r\n")
      == run_command("count -", input: "candidates: A, B\nB")
  })
}

test "a line from a pipe may be longer than any buffer" with scenarios {
  with_tool(() => {
    expect run_command("count -", input: "candidates: A, B\nA\nB,{" ".repeat(300_000)}A\nB")
      == run_command("count -", input: "candidates: A, B\nA\nB, A\nB")
  })
}

const lone_return = "a CR is followed by more text, but lines have to end with LF or CR LF"

test "ballots and totals on lines that end with a lone CR aren't lost" with scenarios {
  (list, line) = each(
    ("candidates: Ada, Ben\nAda\n# Box 2\rBen\rBen\r", 3),
    ("candidates: Ada, Ben\r\nAda\r\r\nAda\nBen,\rBen,\rBen,\r", 4),
    ("# Mayor\rballots: 3\ncandidates: Ada, Ben\nAda\n", 1),
  )

  with_tool(() => {
    write_file("b.txt", list)
    expect run_command(each("count -", "count b.txt", "pack b.txt -o tree"), input: list)
      == refused(1, "line {line}: {lone_return}")
    expect read_file_bytes("tree") is none
  })
}

test "a spreadsheet's failed lookup isn't taken for a comment" with scenarios {
  with_tool(() => {
    write_file("list", "candidates: Ada, Ben\nAda\nAda\nBen\n#N/A, Ben\n#N/A, Ben\n")
    expect run_command(each("count list", "pack list -o tree"))
      == refused(1, "line 5: a comment needs a space after its #")
    expect read_file_bytes("tree") is none
  })
}

test "a quoted name with a comma doesn't become two candidates" with scenarios {
  with_tool(() => {
    write_file("list", "candidates: \"Smith, Jo\", Ben\n3: \"Smith, Jo\"\n2: Ben\n")
    expect run_command(each("count list", "pack list -o tree"))
      == refused(1, "line 1: unpaired quote: a name in a list can't hold a comma, even in quotes")
    expect read_file_bytes("tree") is none
  })
}

test "quotes in pairs, and comments of each kind, are still accepted" with scenarios {
  bob = `Robert "Bob" Lee`
  report = """
    Ballots cast: 5

    Round 1
      Robert "Bob" Lee  3
      Ben               2
      (exhausted)       0
      (total)           5

    Winner: Robert "Bob" Lee, with 3 of the 5 ballots not exhausted.

    Head to head
      Robert "Bob" Lee  3  Ben  2  (neither)  0

    """

  with_tool(() => {
    write_file("list", "#ward 4\ncandidates: {bob}, Ben\n#\n3: {bob}\n  # box 2\n#\tsealed\n2: Ben")
    expect run_command("count list") == CommandResult { stdout: report }
  })
}

test "one person who is listed twice can't have their vote split" with scenarios {
  with_tool(() => {
    write_file("b.txt", "candidates: YILMAZ, Yılmaz, Ben\n2: YILMAZ\n3: Yılmaz\n4: Ben\n")
    expect run_command(each("count b.txt", "pack b.txt -o a.tree"))
      == refused(1, "line 1: the name \"Yılmaz\" is listed twice")

    write_file("n.txt", "Jo Li\nJo\u{a0}Li\nBen\n")
    write_file("p.csv", "Id,Choice 1,Choice 2\n1,Jo Li,\n2,Jo\u{a0}Li,\n3,Ben,\n")
    expect run_command("load p.csv --names n.txt --ranks Choice -o a.tree")
      == refused(1, "\"n.txt\": line 2: the name \"Jo\u{a0}Li\" is listed twice")
    expect read_file_bytes("a.tree") is none
  })
}

test "a list that states its total can't elect someone else by being cut short" with scenarios {
  whole = "ballots: 9\ncandidates: Ada, Ben, Cy\n4: Ada\n3: Ben\n2: Cy, Ben\n"
  with_tool(() => {
    expect run_command("count -", input: whole).stdout.contains("Winner: Ben")
    expect run_command("count -", input: whole.trim_suffix(" Ben\n"))
      == refused(1, "the list doesn't end with a line feed, so it may have been cut short")
  })
}

test "a total changes neither the report nor the packed file" with scenarios {
  list = "candidates: Ada, Ben, Cy\r\n#\r\n1:\r\n4: Ada\r\n3: Ben\r\n2: Cy, Ben\r\n"
  stated = "{each("# Ward 4\r\n", "\u{feff}")}ballots: 10\r\n{list}"
  report = """
    Ballots cast: 10

    Round 1
      Ada           4
      Ben           3
      Cy            2
      (exhausted)   1
      (total)      10
      Cy is dropped. Transfer of 2 ballots, in 1 branch:
        to Ada       0
        to Ben       2
        (exhausted)  0

    Round 2
      Ada           4
      Ben           5
      (exhausted)   1
      (total)      10

    Winner: Ben, with 5 of the 9 ballots not exhausted.

    Head to head
      Ada  4  Ben  5  (neither)  1
      Ada  4  Cy   2  (neither)  4
      Ben  3  Cy   2  (neither)  5

    """

  with_tool(() => {
    expect run_command("count -", input: stated) == CommandResult { stdout: report }
    expect run_command("count -", input: list) == CommandResult { stdout: report }
    expect run_command("pack - -o stated", input: stated).exit_code == 0
    expect run_command("pack - -o plain", input: list).exit_code == 0
    expect read_file_bytes("stated") == read_file_bytes("plain")
  })
}

test "a list that misses its total isn't counted, and saves or replaces nothing" with scenarios {
  (rest, reason) = each(
    ("", "700"),
    ("200: Cy, Ben\n200: Cy, Ben\n", "1100"),
    ("20:", "720, and it doesn't end with a line feed, so it may have been cut short"),
  )

  list = "ballots: 900\ncandidates: Ada, Ben, Cy\n400: Ada\n300: Ben\n{rest}"
  refusal = refused(1, "the list's total is 900, but its ballots add up to {reason}")
  with_tool(() => {
    write_file("list", list)
    expect run_command("pack library -o old").exit_code == 0
    packed = read_file_bytes("old")
    for command in ["count", "pack -o new", "pack -o old"] {
      expect run_command("{command} list") == refusal
      expect run_command("{command} -", input: list) == refusal
    }

    expect run_command("count new") == refused(2, "\"new\": no such file or folder")
    expect read_file_bytes("old") == packed
  })
}
