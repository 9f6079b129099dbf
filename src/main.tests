// These tests run the real main on a simulated machine.
import codec
import sim
import server/scenarios {
  CommandResult, check_all_or_nothing, read_file_bytes, run_command, start_command, write_file,
}
import ./end_to_end/setup {
  library, library_report, load_both, precinct_2, refused, with_records, with_tool,
}

test "a whole count, worked by hand" with scenarios {
  with_tool(() => {
    expect run_command("count library --withdrawn Eli --tie-order Dee,Cy,Ben,Ada")
      == CommandResult { stdout: library_report }
  })
}

test "the count stops at a tie that it wasn't told how to break" with scenarios {
  with_tool(() => {
    result = run_command("count library {each("", "--tie-order Dee,Cy")}")
    expect result.exit_code == 4 and result.stderr.contains("--tie-order")
    expect result.stdout.contains(
      "\nTie for last place, with 2 votes each: Dee, Eli.\nNo winner yet"
    )
    expect not result.stdout.contains("Round 2") and result.stdout.contains("Head to head")
  })
}

test "a tie at no votes is disclosed too, and so is a tie between the last two" with scenarios {
  with_tool(() => {
    report =
      run_command("count - --tie-order D,A,C,B", input: "candidates: A, B, C, D\nA\nB").stdout
    expect report.lines().filter(line => line.contains("Tie for") or line.contains("dropped")) == [
      "  Tie for last place, with 0 votes each: C, D. Of these, the tie order names D first.",
      "  D is dropped, with no ballots to transfer.",
      "  C is dropped, with no ballots to transfer.",
      "  Tie for last place, with 1 vote each: A, B. Of these, the tie order names A first.",
      "  A is dropped. Transfer of 1 ballot, in 1 branch:",
    ]
    expect report.contains("Winner: B, with 1 of the 1 ballot not exhausted.")
  })
}

test "there's no winner without a ballot, or without a candidate" with scenarios {
  with_tool(() => {
    result = if each(true, false) {
      run_command("count -", input: "candidates: A")
    } else {
      run_command("count library --withdrawn Ada,Ben --withdrawn Cy,Dee,Eli")
    }

    expect result.exit_code == 0
    expect result.stdout.ends_with("\nNo winner: no ballot ranks a candidate who is standing.\n")
  })
}

test "nothing is counted from bad input" with scenarios {
  with_tool(() => {
    expect run_command("count -", input: "candidates: A\nA\nB")
      == refused(1, "line 3: there's no candidate named B")
    expect run_command("count x") == refused(2, "\"x\": no such file or folder")
    expect run_command("count library --withdrawn Flo")
      == refused(2, "--withdrawn: there's no candidate named Flo")
    expect run_command("count library --tie-order Ada,Ben,Ada")
      == refused(2, "--tie-order: the name Ada is listed twice")
    expect run_command("count library --tie-order Ada,")
      == refused(2, "--tie-order: a candidate's name is missing")
  })
}

test "a reader that goes away ends the tool with 141" with scenarios {
  with_tool(() => {
    process = start_command("count library --tie-order Dee,Eli,Cy,Ben,Ada")
    process.close_output()
    expect process.wait_for_exit(1m) == 141
  })
}

test "a packed file gives the same report" with scenarios {
  with_tool(() => {
    // The signature, names and checksum take 35 bytes, and the tree takes 2 + 10 + 9 + 8 + 6.
    expect run_command("pack library -o tree")
      == CommandResult { stderr: "Packed 22 ballots into 14 nodes and 70 bytes.\n" }
    expect run_command("count tree --withdrawn Eli --tie-order Dee,Cy,Ben,Ada")
      == CommandResult { stdout: library_report }
  })
}

test "a damaged packed file isn't counted" with scenarios {
  with_tool(() => {
    expect run_command("pack library -o tree").exit_code == 0
    packed = read_file_bytes("tree") else panic("it was saved")
    write_file("tree", packed[..packed.size - 1])
    expect run_command("count tree") == refused(1, "the packed file is damaged or incomplete")
  })
}

test "made-up ballots can be counted" with scenarios {
  with_tool(() => {
    ballots = run_command("make --ballots 2500 --candidates 4 --seed 7").stdout
    report = run_command("count - --tie-order Ada,Ben,Cy,Dee", input: ballots).stdout
    expect report.starts_with("Ballots cast: 2,500\n") and report.contains("\nWinner: ")
    expect run_command("make {each("--ballots=-1", "--candidates 0")}").exit_code == 2
  })
}

test "the largest number of ballots is packed and counted exactly" with scenarios {
  third = Int.max_value() / 3
  ballots = "candidates: A, B, C\n{third + 2}: A\n{third}: B\n{third - 1}: C, B, A"
  with_tool(() => {
    expect run_command("pack - -o tree", input: ballots).exit_code == 0
    expect run_command("count tree").stdout.contains(
      "Winner: B, with 6,148,914,691,236,517,203 of the 9,223,372,036,854,775,807 ballots"
    )
  })
}

test "a second --tie-order continues the first, and can't overrule it" with scenarios {
  with_tool(() => {
    expect run_command("count library --withdrawn Eli --tie-order Dee --tie-order Cy,Ben,Ada")
      == CommandResult { stdout: library_report }
    expect run_command("count library --tie-order Dee,Eli --tie-order Eli,Dee")
      == refused(2, "--tie-order: the name Eli is listed twice")
  })
}

test "packing a packed file checks it, and saves the same bytes" with scenarios {
  with_tool(() => {
    first = run_command("pack library -o tree")
    expect run_command("pack tree -o again") == first
    var packed = read_file_bytes("tree") else panic("it was saved")
    expect read_file_bytes("again") == packed

    packed[40] ^= 1
    write_file("tree", packed)
    expect run_command("pack tree -o other")
      == refused(1, "the packed file is damaged or incomplete")
    expect read_file_bytes("other") is none
  })
}

test "a file that an earlier version packed with odd quotes still opens" with scenarios {
  packed = codec.from_hex(
    "8942414c4c4f54010e22536d6974682c4a6f222c42656e05020202080102030b01020100010103feeb7aee3020cb28"
  ) else panic("it's hex")

  with_tool(() => {
    write_file("tree", packed)
    expect run_command("count tree").stdout.contains(`Winner: "Smith, with 3 of the 5 ballots`)
    expect run_command("pack tree -o again").exit_code == 0 and read_file_bytes("again") == packed
  })
}

const table_of_three = """
  Candidate,Round 1,Round 2
  Ada,1400,1500
  Ben,1200,1900
  Cy,900,
  (exhausted),20,120
  (total),3520,3520
  (result),Cy is dropped,Ben wins

  """

test "--csv prints the rounds as one table, from a list or a packed file" with scenarios {
  with_tool(() => {
    write_file(
      "b.txt",
      "candidates: Ada, Ben, Cy\n1400: Ada\n1200: Ben, Ada\n700: Cy, Ben\n100: Cy, Ada\n100: Cy\n20:\n",
    )
    expect run_command("pack b.txt -o b.tree").exit_code == 0
    expect run_command("count {each("b.txt", "b.tree")} --csv")
      == CommandResult { stdout: table_of_three }
  })
}

const table_without_eli = """
  Candidate,Round 1,Round 2,Round 3,Round 4
  Write-in,0,,,
  Ada,8,8,8,8
  Ben,6,6,8,11
  Cy,4,4,4,
  Dee,2,2,,
  (exhausted),1,1,1,2
  (total),21,21,21,21
  (result),Write-in is dropped,Dee is dropped,Cy is dropped,Ben wins

  """

test "the table shows a count of 0, and has no row for someone who has withdrawn" with scenarios {
  ballots = "candidates: Write-in, Ada, Eli, Ben, Cy, Dee\n"
    + "8: Ada\n6: Ben, Cy\n3: Eli, Cy, Ben\n1: Cy\n2: Dee, Write-in, Ben\n1: Eli\n"
  with_tool(() => {
    write_file("b.txt", ballots)
    expect run_command("count b.txt --withdrawn Eli --csv")
      == CommandResult { stdout: table_without_eli }
  })
}

test "the table doubles quotes, and its numbers are plain digits" with scenarios {
  ballots = "candidates: Robert \"Bob\" Lee, Zoë O'Neil\n"
    + "1000000: Robert \"Bob\" Lee\n999999: Zoë O'Neil\n"
  stdout = "Candidate,Round 1\n"
    + "\"Robert \"\"Bob\"\" Lee\",1000000\n"
    + "Zoë O'Neil,999999\n"
    + "(exhausted),0\n"
    + "(total),1999999\n"
    + "(result),\"Robert \"\"Bob\"\" Lee wins\"\n"
  with_tool(() => {
    expect run_command("count - --csv", input: ballots) == CommandResult { stdout }
  })
}

test "the table has no winner without a vote, or without a candidate" with scenarios {
  with_tool(() => {
    write_file("b.txt", "candidates: Ada, Ben\n3: Ada\n2:\n")
    expect run_command("count b.txt --withdrawn Ada --csv") == CommandResult {
      stdout: "Candidate,Round 1\nBen,0\n(exhausted),5\n(total),5\n(result),no winner\n",
    }

    expect run_command("count b.txt --withdrawn Ada,Ben --csv") == CommandResult {
      stdout: "Candidate,Round 1\n(exhausted),5\n(total),5\n(result),no winner\n",
    }
  })
}

const records_with_each_cause = """
  Id,Choice 1,Choice 2,Choice 3
  1,"Smith, Jo",,
  2,"Smith, Jo",,
  3,"Smith, Jo",,
  4,"Smith, Jo",,
  5,"Smith, Jo",,
  6,Ben,Cy,
  7,Ben,Cy,
  8,Ben,Cy,
  9,Ben,Cy,
  10,Cy,overvote,Ben
  11,Cy,,Ben
  12,Cy,,
  13,,,
  14,overvote,overvote,
  15,,,Ben

  """

const table_with_each_cause = """
  Candidate,Round 1,Round 2
  "Smith, Jo",5,5
  Ben,4,4
  Cy,3,
  (exhausted),3,6
  (exhausted: blank),1,1
  (exhausted: overvote),1,2
  (exhausted: skipped ranks),1,2
  (exhausted: out of choices),0,1
  (total),15,15
  (result),Cy is dropped,"Smith, Jo wins"

  """

test "a loaded file's table divides the exhausted ballots by cause" with scenarios {
  with_tool(() => {
    write_file("n.txt", "Smith, Jo\nBen\nCy\n")
    write_file("p.csv", records_with_each_cause)
    loaded = run_command("load p.csv --names n.txt --ranks Choice --max-skips 0 -o a.tree")
    expect loaded.exit_code == 0 and loaded.stdout == ""
    expect run_command("count a.tree --csv") == CommandResult { stdout: table_with_each_cause }
  })
}

test "--csv changes no refusal" with scenarios {
  with_tool(() => {
    write_file("b.txt", "candidates: Ada, Ben\nAda\nBne\n")
    expect run_command("count b.txt --csv") == refused(1, "line 3: there's no candidate named Bne")

    write_file("damaged", [election.first_packed_byte])
    arguments = each("missing", "damaged", "library --withdrawn Flo", "library --tie-order Ada,Ada")
    result = run_command("count {arguments} --csv")
    expect result == run_command("count {arguments}") and result.exit_code is 1 | 2
  })
}

const library_table = """
  Candidate,Round 1,Round 2,Round 3
  Ada,8,8,8
  Ben,6,7,10
  Cy,3,5,
  Dee,3,,
  (exhausted),2,2,4
  (total),22,22,22
  (result),Dee is dropped,Cy is dropped,Ben wins

  """

test "with --csv, a tie that the order breaks is disclosed on standard error" with scenarios {
  stderr = "Round 1: Tie for last place, with 3 votes each: Cy, Dee. "
    + "Of these, the tie order names Dee first.\n"
  with_tool(() => {
    expect run_command("count library --withdrawn Eli --tie-order Dee,Cy,Ben,Ada --csv")
      == CommandResult { stdout: library_table, stderr }
  })
}

test "so is one that stops the count, and the table ends there with no winner" with scenarios {
  stdout = "Candidate,Round 1,Round 2\nA,2,2\nB,1,2\nC,1,\n(exhausted),0,0\n(total),4,4\n"
    + "(result),C is dropped,no winner\n"
  stderr = "Round 1: Tie for last place, with 1 vote each: B, C. "
    + "Of these, the tie order names C first.\n"
    + "Round 2: Tie for last place, with 2 votes each: A, B.\n"
    + "ballot-tree: there's a tie for last place, so give a --tie-order that covers it\n"
  with_tool(() => {
    expect run_command("count - --csv --tie-order C,B", input: "candidates: A, B, C\n2: A\nB\nC, B")
      == CommandResult { exit_code: 4, stdout, stderr }
  })
}

test "a file that an earlier version packed with one person listed twice still opens"
    with scenarios {
  (hex, winner) = each(
    (
      "8942414c4c4f54011b59494c4d415a2c59c4b16c6d617a2c4a6f204c692c4a6fc2a04c6905010202040002030ee48a82cefa8fff9b",
      "Yılmaz",
    ),
    (
      "8942414c4c4f54020c4a6f204c690a4a6fc2a04c69000001010100010001008db4e2b21316c663",
      "Jo\u{a0}Li",
    ),
  )

  packed = codec.from_hex(hex) else panic("it's hex")
  with_tool(() => {
    write_file("tree", packed)
    expect run_command("count tree").stdout.contains("Winner: {winner}, with")
    expect run_command("pack tree -o again").exit_code == 0 and read_file_bytes("again") == packed
  })
}
