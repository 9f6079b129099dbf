// These tests run the real main on a simulated machine.
import codec
import sim
import server/scenarios {
  CommandResult, check_all_or_nothing, read_file_bytes, run_command, start_command, write_file,
}
import ./end_to_end/setup {
  library, library_report, load_both, precinct_2, refused, with_records, with_tool,
}

test "a whole count, worked by hand" with scenarios {
  with_tool(() => {
    expect run_command("count library --withdrawn Eli --tie-order Dee,Cy,Ben,Ada")
      == CommandResult { stdout: library_report }
  })
}

test "the count stops at a tie that it wasn't told how to break" with scenarios {
  with_tool(() => {
    result = run_command("count library {each("", "--tie-order Dee,Cy")}")
    expect result.exit_code == 4 and result.stderr.contains("--tie-order")
    expect result.stdout.contains(
      "\nTie for last place, with 2 votes each: Dee, Eli.\nNo winner yet"
    )
    expect not result.stdout.contains("Round 2") and result.stdout.contains("Head to head")
  })
}

test "a tie at no votes is disclosed too, and so is a tie between the last two" with scenarios {
  with_tool(() => {
    report =
      run_command("count - --tie-order D,A,C,B", input: "candidates: A, B, C, D\nA\nB").stdout
    expect report.lines().filter(line => line.contains("Tie for") or line.contains("dropped")) == [
      "  Tie for last place, with 0 votes each: C, D. Of these, the tie order names D first.",
      "  D is dropped, with no ballots to transfer.",
      "  C is dropped, with no ballots to transfer.",
      "  Tie for last place, with 1 vote each: A, B. Of these, the tie order names A first.",
      "  A is dropped. Transfer of 1 ballot, in 1 branch:",
    ]
    expect report.contains("Winner: B, with 1 of the 1 ballot not exhausted.")
  })
}

test "there's no winner without a ballot, or without a candidate" with scenarios {
  with_tool(() => {
    result = if each(true, false) {
      run_command("count -", input: "candidates: A")
    } else {
      run_command("count library --withdrawn Ada,Ben --withdrawn Cy,Dee,Eli")
    }

    expect result.exit_code == 0
    expect result.stdout.ends_with("\nNo winner: no ballot ranks a candidate who is standing.\n")
  })
}

test "nothing is counted from bad input" with scenarios {
  with_tool(() => {
    expect run_command("count -", input: "candidates: A\nA\nB")
      == refused(1, "line 3: there's no candidate named B")
    expect run_command("count x") == refused(2, "\"x\": no such file or folder")
    expect run_command("count library --withdrawn Flo")
      == refused(2, "--withdrawn: there's no candidate named Flo")
    expect run_command("count library --tie-order Ada,Ben,Ada")
      == refused(2, "--tie-order: the name Ada is listed twice")
    expect run_command("count library --tie-order Ada,")
      == refused(2, "--tie-order: a candidate's name is missing")
  })
}

test "a reader that goes away ends the tool with 141" with scenarios {
  with_tool(() => {
    process = start_command("count library --tie-order Dee,Eli,Cy,Ben,Ada")
    process.close_output()
    expect process.wait_for_exit(1m) == 141
  })
}

test "a packed file gives the same report" with scenarios {
  with_tool(() => {
    // The signature, names and checksum take 35 bytes, and the tree takes 2 + 10 + 9 + 8 + 6.
    expect run_command("pack library -o tree")
      == CommandResult { stderr: "Packed 22 ballots into 14 nodes and 70 bytes.\n" }
    expect run_command("count tree --withdrawn Eli --tie-order Dee,Cy,Ben,Ada")
      == CommandResult { stdout: library_report }
  })
}

test "a damaged packed file isn't counted" with scenarios {
  with_tool(() => {
    expect run_command("pack library -o tree").exit_code == 0
    packed = read_file_bytes("tree") else panic("it was saved")
    write_file("tree", packed[..packed.size - 1])
    expect run_command("count tree") == refused(1, "the packed file is damaged or incomplete")
  })
}

test "made-up ballots can be counted" with scenarios {
  with_tool(() => {
    ballots = run_command("make --ballots 2500 --candidates 4 --seed 7").stdout
    report = run_command("count - --tie-order Ada,Ben,Cy,Dee", input: ballots).stdout
    expect report.starts_with("Ballots cast: 2,500\n") and report.contains("\nWinner: ")
    expect run_command("make {each("--ballots=-1", "--candidates 0")}").exit_code == 2
  })
}

test "the largest number of ballots is packed and counted exactly" with scenarios {
  third = Int.max_value() / 3
  ballots = "candidates: A, B, C\n{third + 2}: A\n{third}: B\n{third - 1}: C, B, A"
  with_tool(() => {
    expect run_command("pack - -o tree", input: ballots).exit_code == 0
    expect run_command("count tree").stdout.contains(
      "Winner: B, with 6,148,914,691,236,517,203 of the 9,223,372,036,854,775,807 ballots"
    )
  })
}

test "a second --tie-order continues the first, and can't overrule it" with scenarios {
  with_tool(() => {
    expect run_command("count library --withdrawn Eli --tie-order Dee --tie-order Cy,Ben,Ada")
      == CommandResult { stdout: library_report }
    expect run_command("count library --tie-order Dee,Eli --tie-order Eli,Dee")
      == refused(2, "--tie-order: the name Eli is listed twice")
  })
}

test "packing a packed file checks it, and saves the same bytes" with scenarios {
  with_tool(() => {
    first = run_command("pack library -o tree")
    expect run_command("pack tree -o again") == first
    var packed = read_file_bytes("tree") else panic("it was saved")
    expect read_file_bytes("again") == packed

    packed[40] ^= 1
    write_file("tree", packed)
    expect run_command("pack tree -o other")
      == refused(1, "the packed file is damaged or incomplete")
    expect read_file_bytes("other") is none
  })
}

test "a file that an earlier version packed with odd quotes still opens" with scenarios {
  packed = codec.from_hex(
    "8942414c4c4f54010e22536d6974682c4a6f222c42656e05020202080102030b01020100010103feeb7aee3020cb28"
  ) else panic("it's hex")

  with_tool(() => {
    write_file("tree", packed)
    expect run_command("count tree").stdout.contains(`Winner: "Smith, with 3 of the 5 ballots`)
    expect run_command("pack tree -o again").exit_code == 0 and read_file_bytes("again") == packed
  })
}

test "a file that an earlier version packed with one person listed twice still opens"
    with scenarios {
  (hex, winner) = each(
    (
      "8942414c4c4f54011b59494c4d415a2c59c4b16c6d617a2c4a6f204c692c4a6fc2a04c6905010202040002030ee48a82cefa8fff9b",
      "Yılmaz",
    ),
    (
      "8942414c4c4f54020c4a6f204c690a4a6fc2a04c69000001010100010001008db4e2b21316c663",
      "Jo\u{a0}Li",
    ),
  )

  packed = codec.from_hex(hex) else panic("it's hex")
  with_tool(() => {
    write_file("tree", packed)
    expect run_command("count tree").stdout.contains("Winner: {winner}, with")
    expect run_command("pack tree -o again").exit_code == 0 and read_file_bytes("again") == packed
  })
}
