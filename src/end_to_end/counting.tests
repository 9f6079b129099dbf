// The report that `count` prints, and its options.
import server/scenarios { CommandResult, run_command, start_command }
import ./setup { library_report, refused, with_tool }

test "a whole count, worked by hand" with scenarios {
  with_tool(() => {
    expect run_command("count library --withdrawn Eli --tie-order Dee,Cy,Ben,Ada")
      == CommandResult { stdout: library_report }
  })
}

test "the count stops at a tie that it wasn't told how to break" with scenarios {
  with_tool(() => {
    result = run_command("count library {each("", "--tie-order Dee,Cy")}")
    expect result.exit_code == 4 and result.stderr.contains("--tie-order")
    expect result.stdout.contains(
      "\nTie for last place, with 2 votes each: Dee, Eli.\nNo winner yet"
    )
    expect not result.stdout.contains("Round 2") and result.stdout.contains("Head to head")
  })
}

test "a tie at no votes is disclosed too, and so is a tie between the last two" with scenarios {
  with_tool(() => {
    report =
      run_command("count - --tie-order D,A,C,B", input: "candidates: A, B, C, D\nA\nB").stdout
    expect report.lines().filter(line => line.contains("Tie for") or line.contains("dropped")) == [
      "  Tie for last place, with 0 votes each: C, D. Of these, the tie order names D first.",
      "  D is dropped, with no ballots to transfer.",
      "  C is dropped, with no ballots to transfer.",
      "  Tie for last place, with 1 vote each: A, B. Of these, the tie order names A first.",
      "  A is dropped. Transfer of 1 ballot, in 1 branch:",
    ]
    expect report.contains("Winner: B, with 1 of the 1 ballot not exhausted.")
  })
}

test "a second --tie-order continues the first, and can't overrule it" with scenarios {
  with_tool(() => {
    expect run_command("count library --withdrawn Eli --tie-order Dee --tie-order Cy,Ben,Ada")
      == CommandResult { stdout: library_report }
    expect run_command("count library --tie-order Dee,Eli --tie-order Eli,Dee")
      == refused(2, "--tie-order: the name Eli is listed twice")
  })
}

test "there's no winner without a ballot, or without a candidate" with scenarios {
  with_tool(() => {
    result = if each(true, false) {
      run_command("count -", input: "candidates: A")
    } else {
      run_command("count library --withdrawn Ada,Ben --withdrawn Cy,Dee,Eli")
    }

    expect result.exit_code == 0
    expect result.stdout.ends_with("\nNo winner: no ballot ranks a candidate who is standing.\n")
  })
}

test "made-up ballots can be counted" with scenarios {
  with_tool(() => {
    ballots = run_command("make --ballots 2500 --candidates 4 --seed 7").stdout
    report = run_command("count - --tie-order Ada,Ben,Cy,Dee", input: ballots).stdout
    expect report.starts_with("Ballots cast: 2,500\n") and report.contains("\nWinner: ")
    expect run_command("make {each("--ballots=-1", "--candidates 0")}").exit_code == 2
  })
}

test "nothing is counted from bad input" with scenarios {
  with_tool(() => {
    expect run_command("count -", input: "candidates: A\nA\nB")
      == refused(1, "line 3: there's no candidate named B")
    expect run_command("count x") == refused(2, "\"x\": no such file or folder")
    expect run_command("count library --withdrawn Flo")
      == refused(2, "--withdrawn: there's no candidate named Flo")
    expect run_command("count library --tie-order Ada,Ben,Ada")
      == refused(2, "--tie-order: the name Ada is listed twice")
    expect run_command("count library --tie-order Ada,")
      == refused(2, "--tie-order: a candidate's name is missing")
  })
}

test "a reader that goes away ends the tool with 141" with scenarios {
  with_tool(() => {
    process = start_command("count library --tie-order Dee,Eli,Cy,Ben,Ada")
    process.close_output()
    expect process.wait_for_exit(1m) == 141
  })
}
