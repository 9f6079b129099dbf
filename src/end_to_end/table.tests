// The table that `count --csv` prints.
import server/scenarios { CommandResult, run_command, write_file }
import ../election
import ./setup { refused, with_tool }

const table_of_three = """
  Candidate,Round 1,Round 2
  Ada,1400,1500
  Ben,1200,1900
  Cy,900,
  (exhausted),20,120
  (total),3520,3520
  (result),Cy is dropped,Ben wins

  """

test "--csv prints the rounds as one table, from a list or a packed file" with scenarios {
  with_tool(() => {
    write_file(
      "b.txt",
      "candidates: Ada, Ben, Cy\n1400: Ada\n1200: Ben, Ada\n700: Cy, Ben\n100: Cy, Ada\n100: Cy\n20:\n",
    )
    expect run_command("pack b.txt -o b.tree").exit_code == 0
    expect run_command("count {each("b.txt", "b.tree")} --csv")
      == CommandResult { stdout: table_of_three }
  })
}

const table_without_eli = """
  Candidate,Round 1,Round 2,Round 3,Round 4
  Write-in,0,,,
  Ada,8,8,8,8
  Ben,6,6,8,11
  Cy,4,4,4,
  Dee,2,2,,
  (exhausted),1,1,1,2
  (total),21,21,21,21
  (result),Write-in is dropped,Dee is dropped,Cy is dropped,Ben wins

  """

test "the table shows a count of 0, and has no row for someone who has withdrawn" with scenarios {
  ballots = "candidates: Write-in, Ada, Eli, Ben, Cy, Dee\n"
    + "8: Ada\n6: Ben, Cy\n3: Eli, Cy, Ben\n1: Cy\n2: Dee, Write-in, Ben\n1: Eli\n"
  with_tool(() => {
    write_file("b.txt", ballots)
    expect run_command("count b.txt --withdrawn Eli --csv")
      == CommandResult { stdout: table_without_eli }
  })
}

test "the table doubles quotes, and its numbers are plain digits" with scenarios {
  ballots = "candidates: Robert \"Bob\" Lee, Zoë O'Neil\n"
    + "1000000: Robert \"Bob\" Lee\n999999: Zoë O'Neil\n"
  stdout = "Candidate,Round 1\n"
    + "\"Robert \"\"Bob\"\" Lee\",1000000\n"
    + "Zoë O'Neil,999999\n"
    + "(exhausted),0\n"
    + "(total),1999999\n"
    + "(result),\"Robert \"\"Bob\"\" Lee wins\"\n"
  with_tool(() => {
    expect run_command("count - --csv", input: ballots) == CommandResult { stdout }
  })
}

test "the table has no winner without a vote, or without a candidate" with scenarios {
  with_tool(() => {
    write_file("b.txt", "candidates: Ada, Ben\n3: Ada\n2:\n")
    expect run_command("count b.txt --withdrawn Ada --csv") == CommandResult {
      stdout: "Candidate,Round 1\nBen,0\n(exhausted),5\n(total),5\n(result),no winner\n",
    }

    expect run_command("count b.txt --withdrawn Ada,Ben --csv") == CommandResult {
      stdout: "Candidate,Round 1\n(exhausted),5\n(total),5\n(result),no winner\n",
    }
  })
}

const records_with_each_cause = """
  Id,Choice 1,Choice 2,Choice 3
  1,"Smith, Jo",,
  2,"Smith, Jo",,
  3,"Smith, Jo",,
  4,"Smith, Jo",,
  5,"Smith, Jo",,
  6,Ben,Cy,
  7,Ben,Cy,
  8,Ben,Cy,
  9,Ben,Cy,
  10,Cy,overvote,Ben
  11,Cy,,Ben
  12,Cy,,
  13,,,
  14,overvote,overvote,
  15,,,Ben

  """

const table_with_each_cause = """
  Candidate,Round 1,Round 2
  "Smith, Jo",5,5
  Ben,4,4
  Cy,3,
  (exhausted),3,6
  (exhausted: blank),1,1
  (exhausted: overvote),1,2
  (exhausted: skipped ranks),1,2
  (exhausted: out of choices),0,1
  (total),15,15
  (result),Cy is dropped,"Smith, Jo wins"

  """

test "a loaded file's table divides the exhausted ballots by cause" with scenarios {
  with_tool(() => {
    write_file("n.txt", "Smith, Jo\nBen\nCy\n")
    write_file("p.csv", records_with_each_cause)
    loaded = run_command("load p.csv --names n.txt --ranks Choice --max-skips 0 -o a.tree")
    expect loaded.exit_code == 0 and loaded.stdout == ""
    expect run_command("count a.tree --csv") == CommandResult { stdout: table_with_each_cause }
  })
}

const library_table = """
  Candidate,Round 1,Round 2,Round 3
  Ada,8,8,8
  Ben,6,7,10
  Cy,3,5,
  Dee,3,,
  (exhausted),2,2,4
  (total),22,22,22
  (result),Dee is dropped,Cy is dropped,Ben wins

  """

test "with --csv, a tie that the order breaks is disclosed on standard error" with scenarios {
  stderr = "Round 1: Tie for last place, with 3 votes each: Cy, Dee. "
    + "Of these, the tie order names Dee first.\n"
  with_tool(() => {
    expect run_command("count library --withdrawn Eli --tie-order Dee,Cy,Ben,Ada --csv")
      == CommandResult { stdout: library_table, stderr }
  })
}

test "with --csv, a tie that stops the count is disclosed, and nobody wins" with scenarios {
  stdout = "Candidate,Round 1,Round 2\nA,2,2\nB,1,2\nC,1,\n(exhausted),0,0\n(total),4,4\n"
    + "(result),C is dropped,no winner\n"
  stderr = "Round 1: Tie for last place, with 1 vote each: B, C. "
    + "Of these, the tie order names C first.\n"
    + "Round 2: Tie for last place, with 2 votes each: A, B.\n"
    + "ballot-tree: there's a tie for last place, so give a --tie-order that covers it\n"
  with_tool(() => {
    expect run_command("count - --csv --tie-order C,B", input: "candidates: A, B, C\n2: A\nB\nC, B")
      == CommandResult { exit_code: 4, stdout, stderr }
  })
}

test "--csv changes no refusal" with scenarios {
  with_tool(() => {
    write_file("b.txt", "candidates: Ada, Ben\nAda\nBne\n")
    expect run_command("count b.txt --csv") == refused(1, "line 3: there's no candidate named Bne")

    write_file("damaged", [election.first_packed_byte])
    arguments = each("missing", "damaged", "library --withdrawn Flo", "library --tie-order Ada,Ada")
    result = run_command("count {arguments} --csv")
    expect result == run_command("count {arguments}") and result.exit_code is 1 | 2
  })
}
