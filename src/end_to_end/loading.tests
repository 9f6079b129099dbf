// Loading cast vote records, and counting them.
import server/scenarios { CommandResult, read_file_bytes, run_command, write_file }
import ./setup { load_both, refused, with_records, with_tool }

const loaded_report = """
  Ballots cast: 15
  Loaded with: --overvote stop --max-skips 1
  Tie order: Cy; Ben; Smith, Jo

  Round 1
    Smith, Jo          5
    Ben                3
    Cy                 3
    Write-in           1
    (exhausted)        3
      blank            1
      overvote         1
      skipped ranks    1
      out of choices   0
    (total)           15
    Write-in is dropped. Transfer of 1 ballot, in 1 branch:
      to Smith, Jo  0
      to Ben        0
      to Cy         0
      (exhausted)   1

  Round 2
    Smith, Jo          5
    Ben                3
    Cy                 3
    (exhausted)        4
      blank            1
      overvote         1
      skipped ranks    2
      out of choices   0
    (total)           15
    Tie for last place, with 3 votes each: Ben; Cy. Of these, the tie order names Cy first.
    Cy is dropped. Transfer of 3 ballots, in 1 branch:
      to Smith, Jo  0
      to Ben        1
      (exhausted)   2

  Round 3
    Smith, Jo          5
    Ben                4
    (exhausted)        6
      blank            1
      overvote         2
      skipped ranks    2
      out of choices   1
    (total)           15

  Winner: Smith, Jo, with 5 of the 9 ballots not exhausted.

  Head to head
    Smith, Jo  5  Ben       4  (neither)  6
    Smith, Jo  6  Cy        4  (neither)  5
    Smith, Jo  6  Write-in  1  (neither)  8
    Ben        4  Cy        4  (neither)  7
    Ben        5  Write-in  1  (neither)  9
    Cy         5  Write-in  1  (neither)  9

  """

const report_without_smith = """
  Ballots cast: 15
  Loaded with: --overvote stop --max-skips 1
  Withdrawn: Smith, Jo; Write-in

  Round 1
    Ben                4
    Cy                 4
    (exhausted)        7
      blank            1
      overvote         2
      skipped ranks    3
      out of choices   1
    (total)           15

  Tie for last place, with 4 votes each: Ben; Cy.
  No winner yet: the count needs a tie order that names each of them.

  Head to head
    Ben  4  Cy  4  (neither)  7

  """

test "records are loaded, and each exhausted ballot is shown under its cause" with scenarios {
  with_records(() => {
    loaded = run_command("{load_both} --max-skips 1 --ballots 15 -o a.tree")
    expect loaded.exit_code == 0 and loaded.stdout == ""
    expect run_command(`count a.tree --tie-order "Cy, Ben" --tie-order "Smith, Jo"`)
      == CommandResult { stdout: loaded_report }

    tied = run_command(`count a.tree --withdrawn "Smith, Jo" --withdrawn Write-in`)
    expect tied.exit_code == 4 and tied.stdout == report_without_smith

    again = run_command("pack a.tree -o again")
    ranks = "Check the ranks, highest first:\n  Choice 1\n  Choice 2\n  Choice 3\n  Choice 4\n"
    expect CommandResult { ..again, stderr: again.stderr + ranks } == loaded
    expect read_file_bytes("again") == read_file_bytes("a.tree")
  })
}

const report_with_skipped_overvotes = """
  Ballots cast: 15
  Loaded with: --overvote skip

  Round 1
    Smith, Jo          5
    Ben                5
    Cy                 3
    Write-in           1
    (exhausted)        1
      blank            1
      overvote         0
      skipped ranks    0
      out of choices   0
    (total)           15
    Write-in is dropped. Transfer of 1 ballot, in 1 branch:
      to Smith, Jo  0
      to Ben        1
      to Cy         0
      (exhausted)   0

  Round 2
    Smith, Jo          5
    Ben                6
    Cy                 3
    (exhausted)        1
      blank            1
      overvote         0
      skipped ranks    0
      out of choices   0
    (total)           15
    Cy is dropped. Transfer of 3 ballots, in 1 branch:
      to Smith, Jo  0
      to Ben        2
      (exhausted)   1

  Round 3
    Smith, Jo          5
    Ben                8
    (exhausted)        2
      blank            1
      overvote         0
      skipped ranks    0
      out of choices   1
    (total)           15

  Winner: Ben, with 8 of the 13 ballots not exhausted.

  Head to head
    Smith, Jo  5  Ben       8  (neither)  2
    Smith, Jo  6  Cy        4  (neither)  5
    Smith, Jo  6  Write-in  1  (neither)  8
    Ben        8  Cy        5  (neither)  2
    Ben        9  Write-in  1  (neither)  5
    Cy         6  Write-in  1  (neither)  8

  """

test "overvotes can be passed over, with no limit on skipped ranks" with scenarios {
  with_records(() => {
    loaded = run_command("{load_both} --overvote skip -o b.tree")
    expect loaded.exit_code == 0 and loaded.stdout == ""
    expect run_command("count b.tree") == CommandResult { stdout: report_with_skipped_overvotes }
  })
}

test "a load lists its ranks once, so that a column that's left out can be seen" with scenarios {
  with_tool(() => {
    write_file("n.txt", "Ada\nBen\nCy\n")
    write_file("p1.csv", "Id,Choice 1,Choice 2,Choice 10\n1,Ben,,\n2,Ben,Ada,\n")
    write_file("p2.csv", "Id,Choice 1,Choice 2,choice 3,Choice 10\n3,Ada,,,\n")
    loaded = run_command("load p1.csv p2.csv --names n.txt --ranks Choice --ballots 3 -o a.tree")
    packed = run_command("pack a.tree -o again").stderr
    expect loaded == CommandResult {
      stderr: "{packed}Check the ranks, highest first:\n  Choice 1\n  Choice 2\n  Choice 10\n",
    }
  })
}

test "a heading with a line break or a color code is listed as one plain line" with scenarios {
  with_records(() => {
    write_file("p.csv", "\"Choice\n1\",Choice 2\u{1b}[8m\n")
    expect run_command("load p.csv --names names.txt --ranks Choice -o a.tree").stderr
      .ends_with("first:\n  Choice\\x0a1\n  Choice 2\\x1b[8m\n")
  })
}

test "ranks that are out of order, or from two contests, are refused" with scenarios {
  (records, problem) = each(
    (
      "Id,2027 Choice 1,2027 Choice 10,2027 Choice 2\n1,Ada,,\n2,Ada,,\n3,Ben,,\n4,Ben,,\n5,Cy,Ada,Ben\n",
      `the ranks' numbers go down, from "2027 Choice 10" to "2027 Choice 2"`,
    ),
    (
      "Id,First Choice,Second Choice,First Choice,Second Choice\n1,Ada,,,\n2,Cy,,Ben,\n",
      `two ranks have the heading "First Choice"`,
    ),
  )

  with_tool(() => {
    write_file("n.txt", "Ada\nBen\nCy\n")
    write_file("p.csv", records)
    expect run_command("load p.csv --names n.txt --ranks Choice -o a.tree")
      == refused(1, "\"p.csv\": line 1: {problem}")
    expect read_file_bytes("a.tree") is none
  })
}

test "a bad row or name is refused with its file and line, and nothing is saved" with scenarios {
  with_records(() => {
    write_file(
      "p.csv",
      "Id,Choice 1,Choice 2,Note\n1,Ben,Cy,\"two\nlines\"\n2,overvote,Bne,\n3,Ben\n",
    )
    expect run_command("load p.csv --names names.txt --ranks Choice -o a.tree")
      == refused(1, "\"p.csv\": line 4: there's no candidate named Bne")
    expect run_command("{load_both} p.csv -o a.tree") == refused(
      1,
      "\"p.csv\": line 1: the ranks don't have the first file's headings, in the same order",
    )

    write_file("names.txt", "\u{feff}Ben\r\nOvervote\r\n")
    expect run_command("{load_both} -o a.tree")
      == refused(1, "\"names.txt\": line 2: a candidate can't be named Overvote")
    expect read_file_bytes("a.tree") is none
  })
}

test "records that miss their total, or may be cut short, save or replace nothing" with scenarios {
  cut = "\"p.csv\": line 3: the file doesn't end with a line feed, so it may have been cut short"
  with_records(() => {
    write_file("p.csv", "Id,Choice 1,Choice 2\n1,Ben,Cy\n2,Cy,")
    command = "load p.csv --names names.txt --ranks Choice -o a.tree"
    expect run_command(command).exit_code == 0
    packed = read_file_bytes("a.tree")

    expect run_command("{command} --ballots 2") == refused(1, cut)
    expect run_command("{command} --ballots 3")
      == refused(1, "{cut}, and --ballots is 3, but the records' ballots add up to 2")
    expect run_command("{load_both} --ballots 14 -o a.tree")
      == refused(1, "--ballots is 14, but the records' ballots add up to 15")
    expect read_file_bytes("a.tree") == packed
  })
}

test "a wrong option of load is refused" with scenarios {
  command = each(
    "{load_both} -o tree --overvote ignore",
    "{load_both} -o tree --max-skips -1",
    "{load_both} -o tree --ballots -1",
    "{load_both} -o tree .",
    "{load_both}",
    "load --names names.txt --ranks Choice -o tree",
    "load p1.csv --ranks Choice -o tree",
    "load p1.csv --names names.txt -o tree",
  )

  with_records(() => {
    expect run_command(command).exit_code == 2 and read_file_bytes("tree") is none
  })
}
