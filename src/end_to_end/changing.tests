// Inputs that change while they're read. test/changing.py tries that on the built program.
import sim
import server/scenarios { read_file_bytes, run_command, write_file }
import ./setup { load_both, precinct_2, refused, with_records, with_tool }

test "a list that's rewritten during a count can't elect someone who loses in both" with scenarios {
  (for_ada, for_ben) = ("Ada\n".repeat(3000), "Ben\n".repeat(2000))
  with_tool(() => {
    write_file("list", "candidates: Ada, Ben\n{for_ben}{for_ada}")
    (result, _) = sim.pause_at_file_operation(
      each(1..=12),
      1m,
      () => run_command("count list"),
      _ => write_file("list", "candidates: Ada, Ben\n{for_ada}{for_ben}"),
    )

    expect not result.stdout.contains("Winner: Ben")
  })
}

test "however a list changes as it's read, it's counted as it ends up, or refused" with scenarios {
  start = "candidates: A, B\n{"A\n".repeat(3000)}"
  whole = "{start}{"B, A\n".repeat(2000)}"
  (before, after) = each(
    (start, whole),
    ("{start}B", whole),
    ("{start}C", whole),
    (whole, start),
    (whole, "candidates: A, B\n{"B, A\n".repeat(2000)}{"A\n".repeat(3000)}"),
  )

  with_tool(() => {
    write_file("list", before)
    operation = each(1..=12)
    (result, change) = sim.pause_at_file_operation(
      operation,
      1m,
      () => run_command("count list"),
      _ => write_file("list", after),
    )

    if operation == 12 { expect change is none }  // So no operation was left out.
    expect result == run_command("count list")
      or result == refused(2, "\"list\": it has changed since it was read")
  })
}

test "however an input changes as it's loaded, it's read whole as one version, or refused"
    with scenarios {
  rows = "{precinct_2}{"1,Ben,Cy,,\n".repeat(1000)}"
  (name, before, after): (Text, Text, Text) = each(
    ("p2.csv", rows, rows.replace("Ben,Cy", "Cy,Ben")),
    ("p2.csv", rows, precinct_2),
    ("p2.csv", rows + "2,\"Smi", rows + "2,\"Smith, Jo\",,,\n"),
    ("p2.csv", rows + "2,B\n", rows + "2,Ben,,,\n"),
    ("names.txt", "Smith, Jo\nBen\nCy\nWrite-in\n", "Write-in\nCy\nBen\nSmith, Jo\n"),
  )

  with_records(() => {
    outcomes = [after, before].map(text => {
      write_file(name, text)
      (run_command("{load_both} -o whole"), read_file_bytes("whole"))
    })

    operation = each(1..=40)
    (result, change) = sim.pause_at_file_operation(
      operation,
      1m,
      () => run_command("{load_both} -o tree"),
      _ => write_file(name, after),
    )

    if operation == 40 { expect change is none }  // So no operation was left out.
    if result.exit_code == 0 {
      expect outcomes.has((result, read_file_bytes("tree")))
    } else {
      expect result == refused(2, "\"{name}\": it has changed since it was read")
        or (change is none and result == outcomes[1].0)
      expect read_file_bytes("tree") is none
    }
  })
}
