// Packing ballots, and opening packed files.
import codec
import server/scenarios { CommandResult, read_file_bytes, run_command, write_file }
import ./setup { library_report, refused, with_tool }

test "a packed file gives the same report" with scenarios {
  with_tool(() => {
    // The signature, names and checksum take 35 bytes, and the tree takes 2 + 10 + 9 + 8 + 6.
    expect run_command("pack library -o tree")
      == CommandResult { stderr: "Packed 22 ballots into 14 nodes and 70 bytes.\n" }
    expect run_command("count tree --withdrawn Eli --tie-order Dee,Cy,Ben,Ada")
      == CommandResult { stdout: library_report }
  })
}

test "the largest number of ballots is packed and counted exactly" with scenarios {
  third = Int.max_value() / 3
  ballots = "candidates: A, B, C\n{third + 2}: A\n{third}: B\n{third - 1}: C, B, A"
  with_tool(() => {
    expect run_command("pack - -o tree", input: ballots).exit_code == 0
    expect run_command("count tree").stdout.contains(
      "Winner: B, with 6,148,914,691,236,517,203 of the 9,223,372,036,854,775,807 ballots"
    )
  })
}

test "a damaged packed file isn't counted" with scenarios {
  with_tool(() => {
    expect run_command("pack library -o tree").exit_code == 0
    packed = read_file_bytes("tree") else panic("it was saved")
    write_file("tree", packed[..packed.size - 1])
    expect run_command("count tree") == refused(1, "the packed file is damaged or incomplete")
  })
}

test "packing a packed file checks it, and saves the same bytes" with scenarios {
  with_tool(() => {
    first = run_command("pack library -o tree")
    expect run_command("pack tree -o again") == first
    var packed = read_file_bytes("tree") else panic("it was saved")
    expect read_file_bytes("again") == packed

    packed[40] ^= 1
    write_file("tree", packed)
    expect run_command("pack tree -o other")
      == refused(1, "the packed file is damaged or incomplete")
    expect read_file_bytes("other") is none
  })
}

test "a file that an earlier version packed with names that are now refused still opens"
    with scenarios {
  (hex, winner) = each(
    (
      "8942414c4c4f54010e22536d6974682c4a6f222c42656e05020202080102030b01020100010103feeb7aee3020cb28",
      `"Smith, with 3 of the 5 ballots`,
    ),
    (
      "8942414c4c4f54011b59494c4d415a2c59c4b16c6d617a2c4a6f204c692c4a6fc2a04c6905010202040002030ee48a82cefa8fff9b",
      "Yılmaz, with",
    ),
    (
      "8942414c4c4f54020c4a6f204c690a4a6fc2a04c69000001010100010001008db4e2b21316c663",
      "Jo\u{a0}Li, with",
    ),
  )

  packed = codec.from_hex(hex) else panic("it's hex")
  with_tool(() => {
    write_file("tree", packed)
    expect run_command("count tree").stdout.contains("Winner: {winner}")
    expect run_command("pack tree -o again").exit_code == 0 and read_file_bytes("again") == packed
  })
}
