// What `pack` and `load` may replace, and what a failed save leaves behind.
import server/scenarios {
  check_all_or_nothing, read_file_bytes, run_command, start_command, write_file,
}
import ./setup { library, load_both, precinct_2, refused, with_records, with_tool }

test "packing never replaces the ballots, and saves nothing from bad ones" with scenarios {
  with_tool(() => {
    expect run_command("pack library -o ./library")
      == refused(2, "\"./library\": --out would replace the ballots")
    expect run_command("pack - -o tree", input: "candidates: A\nB").exit_code == 1
    expect read_file_bytes("tree") is none
    expect run_command("pack library -o missing/tree").exit_code == 3
  })
}

test "packing never replaces ballots that come through a pipe" with scenarios {
  with_tool(() => {
    expect run_command("pack - -o library", input: library).exit_code == 2
    expect read_file_bytes("library") == copy library
  })
}

test "records can't be given twice, and no input can be replaced" with scenarios {
  with_records(() => {
    expect run_command("{load_both} ./p1.csv -o c.tree")
      == refused(2, "\"./p1.csv\": these records are given twice")
    expect run_command("{load_both} p3.csv -o c.tree")
      == refused(2, "\"p3.csv\": no such file or folder")
    expect read_file_bytes("c.tree") is none

    name = each("p1.csv", "p2.csv", "names.txt")
    before = read_file_bytes(name)
    expect run_command("{load_both} -o ./{name}")
      == refused(2, "\"./{name}\": --out would replace the input {name}")
    expect read_file_bytes(name) == before
  })
}

test "saving doesn't replace records, another list or a picture" with scenarios {
  (command, name) = each(
    ("load --names names.txt --ranks Choice -o p1.csv p2.csv", "p1.csv"),
    ("pack -o a.txt library", "a.txt"),
    ("pack - -o scan.png", "scan.png"),
  )

  with_records(() => {
    write_file("a.txt", "candidates: Ada\nAda\n")
    write_file("scan.png", concat([[0x89], "PNG\r\n\u{1a}\n"]))
    before = read_file_bytes(name)
    expect run_command(command, input: library)
      == refused(2, "\"{name}\": --out would replace a file that isn't a packed file")
    expect read_file_bytes(name) == before
  })
}

table Saving     | command: Str {
  pack_list      | "pack library"
  pack_packed    | "pack tree"
  pack_from_pipe | "pack -"
  load           | "load p1.csv p2.csv --names names.txt --ranks Choice"
}

type Opening = Int where 0 <= it <= 9

test "whatever is saved, and whatever the file holds, only an empty or packed one is replaced" (
  saving: Saving,
  is_loaded: Bool,
  kept: Opening,
  rest: List<u8>,
) with scenarios {
  with_records(() => {
    signatures = ["{load_both} -o tree", "pack library -o tree"].map(command => {
      expect run_command(command).exit_code == 0
      copy (read_file_bytes("tree") else panic("it was saved"))[..8]
    })

    before = concat([signatures[Int(not is_loaded)].first_items(kept), rest])
    write_file("out", before)
    result = run_command("{saving.command} -o out", input: library)
    if before.is_empty() or signatures.any(signature => before.starts_with(signature)) {
      expect result.exit_code == 0
      expect result == run_command("{saving.command} -o new", input: library)
      expect read_file_bytes("out") == read_file_bytes("new")
    } else {
      expect result.exit_code == 2 and result.stderr.contains("\"out\"")
      expect read_file_bytes("out") == before
    }
  })
}

test "a file isn't replaced if someone else writes it while the ballots are read" with scenarios {
  with_tool(() => {
    if each(true, false) { expect run_command("pack library -o out").exit_code == 0 }
    process = start_command("pack - -o out")
    process.type_bytes(library)
    expect process.wait_for_exit(1s) is none
    write_file("out", precinct_2)
    process.close_input()
    expect process.wait_for_exit(1m) == 2 and read_file_bytes("out") == copy precinct_2.bytes
  })
}

test "whatever fails, a packed file is the old one or the new one" with scenarios {
  with_tool(() => {
    expect run_command("pack - -o tree", input: "candidates: A\nA").exit_code == 0
    check_all_or_nothing("pack library -o tree", reads: ["count tree"])
  })
}

test "whatever fails, a loaded file is the old one or the new one" with scenarios {
  with_records(() => {
    expect run_command("{load_both} -o tree").exit_code == 0
    check_all_or_nothing("{load_both} --overvote skip -o tree", reads: ["count tree"])
  })
}
