// The tests in this folder run the real main on a simulated machine. This is what they share.
import server/scenarios { CommandResult, write_file }
import ../main

pub const library: [u8] = embed "../../examples/library.txt"

pub fn with_tool(scene: fn()) {
  scenarios.run(main.main, autostart: false, files: [("library", library.utf8_lossy())], scene)
}

pub fn refused(exit_code: Int, message: Str) -> CommandResult {
  CommandResult { exit_code, stderr: "ballot-tree: {message}\n" }
}

pub const library_report = """
  Ballots cast: 22
  Withdrawn: Eli
  Tie order: Dee, Cy, Ben, Ada

  Round 1
    Ada           8
    Ben           6
    Cy            3
    Dee           3
    (exhausted)   2
    (total)      22
    Tie for last place, with 3 votes each: Cy, Dee. Of these, the tie order names Dee first.
    Dee is dropped. Transfer of 3 ballots, in 2 branches:
      to Ada       0
      to Ben       1
      to Cy        2
      (exhausted)  0

  Round 2
    Ada           8
    Ben           7
    Cy            5
    (exhausted)   2
    (total)      22
    Cy is dropped. Transfer of 5 ballots, in 2 branches:
      to Ada       0
      to Ben       3
      (exhausted)  2

  Round 3
    Ada           8
    Ben          10
    (exhausted)   4
    (total)      22

  Winner: Ben, with 10 of the 18 ballots not exhausted.

  Head to head
    Ada   8  Ben  10  (neither)   4
    Ada   9  Cy   11  (neither)   2
    Ada  14  Dee   3  (neither)   5
    Ben  15  Cy    5  (neither)   2
    Ben  17  Dee   3  (neither)   2
    Cy    9  Dee   3  (neither)  10

  """

const precinct_1 = "\u{feff}Choice 1,Choice 2,Choice 3,Choice 4,Note\r\n"
  + "\"Smith, Jo\",Ben,,,\r\n"
  + "\"Smith, Jo\",overvote,Cy,,\r\n"
  + "\"Smith, Jo\",,,Ben,\"torn,\r\nmarked \"\"copy\"\"\"\r\n"
  + "\"Smith, Jo\",\"Smith, Jo\",Cy,,\r\n"
  + "undervote,\"Smith, Jo\",undervote,Undervote,\r\n"
  + "Ben, Cy ,,,\r\n"
  + "Ben,,,,\r\n\r\n"

pub const precinct_2 = """
  Id,Choice 1,Choice 2,Choice 3,Choice 4
  8,Ben,"Smith, Jo",,
  9,Cy,OVERVOTE,Ben,
  10,Cy,,Cy,Ben
  11,Write-in,,undervote,Ben
  12,overvote,Ben,,
  13,,,,
  14,,,overvote,Ben
  15,Cy,,,

  """

pub const load_both = "load p1.csv p2.csv --names names.txt --ranks Choice"

pub fn with_records(scene: fn()) {
  with_tool(() => {
    write_file("names.txt", "Smith, Jo\nBen\nCy\nWrite-in\n")
    write_file("p1.csv", precinct_1)
    write_file("p2.csv", precinct_2)
    scene()
  })
}
