fn with_commas() -> Roster { Roster.parse("Smith, Jo\nSmith\nJo\nBen", '\n') }

test "a value that is one name means that candidate, and others are split at each comma" {
  roster = with_commas()
  expect roster.find_all([]) == []
  expect roster.find_all([each("Smith, Jo", " Smith, Jo ")]) == [0]
  expect roster.find_all(["Smith,Jo"]) == [1, 2]
  expect roster.find_all(["Ben, Smith, Jo", "Smith, Jo"]) == [3, 1, 2, 0]
}

test "a name can't be missing, unknown or given twice" {
  roster = with_commas()
  expect roster.find_all(["Ben", each("", "Jo,")]) fails :empty
  expect roster.find_all(["Smith, Al"]) fails :unknown("Al")
  expect roster.find_all(["Smith, Jo", "Ben", "Smith, Jo"]) fails :repeated("Smith, Jo")
}

test "names are listed with semicolons if any candidate's has a comma" {
  expect with_commas().list([3, 0]) == "Ben; Smith, Jo"
  expect with_commas().list([1, 2]) == "Smith; Jo"
  expect Roster.parse("Smith, Jo").list([0, 1]) == "Smith, Jo"
}
