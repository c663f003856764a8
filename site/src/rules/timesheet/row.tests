import ../lengths

test "hours are read as a decimal or with a colon, and in no other way" {
  expect ["2", "1.5", "1,5", "1:30", "0.1", ".25", "0.025", "1.3333333333333333333333"].map(
    read_hours
  ) == [120, 90, 90, 90, 6, 15, 2, 80]
  for written in [
    "", ".", "2.", "-1", "+1", "1:5", "1:60", ":30", "1:30:00", "1.5h", "1. 5", "1,5.0", "1e1",
  ] {
    expect read_hours(written) is none
  }

  expect read_hours("9".repeat(18)) is none
}

test "decimal hours go to the nearest minute" (hours: u8, places: u32) {
  millionths = Int(places % 1_000_000)
  expect read_hours("{hours}.{millionths.zero_pad(6)}")
    == Int(hours) * 60 + (millionths * 60 + 500_000) / 1_000_000
}

test "a timesheet's hours aren't read as the work form reads a time" {
  written = ["2", "1h30", "1 :30", "1.3333333", "1.5"]
  expect written.map(read_hours) == [120, none, none, 80, 90]
  expect written.map(lengths.parse) == [2, 90, 90, none, 90]
}
