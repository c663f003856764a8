expect [0, 45, 120, 90, -135].map(show) == ["0h", "45m", "2h", "1h 30m", "−2h 15m"]
expect [-5, 0, 5].map(show_signed) == ["−5m", "0h", "+5m"]

test "ninety minutes can be typed in many ways" {
  for typed in [
    "90", " 90m ", "90 mins", "1:30", "1h30", "1 H 30 min", "1.5", "1,5h", "1.50 hours",
  ] {
    expect parse(typed) == 90
  }

  expect [".25", "2hrs", "0.33", "0:05"].map(parse) == [15, 120, 20, 5]
}

test "what isn't clearly a length is refused" {
  for typed in [
    "", "h", "soon", "-5", "1:5", "1:60", "1h 75m", "1.5m", "1.5h 10m", "1 30", "1. 5",
  ] {
    expect parse(typed) is none
  }

  expect parse("9".repeat(30)) is none and parse("1.{"9".repeat(30)}") is none
}

test "a length reads back as it was written" (minutes: u16) {
  expect parse(show(minutes % 6000)) == minutes % 6000
}

test "no text makes the reader panic" (typed: Text) { _ = parse(typed) }
