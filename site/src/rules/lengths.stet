// Reads and writes lengths of time the way that people do.

// Writes 90 as "1h 30m", 120 as "2h" and -45 as "−45m".
pub fn show(minutes: Int) -> Text {
  sign = if minutes < 0 { "−" } else { "" }
  (hours, rest) = (minutes.abs() / 60, minutes.abs() % 60)
  if rest == 0 { return "{sign}{hours.with_commas()}h" }
  if hours == 0 { "{sign}{rest}m" } else { "{sign}{hours.with_commas()}h {rest}m" }
}

pub fn show_signed(minutes: Int) -> Text {
  if minutes > 0 { "+{show(minutes)}" } else { show(minutes) }
}

// Reads "45", "45m", "1:30", "1h 30m", "1h30" or "1.5h" as minutes. A bare number is minutes if
// it's whole, and otherwise hours. This is for the work form. A timesheet's column says what its
// unit is, so timesheet/row.stet reads that in its own way.
pub fn parse(typed: Str) -> Int? {
  text = typed.trim().lower_ascii().replace(",", ".")
  if text.cut(':') is (hours, some(minutes)) {
    if minutes.size != 2 { return none }
    return try whole(hours) * 60 + try under_an_hour(minutes)
  }

  if text.cut('h') is (hours, some(after)) {
    rest = without_prefix(after, ["ours", "our", "rs", "r"]).trim()
    if rest.is_empty() { return decimal_hours(hours) }
    return try whole(hours) * 60 + try under_an_hour(without_minutes_unit(rest))
  }

  if text.has('.') { decimal_hours(text) } else { whole(without_minutes_unit(text)) }
}

fn whole(text: Str) -> Int? {
  digits = text.trim()
  if digits.size > 6 { none } else { digits.parse_digits(10) }
}

fn under_an_hour(text: Str) -> Int? {
  minutes = try whole(text)
  if minutes < 60 { minutes } else { none }
}

// The result is to the nearest minute.
fn decimal_hours(text: Str) -> Int? {
  (before, some(fraction)) = text.trim().cut('.') else return try whole(text) * 60
  hours = if before.is_empty() { 0 } else { try whole(before) }
  numerator = try whole(fraction)
  scale = 10.pow(fraction.size)
  if fraction.has(' ') { none } else { hours * 60 + (numerator * 60 + scale / 2) / scale }
}

fn without_minutes_unit(text: Str) -> Str {
  (number, some(unit)) = text.cut('m') else return text
  if unit is "" | "in" | "ins" | "inute" | "inutes" { number } else { text }
}

fn without_prefix(text: Str, prefixes: [Str]) -> Str {
  for prefix in prefixes {
    if text.strip_prefix(prefix) is some(rest) { return rest }
  }

  text
}
