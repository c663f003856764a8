// Reads one row of a timesheet as a piece of work.
import time { Date }
import ../books { Report }
import ../terms { Grade, Worked }

// Why one row can't be read.
pub type Flaw =
  | split_hours
  | too_many_cells
  | bad_day
  | no_client
  | no_consultant
  | bad_minutes
  | bad_hours
  | time_out_of_range
  | bad_grade

// A row's cells as they were written. The header is line 1.
pub data Row {
  line: Int,
  day: Text,
  client: Text,
  consultant: Text,
  time: Text,
  is_in_hours: Bool,
  note: Text,
  grade: Text,
  // A sign of a separator in a cell that wasn't quoted, which puts every cell in doubt.
  misfit: Flaw?,
}

// What the row says was done. It's standard time if the row gives no grade.
pub fn Row.report(self) -> Report fails Flaw {
  if @misfit is some(flaw) { fail flaw }
  day = Date.parse(@day) else fail Flaw.bad_day
  if @client.is_empty() { fail Flaw.no_client }
  if @consultant.is_empty() { fail Flaw.no_consultant }
  minutes = if @is_in_hours {
    read_hours(@time) else fail Flaw.bad_hours
  } else {
    read_digits(@time) else fail Flaw.bad_minutes
  }

  worked = Worked.of(minutes) else fail Flaw.time_out_of_range
  grade = if @grade.is_empty() {
    Grade.standard
  } else {
    Grade.from_name(@grade.lower_ascii()) else fail Flaw.bad_grade
  }

  Report { day, consultant: @consultant, grade, worked, note: @note }
}

// Reads hours that are written 2, 1.5, 1,5 or 1:30, to the nearest minute. This isn't the work
// form's `lengths.parse`. Here 2 is two hours, there are no units or spaces, and there can be any
// number of places.
pub fn read_hours(hours: Str) -> Int? {
  if hours.cut(':') is (before, some(after)) {
    minutes = try read_digits(after)
    if after.size != 2 or minutes >= 60 { return none }
    return try read_digits(before) * 60 + minutes
  }

  decimal = hours.replace(",", ".")
  (before, some(fraction)) = decimal.cut('.') else return try read_digits(hours) * 60
  if fraction.is_empty() { return none }

  // The places may be too many for an Int, so this is long multiplication by 120.
  var half_minutes = 0
  for digit in reverse fraction.bytes {
    half_minutes = (Int(try digit.to_digit(10)) * 120 + half_minutes) / 10
  }

  (if before.is_empty() { 0 } else { try read_digits(before) }) * 60 + (half_minutes + 1) / 2
}

// Unlike the work form, this allows no spaces, and more than six digits.
fn read_digits(digits: Str) -> Int? { Int(try u32.of(try digits.parse_digits(10))) }
