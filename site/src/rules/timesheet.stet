// Reads a timesheet, which is a CSV file or rows pasted from a spreadsheet. It knows nothing of the
// clients or of what has been logged.
import csv
import time { Date }
import unicode
import ./books { Report }
import ./terms { Grade, Worked }

pub table Column | title: Str {
  day            | "Day"
  client         | "Client"
  consultant     | "Consultant"
  minutes        | "Minutes worked"
  hours          | "Hours"
  note           | "Note"
  grade          | "Grade"
}

// Why a whole timesheet is refused.
pub type Unreadable =
  | not_utf8
  | empty
  | malformed(csv.ParseError)
  | lacks(Column)
  | repeats(Column)
  | no_time_column
  | both_time_columns

// Why one row can't be read.
pub type Flaw =
  | too_many_cells
  | bad_day
  | no_client
  | no_consultant
  | bad_minutes
  | bad_hours
  | time_out_of_range
  | bad_grade

// A row's cells as they were written. The header is line 1.
pub data Row {
  line: Int,
  day: Text,
  client: Text,
  consultant: Text,
  time: Text,
  is_in_hours: Bool,
  note: Text,
  grade: Text,
  has_too_many_cells: Bool,
}

data Record { line: Int, cells: List<Text> }

const separators: List<csv.Separator> = [',', ';', '\t']

pub fn read(text: Str) -> List<Row> fails Unreadable {
  separator = separators.max_by(it => columns_found(text, it)) else panic("there are three")
  records = split(text, separator) catch error { fail Unreadable.malformed(error) }
  header = records.first() else fail Unreadable.empty
  columns = header.cells.map(column_called)
  check_columns(columns)
  records[1..].map(record => Row {
    line: record.line - header.line + 1,
    day: record.cell(columns, :day),
    client: record.cell(columns, :client),
    consultant: record.cell(columns, :consultant),
    time: record.cell(columns, if columns.has(:hours) { :hours } else { :minutes }),
    is_in_hours: columns.has(:hours),
    note: record.cell(columns, :note),
    grade: record.cell(columns, :grade),
    has_too_many_cells: record.cells.size > columns.size
      and record.cells[columns.size..].any(cell => not cell.is_empty()),
  })
}

// Only the header decides the separator, since the rows may be full of the others.
fn columns_found(text: Str, separator: csv.Separator) -> Int {
  records = split(text, separator, limit: 1) catch _ { return 0 }
  records.sum(header => header.cells.count(cell => column_called(cell) is not none))
}

// The rows that aren't blank. A spreadsheet doesn't quote a copied cell just for having a quote.
fn split(text: Str, separator: csv.Separator, limit: Int? = none) -> List<Record> {
  strict =
    csv.repair(text, separator, csv.Leniency { quotes: :allow_stray, trim_around_quotes: true })
  var reader = csv.reader(strict, separator), records = List<Record>()
  while records.size != limit and reader.next() {
    cells = reader.row.map(cell => as_typed(cell))
    if cells.any(cell => not cell.is_empty()) { records.push(Record { line: reader.line, cells }) }
  }

  records
}

// A cell as the form would have it: on one line, and without the ' that an export may have added.
fn as_typed(cell: Str) -> Text {
  plain = csv.unescape_formula(unicode.trim(cell))
  Text(unicode.trim(plain)).replace("\r\n", " ").replace("\n", " ").replace("\r", " ")
}

fn column_called(title: Str) -> Column? {
  Column.all.first_where(column => column.title.equals_no_case_ascii(title))
}

fn check_columns(columns: [Column?]) fails Unreadable {
  for needed in [Column.day, Column.client, Column.consultant] {
    if not columns.has(needed) { fail Unreadable.lacks(needed) }
  }

  if columns.has(:hours) and columns.has(:minutes) { fail Unreadable.both_time_columns }
  if not columns.has(:hours) and not columns.has(:minutes) { fail Unreadable.no_time_column }
  for column in Column.all {
    if columns.count(it => it == column) > 1 { fail Unreadable.repeats(column) }
  }
}

// It's blank if the timesheet has no such column, or the row stops short of it.
fn Record.cell(self, columns: [Column?], column: Column) -> Text {
  position = columns.find(column) else return ""
  @cells.get(position) else ""
}

// What the row says was done. It's standard time if the row gives no grade.
pub fn Row.report(self) -> Report fails Flaw {
  // That's the only sign of a separator in a cell that wasn't quoted, as in 1,5 between commas.
  if @has_too_many_cells { fail Flaw.too_many_cells }
  day = Date.parse(@day) else fail Flaw.bad_day
  if @client.is_empty() { fail Flaw.no_client }
  if @consultant.is_empty() { fail Flaw.no_consultant }
  minutes = if @is_in_hours {
    minutes_in(@time) else fail Flaw.bad_hours
  } else {
    whole(@time) else fail Flaw.bad_minutes
  }

  worked = Worked.of(minutes) else fail Flaw.time_out_of_range
  grade = if @grade.is_empty() {
    Grade.standard
  } else {
    Grade.from_name(@grade.lower_ascii()) else fail Flaw.bad_grade
  }

  Report { day, consultant: @consultant, grade, worked, note: @note }
}

// Reads hours that are written 2, 1.5, 1,5 or 1:30, to the nearest minute.
fn minutes_in(hours: Str) -> Int? {
  if hours.cut(':') is (before, some(after)) {
    minutes = try whole(after)
    return if after.size == 2 and minutes < 60 { try whole(before) * 60 + minutes } else { none }
  }

  decimal = hours.replace(",", ".")
  (before, some(fraction)) = decimal.cut('.') else return try whole(hours) * 60
  if fraction.is_empty() { return none }

  // A spreadsheet may give any number of places, so this is long multiplication by 120.
  var half_minutes = 0
  for digit in reverse fraction.bytes {
    half_minutes = (Int(try digit.to_digit(10)) * 120 + half_minutes) / 10
  }

  (if before.is_empty() { 0 } else { try whole(before) }) * 60 + (half_minutes + 1) / 2
}

fn whole(digits: Str) -> Int? { Int(try u32.of(try digits.parse_digits(10))) }
