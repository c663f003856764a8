// Reads a timesheet, which is a CSV file or rows pasted from a spreadsheet. It knows nothing of the
// clients or of what has been logged.
import csv
import time { Date }
import unicode
import ./books { Report }
import ./terms { Grade, Worked }

pub table Column | title: Str {
  day            | "Day"
  client         | "Client"
  consultant     | "Consultant"
  minutes        | "Minutes worked"
  hours          | "Hours"
  note           | "Note"
  grade          | "Grade"
}

// Why a whole timesheet is refused.
pub type Unreadable =
  | not_utf8
  | empty
  | malformed(csv.ParseError)
  // The quote that opens on this line would make one row of several.
  | joins_rows(line: Int)
  | lacks(Column)
  | repeats(Column)
  | no_time_column
  | both_time_columns

// Why one row can't be read.
pub type Flaw =
  | split_hours
  | too_many_cells
  | bad_day
  | no_client
  | no_consultant
  | bad_minutes
  | bad_hours
  | time_out_of_range
  | bad_grade

// A row's cells as they were written. The header is line 1.
pub data Row {
  line: Int,
  day: Text,
  client: Text,
  consultant: Text,
  time: Text,
  is_in_hours: Bool,
  note: Text,
  grade: Text,
  // A sign of a separator in a cell that wasn't quoted, which puts every cell in doubt.
  misfit: Flaw?,
}

data Record { line: Int, cells: List<Text> }

const separators: List<csv.Separator> = [',', ';', '\t']

pub fn read(text: Str) -> List<Row> fails Unreadable {
  separator = separators.max_by(it => columns_found(text, it)) else panic("there are three")
  strict = repaired(text, separator)
  top = split(strict, separator, limit: 1) catch error { fail Unreadable.malformed(error) }
  header = top.first() else fail Unreadable.empty
  columns = header.cells.map(column_called)
  if columns.find(:day) is some(day_at) and joining_quote(strict, separator, day_at) is some(line) {
    fail Unreadable.joins_rows(line - header.line + 1)
  }

  records = split(strict, separator) catch error { fail Unreadable.malformed(error) }
  check_columns(columns)
  records[1..].map(record => Row {
    line: record.line - header.line + 1,
    day: record.cell(columns, :day),
    client: record.cell(columns, :client),
    consultant: record.cell(columns, :consultant),
    time: record.cell(columns, if columns.has(:hours) { :hours } else { :minutes }),
    is_in_hours: columns.has(:hours),
    note: record.cell(columns, :note),
    grade: record.cell(columns, :grade),
    misfit: if separator == ',' and record.may_have_split_hours(header, columns) {
      Flaw.split_hours
    } else if record.cells.size > columns.size
        and record.cells[columns.size..].any(cell => not cell.is_empty()) {
      Flaw.too_many_cells
    } else {
      none
    },
  })
}

// Only the header decides the separator, since the rows may be full of the others.
fn columns_found(text: Str, separator: csv.Separator) -> Int {
  records = split(repaired(text, separator), separator, limit: 1) catch _ { return 0 }
  records.sum(header => header.cells.count(cell => column_called(cell) is not none))
}

// The text as strict CSV. A spreadsheet doesn't quote a copied cell just for having a quote.
fn repaired(text: Str, separator: csv.Separator) -> Text {
  csv.repair(text, separator, csv.Leniency { quotes: :allow_stray, trim_around_quotes: true })
}

// The rows that aren't blank.
fn split(strict: Str, separator: csv.Separator, limit: Int? = none) -> List<Record> {
  var reader = csv.reader(strict, separator), records = List<Record>()
  while records.size != limit and reader.next() {
    cells = reader.row.map(cell => as_typed(cell))
    if cells.any(cell => not cell.is_empty()) { records.push(Record { line: reader.line, cells }) }
  }

  records
}

// The line of the first quote that brings a second dated line into a row. A quote that's never
// closed is left for the reader to refuse.
fn joining_quote(strict: Str, separator: csv.Separator, day_at: Int) -> Int? {
  var open_since: Int? = none, dated = 0
  for index, numbered in strict.lines() {
    // Inside quotes, a lone CR ends a line but isn't numbered as one.
    for line in numbered.split('\r') {
      ends_open = (open_since is not none) != has_odd_quotes(line)
      if open_since is none and not ends_open { continue }
      if has_date(line, separator, day_at) { dated += 1 }

      // A doubled quote neither opens a cell nor closes one.
      if not line.replace(`""`, "").has('"') { continue }
      if dated > 1 { return open_since }
      if ends_open { open_since = index + 1 } else { (open_since, dated) = (none, 0) }
    }
  }

  none
}

fn has_odd_quotes(text: Str) -> Bool { text.bytes.count(it => it == '"') % 2 == 1 }

// Whether a line, taken alone, has a date in this column. Two quotes before that may enclose one
// cell, or be ditto marks in cells of their own, so both are tried.
fn has_date(line: Str, separator: csv.Separator, column: Int) -> Bool {
  pieces = line.split(separator).list().map(it => unicode.trim(it))
  var starts = Set.of([0])
  for _ in 0..column {
    var next = Set<Int>()
    for start in starts {
      piece = pieces.get(start) else continue
      next.add(start + 1)
      if piece.starts_with(`"`) and has_odd_quotes(piece) {
        next.add(start + 2 + (pieces[start + 1..].find_where(has_odd_quotes) else continue))
      }
    }

    starts = next
  }

  for start in starts {
    piece = pieces.get(start) else continue
    if Date.parse(as_typed(piece.strip_prefix(`"`)?.strip_suffix(`"`) else piece)) is not none {
      return true
    }
  }

  false
}

// A cell as the form would have it: on one line, and without the ' that an export may have added.
fn as_typed(cell: Str) -> Text {
  plain = csv.unescape_formula(unicode.trim(cell))
  Text(unicode.trim(plain)).replace("\r\n", " ").replace("\n", " ").replace("\r", " ")
}

fn column_called(title: Str) -> Column? {
  Column.all.first_where(column => column.title.equals_no_case_ascii(title))
}

fn check_columns(columns: [Column?]) fails Unreadable {
  for needed in [Column.day, Column.client, Column.consultant] {
    if not columns.has(needed) { fail Unreadable.lacks(needed) }
  }

  if columns.has(:hours) and columns.has(:minutes) { fail Unreadable.both_time_columns }
  if not columns.has(:hours) and not columns.has(:minutes) { fail Unreadable.no_time_column }
  for column in Column.all {
    if columns.count(it => it == column) > 1 { fail Unreadable.repeats(column) }
  }
}

// It's blank if the timesheet has no such column, or the row stops short of it.
fn Record.cell(self, columns: [Column?], column: Column) -> Text {
  position = columns.find(column) else return ""
  @cells.get(position) else ""
}

// Whether whole hours and the digits after them look like the two halves of a number such as 1,5.
fn Record.may_have_split_hours(self, header: Record, columns: [Column?]) -> Bool {
  next = (columns.find(:hours) else return false) + 1
  digits = @cells.get(next) else return false
  if not is_digits(@cells[next - 1]) or not is_digits(digits) { return false }
  @cells.size > columns.size
    or header.cells[next].is_empty()
    or (columns[next] == :note and digits.size <= 2)
}

fn is_digits(cell: Str) -> Bool { not cell.is_empty() and cell.bytes.all(it => it.is_digit()) }

// What the row says was done. It's standard time if the row gives no grade.
pub fn Row.report(self) -> Report fails Flaw {
  if @misfit is some(flaw) { fail flaw }
  day = Date.parse(@day) else fail Flaw.bad_day
  if @client.is_empty() { fail Flaw.no_client }
  if @consultant.is_empty() { fail Flaw.no_consultant }
  minutes = if @is_in_hours {
    minutes_in(@time) else fail Flaw.bad_hours
  } else {
    whole(@time) else fail Flaw.bad_minutes
  }

  worked = Worked.of(minutes) else fail Flaw.time_out_of_range
  grade = if @grade.is_empty() {
    Grade.standard
  } else {
    Grade.from_name(@grade.lower_ascii()) else fail Flaw.bad_grade
  }

  Report { day, consultant: @consultant, grade, worked, note: @note }
}

// Reads hours that are written 2, 1.5, 1,5 or 1:30, to the nearest minute.
fn minutes_in(hours: Str) -> Int? {
  if hours.cut(':') is (before, some(after)) {
    minutes = try whole(after)
    return if after.size == 2 and minutes < 60 { try whole(before) * 60 + minutes } else { none }
  }

  decimal = hours.replace(",", ".")
  (before, some(fraction)) = decimal.cut('.') else return try whole(hours) * 60
  if fraction.is_empty() { return none }

  // A spreadsheet may give any number of places, so this is long multiplication by 120.
  var half_minutes = 0
  for digit in reverse fraction.bytes {
    half_minutes = (Int(try digit.to_digit(10)) * 120 + half_minutes) / 10
  }

  (if before.is_empty() { 0 } else { try whole(before) }) * 60 + (half_minutes + 1) / 2
}

fn whole(digits: Str) -> Int? { Int(try u32.of(try digits.parse_digits(10))) }
