// Reads a timesheet, which is a CSV file or rows pasted from a spreadsheet. It knows nothing of the
// clients or of what has been logged. Each step has a file in timesheet/.
import csv
import ./timesheet/header { Column, Header }
import ./timesheet/misreading { joining_quote, misfit }
import ./timesheet/row { Row }
import ./timesheet/splitting { Record, Sheet }

// Why a whole timesheet is refused.
pub type Unreadable =
  | not_utf8
  | empty
  | malformed(csv.ParseError)
  // The quote that opens on this line would make one row of several.
  | joins_rows(line: Int)
  | lacks(Column)
  | repeats(Column)
  | no_time_column
  | both_time_columns

const separators: List<csv.Separator> = [',', ';', '\t']

pub fn read(text: Str) -> List<Row> fails Unreadable {
  separator = separators.max_by(it => columns_found(text, it)) else panic("there are three")
  rows_in(Sheet(text, separator)) catch csv.ParseError(error) { fail Unreadable.malformed(error) }
}

// Only the header decides the separator, since the rows may be full of the others.
fn columns_found(text: Str, separator: csv.Separator) -> Int {
  top = Sheet(text, separator).first_record() catch _ { return 0 }
  Header(top else return 0).columns.count(it => it is not none)
}

fn rows_in(sheet: Sheet) -> List<Row> {
  header = Header(sheet.first_record() else fail Unreadable.empty)

  // This is looked for first, since a stray quote can also make the text after it malformed.
  if joining_quote(sheet, header) is some(line) {
    fail Unreadable.joins_rows(header.number_of(line))
  }

  records = sheet.records()
  check_columns(header.columns)
  records[1..].map(record => row_of(record, header, sheet.separator))
}

fn check_columns(columns: [Column?]) fails Unreadable {
  for needed in [Column.day, Column.client, Column.consultant] {
    if not columns.has(needed) { fail Unreadable.lacks(needed) }
  }

  if columns.has(:hours) and columns.has(:minutes) { fail Unreadable.both_time_columns }
  if not columns.has(:hours) and not columns.has(:minutes) { fail Unreadable.no_time_column }
  for column in Column.all {
    if columns.count(it => it == column) > 1 { fail Unreadable.repeats(column) }
  }
}

fn row_of(record: Record, header: Header, separator: csv.Separator) -> Row {
  is_in_hours = header.columns.has(:hours)
  Row {
    line: header.number_of(record.line),
    day: header.cell_of(record, :day),
    client: header.cell_of(record, :client),
    consultant: header.cell_of(record, :consultant),
    time: header.cell_of(record, if is_in_hours { :hours } else { :minutes }),
    is_in_hours,
    note: header.cell_of(record, :note),
    grade: header.cell_of(record, :grade),
    misfit: misfit(record, header, separator),
  }
}
