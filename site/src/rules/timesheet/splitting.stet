// Splits a timesheet's text into cells, whatever they may mean.
import csv
import unicode

// The text as strict CSV. Its lines are still numbered as they were written.
pub type Sheet { pub readonly text: Text, pub readonly separator: csv.Separator }

// A spreadsheet doesn't quote a copied cell just for having a quote, so those are repaired.
pub fn Sheet.new(written: Str, separator: csv.Separator) -> Sheet {
  leniency = csv.Leniency { quotes: :allow_stray, trim_around_quotes: true }
  Sheet { text: csv.repair(written, separator, leniency), separator }
}

// A row that isn't blank, and the line of the text that it begins on.
pub data Record { line: Int, cells: List<Text> }

pub fn Sheet.records(self, limit: Int? = none) -> List<Record> {
  var reader = csv.reader(@text, @separator), records = List<Record>()
  while records.size != limit and reader.next() {
    cells = reader.row.map(cell => as_typed(cell))
    if cells.any(cell => not cell.is_empty()) { records.push(Record { line: reader.line, cells }) }
  }

  records
}

// This reads no further, so it doesn't mind what's wrong with the rest.
pub fn Sheet.first_record(self) -> Record? { @records(limit: 1).first() }

// A cell as the form would have it: on one line, and without the ' that an export may have added.
pub fn as_typed(cell: Str) -> Text {
  plain = csv.unescape_formula(unicode.trim(cell))
  Text(unicode.trim(plain)).replace("\r\n", " ").replace("\n", " ").replace("\r", " ")
}
