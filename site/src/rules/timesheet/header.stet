// A timesheet's first row, which says what each cell of the others is.
import ./splitting { Record }

pub table Column | title: Str {
  day            | "Day"
  client         | "Client"
  consultant     | "Consultant"
  minutes        | "Minutes worked"
  hours          | "Hours"
  note           | "Note"
  grade          | "Grade"
}

// There's an item in `columns` for each title, which is none if that column is to be ignored.
pub type Header { line: Int, pub readonly titles: List<Text>, pub readonly columns: List<Column?> }

pub fn Header.new(record: Record) -> Header {
  Header { line: record.line, titles: record.cells, columns: record.cells.map(column_called) }
}

fn column_called(title: Str) -> Column? {
  Column.all.first_where(column => column.title.equals_no_case_ascii(title))
}

// The number that a person is given for this line of the text. The header's is 1.
pub fn Header.number_of(self, line: Int) -> Int { line - @line + 1 }

// It's blank if the timesheet has no such column, or the row stops short of it.
pub fn Header.cell_of(self, record: Record, column: Column) -> Text {
  position = @columns.find(column) else return ""
  record.cells.get(position) else ""
}
