// Spots text that's good CSV, but doesn't split into the rows and cells that its writer meant.
import csv
import time { Date }
import unicode
import ./header { Header }
import ./row { Flaw }
import ./splitting { Record, Sheet, as_typed }

// A sign of a separator in a cell that wasn't quoted.
pub fn misfit(record: Record, header: Header, separator: csv.Separator) -> Flaw? {
  if separator == ',' and may_have_split_hours(record, header) { return :split_hours }
  if record.cells.size <= header.columns.size { return none }
  beyond = record.cells[header.columns.size..]
  if beyond.any(cell => not cell.is_empty()) { :too_many_cells } else { none }
}

// Whether whole hours and the digits after them look like the two halves of a number such as 1,5.
fn may_have_split_hours(record: Record, header: Header) -> Bool {
  hours_at = header.columns.find(:hours) else return false
  next = hours_at + 1
  digits = record.cells.get(next) else return false
  if not is_digits(record.cells[hours_at]) or not is_digits(digits) { return false }
  record.cells.size > header.columns.size
    or header.titles[next].is_empty()
    or (header.columns[next] == :note and digits.size <= 2)
}

fn is_digits(cell: Str) -> Bool { not cell.is_empty() and cell.bytes.all(it => it.is_digit()) }

data Line { number: Int, text: Str }

// The line of the first quote that brings a second dated line into a row, as two ditto marks do.
pub fn joining_quote(sheet: Sheet, header: Header) -> Int? {
  day_at = try header.columns.find(:day)
  for lines in rows_of_several_lines(sheet.text) {
    var dated = List<Int>()
    for at, line in lines {
      if has_date(line.text, sheet.separator, day_at) { dated.push(at) }
    }

    [_, second, ..] = dated else continue

    // The quote is the last one above the second dated line. If it's never closed, the reader
    // refuses it.
    is_closed = lines[second..].any(has_lone_quote)
    if is_closed { return lines[..second].last_where(has_lone_quote)?.number }
  }

  none
}

// The lines of each row that quotes have made of more than one. A line that has an odd number of
// quotes begins such a row, and the next such line ends it.
fn rows_of_several_lines(text: Str) -> List<List<Line>> {
  var rows = List<List<Line>>(), is_in_quotes = false
  for index, numbered in text.lines() {
    // Inside quotes, a lone CR ends a line but isn't numbered as one.
    for part in numbered.split('\r') {
      line = Line { number: index + 1, text: part }
      is_odd = has_odd_quotes(part)
      if is_in_quotes { rows[rows.size - 1].push(line) } else if is_odd { rows.push([line]) }
      if is_odd { is_in_quotes = not is_in_quotes }
    }
  }

  rows
}

fn has_odd_quotes(text: Str) -> Bool { text.bytes.count(it => it == '"') % 2 == 1 }

// Only a lone quote opens a cell or closes one. A doubled one stands for itself.
fn has_lone_quote(line: Line) -> Bool { line.text.replace(`""`, "").has('"') }

// Whether a line, taken alone, could have a date in this column. It's cut into pieces at every
// separator, and `starts` has each piece that the column in hand could begin with.
fn has_date(line: Str, separator: csv.Separator, column: Int) -> Bool {
  pieces = line.split(separator).list().map(it => unicode.trim(it))
  var starts = Set.of([0])
  for _ in 0..column {
    var next = Set<Int>()
    for start in starts {
      for width in cell_widths(pieces, start) { next.add(start + width) }
    }

    starts = next
  }

  starts.any(start => pieces.get(start) is some(piece) and is_date(piece))
}

// How many pieces a cell could take up. In `"a,b"` the quotes enclose one cell of two pieces, but
// in `",x,"` they may be ditto marks in cells of their own, so both readings are tried.
fn cell_widths(pieces: [Str], start: Int) -> List<Int> {
  first = pieces.get(start) else return []
  if not first.starts_with(`"`) or not has_odd_quotes(first) { return [1] }
  for end in start + 1..pieces.size {
    if has_odd_quotes(pieces[end]) { return [1, pieces[start..=end].size] }
  }

  [1]
}

fn is_date(piece: Str) -> Bool {
  unquoted = piece.strip_prefix(`"`)?.strip_suffix(`"`) else piece
  Date.parse(as_typed(unquoted)) is not none
}
