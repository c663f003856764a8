import unicode
import ./books { Report }
import ./helpers { day }
import ./timesheet/row { read_hours }

const titles = "Day,Client,Consultant,Hours,Note\n"

fn only_row(text: Str) -> Row {
  rows = read(text) catch _ { panic("that's a timesheet") }
  if rows.size != 1 { panic("that's one row") }
  rows[0]
}

fn report_in(line: Str) -> Report { only_row("{titles}{line}").report() }

test "columns are found in any order and case, between any of the separators" {
  lines = [
    "\u{feff}client| HOURS |day|Project|consultant|Grade|note|Project",
    "Birch | 1.75|2027-03-02|X|\u{a0}noor|SENIOR| \"a, b; c\td, e; f\tg\" |Y",
  ]
  row = only_row(lines.join(each("\n", "\r\n", "\r")).replace("|", each(",", ";", "\t")))
  expect (row.line, row.client) == (2, "Birch")
  expect row.report() == Report {
    day: day("2027-03-02"),
    consultant: "noor",
    grade: :senior,
    worked: 105,
    note: "a, b; c\td, e; f\tg",
  }
}

test "blank rows are left out, and lines are counted from the header" {
  rows = read("\n,,\n{titles}a\n\n , ,,,\nb,,,,\"two\r\nlines\"\nc\n")
  expect rows.map(row => (row.line, row.day, row.note))
    == [(2, "a", ""), (5, "b", "two lines"), (7, "c", "")]
  expect read(titles).is_empty()
}

test "quotes that a spreadsheet copies as they are stay in the note" {
  note = each(`12" pipe`, `"Urgent" call`, `- Call, "urgent"`)
  expect only_row("Day\tClient\tConsultant\tHours\tNote\n\t\t\t\t{note}").note == note
}

test "text that can't be read, or lacks a column, is refused whole" {
  expect read(" \n,,\n") fails :empty
  expect read("Client,Consultant,Hours") fails :lacks(:day)
  expect read("Day;Consultant;Hours") fails :lacks(:client)
  expect read("Day\tClient\tHours") fails :lacks(:consultant)
  expect read("Day,Client,Consultant,Minutes") fails :no_time_column
  expect read("Day,Client,Consultant,Hours,minutes worked") fails :both_time_columns
  expect read("Day,Client,Consultant,Hours,Note,NOTE") fails :repeats(:note)
  expect read("{titles}a,b,c,d,e\na,b,c,d,\"e\na,b,c,d,e\n") fails :malformed(csv.ParseError {
    line: 3,
    kind: :unclosed_quote,
  })

  expect read("{titles}a,b,c,d,\"e\na,b,c,d,\"e, f\"\n") fails :malformed(_)
}

const dated = "2027-03-08,Acme,Ada,1"

test "the quote that joins dated lines is the one that's named, whatever comes after it" {
  expect read("{titles}{dated},\"\n{dated},\"\n{dated},\"") fails :joins_rows(2)
  expect read("{titles}{dated},\"\n\n{dated},12\" pipe") fails :joins_rows(2)
  expect read("{titles}{dated},\"\n{dated},\"\"\nend\"") fails :joins_rows(2)
  expect read("{titles}a,\"\n{dated}\n{dated},\"") fails :joins_rows(2)
  expect read("\n{titles}{dated},\"Two\nlines\"\n{dated},\"\n{dated},\"") fails :joins_rows(4)
  expect read("{titles}{dated},\"Two\nlines\",\"\n{dated},\"") fails :joins_rows(3)
  expect read("Day,Client,Consultant,Hours,\"\n{dated}\n{dated},\"") fails :joins_rows(1)
}

test "a note can have several lines and dates, so long as none is in the Day column" {
  for note in [
    "Two\nlines",
    "Moved to\n2027-03-09",
    "Moved\nto,2027-03-09,x",
    "2027-03-09,x\n\ny",
  ] {
    rows = read("{titles}{dated},\"{note}\"\n{dated},\"{note}\"")
    expect rows.map(it => it.note) == List.filled(2, note.replace("\n", " "))
  }

  expect only_row("Note,Day,Client,Consultant,Hours\n\"Two\nlines\",{dated}").note == "Two lines"
}

test "digits after the time are in doubt only after whole hours, between commas" {
  for text in [
    "Hours,Note\n2027-03-08,Acme,Ada,2,333",
    "Hours,Note\n2027-03-08,Acme,Ada,2.0,5,",
    "Hours,Note\n2027-03-08,Acme,Ada,2,5a,",
    "Minutes worked,Note\n2027-03-08,Acme,Ada,120,5,",
  ] {
    expect only_row("Day,Client,Consultant,{text}").report().worked == 120
  }

  expect only_row("{titles}{dated},5,".replace(",", each(";", "\t"))).report().note == "5"
  expect report_in("{dated},75") fails :split_hours
  expect only_row("Hours,Day,Client,Consultant\n1,5,2027-03-08,Acme,Ada")
    .report() fails :split_hours
}

test "each flaw in a row is told apart" {
  for written in ["", "3/4/2027", "2027-3-8", "2027-02-30", "2027-03-08 09:00"] {
    expect report_in("{written},Acme,Ada,1") fails :bad_day
  }

  expect report_in("2027-03-08,,Ada,1") fails :no_client
  expect report_in("2027-03-08,Acme, ,1") fails :no_consultant
  expect report_in("2027-03-08,Acme,Ada") fails :bad_hours
  expect report_in("2027-03-08,Acme,Ada,1,5,Audit") fails :split_hours
  expect report_in("2027-03-08,Acme,Ada,1,Audit,again") fails :too_many_cells
  expect report_in("2027-03-08,Acme,Ada,24,Audit,, ").worked == 1440
  for hours in ["0", "0.008", "24:01"] {
    expect report_in("2027-03-08,Acme,Ada,{hours}") fails :time_out_of_range
  }

  start = "Day,Client,Consultant,Minutes worked,Grade\n2027-03-08,Acme,Ada"
  expect only_row("{start},1.5,").report() fails :bad_minutes
  expect only_row("{start},2,junior").report() fails :bad_grade
  report = only_row("{start},2,").report()
  expect (report.worked, report.grade) == (2, :standard)
}

type Fragment = Int where 0 <= it <= 11

test "any name or note that the form takes comes back from an export" (parts: List<Fragment>) {
  fragments = ["'", "\"", ",", ";", "\t", " ", "-", "+", "=", "@", "7", "é"]
  typed = Text(unicode.trim(parts.map(it => fragments[it]).join("")))
  var out = csv.Writer.for_people(',')
  out.write_row(["Day", "Client", "Consultant", "Minutes worked", "Note"])
  out.write_row(["2027-03-08", typed, typed, "60", typed])
  row = only_row(out.take_text())
  expect (row.client, row.consultant, row.time, row.note) == (typed, typed, "60", typed)
}

type Three = Int where 0 <= it <= 2
type Oddity = Int where 0 <= it <= 8

// A bar stands for the separator. The first five are whole cells, and the rest have a stray quote.
const oddities: List<Text> = [
  "",
  "Call",
  `"a|b"`,
  `""`,
  `12" pipe`,
  `"`,
  ` "`,
  `"Urgent`,
  `Screen 27"`,
]

fn with_day(take cells: List<Text>, position: Int, date: Str) -> Text {
  cells.insert(position, date)
  cells.join("|")
}

test "each line with a date is a row of its own, unless a stray quote has the text refused" (
  lines: List<(Oddity, Oddity, Oddity, Bool)>,
  day_at: Three,
  separator: Three,
  ending: Three,
) {
  written = lines.map(
    ((a, b, c, is_quoted)) => with_day(
      [oddities[a], oddities[b], oddities[c]],
      day_at,
      if is_quoted { `"2027-03-08"` } else { "2027-03-08" },
    )
  )

  // One stray quote has a whole text refused, so every two and three lines are tried by themselves.
  for first in 0..lines.size {
    for end in first + 1..=min(first + 3, lines.size) {
      text = (
        [with_day(["Client", "Consultant", "Hours"], day_at, "Day")] + written[first..end]
      ).join(["\n", "\r\n", "\r"][ending]).replace("|", [",", ";", "\t"][separator])
      rows = read(text) catch _ {
        expect lines[first..end].any(((a, b, c, _)) => max(a, max(b, c)) >= 5)
        continue
      }

      expect rows.size == end - first
    }
  }
}

type WholeHours = Int where 1 <= it <= 23
type Fraction = Int where 1 <= it <= 999

test "a row that has all its cells is logged with the hours that were meant, or not at all" (
  hours: WholeHours,
  fraction: Fraction,
  is_filled_in: (Bool, Bool, Bool),
  first: Three,
  count: Three,
) {
  others = [
    ("Note", if is_filled_in.0 { "Call" } else { "" }),
    ("Rate", if is_filled_in.1 { "90" } else { "" }),
    ("", if is_filled_in.2 { "x" } else { "" }),
  ]
  after = List.filled_by(count, i => others[(first + i) % 3])
  for (written, separator, is_split) in [
    ("{hours},{fraction}", ",", true),
    ("\"{hours},{fraction}\"", ",", false),
    ("{hours}.{fraction}", ",", false),
    ("{hours},{fraction}", ";", false),
    ("{hours}", ",", false),
  ] {
    top = "Day|Client|Consultant|Hours{after.map(it => "|{it.0}").join("")}"
    cells = "2027-03-08|Acme|Ada|{written}{after.map(it => "|{it.1}").join("")}"
    worked: Int? = only_row("{top}\n{cells}".replace("|", separator)).report().worked catch _ {
      none
    }

    expect worked == if is_split { none } else { read_hours(written.replace("\"", "")) }
  }
}

test "no text makes the reader panic" (text: Text, has_header: Bool) {
  rows = read(if has_header { "{titles}{text}" } else { text }) catch _ { return }
  for row in rows {
    _ = row.report() catch _ { continue }
  }

  _ = read_hours(text)
}
