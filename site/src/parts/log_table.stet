// The time log of one client or of several, to search, correct and export.
import browser
import csv
import fields
import icons { Icon }
import time { Date }
import extra/data_table { DataTable }
import widgets/toasts
import ../desk { Client }
import ../rules/books { Line }
import ../rules/lengths { show }
import ../words
import ./draws { Draws }
import ./work_form

data LogRow {
  client_id: Text,
  line: Line,
  day: Date,
  client: Text,
  consultant: Text,
  note: Text,
  worked: Int,
  charged: Int,
  status: Text,
}

LogRow is fields.Fields

fn rows_of(client: Client) -> List<LogRow> {
  client.account.all_lines().reversed().map(line => LogRow {
    client_id: client.id,
    line,
    day: line.entry.report.day,
    client: client.account.name,
    consultant: line.entry.report.consultant,
    note: line.entry.report.note,
    worked: line.entry.report.worked,
    charged: line.charge.minutes(),
    status: if line.entry.stated_in is not none {
      "Stated"
    } else if client.account.is_closed(line.entry.report.day) {
      "Late"
    } else {
      "Open"
    },
  })
}

fn LogRow.title(self) -> Text { "{show(@worked)} by {@consultant} on {words.day(@day)}" }

pub view LogTable(clients: List<Client>, names_clients: Bool) {
  live rows = clients.flat_map(rows_of)
  live columns = [
    data_table.column("day", "Day"),
    data_table.column("client", "Client", filter: true, cell_class: "wrap"),
    data_table.column("consultant", "Work", cell_class: "wrap", also_shows: ["note"]),
    data_table.column("worked", "Worked", searchable: false),
    data_table.column("charged", "Charged", searchable: false),
    data_table.column("draws", "Drawn from", cell_class: "wrap", has_data: false),
    data_table.column("status", "Status", filter: true),
    data_table.actions_column("Actions", width: 84),
  ].filter(column => names_clients or column.field != "client")
  live table = data_table.table(
    @rows,
    row => "{row.client_id}/{row.line.entry.id}",
    @columns,
    default_sort: "-day",
  )

  <DataTable table={@table} label="Time log" empty="No work has been logged yet.">
    view cell(row, field) {
      match field {
        "day" => "{words.full_day(row.day)}"
        "consultant" => <Who report={row.line.entry.report}/>
        "worked" => "{show(row.worked)}"
        "charged" => <strong>{show(row.charged)}</strong>
        "draws" => <small><Draws charge={row.line.charge}/></small>
        "status" => <span
          class="badge"
          class.warning={row.status == "Late"}
          class.success={row.status == "Stated"}
        >
          {row.status}
        </span>
        "actions" => <RowButtons row={row}/>
        else => "{@table.cell_text(row, field)}"
      }
    }
    view buttons() {
      <button
        disabled={@table.total == 0}
        on.click={Files.download(File([to_csv(@table.matching_rows())], "time-log.csv"))}
      >
        <Icon name={icons.download}/>"Export"
      </button>
    }
  </DataTable>
}

pub view Who(report: books.Report) {
  <div class="who">
    <span>
      {report.consultant} if report.grade == :senior { " " <small class="senior">"Senior"</small> }
    </span>
    <small class="muted">{report.note}</small>
  </div>
}

view RowButtons(row: LogRow) {
  <span class="buttons">
    <button
      class="ghost icon small"
      aria-label="Edit {row.title()}"
      data-tip="Edit"
      on.click={work_form.open_entry(row.client_id, row.line.entry)}
    >
      <Icon name={icons.pencil}/>
    </button>
    <button
      class="ghost icon small"
      aria-label="Remove {row.title()}"
      data-tip="Remove"
      on.click={remove(row)}
    >
      <Icon name={icons.trash_2}/>
    </button>
  </span>
}

action remove(row: LogRow) {
  overlap if running

  entry = row.line.entry
  await desk.withdraw(row.client_id, entry) catch refusal { return words.complain(refusal) }
  credit = if entry.stated_in is none { "" } else { " The next statement will credit it." }
  if await toasts.show_with_button("Removed {row.title()}.{credit}", "Undo") {
    await desk.put_back(row.client_id, entry) catch refusal { words.complain(refusal) }
  }
}

fn to_csv(rows: [LogRow]) -> Text {
  var out = csv.Writer.for_people(',')
  out.write_row([
    "Day", "Client", "Consultant", "Grade", "Note", "Minutes worked", "Minutes charged",
    "Minutes extra", "Status",
  ])
  for row in rows {
    out.write_row([
      "{row.day}", row.client, row.consultant, row.line.entry.report.grade.name, row.note,
      "{row.worked}", "{row.charged}", "{row.line.charge.extra}", row.status,
    ])
  }

  out.take_text()
}
