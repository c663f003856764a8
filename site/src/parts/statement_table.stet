// The issued statements of one client or of several, and each one's next draft.
import fields
import time { Date, YearMonth }
import extra/data_table
import ../clock
import ../desk { Client }
import ../rules/account { Currency }
import ../rules/lengths { show }
import ../rules/statement { Statement }
import ../rules/terms { Money }
import ../words

data StatementRow {
  client_id: Text,
  client: Text,
  month: YearMonth,
  month_name: Text,
  status: Text,
  corrections: Int,
  used: Int,
  expired: Int,
  carried: Int,
  extra: Int,
  cost: Money,
  currency: Currency,
}

StatementRow is fields.Fields

fn rows_of(client: Client, today: Date) -> List<StatementRow> {
  var rows = client.account.issued.map(it => row_of(client, it.statement, "Issued"))
  if client.account.needs_statements() {
    status = if client.account.is_statement_due(today) { "Ready" } else { "Draft" }
    rows.push(row_of(client, client.account.next_statement(), status))
  }

  rows
}

fn row_of(client: Client, statement: Statement, status: Str) -> StatementRow {
  total = statement.total()
  StatementRow {
    client_id: client.id,
    client: client.account.name,
    month: statement.month,
    month_name: words.month(statement.month),
    status,
    corrections: statement.late.size + statement.withdrawn.size,
    used: total.used,
    expired: total.expired,
    carried: statement.closing.remaining,
    extra: total.extra,
    cost: statement.cost(),
    currency: client.account.currency,
  }
}

pub view StatementTable(clients: List<Client>, names_clients: Bool) {
  live rows = clients.flat_map(client => rows_of(client, clock.today))
  live columns = [
    data_table.column("month", "Month", also_shows: ["month_name"]),
    data_table.column("client", "Client", filter: true, cell_class: "wrap"),
    data_table.column("status", "Status", filter: true),
    data_table.column("used", "Used", searchable: false),
    data_table.column("expired", "Expired", searchable: false),
    data_table.column("carried", "Carried", searchable: false),
    data_table.column("extra", "Extra", searchable: false),
    data_table.column("cost", "To pay", searchable: false),
  ].filter(column => names_clients or column.field != "client")
  live table =
    data_table.table(@rows, row => "{row.client_id}/{row.month}", @columns, default_sort: "-month")

  <data_table.DataTable
    table={@table}
    label="Statements"
    empty="Statements appear here once there's a client."
  >
    view cell(row, field) { <Cell row={row} field={field}/> }
  </data_table.DataTable>
}

view Cell(row: StatementRow, field: Str) {
  match field {
    "month" => <div>
      <a
        class="row-link"
        href="/clients/{row.client_id}/statements/{row.month}"
        aria-label="{row.month_name} for {row.client}"
      >
        {row.month_name}
      </a>
      if row.corrections > 0 {
        <small class="warning">{row.corrections.with_noun("correction", "corrections")}</small>
      }
    </div>
    "client" => "{row.client}"
    "status" => <span
      class="badge"
      class.warning={row.status == "Ready"}
      class.success={row.status == "Issued"}
    >
      {row.status}
    </span>
    "used" => <Amount minutes={row.used}/>
    "expired" => <Amount minutes={row.expired}/>
    "carried" => <Amount minutes={row.carried}/>
    "extra" => <Amount minutes={row.extra}/>
    else => <span class.muted={row.cost == 0}>{words.money(row.cost, row.currency)}</span>
  }
}

view Amount(minutes: Int) { <span class.muted={minutes == 0}>{show(minutes)}</span> }
