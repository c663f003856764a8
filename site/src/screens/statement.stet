// One statement, which is either issued or the draft for the client's open month.
import icons { Icon }
import time { YearMonth }
import widgets/dialog
import widgets/toasts
import ../clock
import ../desk { Client }
import ../layout { Layout, Missing }
import ../parts/sheet { Sheet }
import ../rules/calendar { days_after }
import ../rules/statement { Statement }
import ../words

// The client and month of a statement that isn't stamped yet, since it may still fail to be saved.
var saving: (Text, YearMonth)? = none

view StatementScreen(id: Text, month: YearMonth) at "/clients/{id}/statements/{month}" in Layout {
  if desk.find(id) is some(client) {
    <MonthOf client={client} month={month}/>
  } else {
    <Missing what="client"/>
  }
}

view MonthOf(client: Client, month: YearMonth) {
  <title>"{client.account.name}, {words.month(month)} · Burndown"</title>
  if client.account.issued.first_where(it => it.statement.month == month) is some(issued) {
    is_saved = @saving != (client.id, month)
    <Toolbar
      client={client}
      month={month}
      note={if is_saved { "This statement is issued, and will never change." } else { "Saving…" }}
    />
    <Sheet
      statement={issued.statement}
      client={issued.client}
      currency={issued.currency}
      issued_on={if is_saved { issued.on } else { none }}
    />
  } else if month == client.account.open_month() {
    <Draft client={client}/>
  } else {
    <Missing what="statement"/>
  }
}

view Draft(client: Client) {
  live statement = client.account.next_statement()
  live is_due = client.account.is_statement_due(clock.today)
  live is_reconciled = client.account.agrees_with_statements()
  live note = if @is_due {
    "Check it over, and issue it once the month's work is in."
  } else {
    "This is how it would end with no more work. It can be issued from {words.day(days_after(@statement.month.last_day(), 1))}."
  }

  <Toolbar client={client} month={@statement.month} note={@note}>
    <button
      class="primary"
      disabled={not @is_due or not @is_reconciled}
      on.click={issue(client.id, @statement)}
    >
      <Icon name={icons.stamp}/>"Issue statement"
    </button>
  </Toolbar>
  if not @is_reconciled {
    <p class="alert danger" role="alert">{words.refused(:unreconciled).message}</p>
  }
  <Sheet
    statement={@statement}
    client={client.account.name}
    currency={client.account.currency}
    issued_on={none}
  />
}

view Toolbar(client: Client, month: YearMonth, note: Str, children: view()) {
  <header class="screen-only">
    <hgroup>
      <h1>
        <a href="/clients/{client.id}?tab=statements">{client.account.name}</a>
        " / {words.month(month)}"
      </h1>
      <p>{note}</p>
    </hgroup>
    <div class="row">
      <button on.click={Window.print()}><Icon name={icons.printer}/>"Print"</button>
      children()
    </div>
  </header>
}

action issue(client_id: Text, shown: Statement) {
  skip if running

  month = words.month_name(shown.month)
  detail = "It can never be changed. Any {month} work that's logged afterward will be a correction on the next statement."
  if not await dialog.confirm("Issue {month}'s statement?", detail: detail, accept: "Issue") {
    return
  }

  @saving = (client_id, shown.month)
  on_exit(() => @saving = none)
  await desk.issue(client_id, shown) catch refusal { return words.complain(refusal) }
  toasts.show("{month}'s statement is issued.", kind: :success)
}
