// What an import would do to each client, and what would become of each row.
import fields
import locale
import extra/data_table { DataTable, Query }
import ../rules/import_plan { Effect, ImportPlan, Outcome, Reason, Verdict }
import ../rules/lengths { show }
import ../rules/timesheet/row { Flaw, Row }
import ../words
import ./log_table { Who }

table Kind        | label: Str        | tone: Literal {
  new             | "New"             | "success"
  late            | "Late"            | "primary"
  already_logged  | "Already logged"  | "plain"
  possible_repeat | "Possible repeat" | "warning"
  refused         | "Refused"         | "danger"
}

fn kind_of(verdict: Verdict) -> Kind {
  match verdict {
    :new => :new
    :late => :late
    :already_logged => :already_logged
    :possible_repeat(_, _) => :possible_repeat
    :refused(_) => :refused
  }
}

// The rows come after the clients, and so may be out of sight.
fn doubts_about(outcomes: [Outcome]) -> List<Text> {
  refused = outcomes.count(it => kind_of(it.verdict) == :refused)
  repeats = outcomes.count(it => kind_of(it.verdict) == :possible_repeat)
  var doubts = List<Text>()
  if refused > 0 {
    doubts.push(refused.with_noun("refused row", "refused rows"))
  }

  if repeats > 0 {
    doubts.push(repeats.with_noun("possible repeat", "possible repeats"))
  }

  doubts
}

pub view ImportPreview(plan: ImportPlan, on.toggle: Int) {
  live doubts = doubts_about(plan.outcomes)

  if not @doubts.is_empty() {
    <p class="alert warning doubts">"Look at {locale.list(@doubts)} below."</p>
  }
  if plan.effects.is_empty() {
    <p class="muted">"There's nothing here to log."</p>
  } else {
    <Effects effects={plan.effects}/>
  }
  if not plan.newcomers.is_empty() {
    <p class="newcomers">
      "{locale.list(plan.newcomers.map(it => "{it.name} ({it.grade.name})"))} will join the team."
    </p>
  }
  <Rows outcomes={plan.outcomes} on.toggle={on.toggle(value)}/>
}

data ClientRow { client: Text, effect: Effect }
ClientRow is fields.Fields

view Effects(effects: List<Effect>) {
  live columns = [data_table.column("client", "Client", sortable: false, cell_class: "wrap")]
    + [
      ("charged", "To be charged"),
      ("before", "In hand before"),
      ("after", "In hand after"),
      ("extra", "Added extra time"),
      ("cost", "Its cost"),
    ].map(((field, label)) => data_table.column(field, label, numeric: true, has_data: false))
  live rows = effects.map(effect => ClientRow { client: effect.name, effect })
  live table = data_table.table(@rows, row => row.effect.client_id, @columns)

  <data_table.Table table={@table} label="Clients" class="effects">
    view cell(row, field) {
      match field {
        "charged" => <strong>{show(row.effect.charged)}</strong>
        "before" => "{show(row.effect.in_hand_before)}"
        "after" => "{show(row.effect.in_hand_after)}"
        "extra" => <span class.danger={row.effect.extra > 0}>{show(row.effect.extra)}</span>
        "cost" => "{words.money(row.effect.cost, row.effect.currency)}"
        else => "{row.client}"
      }
    }
  </data_table.Table>
  if @table.page_count > 1 { <data_table.Footer table={@table}/> }
}

data SheetRow { line: Int, day: Text, client: Text, consultant: Text, note: Text, outcome: Outcome }
SheetRow is fields.Fields

fn sheet_row(outcome: Outcome) -> SheetRow {
  row = outcome.row
  SheetRow {
    line: row.line,
    day: row.day,
    client: row.client,
    consultant: row.consultant,
    note: row.note,
    outcome,
  }
}

view Rows(outcomes: List<Outcome>, on.toggle: Int) {
  var only: Kind? = none
  live rows = outcomes.filter(it => @only is none or kind_of(it.verdict) == @only).map(sheet_row)
  live columns = [
    data_table.column("line", "Line"),
    data_table.column("day", "Day"),
    data_table.column("client", "Client", cell_class: "wrap"),
    data_table.column("consultant", "Work", cell_class: "wrap", also_shows: ["note"]),
    data_table.column("worked", "Worked", numeric: true, has_data: false),
    data_table.column("charged", "Charged", numeric: true, has_data: false),
    data_table.column("verdict", "Status", cell_class: "wrap", has_data: false),
  ]
  live table = data_table.table(@rows, row => "{row.line}", @columns)

  fn show_only(kind: Kind?) {
    @only = kind
    @table.show(Query { page_size: @table.shown_query.page_size })
  }

  <div class="kinds row" role="group" aria-label="Rows to show">
    <button class="small" aria-pressed={@only is none} on.click={show_only(none)}>
      "All " <span class="badge">{outcomes.size.with_commas()}</span>
    </button>
    for kind in Kind.all {
      count = outcomes.count(it => kind_of(it.verdict) == kind)
      <button class="small" aria-pressed={@only == kind} on.click={show_only(kind)}>
        "{kind.label} "
        <span class="badge {if count == 0 { "plain" } else { kind.tone }}">
          {count.with_commas()}
        </span>
      </button>
    }
  </div>
  <data_table.Table table={@table} label="Rows" class="rows" empty="There are no such rows.">
    view cell(row, field) {
      match field {
        "line" => <span class="line">{row.line}</span>
        "consultant" => if row.outcome.booking is some(booking) {
          <Who report={booking.report}/>
        } else {
          <div class="skipped">{row.consultant}<small class="muted">{row.note}</small></div>
        }
        "worked" => "{worked(row.outcome.row)}"
        "charged" => if row.outcome.booking is some(booking) {
          <strong>{show(booking.charged)}</strong>
        } else {
          <span class="muted">"Skipped"</span>
        }
        "verdict" => <Status outcome={row.outcome} on.toggle={on.toggle(row.line)}/>
        else => "{@table.cell_text(row, field)}"
      }
    }
  </data_table.Table>
  if @rows.size > 10 { <data_table.Footer table={@table}/> }
}

// The time as it was understood, or else as it was written.
fn worked(row: Row) -> Text {
  show(row.report().worked) catch _ { row.time }
}

view Status(outcome: Outcome, on.toggle) {
  live kind = kind_of(outcome.verdict)

  <div class="verdict">
    <span class="badge {@kind.tone}">{@kind.label}</span>
    match outcome.verdict {
      :refused(reason) => <small>{because(reason)}</small>
      :possible_repeat(note, some(bar)) => <small>"{words.same_work(note)} {because(bar)}"</small>
      :possible_repeat(note, none) => {
        <small>{words.same_work(note)}</small>
        <label>
          <input
            type="checkbox"
            aria-label="Log it anyway, line {outcome.row.line}"
            checked={outcome.booking is not none}
            on.change={on.toggle()}
          />
          "Log it anyway"
        </label>
      }
      else => {}
    }
    if outcome.booking?.is_late == true {
      <small>"It'll be a correction on the next statement."</small>
    }
  </div>
}

fn because(reason: Reason) -> Text {
  match reason {
    :unreadable(flaw) => wrong_with(flaw)
    :unknown_client => "No client has that name."
    :shared_name => "Two clients have that name. Rename one of them."
    :archived => "That client is archived."
    :bad_day(refusal) => words.refused(refusal).message
  }
}

table wrong_with(flaw: Flaw) -> Str {
  :split_hours       => "Its hours may have been split at a comma. Write them like 1.5."
  :too_many_cells    => "It has more cells than the header. A cell may need quotes."
  :bad_day           => "The day has to be a date that's written like 2027-03-08."
  :no_client         => "It names no client."
  :no_consultant     => "It doesn't say who did the work."
  :bad_minutes       => "The minutes have to be a whole number."
  :bad_hours         => "The hours have to be written like 2, 1.5, 1,5 or 1:30."
  :time_out_of_range => "The time has to be from 1m to 24h."
  :bad_grade         => "The grade has to be standard or senior."
}
