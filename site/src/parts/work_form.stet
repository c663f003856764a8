// The form that logs or edits a piece of work, which any screen can open.
import icons { Icon }
import text_search
import time { Date }
import unicode
import widgets/combobox
import widgets/toasts
import ../clock
import ../desk { Client }
import ../rules/books { Entry, Report }
import ../rules/grading { Grading }
import ../rules/lengths { show }
import ../rules/preview { Preview, preview }
import ../rules/repeats { Repeat, repeat_among }
import ../rules/team { consultant_key }
import ../rules/terms { Worked }
import ../staff
import ../vault
import ../words { Problem }
import ./draws { Draws }
import ./form_dialog { FormDialog }

data Original { client_id: Text, entry: Entry }

data Draft {
  original: Original? = none,
  client_id: Text,
  who: Grading,
  day: Date?,
  length: Text = "",
  note: Text = "",
}

var opened_with: Draft? = none

pub fn open(client_id: Str = "") {
  only_client = if desk.active_clients is [client] { client.id } else { "" }
  @opened_with = Draft {
    client_id: desk.find(client_id)?.id else only_client,
    who: Grading.of_new_work(),
    day: clock.today,
  }
}

pub fn open_entry(client_id: Str, entry: Entry) {
  @opened_with = Draft {
    original: Original { client_id, entry },
    client_id,
    who: Grading.of_edit(entry.report),
    day: entry.report.day,
    length: show(entry.report.worked),
    note: entry.report.note,
  }
}

pub view WorkDialog() {
  if @opened_with is some(first) { <WorkForm first={first} on.close={@opened_with = none}/> }
}

// The consultant's name may still be blank, since it makes no difference to the preview.
fn Draft.report(self) -> Report {
  if @client_id.is_empty() { fail Problem { message: "Choose a client." } }
  day = @day else fail Problem { message: "Give the day that the work was done." }
  minutes = lengths.parse(@length)
    else fail Problem { message: "Give a time such as 45m, 1:30 or 1.5h." }
  worked = Worked.of(minutes) else fail Problem { message: "The time has to be from 1m to 24h." }
  Report {
    day,
    consultant: unicode.trim(@who.name),
    grade: @who.grade,
    worked,
    note: unicode.trim(@note),
  }
}

fn Draft.preview(self, client: Client, today: Date) -> (Report, Preview)? {
  report = @report() catch _ { return none }
  replacing = @replacing(client)
  (report, preview(client.account, report, today, replacing: replacing) catch _ { return none })
}

fn Draft.replacing(self, client: Client) -> Entry? {
  if @original is some(it) and it.client_id == client.id { it.entry } else { none }
}

// An entry that's being edited isn't a repeat of itself.
fn Draft.repeat(self, client: Client, report: Report) -> Repeat {
  own_id = @replacing(client)?.id
  repeat_among(client.account.entries.filter(entry => entry.id != own_id), report)
}

fn log_or_amend(draft: Draft) {
  report = draft.report()
  if report.consultant.is_empty() { fail Problem { message: "Say who did the work." } }
  if draft.original is some(it) {
    await desk.amend(it.client_id, it.entry, draft.client_id, report)
  } else {
    await desk.log(draft.client_id, report)
  }

  client = desk.find(draft.client_id)?.account.name else ""
  toasts.show("Logged {show(report.worked)} for {client}.", kind: :success)
}

view WorkForm(first: Draft, on.close) {
  var draft = first
  var stays_open = false
  var is_saving = false
  live names = staff.consultants
    .map(it => it.name)
    .filter(name => text_search.contains(consultant_key(name), consultant_key(@draft.who.name)))

  fn set_consultant(name: Str) { @draft.who.set_name(name, staff.consultants) }

  fn set_senior(is_senior: Bool) {
    @draft.who.tick(if is_senior { :senior } else { :standard }, staff.consultants)
  }

  fn save() {
    @is_saving = true
    on_exit(() => @is_saving = false)
    await log_or_amend(@draft)
    if not @stays_open { return on.close() }
    (@draft.length, @draft.note) = ("", "")
    @draft.who.begin_another()
    Window.focus("length")
  }

  <FormDialog
    title={if first.original is none { "Log work" } else { "Edit work" }}
    save={save}
    on.close={on.close()}
  >
    <div class="fields">
      <label>
        "Client"
        <select value={edit @draft.client_id} autofocus={first.client_id.is_empty()}>
          <option value="">"Choose…"</option>
          for client in desk.clients
              if not client.account.is_archived or client.id == first.client_id {
            <option value={client.id}>{client.account.name}</option>
          }
        </select>
      </label>
      <label>"Day" <input type="date" value={edit @draft.day}/></label>
      <label>
        "Consultant"
        <combobox.Combobox
          text={@draft.who.name}
          options={@names}
          mode={:suggest}
          autofocus={not first.client_id.is_empty()}
          on.input={set_consultant(value)}
          on.pick={set_consultant(value)}
        >
          view row(name) { {name} }
        </combobox.Combobox>
      </label>
      <label>
        "Time worked"
        <input
          id="length"
          autocomplete="off"
          placeholder="45m, 1:30 or 1.5h"
          value={edit @draft.length}
        />
      </label>
    </div>
    <label>
      <input type="checkbox" checked={@draft.who.grade == :senior} on.change={set_senior(checked)}/>
      "Senior time"
    </label>
    <label>"What was done" <input autocomplete="off" value={edit @draft.note}/></label>
    if first.original?.entry.stated_in is some(month) {
      <p class="muted">
        "This is on {words.month_name(month)}'s statement, which won't change. The next one will take it back and list the new version."
      </p>
    }
    <div class="preview" role="status">
      if desk.find(@draft.client_id) is some(client)
          and @draft.preview(client, clock.today) is some((report, outcome)) {
        <Outcome client={client} report={report} outcome={outcome}/>
        // This tab's log has the work as soon as it's sent, even if it then can't be saved.
        if not @is_saving and not vault.has_failed {
          <RepeatWarning repeat={@draft.repeat(client, report)}/>
        }
      } else {
        <p class="muted">"Fill in a client, a day and a time to see how it'll be charged."</p>
      }
    </div>
    view buttons() {
      if first.original is none {
        <label class="another">
          <input type="checkbox" checked={edit @stays_open}/>"Then log another"
        </label>
      }
      <button class="primary">
        if first.original is none { "Log it" } else { "Save" }
      </button>
    }
  </FormDialog>
}

view Outcome(client: Client, report: Report, outcome: Preview) {
  <dl class="steps">
    <div><dt>"Worked"</dt><dd>{show(report.worked)}</dd></div>
    <div><dt>"Rounded"</dt><dd>{show(outcome.terms.rounded(report.worked))}</dd></div>
    <div>
      <dt>
        if report.grade == :senior {
          "Charged at {outcome.terms.senior_percent}%"
        } else {
          "Charged"
        }
      </dt>
      <dd>{show(outcome.charge.minutes())}</dd>
    </div>
  </dl>
  <Draws charge={outcome.charge}/>
  if outcome.displaced > 0 {
    <p class="danger">
      "It takes hours that later work had used, so {show(outcome.displaced)} of that becomes extra."
    </p>
  }
  if outcome.is_late {
    <p class="warning">
      "{words.month_name(report.day.year_month())}'s statement is out, so this will be a correction on {words.month_name(client.account.open_month())}'s."
    </p>
  }
}

view RepeatWarning(repeat: Repeat) {
  match repeat {
    :fresh => {}
    :exact => <p class="warning">
      "Already logged: an entry has the same client, day, consultant, time and note."
    </p>
    :possible(note) => <p class="warning">"Possible repeat: {words.same_work(note)}"</p>
  }
}

pub view LogWorkButton(client_id: Str = "") {
  <button
    class="primary"
    data-tip="Log work"
    data-tip-keys="L"
    on.click={open(client_id: client_id)}
  >
    <Icon name={icons.plus}/>"Log work"
  </button>
}
