// The dialog that takes a timesheet, previews it and logs it.
import icons { Icon }
import uploads
import widgets/dialog
import widgets/toasts
import ../desk
import ../imports
import ../rules/books { Entry }
import ../rules/import_plan { ImportPlan }
import ../rules/timesheet { Unreadable }
import ../rules/timesheet/row { Row }
import ../words
import ./import_preview { ImportPreview }

const example = """
  Day,Client,Consultant,Hours,Note
  2027-03-08,Acme,Sam,1:10,"Review, part 2"
  2027-03-08,Birch,Ada,7.5,Audit
  """

// The plan isn't live, so that a yes is never given to one that changed unnoticed.
data Draft { rows: List<Row>, ticked: Set<Int>, plan: ImportPlan }

fn draft_of(rows: List<Row>, ticked: Set<Int>) -> Draft {
  Draft { rows, ticked, plan: imports.plan_for_import(rows, ticked) }
}

pub view ImportButton() {
  var is_open = false

  <button on.click={@is_open = true}><Icon name={icons.upload}/>"Import work"</button>
  if @is_open { <ImportForm on.close={@is_open = false}/> }
}

view ImportForm(on.close) {
  var pasted = ""
  var draft: Draft? = none
  var problem: Text? = none
  var is_saving = false

  fn offer(text: Str) {
    rows = timesheet.read(text) catch why { return refuse(why) }
    (@draft, @problem) = (draft_of(rows, Set<Int>()), none)
    Window.focus("import-title")
  }

  fn offer_file(files: List<File>) {
    [file] = files else {
      @problem = "Import one file at a time."
      return
    }

    offer((await Files.read_text(file)) else return refuse(:not_utf8))
  }

  fn refuse(why: Unreadable) { @problem = "{unreadable(why)} Nothing has been imported." }

  fn toggle(line: Int) {
    before = @draft else return
    var ticked = copy before.ticked
    if ticked.has(line) { ticked.swap_remove(line) } else { ticked.add(line) }
    @draft = draft_of(before.rows, ticked)
  }

  fn save(shown: Draft) {
    (@is_saving, @problem) = (true, none)
    import_id = await imports.import_work(shown.rows, shown.ticked, shown.plan) catch refusal {
      @is_saving = false
      @draft = draft_of(shown.rows, shown.ticked)
      @problem = if refusal == :out_of_date {
        "The outcome has changed, perhaps in another tab, so nothing was logged. This is how it stands now."
      } else {
        words.refused(refusal).message
      }

      return
    }

    announce(import_id, shown.plan.client_ids(), shown.plan.logged(), shown.plan.skipped())
    await on.close()
  }

  fn go_back() {
    (@draft, @problem) = (none, none)
    Window.focus("import-title")
  }

  <dialog.AlertDialog
    class="import"
    class.previewing={@draft is not none}
    aria-label="Import work"
    on.close={if not @is_saving { on.close() }}
  >
    <h2 id="import-title" tabindex="-1">"Import work"</h2>
    <div class="scroller" key={@draft is none} inert={@is_saving}>
      if @draft is some(draft) {
        <ImportPreview plan={draft.plan} on.toggle={toggle(value)}/>
      } else {
        <Guide/>
        <uploads.DropZone class="empty" on.files={await offer_file(value)}>
          <p>"Drop a timesheet here."</p>
          <uploads.FileButton
            accept=".csv,.tsv,.txt"
            multiple={false}
            on.files={await offer_file(value)}
          >
            <Icon name={icons.upload}/>"Choose a CSV file"
          </uploads.FileButton>
        </uploads.DropZone>
        // It's outside the drop zone, which would take the picture that a spreadsheet copies too.
        <label>
          "Or paste rows" <textarea wrap="off" spellcheck="false" value={edit @pasted}></textarea>
        </label>
        <div><button class="primary" on.click={offer(@pasted)}>"Preview"</button></div>
      }
    </div>
    <footer>
      if @problem is some(message) { <p class="alert danger" role="alert">{message}</p> }
      <button class="ghost" disabled={@is_saving} on.click={on.close()}>"Cancel"</button>
      if @draft is some(draft) {
        <button disabled={@is_saving} on.click={go_back()}>"Back"</button>
        <button class="primary" disabled={draft.plan.logged() == 0} on.click={await save(draft)}>
          "Log {draft.plan.logged().with_noun("row", "rows")}"
        </button>
      }
    </footer>
  </dialog.AlertDialog>
}

action announce(import_id: Text, client_ids: List<Text>, logged: Int, skipped: Int) {
  overlap if running

  notice = "Logged {logged.with_noun("row", "rows")}, and skipped {skipped.with_commas()}."

  // If Undo is refused, it's offered again.
  while await toasts.show_with_button(notice, "Undo", kind: :success, duration: 0s) {
    removed = await imports.undo_import(import_id, client_ids) catch refusal {
      words.complain(refusal)
      continue
    }

    return announce_undo(removed, logged - removed.size)
  }
}

fn announce_undo(removed: [Entry], left: Int) {
  var notice = "Removed {removed.size.with_noun("entry", "entries")}."
  stated = removed.count(entry => entry.stated_in is not none)
  if stated > 0 {
    notice += " The next statement will credit {stated.with_noun("stated entry", "stated entries")}."
  }

  if left > 0 {
    notice += " Left {left.with_noun("entry", "entries")} that had been edited or removed since."
  }

  toasts.show(notice, duration: if left + stated > 0 { 0s } else { 5s })
}

view Guide() {
  <p class="muted">
    "The first row names the columns, in any order. Cells are separated by commas, semicolons or tabs, and other columns are ignored."
  </p>
  <dl class="guide">
    <dt>"Day"</dt><dd>"Written 2027-03-08."</dd>
    <dt>"Client"</dt><dd>"One of yours, by name."</dd>
    <dt>"Consultant"</dt><dd>"A new name joins the team."</dd>
    <dt>"Hours, or Minutes worked"</dt>
    <dd>"Just one of the two. Hours are written 2, 1.5, 1,5 or 1:30, and 2 is two hours."</dd>
    <dt>"Note"</dt><dd>"Optional."</dd>
    <dt>"Grade"</dt><dd>"Optional: standard or senior. A blank one is the team's."</dd>
  </dl>
  <pre role="group" aria-label="Example" tabindex="0">{example}</pre>
}

fn unreadable(why: Unreadable) -> Text {
  match why {
    :not_utf8 => "That file can't be read as UTF-8 text. Save it as “CSV UTF-8”."
    :empty => "There are no rows to read."
    :malformed(error) => "Line {error.line} can't be read: {error.kind.message()}."
    :joins_rows(line) => "Line {line} opens a quote that would join several rows into one. Take the quote out, or close it on that line."
    :lacks(column) => "The first row has no “{column.title}” column."
    :repeats(column) => "The first row has “{column.title}” more than once."
    :no_time_column => "The first row needs an “Hours” or a “Minutes worked” column."
    :both_time_columns =>
      "The first row has both “Hours” and “Minutes worked”, and can have only one."
  }
}
