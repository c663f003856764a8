// The team, and backups of everything that's saved.
import avatar { Avatar }
import browser
import icons { Icon }
import json
import locale
import uploads
import widgets/dialog
import widgets/toasts
import ../backups { Backup }
import ../clock
import ../layout { Layout }
import ../rules/restore { RestorePlan, altered }
import ../staff { Member }
import ../vault
import ../words

view Settings() at "/settings" in Layout {
  <title>"Settings · Burndown"</title>
  <header><h1>"Settings"</h1></header>
  <div class="columns">
    <section>
      <hgroup>
        <h2>"Team"</h2>
        <p>
          "A consultant joins when their first work is logged. Changes here don't affect work that's already logged."
        </p>
      </hgroup>
      <ul class="list team">
        for member in staff.members { <MemberRow member={member}/> }
      </ul>
      if staff.members.is_empty() { <p class="muted">"Nobody yet."</p> }
    </section>
    <Backups/>
  </div>
}

view MemberRow(member: Member) {
  live name = member.consultant.name

  <li>
    <Avatar name={@name}/>
    <div class="name">{@name}</div>
    <label>
      <input
        type="checkbox"
        role="switch"
        aria-label="{@name} is senior"
        checked={member.consultant.grade == :senior}
        on.change={staff.set_grade(member.id, if checked { :senior } else { :standard })}
      />
      "Senior"
    </label>
    <button
      class="ghost icon small"
      aria-label="Remove {@name}"
      data-tip="Remove"
      on.click={staff.remove_member(member.id)}
    >
      <Icon name={icons.trash_2}/>
    </button>
  </li>
}

view Backups() {
  <section class="stack">
    <hgroup>
      <h2>"Backups"</h2>
      <p>"Everything is kept in this browser and nowhere else, so download a copy now and then."</p>
    </hgroup>
    <div>
      <button on.click={download()}><Icon name={icons.download}/>"Download a backup"</button>
    </div>
    <uploads.DropZone class="empty" on.files={for file in value { restore(file) }}>
      <p>"To go back to a backup, or move to this browser, drop its file here."</p>
      <uploads.FileButton
        accept=".json"
        multiple={false}
        on.files={for file in value { restore(file) }}
      >
        <Icon name={icons.upload}/>"Choose a backup"
      </uploads.FileButton>
    </uploads.DropZone>
  </section>
}

fn download() {
  backup = backups.make_backup()
  Files.download(File([json.encode(backup)], "burndown-{clock.today}.json"))
  names = altered(backup.accounts).values()
  if not names.is_empty() {
    warn(
      "{listed(names)} can't be restored from this backup, because their records have been altered. Any other client in it can be."
    )
  }

  if not vault.unreadable_accounts.is_empty() {
    clients = vault.unreadable_accounts.size.with_noun("client", "clients")
    warn("This backup leaves out {clients} whose records can't be read.")
  }
}

fn warn(flaw: Str) {
  toasts.show("{flaw} Keep your older backups.", kind: :warning, duration: 0s)
}

fn listed(take names: List<Text>) -> Text {
  locale.sort_by(edit names, name => name)
  locale.list(names)
}

action restore(file: File) {
  skip if running

  text = (await Files.read_text(file)) else ""
  backup = json.try_decode<Backup>(text) else return toasts.show(
    "That file isn't a backup from this page, so nothing has changed.",
    kind: :error,
  )

  plan = backups.plan_for_restore(backup) catch refusal { return words.complain(refusal) }
  if await dialog.confirm(
    "Restore this backup?",
    detail: question(plan),
    accept: "Restore",
    is_destructive: true,
  ) {
    announce(await backups.restore_backup(backup) catch refusal { return words.complain(refusal) })
  }
}

fn question(plan: RestorePlan) -> Text {
  var said = "{plan.restored.size.with_noun("client", "clients")} will be restored."
  if not plan.kept.is_empty() {
    kept = listed(plan.kept.map((_, it) => "{it.name} ({words.month(it.month)})"))
    said += "\n\n{kept} will be kept as they are, because the backup lacks that month's issued statement or has it differently. To get the backup's version of a client, delete that client first."
  }

  if not plan.left_out.is_empty() {
    said += "\n\n{listed(plan.left_out.values())} will be left out, because their records in the backup have been altered and don't agree with their statements. Whatever is here for them stays as it is."
  }

  rest = if plan.spares_anyone() { "All else" } else { "All" }
  said += "\n\n{rest} that's here now will be replaced or erased."
  unsound = backups.altered_lost_to(plan)
  if not unsound.is_empty() {
    said += " That includes {listed(unsound)}, whose records here have been altered, with any statements issued since."
  }

  unreadable = backups.unreadable_lost_to(plan)
  if unreadable > 0 {
    said += " That includes {unreadable.with_noun("client", "clients")} whose records here can't be read."
  }

  said
}

// A notice that names anyone stays until it's dismissed.
fn announce(done: RestorePlan) {
  var notice = "Restored {done.restored.size.with_noun("client", "clients")}."
  if not done.kept.is_empty() {
    notice += " Kept {listed(done.kept.map((_, it) => it.name))}."
  }

  if not done.left_out.is_empty() { notice += " Left out {listed(done.left_out.values())}." }
  toasts.show(notice, kind: :success, duration: if done.spares_anyone() { 0s } else { 5s })
}
