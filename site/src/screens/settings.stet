// The team, and backups of everything that's saved.
import avatar { Avatar }
import browser
import icons { Icon }
import json
import uploads
import widgets/dialog
import widgets/toasts
import ../desk { Backup, Member }
import ../layout { Layout }
import ../words

view Settings() at "/settings" in Layout {
  <title>"Settings · Burndown"</title>
  <header><h1>"Settings"</h1></header>
  <div class="columns">
    <section>
      <hgroup>
        <h2>"Team"</h2>
        <p>
          "A consultant joins when their first work is logged. Changes here don't affect work that's already logged."
        </p>
      </hgroup>
      <ul class="list team">
        for member in desk.team { <MemberRow member={member}/> }
      </ul>
      if desk.team.is_empty() { <p class="muted">"Nobody yet."</p> }
    </section>
    <Backups/>
  </div>
}

view MemberRow(member: Member) {
  live name = member.consultant.name

  <li>
    <Avatar name={@name}/>
    <div class="name">{@name}</div>
    <label>
      <input
        type="checkbox"
        role="switch"
        aria-label="{@name} is senior"
        checked={member.consultant.grade == :senior}
        on.change={desk.set_grade(member.id, if checked { :senior } else { :standard })}
      />
      "Senior"
    </label>
    <button
      class="ghost icon small"
      aria-label="Remove {@name}"
      data-tip="Remove"
      on.click={desk.remove_member(member.id)}
    >
      <Icon name={icons.trash_2}/>
    </button>
  </li>
}

view Backups() {
  <section class="stack">
    <hgroup>
      <h2>"Backups"</h2>
      <p>"Everything is kept in this browser and nowhere else, so download a copy now and then."</p>
    </hgroup>
    <div>
      <button on.click={download()}><Icon name={icons.download}/>"Download a backup"</button>
    </div>
    <uploads.DropZone class="empty" on.files={for file in value { restore(file) }}>
      <p>"To go back to a backup, or move to this browser, drop its file here."</p>
      <uploads.FileButton
        accept=".json"
        multiple={false}
        on.files={for file in value { restore(file) }}
      >
        <Icon name={icons.upload}/>"Choose a backup"
      </uploads.FileButton>
    </uploads.DropZone>
  </section>
}

fn download() {
  backup = desk.backup()
  Files.download(File([json.encode(backup)], "burndown-{desk.today}.json"))
  if backup.altered_client() is some(name) {
    warn("This backup can't be restored, because {name}'s records have been altered.")
  } else if desk.unreadable > 0 {
    clients = desk.unreadable.with_noun("client", "clients")
    warn("This backup leaves out {clients} whose records can't be read.")
  }
}

fn warn(flaw: Str) {
  toasts.show("{flaw} Keep your older backups.", kind: :warning, duration: 0s)
}

action restore(file: File) {
  skip if running

  text = (await Files.read_text(file)) else ""
  backup = json.try_decode<Backup>(text) else return toasts.show(
    "That file isn't a backup from this page, so nothing has changed.",
    kind: :error,
  )

  if backup.altered_client() is some(name) {
    return toasts.show(
      "In that backup, {name}'s records have been altered and don't agree with their statements, so nothing has changed.",
      kind: :error,
    )
  }

  clients = backup.accounts.size.with_noun("client", "clients")
  detail = "The backup has {clients}. All that's here now will be erased, including any statements issued since."
  if await dialog.confirm(
    "Restore this backup?",
    detail: detail,
    accept: "Restore",
    is_destructive: true,
  ) {
    await desk.restore_backup(backup) catch refusal { return words.complain(refusal) }
    toasts.show("Restored {clients}.", kind: :success)
  }
}
