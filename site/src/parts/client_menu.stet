// The things that are seldom done to a client: renaming, archiving and deleting.
import icons { Icon }
import router
import widgets/dialog
import widgets/menus
import ../desk { Client }
import ../words
import ./client_form { checked_name }
import ./form_dialog { FormDialog }

pub view ClientMenu(client: Client) {
  var is_renaming = false

  fn toggle_archived() {
    await desk.set_archived(client.id, not client.account.is_archived) catch refusal {
      words.complain(refusal)
    }
  }

  <menus.Menu class="icon" aria-label="More">
    view label() { <Icon name={icons.ellipsis}/> }
    <menus.MenuItem on.click={@is_renaming = true}>"Rename"</menus.MenuItem>
    <menus.MenuItem on.click={await toggle_archived()}>
      if client.account.is_archived { "Unarchive" } else { "Archive" }
    </menus.MenuItem>
    <menus.MenuItem class="danger" on.click={ask_to_delete(client)}>"Delete"</menus.MenuItem>
  </menus.Menu>
  if @is_renaming {
    <RenameForm client={client} on.close={@is_renaming = false}/>
  }
}

view RenameForm(client: Client, on.close) {
  var name = client.account.name

  fn save() {
    checked = checked_name(@name, own_id: client.id)

    // Another name wouldn't help with a refusal, so that closes the form too.
    await desk.rename(client.id, checked) catch refusal { words.complain(refusal) }
    on.close()
  }

  <FormDialog title="Rename client" save={save} on.close={on.close()}>
    <label>"Name" <input autocomplete="off" value={edit @name}/></label>
    <p class="muted">"Statements that are already issued keep the old name."</p>
    view buttons() { <button class="primary">"Save name"</button> }
  </FormDialog>
}

action ask_to_delete(client: Client) {
  skip if running

  entries = client.account.entries.size.with_noun("entry", "entries")
  statements = client.account.issued.size.with_noun("issued statement", "issued statements")
  detail =
    "This erases {entries} and {statements} for good. To keep them, archive the client instead."
  if await dialog.confirm(
    "Delete {client.account.name}?",
    detail: detail,
    accept: "Delete client",
    is_destructive: true,
  ) {
    router.replace("/")
    await desk.delete_client(client.id) catch refusal { words.complain(refusal) }
  }
}
