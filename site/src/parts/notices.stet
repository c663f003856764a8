// What a person should know about the data that they're looking at.
import icons { Icon }
import widgets/dialog
import ../desk
import ../sample
import ../vault
import ../words

pub view StorageNotice() {
  unreadable = vault.unreadable_accounts.size

  if vault.is_unavailable {
    <p class="alert danger storage" role="alert">
      "This browser won't let the page save, so changes will be lost when it closes."
    </p>
  } else if unreadable > 0 {
    <p class="alert danger storage" role="alert">
      "{unreadable.with_noun("client's", "clients'")} saved records can't be read, and are left out of every figure. Restoring a backup will replace them."
    </p>
  }
}

// This takes the place of every screen, since they would show the change as if it had been made.
pub view SaveFailed() {
  // It isn't yet known how much was saved.
  if vault.team_change == :under_way { return }
  <title>"Not saved · Burndown"</title>
  <div class="empty" role="alert">
    <Icon name={icons.triangle_alert}/>
    if vault.team_change == :cut_short {
      <h1>"Your last change was only partly saved"</h1>
      <p>
        "This browser stopped saving, and the team has people on it who shouldn't be. Reload, remove them under Settings, and see whether the rest of the change was made."
      </p>
    } else {
      <h1>"Your last change wasn't saved"</h1>
      <p>
        "This browser's storage may be full. All that came before is safe. Free some space, reload, and make the change again."
      </p>
    }
    <button class="primary" on.click={Nav.reload()}>"Reload"</button>
  </div>
}

pub view SampleNotice() {
  if sample.is_loaded {
    <div class="row sample">
      <Icon name={icons.sparkles}/>
      <span>"These clients are made up. Open one, log some late work, or issue a statement."</span>
      <button class="small end" on.click={ask_to_clear()}>"Clear the sample"</button>
    </div>
  }
}

action ask_to_clear() {
  skip if running

  detail = "The made-up clients will be erased, with any work that you've logged for them. Clients that you added will stay."
  if await dialog.confirm(
    "Clear the sample?",
    detail: detail,
    accept: "Clear",
    is_destructive: true,
  ) {
    await sample.clear() catch refusal { words.complain(refusal) }
  }
}
