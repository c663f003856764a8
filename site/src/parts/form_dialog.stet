import widgets/dialog

// A form in a dialog. A stray click outside does nothing, so it can't throw away what's been typed.
pub view FormDialog(
  title: Str,
  problem: Text?,
  on.submit,
  on.close,
  children: view(),
  buttons: view(),
) {
  <dialog.AlertDialog class="form-dialog" aria-label={title} on.close={on.close()}>
    <h2>{title}</h2>
    <form on.submit={await on.submit()}>
      children()
      if problem is some(message) { <p class="alert danger" role="alert">{message}</p> }
      <footer>
        <button type="button" class="ghost" on.click={on.close()}>"Cancel"</button>
        buttons()
      </footer>
    </form>
  </dialog.AlertDialog>
}
