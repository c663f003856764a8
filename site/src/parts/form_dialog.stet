import widgets/dialog
import ../rules/refusal { Refusal }
import ../words { Problem }

// A form in a dialog. A stray click outside does nothing, so it can't throw away what's been typed.
// The form is busy until `save` ends, and says why if that fails. It's for `save` to close it.
pub view FormDialog(
  title: Str,
  save: later fn() fails Problem | Refusal,
  on.close,
  children: view(),
  buttons: view(),
) {
  var problem: Problem? = none

  fn submit() {
    await save() catch failure {
      @problem = match failure {
        Problem(found) => found
        Refusal(refusal) => words.refused(refusal)
      }

      return
    }

    @problem = none
  }

  <dialog.AlertDialog class="form-dialog" aria-label={title} on.close={on.close()}>
    <h2>{title}</h2>
    <form on.submit={await submit()}>
      children()
      if @problem is some(problem) { <p class="alert danger" role="alert">{problem.message}</p> }
      <footer>
        <button type="button" class="ghost" on.click={on.close()}>"Cancel"</button>
        buttons()
      </footer>
    </form>
  </dialog.AlertDialog>
}
