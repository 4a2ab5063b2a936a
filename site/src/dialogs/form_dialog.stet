// The dialog that every form is in.
import widgets/dialog
import ../desk

// It ignores a click outside, which would lose what has been typed. A `problem` stops it from
// being sent, and is shown once someone has tried.
pub view FormDialog(
  title: Str,
  save_label: Str,
  problem: Text?,
  children: view(),
  on.save,
  is_drastic: Bool = false,
  reminder: Text? = none,
) {
  var has_tried = false

  fn submit() {
    @has_tried = true
    if problem is none { on.save() }
  }

  <dialog.AlertDialog class="paper" aria-label={title} on.close={desk.close()}>
    <form on.submit={submit()}>
      <h2>{title}</h2>
      children()
      <footer>
        if @has_tried and problem is some(message) { <p class="problem" role="alert">{message}</p> }
        if reminder is some(text) { <p class="reminder">{text}</p> }
        <button type="button" on.click={desk.close()}>"Cancel"</button>
        <button class={if is_drastic { "danger" } else { "primary" }}>
          {save_label}
        </button>
      </footer>
    </form>
  </dialog.AlertDialog>
}
