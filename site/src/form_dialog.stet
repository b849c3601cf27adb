import widgets/dialog
import ./dialogs
import ./undo_keys

// A form in a dialog. A stray click outside doesn't close it, since that would lose what was typed.
pub view FormDialog(
  title: Str,
  intro: Str,
  accept: Str,
  edit advice: Text?,
  on.submit,
  children: view(),
) {
  <dialog.AlertDialog
    class="form-dialog"
    aria-label={title}
    on.close={dialogs.close()}
    on.keydown={undo_keys.hear(event)}
  >
    <form on.input={@advice = none} on.submit={on.submit()}>
      <hgroup><h2>{title}</h2><p>{intro}</p></hgroup>
      children()
      if @advice is some(text) { <p class="danger" role="alert">{text}</p> }
      <footer>
        <button type="button" on.click={dialogs.close()}>"Cancel"</button>
        <button class="primary">{accept}</button>
      </footer>
    </form>
  </dialog.AlertDialog>
}
