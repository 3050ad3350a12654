// Small pieces that several views share.
import widgets/dialog

// A dialog that holds one form. A click outside doesn't close it, so what's typed isn't lost.
pub view FormDialog(
  title: Str,
  problem: Text?,
  children: view(),
  on.save,
  on.close,
  save_label: Str = "Save",
) {
  <dialog.AlertDialog aria-label={title} class="form-dialog" on.close={on.close()}>
    <form on.submit={on.save()}>
      <h2>{title}</h2>
      children()
      if problem is some(message) { <p class="alert danger" role="alert">{message}</p> }
      <footer>
        <button type="button" on.click={on.close()}>"Cancel"</button>
        <button class="primary">{save_label}</button>
      </footer>
    </form>
  </dialog.AlertDialog>
}

pub fn hours_text(core_hours: Int) -> Text { "{core_hours.with_commas()} h" }
