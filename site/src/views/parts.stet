// Small pieces that several views share.
import icons { Icon }
import widgets/dialog
import ../rules/ladder { Price }

// The record that an open form is changing, or none if it's adding one.
pub data Editing<T> { existing: T? }

// A dialog that holds one form. A click outside doesn't close it, so what's typed isn't lost.
pub view FormDialog(
  title: Str,
  problem: Text?,
  children: view(),
  on.save,
  on.close,
  save_label: Str = "Save",
  can_save: Bool = true,
) {
  <dialog.AlertDialog aria-label={title} class="form-dialog" on.close={on.close()}>
    <form on.submit={on.save()}>
      <h2>{title}</h2>
      children()
      if problem is some(message) { <p class="alert danger" role="alert">{message}</p> }
      <footer>
        <button type="button" on.click={on.close()}>"Cancel"</button>
        <button class="primary" disabled={not can_save}>{save_label}</button>
      </footer>
    </form>
  </dialog.AlertDialog>
}

pub view RowButtons(name: Str, on.open, on.delete) {
  <span class="row-buttons">
    <button class="ghost icon small" aria-label="Edit {name}" data-tip="Edit" on.click={on.open()}>
      <Icon name={icons.pencil}/>
    </button>
    <button
      class="ghost icon small"
      aria-label="Delete {name}"
      data-tip="Delete"
      on.click={on.delete()}
    >
      <Icon name={icons.trash_2}/>
    </button>
  </span>
}

pub fn hours_text(core_hours: Int) -> Text { "{core_hours.with_commas()} h" }

pub const uncertain_tip = "Uncertain: it rests on a molecule larger than any timed by its method, or a failed job has raised it"

// Every estimate on the page is followed by this, so an uncertain one always has its mark.
pub view UncertainMark(is_uncertain: Bool) {
  if is_uncertain {
    <span class="uncertain" role="img" aria-label="uncertain" data-tip={uncertain_tip}>"?"</span>
  }
}

pub view PriceTag(price: Price) {
  <span class="price">
    {price_text(price)}
    <UncertainMark is_uncertain={price.is_uncertain()}/>
  </span>
}

pub fn price_text(price: Price) -> Text {
  match price {
    :done => "Done"
    :running => "Running"
    :hours(hours, _) => hours_text(hours)
    :untimed => "No timings"
    :too_slow(_) => "Too slow"
  }
}
