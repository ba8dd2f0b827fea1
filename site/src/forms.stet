// The parts that forms share.
import widgets/dialog
import ../../src/production

// An input and its label. If what's typed is refused, Stet puts the reason after the label, inside
// the div.
pub view Field(label: Str, hint: Str = "", ...input) {
  <div class="field">
    <label>{label} <input .../></label>
    if not hint.is_empty() { <small class="muted">{hint}</small> }
  </div>
}

pub view LongField(label: Str, ...textarea) {
  <div class="field"><label>{label} <textarea ...></textarea></label></div>
}

// The day that something happened. It starts as today's date where the production is.
pub view DayField(label: Str) {
  live today = Server.production.today()

  if @today is some(today) {
    <Field label={label} name="day" type="date" value="{today}" required/>
  }
}

// This may hold a long complaint, so a stray click outside doesn't close it, and Escape asks first.
pub view FormDialog(title: Str, on.close, children: view()) {
  // `form_state.is_dirty` would miss a named field beside a draft, such as a new owner's date.
  var is_touched = false

  action escape() {
    skip if running

    may_close = not @is_touched
      or await dialog.confirm(
        "Discard what you've entered?",
        accept: "Discard",
        decline: "Keep editing",
        is_destructive: true,
      )
    if may_close {
      await on.close()
    } else {
      // Chromium may send this dialog the same Escape that declined the question, so skip that.
      await sleep(0ms)
    }
  }

  <dialog.AlertDialog
    class="form-dialog"
    aria-label={title}
    on.input={@is_touched = true}
    on.close={escape()}
  >
    <h2>{title}</h2>
    children()
  </dialog.AlertDialog>
}

pub view FormButtons(label: Str, on.cancel) {
  <footer>
    <button type="button" on.click={on.cancel()}>"Cancel"</button>
    <button class="primary">{label}</button>
  </footer>
}
