// Where an accountant voids a mistaken entry.
import icons { Icon }
import ../../src/history { Description }
import ../../src/others_work { OthersWork }
import ../../src/snapshots { Review }
import ./forms { Field, FormButtons, FormDialog }
import ./old_screens { old_screen_guard }

// `what` names the entry, as in "the reshoot on Feb 10, 2027".
pub view VoidButton(review: Review, others_work: OthersWork, number: Int, what: Str) {
  var is_form_open = false
  live guard = old_screen_guard(review, others_work, is_form_open: @is_form_open)

  fn save(reason: Description) {
    await @guard.send(:void(@guard.seen, number, reason))
    @is_form_open = false
  }

  <button class="small ghost quiet" aria-label="Void {what}" on.click={@is_form_open = true}>
    <Icon name={icons.eraser}/><span class="wide-only">"Void…"</span>
  </button>
  if @is_form_open {
    <FormDialog title="Void {what}?" on.close={@is_form_open = false}>
      <form on.submit={await save(form)}>
        <p class="muted">
          "It will stay in the history, crossed out, and no longer count. This can't be undone, but you can record it again."
        </p>
        <Field
          label="Why it's void"
          hint="Location managers can read this, so leave out amounts."
          name="reason"
          required
          autofocus
        />
        <FormButtons label="Void it" on.cancel={@is_form_open = false}/>
      </form>
    </FormDialog>
  }
}
