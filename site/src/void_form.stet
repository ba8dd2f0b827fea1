// Where an accountant voids a mistaken entry.
import icons { Icon }
import ../../src/decisions
import ../../src/others_work { OthersWork }
import ../../src/snapshots { Review }
import ./deciding { deciding_on }
import ./forms { Field, FormButtons, FormDialog }

// `what` names the entry, as in "the reshoot on Feb 10, 2027".
pub view VoidButton(review: Review, others_work: OthersWork, number: Int, what: Str) {
  var is_voiding = false
  live decision = deciding_on(review, is_open: @is_voiding, others_work: others_work)

  <button class="small ghost quiet" aria-label="Void {what}" on.click={@is_voiding = true}>
    <Icon name={icons.eraser}/><span class="wide-only">"Void…"</span>
  </button>
  if @is_voiding {
    <FormDialog title="Void {what}?" on.close={@is_voiding = false}>
      <form
        on.submit={
          await Server.decisions.void(@decision.seen(), number, form) catch e {
            fail @decision.refused(e)
          }
          @is_voiding = false
        }
      >
        <p class="muted">
          "It will stay in the history, crossed out, and no longer count. This can't be undone, but you can record it again."
        </p>
        <Field
          label="Why it's void"
          hint="Location managers can read this, so leave out amounts."
          name="reason"
          required
          autofocus
        />
        <FormButtons label="Void it" on.cancel={@is_voiding = false}/>
      </form>
    </FormDialog>
  }
}
