// Where an accountant settles a complaint.
import ../../src/decisions
import ../../src/others_work { OthersWork }
import ../../src/snapshots { Payee }
import ./deciding { deciding_on }
import ./forms { Field, FormButtons, FormDialog }

pub view SettleButton(
  payee: Payee,
  others_work: OthersWork,
  number: Int,
  complaint: Str,
  is_open: Bool,
) {
  var is_settling = false
  live decision = deciding_on(payee, is_open: @is_settling, others_work: others_work)

  if is_open {
    <button class="small primary" aria-label="Settle {complaint}" on.click={@is_settling = true}>
      "Settle"
    </button>
  }

  // This stays if someone else settles first, so that the accountant is told that theirs wasn't
  // saved.
  if @is_settling {
    <FormDialog title="Settle this complaint" on.close={@is_settling = false}>
      <form
        on.submit={
          await Server.decisions.settle(@decision.seen(), number, form) catch e {
            fail @decision.refused(e)
          }
          @is_settling = false
        }
      >
        <p class="words">"“{complaint}”"</p>
        <Field
          label="Amount in {payee.currency}"
          hint="Enter 0 if nothing is to be paid, as when the crew made the repair."
          name="amount"
          inputmode="decimal"
          autocomplete="off"
          required
          autofocus
        />
        <Field
          label="Memo (optional)"
          hint="Only accountants see the amount and the memo."
          name="memo"
          placeholder="Check or purchase order number"
        />
        <FormButtons label="Save settlement" on.cancel={@is_settling = false}/>
      </form>
    </FormDialog>
  }
}
