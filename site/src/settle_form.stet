// Where an accountant settles a complaint.
import ../../src/history { Remark }
import ../../src/others_work { OthersWork }
import ../../src/snapshots { Payee }
import ../../src/state { Amount }
import ./forms { Field, FormButtons, FormDialog }
import ./old_screens { old_screen_guard }

pub view SettleButton(
  payee: Payee,
  others_work: OthersWork,
  number: Int,
  complaint: Str,
  needs_settling: Bool,
) {
  var is_form_open = false
  live guard = old_screen_guard(payee, others_work, is_form_open: @is_form_open)

  fn save(amount: Amount, memo: Remark) {
    await @guard.send(:settle(@guard.seen, number, amount, memo))
    @is_form_open = false
  }

  if needs_settling {
    <button class="small primary" aria-label="Settle {complaint}" on.click={@is_form_open = true}>
      "Settle"
    </button>
  }

  // This stays if someone else settles first, so that the accountant is told that theirs wasn't
  // saved.
  if @is_form_open {
    <FormDialog title="Settle this complaint" on.close={@is_form_open = false}>
      <form on.submit={await save(form)}>
        <p class="words">"“{complaint}”"</p>
        <Field
          label="Amount in {payee.currency}"
          hint="Enter 0 if nothing is to be paid, as when the crew made the repair."
          name="amount"
          inputmode="decimal"
          autocomplete="off"
          required
          autofocus
        />
        <Field
          label="Memo (optional)"
          hint="Only accountants see the amount and the memo."
          name="memo"
          placeholder="Check or purchase order number"
        />
        <FormButtons label="Save settlement" on.cancel={@is_form_open = false}/>
      </form>
    </FormDialog>
  }
}
