// An owner's balance, and the forms that move it. Only accountants are shown these.
import icons { Icon }
import time { Date }
import ../../share/bookkeeping { Balance }
import ../../src/history { Remark, Transfer }
import ../../src/owner_file { OwnerFile }
import ../../src/transfers { TransferAmount }
import ./figures { Figure }
import ./forms { DayField, Field, FormButtons, FormDialog }
import ./old_screens { old_screen_guard }
import ./wording { money }

pub view BalanceCard(file: OwnerFile, sums: Balance) {
  var open: Transfer? = none

  <div class="card stack balance">
    <Sums sums={sums} currency={file.payee.currency}/>
    <div class="row">
      for kind in Transfer.all key kind {
        <button class="small" on.click={@open = kind}>"Record a {kind.name}"</button>
      }
      <a class="button small ghost" href="/owners/{file.id}/statement">
        <Icon name={icons.printer}/>"Print a statement"
      </a>
    </div>
  </div>
  if @open is some(kind) {
    <TransferDialog file={file} sums={sums} kind={kind} on.close={@open = none}/>
  }
}

view Sums(sums: Balance, currency: Str) {
  <p class="headline">{headline(sums, currency)}</p>
  <dl class="sums">
    for figure in Figure.all.filter(it => it.is_sum) key figure {
      <div><dt>{figure.label}</dt><dd>{money(figure.within(sums), currency)}</dd></div>
    }
  </dl>
}

fn headline(sums: Balance, currency: Str) -> Text {
  match sums.owing() {
    :square => "Square"
    :to_pay(amount) => "To pay {money(amount, currency)}"
    :to_recover(amount) => "To recover {money(amount, currency)}"
  }
}

table title(kind: Transfer) -> Str {
  :deposit => "A deposit that we gave the owner"
  :payment => "A payment to the owner"
  :refund  => "A refund from the owner"
}

view TransferDialog(file: OwnerFile, sums: Balance, kind: Transfer, on.close) {
  // The dialog shows the balance, so only later changes can go unseen.
  live guard = old_screen_guard(file.ledger, file.others_work, is_form_open: true)

  fn save(day: Date, amount: TransferAmount, memo: Remark) {
    await @guard.send(:transfer(@guard.seen, kind, day, amount, memo))
    on.close()
  }

  <FormDialog title={title(kind)} on.close={on.close()}>
    // allow(unchecked-edit): This adds an entry, and only suggests today's date.
    <form on.submit={await save(form)}>
      <div class="stack balance"><Sums sums={sums} currency={file.payee.currency}/></div>
      <Field
        label="Amount in {file.payee.currency}"
        name="amount"
        inputmode="decimal"
        autocomplete="off"
        required
        autofocus
      />
      <DayField label="Day of the {kind.name}"/>
      <Field
        label="Memo (optional)"
        hint="Only accountants see the amount and the memo."
        name="memo"
        placeholder="Check number"
      />
      <FormButtons label="Save {kind.name}" on.cancel={on.close()}/>
    </form>
  </FormDialog>
}
