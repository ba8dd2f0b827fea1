// An owner's balance, and the forms that move it. Only accountants are shown these.
import icons { Icon }
import ../../src/balance { Balance }
import ../../src/history { Transfer }
import ../../src/snapshots { Ledger }
import ../../src/transfers
import ./deciding { deciding_on }
import ./forms { DayField, Field, FormButtons, FormDialog }
import ./wording { money }

pub view BalanceCard(ledger: Ledger, sums: Balance) {
  var open: Transfer? = none

  <div class="card stack balance">
    <Sums sums={sums} currency={ledger.payee.currency}/>
    <div class="row">
      for kind in Transfer.all key kind {
        <button class="small" on.click={@open = kind}>"Record a {kind.name}"</button>
      }
      <a class="button small ghost" href="/owners/{ledger.payee.party.id}/statement">
        <Icon name={icons.printer}/>"Print a statement"
      </a>
    </div>
  </div>
  if @open is some(kind) {
    <TransferDialog ledger={ledger} sums={sums} kind={kind} on.close={@open = none}/>
  }
}

view Sums(sums: Balance, currency: Str) {
  <p class="headline">{headline(sums, currency)}</p>
  <dl class="sums">
    <div><dt>"Deposits"</dt><dd>{money(sums.deposits, currency)}</dd></div>
    <div><dt>"Settled"</dt><dd>{money(sums.settled, currency)}</dd></div>
    <div><dt>"Paid"</dt><dd>{money(sums.paid, currency)}</dd></div>
    <div><dt>"Refunded"</dt><dd>{money(sums.refunded, currency)}</dd></div>
  </dl>
}

fn headline(sums: Balance, currency: Str) -> Text {
  if sums.to_pay > 0 { return "To pay {money(sums.to_pay, currency)}" }
  if sums.to_recover > 0 { return "To recover {money(sums.to_recover, currency)}" }
  "Square"
}

table title(kind: Transfer) -> Str {
  :deposit => "A deposit that we gave the owner"
  :payment => "A payment to the owner"
  :refund  => "A refund from the owner"
}

view TransferDialog(ledger: Ledger, sums: Balance, kind: Transfer, on.close) {
  // The dialog shows the balance, so only later changes can go unseen.
  live decision = deciding_on(ledger)

  <FormDialog title={title(kind)} on.close={on.close()}>
    <form
      on.submit={
        await Server.transfers.record(@decision.seen(), kind, form) catch e {
          fail @decision.refused(e)
        }
        on.close()
      }
    >
      <div class="stack balance"><Sums sums={sums} currency={ledger.payee.currency}/></div>
      <Field
        label="Amount in {ledger.payee.currency}"
        name="amount"
        inputmode="decimal"
        autocomplete="off"
        required
        autofocus
      />
      <DayField label="Day of the {kind.name}"/>
      <Field
        label="Memo (optional)"
        hint="Only accountants see the amount and the memo."
        name="memo"
        placeholder="Check number"
      />
      <FormButtons label="Save {kind.name}" on.cancel={on.close()}/>
    </form>
  </FormDialog>
}
