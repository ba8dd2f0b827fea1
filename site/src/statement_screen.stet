// A statement to print for the owner. A location manager who comes here gets the error page.
import locale
import ../../src/history { Event }
import ../../src/statement { Statement }
import ./layout { Shell }
import ./paper { PaperBar, PaperHeading }
import ./wording { kind_of, money }

view StatementScreen(id: Text) at "/owners/{id}/statement" in Shell {
  live printed = await Server.statement.get(id)

  <title>"Statement for {@printed.owner.name}"</title>
  <PaperBar owner_id={id} name={@printed.owner.name}/>
  <article class="paper light">
    <PaperHeading
      heading="Statement of account"
      production={@printed.production.title}
      owner={@printed.owner.name}
      property={@printed.owner.property}
      address={@printed.owner.address}
    >
      <dt>"Date"</dt><dd>{locale.date(@printed.today)}</dd>
    </PaperHeading>
    if not @printed.lines.is_empty() { <Lines printed={@printed}/> }
    if @printed.may_change {
      <p>"A complaint is still open, so the balance may change."</p>
    }
    <p><strong>{who_owes_whom(@printed)}</strong></p>
  </article>
}

view Lines(printed: Statement) {
  <table class="statement">
    <thead><tr><th>"Date"</th><th>"Entry"</th><th class="number">"Amount"</th></tr></thead>
    <tbody>
      for line in printed.lines {
        <tr>
          <td>{locale.date(line.day)}</td>
          <td class="words">
            {name_of(line.event)}
            if line.complaint is some(text) { ": {text}" }
          </td>
          <td class="number">{money(line.amount, printed.production.currency)}</td>
        </tr>
      }
    </tbody>
  </table>
}

// To an owner, a bare "Refund" would read as if we had paid it.
fn name_of(event: Event) -> Text {
  match event {
    :transfer(:deposit) => "Deposit to the owner"
    :transfer(:payment) => "Payment to the owner"
    :transfer(:refund) => "Refund from the owner"
    else => kind_of(event)
  }
}

fn who_owes_whom(printed: Statement) -> Text {
  currency = printed.production.currency
  match printed.balance.owing() {
    :square => "The account is square, so neither owes the other anything."
    :to_pay(amount) => "The production is to pay {money(amount, currency)} to the owner."
    :to_recover(amount) => "The owner is to return {money(amount, currency)} to the production."
  }
}
