// A statement to print for the owner. A location manager who comes here gets the error page.
import icons { Icon }
import locale
import ../../src/history { Event }
import ../../src/statement { Statement }
import ./layout { Shell }
import ./wording { kind_of, money }

view StatementScreen(id: Text) at "/owners/{id}/statement" in Shell {
  live printed = await Server.statement.get(id)

  <title>"Statement for {@printed.owner.name}"</title>
  <div class="row screen-only">
    <a href="/owners/{id}">"Back to {@printed.owner.name}"</a>
    <button class="primary end" on.click={Window.print()}>
      <Icon name={icons.printer}/>"Print"
    </button>
  </div>
  <article class="paper light">
    <h1>"Statement of account"</h1>
    <dl>
      <dt>"Production"</dt><dd>{@printed.production.title}</dd>
      <dt>"Owner"</dt><dd>{@printed.owner.name}</dd>
      <dt>"Property"</dt><dd>{@printed.owner.property}</dd>
      if not @printed.owner.address.is_blank() {
        <dt>"Address"</dt><dd>{@printed.owner.address}</dd>
      }
      <dt>"Date"</dt><dd>{locale.date(@printed.today)}</dd>
    </dl>
    if not @printed.lines.is_empty() { <Lines printed={@printed}/> }
    if @printed.may_change {
      <p>"A complaint is still open, so the balance may change."</p>
    }
    <p><strong>{who_owes_whom(@printed)}</strong></p>
  </article>
}

view Lines(printed: Statement) {
  <table class="statement">
    <thead><tr><th>"Date"</th><th>"Entry"</th><th class="number">"Amount"</th></tr></thead>
    <tbody>
      for line in printed.lines {
        <tr>
          <td>{locale.date(line.day)}</td>
          <td class="words">
            {name_of(line.event)}
            if line.complaint is some(text) { ": {text}" }
          </td>
          <td class="number">{money(line.amount, printed.production.currency)}</td>
        </tr>
      }
    </tbody>
  </table>
}

// To an owner, a bare "Refund" would read as if we had paid it.
fn name_of(event: Event) -> Text {
  match event {
    :transfer(:deposit) => "Deposit to the owner"
    :transfer(:payment) => "Payment to the owner"
    :transfer(:refund) => "Refund from the owner"
    else => kind_of(event)
  }
}

fn who_owes_whom(printed: Statement) -> Text {
  currency = printed.production.currency
  match printed.balance.owing() {
    :square => "The account is square, so neither owes the other anything."
    :to_pay(amount) => "The production is to pay {money(amount, currency)} to the owner."
    :to_recover(amount) => "The owner is to return {money(amount, currency)} to the production."
  }
}
