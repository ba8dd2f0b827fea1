// Who owes whom. Like a status, it's worked out each time, so it can't fall behind.
import server/backend { User }
import ./access
import ./history { Entry, Transfer }
import ./state { Money, State }

// The sums of one owner's standing entries, which are all in the production's currency.
pub data Balance { deposits: Money, settled: Money, paid: Money, refunded: Money }

pub fn Balance.to_pay(self) -> Money { max(@net(), 0) }

pub fn Balance.to_recover(self) -> Money { max(-@net(), 0) }

// This is private, so that no minus sign can be shown.
fn Balance.net(self) -> Money { @settled + @refunded - @deposits - @paid }

// The most that may be recorded now. A deposit has no limit.
pub fn Balance.limit_on(self, kind: Transfer) -> Money? {
  match kind {
    :deposit => none
    :payment => @to_pay()
    :refund => @to_recover()
  }
}

// Only call this for an accountant.
pub fn balance_of(db: State, user: User, id: Str, entries: [Entry]) -> Balance {
  var sums = Balance { deposits: 0, settled: 0, paid: 0, refunded: 0 }
  for number, entry in entries {
    if not entry.stands() { continue }
    match entry.event {
      :transfer(:deposit) => sums.deposits += access.amount(db, user, id, number)
      :settlement(_) => sums.settled += access.amount(db, user, id, number)
      :transfer(:payment) => sums.paid += access.amount(db, user, id, number)
      :transfer(:refund) => sums.refunded += access.amount(db, user, id, number)
      :visit(_) | :complaint(_) | :release(_) | :note(_) | :change(_) => {}
    }
  }

  sums
}
