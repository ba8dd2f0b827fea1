// Who owes whom. Like a status, it's worked out each time, so it can't fall behind.
import server/backend { User }
import ../share/bookkeeping { Balance, Money }
import ./access
import ./brief
import ./history { Entry, Transfer }
import ./state { State }

// The most that may be recorded now. A deposit has no limit.
pub fn limit_on(sums: Balance, kind: Transfer) -> Money? {
  match kind {
    :deposit => none
    :payment => sums.to_pay
    :refund => sums.to_recover
  }
}

// Only call this for an accountant.
pub fn balance_of(db: State, user: User, id: Str, entries: [Entry]) -> Balance {
  spec owed = brief.balance(db, id, entries, entries.size)
  claim result.to_pay.units == max(owed, 0) and result.to_recover.units == max(-owed, 0)

  var deposits: Money = 0, settled: Money = 0, paid: Money = 0, refunded: Money = 0
  for number, entry in entries {
    invariant (settled + refunded - deposits - paid).units == brief.balance(db, id, entries, number)

    if not entry.stands() { continue }
    match entry.event {
      :transfer(:deposit) => deposits += access.amount(db, user, id, number)
      :settlement(_) => settled += access.amount(db, user, id, number)
      :transfer(:payment) => paid += access.amount(db, user, id, number)
      :transfer(:refund) => refunded += access.amount(db, user, id, number)
      :visit(_) | :complaint(_) | :release(_) | :note(_) | :change(_) => {}
    }
  }

  net = settled + refunded - deposits - paid
  Balance { deposits, settled, paid, refunded, to_pay: max(net, 0), to_recover: max(-net, 0) }
}

pub proof fn grows_by_the_new_entry(
  before: State,
  after: State,
  id: Str,
  was: [Entry],
  now: [Entry],
) {
  require now.size == was.size + 1 and every i in 0..was.size { now[i] == was[i] }
  require every i in 0..was.size {
    identical(after.amounts.row((id, i)), before.amounts.row((id, i)))
  }

  claim brief.balance(after, id, now, now.size)
    == brief.balance(before, id, was, was.size) + brief.effect_of(after, id, now, was.size)

  proof sum_same(
    range_list(0, was.size),
    i => brief.effect_of(after, id, now, i),
    i => brief.effect_of(before, id, was, i),
  )
}
