// Money, as the server and the page both read it. src/balance.stet works out an owner's balance.
pub type Money = Decimal(2)

// The sums of one owner's standing entries, which are all in the production's currency. What's owed
// has a field for each direction, so that there's no minus sign to show.
pub data Balance {
  deposits: Money,
  settled: Money,
  paid: Money,
  refunded: Money,
  to_pay: Money,
  to_recover: Money,
}

// Which way a balance runs, and by how much.
pub type Owing = square | to_pay(Money) | to_recover(Money)

pub fn Balance.owing(self) -> Owing {
  if @to_pay > 0 { return :to_pay(@to_pay) }
  if @to_recover > 0 { return :to_recover(@to_recover) }
  :square
}

// Each is named for its field of a Balance. A sum adds up one kind of entry.
pub table Figure | label: Str   | is_sum: Bool {
  deposits       | "Deposits"   | true
  settled        | "Settled"    | true
  paid           | "Paid"       | true
  refunded       | "Refunded"   | true
  to_pay         | "To pay"     | false
  to_recover     | "To recover" | false
}

pub fn Figure.within(self, sums: Balance) -> Money {
  match self {
    :deposits => sums.deposits
    :settled => sums.settled
    :paid => sums.paid
    :refunded => sums.refunded
    :to_pay => sums.to_pay
    :to_recover => sums.to_recover
  }
}
