// Money, as the server and the page both read it. src/balance.stet works out an owner's balance.
pub type Money = Decimal(2)

// The sums of one owner's standing entries, which are all in the production's currency. What's owed
// has a field for each direction, so that there's no minus sign to show.
pub data Balance {
  deposits: Money,
  settled: Money,
  paid: Money,
  refunded: Money,
  to_pay: Money,
  to_recover: Money,
}

// Which way a balance runs, and by how much.
pub type Owing = square | to_pay(Money) | to_recover(Money)

pub fn Balance.owing(self) -> Owing {
  if @to_pay > 0 { return :to_pay(@to_pay) }
  if @to_recover > 0 { return :to_recover(@to_recover) }
  :square
}
