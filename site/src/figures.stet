// A balance's figures, as its card and the Accounts screen label them.
import ../../share/bookkeeping { Balance, Money }

// Each is named for its field of a Balance. A sum adds up one kind of entry.
pub table Figure | label: Str   | is_sum: Bool {
  deposits       | "Deposits"   | true
  settled        | "Settled"    | true
  paid           | "Paid"       | true
  refunded       | "Refunded"   | true
  to_pay         | "To pay"     | false
  to_recover     | "To recover" | false
}

pub fn Figure.within(self, sums: Balance) -> Money {
  match self {
    :deposits => sums.deposits
    :settled => sums.settled
    :paid => sums.paid
    :refunded => sums.refunded
    :to_pay => sums.to_pay
    :to_recover => sums.to_recover
  }
}
