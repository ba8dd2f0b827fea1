// Which words close an owner's release form. They're never saved, so nothing else depends on them.
import ../share/bookkeeping { Balance }
import ./state { Owner }

pub type Closing = square | to_pay | to_recover | any_balance

// `balance` is none for someone who may not know it, and the words would give it away. So they get
// those that fit any balance, unless they can see for themselves that there's no money.
pub fn closing_for(owner: Owner, balance: Balance?) -> Closing {
  sums = balance else return if owner.has_standing_amount() { :any_balance } else { :square }
  match sums.owing() {
    :square => :square
    :to_pay(_) => :to_pay
    :to_recover(_) => :to_recover
  }
}
