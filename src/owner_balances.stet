// The accountants' list of every owner's balance, which the page calls Accounts.
import fields
import unicode
import server/backend { User }
import ../share/bookkeeping { Balance }
import ./access
import ./balance { balance_of }
import ./roles
import ./state { Details, State }
import ./status { Status, status_of }

pub data ListedBalance { key id: Text, owner: Details, status: Status, balance: Balance }

pub ListedBalance is fields.Fields

export query list(user: User, db: State) -> List<ListedBalance> { shown_to(user, db) }

// Those to pay come first, and then those to recover, each with the largest first.
pub fn shown_to(user: User, db: State) -> List<ListedBalance> {
  claim succeeds == roles.is_accountant(user.role)

  access.check_may_see_balances(user)
  var listed = List<ListedBalance>()
  for (id, owner) in access.owners(db, user) {
    if not owner.has_standing_amount() { continue }
    listed.push(ListedBalance {
      id,
      owner: owner.details,
      status: status_of(owner.entries),
      balance: balance_of(db, user, id, owner.entries),
    })
  }

  listed.sorted_by(
    it => (
      -it.balance.to_pay,
      -it.balance.to_recover,
      unicode.name_key(it.owner.name),
      unicode.name_key(it.owner.property),
    )
  )
}
