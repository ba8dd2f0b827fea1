// What only an accountant may do to an owner's history.
import server/backend { Tx, User }
import server/private_rows { Private }
import ./access
import ./entries
import ./history { Remark }
import ./state { Amount, Payment, State }

// A complaint's words never change, so its number is enough to say what the accountant saw.
export mutation settle(
  user: User,
  edit db: State,
  edit tx: Tx,
  id: Text,
  complaint: Int,
  amount: Amount,
  memo: Remark = "",
) {
  access.check_accountant(tx, "Only an accountant can settle a complaint.")
  number =
    entries.record(user, edit db, tx, id, :settlement(complaint), db.production.date_at(tx.now))
  db.payments.insert((id, number), Private(access.accounts_office, Payment { amount, memo }))
}
