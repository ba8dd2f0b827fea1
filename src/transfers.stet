// Recording a deposit, a payment or a refund.
import calls { Seen }
import time { Date }
import server/backend { Tx, User }
import server/private_rows { Private }
import ../share/bookkeeping { Money }
import ./access
import ./balance { balance_of, grows_by_the_new_entry, limit_on }
import ./brief
import ./entries
import ./history { Remark, Transfer }
import ./roles
import ./snapshots { Ledger }
import ./state { SavedAmount, State }

pub type TransferAmount = Money
  where 0.01 <= it <= 999_999_999, "Enter an amount from 0.01 to 999,999,999."

export mutation record(
  user: User,
  edit db: State,
  edit tx: Tx,
  seen: Seen<Ledger>,
  kind: Transfer,
  day: Date,
  amount: TransferAmount,
  memo: Remark = "",
) {
  spec payee = seen.value.payee
  spec was = brief.entries_of(old db, payee.party.id)
  spec owed = brief.balance(old db, payee.party.id, was, was.size)

  // From a screen that's up to date, an accountant can record any deposit, and a payment or a
  // refund of up to what's owed. What's saved is what they sent.
  claim succeeds
    == (roles.is_accountant(tx.role)
      and brief.is_listed_as(old db, payee.party)
      and payee.currency == (old db).production.currency
      and seen.value.numbers == brief.numbers_with_money(was)
      and brief.is_fair_day(old db, tx, day)
      and (kind is not :payment or amount.units <= owed)
      and (kind is not :refund or amount.units <= -owed))
  claim if succeeds {
    brief.adds(old db, db, tx, payee.party.id, :transfer(kind), day)
  }

  claim if succeeds {
    sent = SavedAmount { amount, currency: (old db).production.currency, memo }
    db.amounts.row((payee.party.id, was.size)) is some(saved)
      and identical(saved, Private(access.accounts_office, sent))
  }

  // It moves the balance by just its amount.
  claim if succeeds {
    brief.balance(db, payee.party.id, brief.entries_of(db, payee.party.id), was.size + 1)
      == if kind is :refund { owed + amount.units } else { owed - amount.units }
  }

  // This comes first, since a later refusal could give the balance away.
  access.check_accountant(tx, "Only an accountant can record a deposit, a payment or a refund.")
  id = seen.value.payee.party.id
  owner = access.owner_to_change(db, user, tx, id)
  currency = copy db.production.currency
  seen.check_unchanged(Ledger(id, owner, currency))
  sums = balance_of(db, user, id, owner.entries)
  if limit_on(sums, kind) is some(limit) and amount > limit { fail too_much(kind, limit, currency) }

  number = entries.record(user, edit db, tx, id, :transfer(kind), day)
  db.amounts.insert((id, number), Private(access.accounts_office, SavedAmount {
    amount,
    currency,
    memo,
  }))

  proof grows_by_the_new_entry(old db, db, id, was, brief.entries_of(db, id))
}

fn too_much(kind: Transfer, limit: Money, currency: Str) -> calls.CallError {
  verb = if kind is :refund { "recover" } else { "pay" }
  figure = "{(limit.units / 100).with_commas()}.{(limit.units % 100).zero_pad(2)}"
  calls.invalid(
    "That's more than there is to {verb}, which is {figure} {currency}.",
    field: "amount",
  )
}
