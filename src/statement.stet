// An owner's account as it's printed for them, so it has no memos and nothing that's void.
import time { Date }
import server/backend { Now, User }
import ../share/bookkeeping { Balance, Money }
import ./access
import ./balance { balance_of }
import ./history { Entry, Event, Particulars }
import ./production { Production }
import ./roles
import ./state { State }
import ./status { has_open_complaint }

pub data Statement {
  production: Production,
  owner: Particulars,
  today: Date,
  lines: List<StatementLine>,  // oldest first, with ties as they were entered
  balance: Balance,
  may_change: Bool,
}

// `complaint` is what a settlement was for.
pub data StatementLine { key number: Int, day: Date, event: Event, complaint: Text?, amount: Money }

export query get(user: User, db: State, now: Now, id: Text) -> Statement {
  claim if succeeds { roles.is_accountant(user.role) }

  access.check_may_see_balances(user)
  owner = access.owner(db, user, id)
  var lines = List<StatementLine>()
  for number, entry in owner.entries {
    if not (entry.stands() and entry.event.has_amount()) { continue }
    lines.push(StatementLine {
      number,
      day: entry.day,
      event: entry.event,
      complaint: complaint_behind(entry.event, owner.entries),
      amount: access.amount(db, user, id, number),
    })
  }

  Statement {
    production: db.production,
    owner: owner.details.particulars(),
    today: db.production.date_at(now),
    lines: lines.sorted_by(line => line.day),
    balance: balance_of(db, user, id, owner.entries),
    may_change: has_open_complaint(owner.entries),
  }
}

fn complaint_behind(event: Event, entries: [Entry]) -> Text? {
  :settlement(number) = event else return none
  :complaint(text) = entries[number].event else panic("a standing settlement has a complaint")
  text
}
