// The list of every complaint, with what was paid for it.
import fields
import time { Date }
import server/backend { User }
import ./access
import ./state { Details, Money, State }

// `amount` and `memo` are only sent to an accountant.
pub data ListedComplaint {
  key id: Text,
  owner_id: Text,
  owner: Details,
  text: Text,
  day: Date,
  is_settled: Bool,
  amount: Money?,
  memo: Text,
}

pub ListedComplaint is fields.Fields

export query list(user: User, db: State) -> List<ListedComplaint> { shown_to(user, db) }

// The open ones come first, and then the oldest.
pub fn shown_to(user: User, db: State) -> List<ListedComplaint> {
  var listed = List<ListedComplaint>()
  for (owner_id, owner) in access.owners(db, user) {
    for number, entry in owner.entries {
      :complaint(text) = entry.event else continue
      if not entry.stands() { continue }
      settlement = owner.entries.find_where(it => it.stands() and it.event == :settlement(number))
      payment = if settlement is some(found) {
        access.payment(db, user, owner_id, found)
      } else {
        none
      }

      listed.push(ListedComplaint {
        id: "{owner_id}-{number}",
        owner_id,
        owner: owner.details,
        text,
        day: entry.day,
        is_settled: settlement is not none,
        amount: payment?.amount,
        memo: payment?.memo else "",
      })
    }
  }

  listed.sorted_by(complaint => (complaint.is_settled, complaint.day))
}
