// The list of every complaint, with what it was settled for.
import fields
import time { Date }
import server/backend { User }
import ../share/bookkeeping { Money }
import ./access
import ./state { Details, Owner, State }

// `amount` and `memo` are only sent to an accountant.
pub data ListedComplaint {
  key id: Text,
  owner_id: Text,
  owner: Details,
  text: Text,
  day: Date,
  is_settled: Bool,
  amount: Money?,
  memo: Text,
}

pub ListedComplaint is fields.Fields

export query list(user: User, db: State) -> List<ListedComplaint> { shown_to(user, db) }

// The open ones come first, and then the oldest.
pub fn shown_to(user: User, db: State) -> List<ListedComplaint> {
  listed = standing_in(access.owners(db, user)).map(((complaint, settlement)) => {
    number = settlement else return complaint
    saved = access.saved_amount(db, user, complaint.owner_id, number) else return complaint
    ListedComplaint { ..complaint, amount: saved.amount, memo: saved.memo }
  })

  listed.sorted_by(complaint => (complaint.is_settled, complaint.day))
}

// Each complaint as anyone may see it, with the number of its settlement.
fn standing_in(owners: [(Text, Owner)]) -> List<(ListedComplaint, Int?)> {
  var found = List<(ListedComplaint, Int?)>()
  for (owner_id, owner) in owners {
    for number, entry in owner.entries {
      :complaint(text) = entry.event else continue
      if not entry.stands() { continue }
      settlement = owner.entries.find_where(it => it.stands() and it.event == :settlement(number))
      complaint = ListedComplaint {
        id: "{owner_id}-{number}",
        owner_id,
        owner: owner.details,
        text,
        day: entry.day,
        is_settled: settlement is not none,
        amount: none,
        memo: "",
      }

      found.push((complaint, settlement))
    }
  }

  found
}
