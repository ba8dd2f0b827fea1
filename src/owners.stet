// The list of property owners.
import calls
import time { Date }
import server/backend { Tx, User }
import ./access
import ./entries
import ./history { Visit }
import ./state { Details, Owner, State }

pub data ListedOwner { key id: Text, details: Details }

export query list(user: User, db: State) -> List<ListedOwner> {
  access.owners(db, user).map(((id, owner)) => ListedOwner { id, details: owner.details })
}

// `day` is the last day of filming at the property.
export mutation add(_user: User, edit db: State, edit tx: Tx, details: Details, day: Date) -> Text {
  id = tx.new_id()
  check_not_listed(db, id, details)
  filming = entries.new_entry(db, tx, :visit(Visit { purpose: :filming }), day)
  db.owners.insert(id, Owner { details, entries: [filming] })
  id
}

// With two files for one owner, one could be signed off while a complaint is open in the other.
fn check_not_listed(db: State, id: Str, details: Details) {
  if db.owners.find(it => it.identity, details.identity()) is some((other, _)) and other != id {
    fail calls.invalid("That owner is already listed with this property.", field: "name")
  }
}
