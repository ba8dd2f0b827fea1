// The list of property owners.
import calls
import server/backend { Tx, User }
import ./state { Details, Owner, State }

pub data ListedOwner { key id: Text, details: Details }

export query list(_user: User, db: State) -> List<ListedOwner> {
  db.owners.all().map(row => ListedOwner { id: row.key(), details: row.value().details })
}

export mutation add(_user: User, edit db: State, edit tx: Tx, details: Details) -> Text {
  id = tx.new_id()
  check_not_listed(db, id, details)
  db.owners.insert(id, Owner { details })
  id
}

// With two files for one owner, one could be signed off while a complaint is open in the other.
fn check_not_listed(db: State, id: Str, details: Details) {
  if db.owners.find(it => it.identity, details.identity()) is some((other, _)) and other != id {
    fail calls.invalid("That owner is already listed with this property.", field: "name")
  }
}
