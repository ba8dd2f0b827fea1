// Adding, correcting and removing owners.
import calls { Edit, Seen }
import time { Date }
import server/backend { Tx, User }
import ./access
import ./entries
import ./history { Change, Visit }
import ./snapshots { Removal }
import ./state { Details, Owner, State }

// `day` is the last day of filming at the property.
export mutation add(_user: User, edit db: State, edit tx: Tx, details: Details, day: Date) -> Text {
  id = tx.new_id()
  check_not_listed(db, id, details)
  filming = entries.new_entry(db, tx, :visit(Visit { purpose: :filming }), day)
  db.owners.insert(id, Owner { details, entries: [filming] })
  id
}

export mutation update(
  user: User,
  edit db: State,
  edit tx: Tx,
  id: Text,
  change: Edit<Details>,
) -> Details {
  var owner = access.owner_to_change(db, user, tx, id)
  details = change.over(owner.details)
  made = Change { was: owner.details.particulars(), now: details.particulars() }
  if made.was != made.now {
    access.check_may_change_particulars(tx, owner)
    owner.entries.push(entries.new_entry(db, tx, :change(made), db.production.date_at(tx.now)))
  }

  if not details.keeps_names_of(owner.details) { check_not_listed(db, id, details) }
  db.owners.put(id, Owner { ..owner, details })
  details
}

// This is for an owner who was added by mistake.
export mutation remove(user: User, edit db: State, edit tx: Tx, seen: Seen<Removal>) {
  spec shown = seen.value

  // Nothing is destroyed that the accountant's screen didn't have.
  claim if succeeds {
    (old db).owners.row(shown.review.party.id) is some(was)
      and shown.details == was.details
      and shown.entry_count == was.entries.size
      and db.owners.differs_only_at((old db).owners, shown.review.party.id)
  }

  claim if succeeds {
    every key: (Text, Text) {
      if (old db).attachments.row(key) is not none and db.attachments.row(key) is none {
        key.0 == shown.review.party.id and shown.file_ids.has(key.1)
      }
    }
  }

  access.check_accountant(tx, "Only an accountant can remove an owner.")
  id = seen.value.review.party.id
  owner = access.owner(db, user, id)
  if owner.has_dealings() {
    fail calls.invalid(
      "This owner has had a complaint, a deposit or a release, so their file has to stay."
    )
  }

  seen.check_unchanged(Removal(db, id, owner))
  db.owners.remove(id)
  for key in db.attachments.all().under(id).keys() { db.attachments.remove(key) }
}

// With two files for one owner, one could be signed off while a complaint is open in the other.
fn check_not_listed(db: State, id: Str, details: Details) {
  listed = db.owners.all_with_key(it => it.identity, details.identity()).keys()
  if listed.any(other => other != id) {
    fail calls.invalid("That owner is already listed with this property.", field: "name")
  }
}
