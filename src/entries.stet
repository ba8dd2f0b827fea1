// Adding to an owner's history.
import calls
import time { Date }
import server/backend { Tx, User }
import ./access
import ./brief
import ./history { Description, Entry, Event, Stamp, Visit }
import ./objections { Objection }
import ./state { State }

export mutation add_visit(
  user: User,
  edit db: State,
  edit tx: Tx,
  id: Text,
  day: Date,
  visit: Visit,
) {
  claim succeeds == ((old db).owners.row(id) is not none and brief.is_fair_day(old db, tx, day))
  claim if succeeds { brief.adds(old db, db, tx, id, :visit(visit), day) }

  _ = record(user, edit db, tx, id, :visit(visit), day)
}

export mutation add_complaint(
  user: User,
  edit db: State,
  edit tx: Tx,
  id: Text,
  day: Date,
  text: Description,
) {
  claim succeeds == ((old db).owners.row(id) is not none and brief.is_fair_day(old db, tx, day))
  claim if succeeds { brief.adds(old db, db, tx, id, :complaint(text), day) }

  _ = record(user, edit db, tx, id, :complaint(text), day)
}

export mutation add_note(user: User, edit db: State, edit tx: Tx, id: Text, text: Description) {
  _ = record(user, edit db, tx, id, :note(text), db.production.date_at(tx.now))
}

// Returns the new entry's number.
pub fn record(user: User, edit db: State, tx: Tx, id: Str, event: Event, day: Date) -> Int {
  var owner = access.owner_to_change(db, user, tx, id)
  if objections.to_adding(owner.entries, event, day) is some(objection) { fail refusal(objection) }

  number = owner.entries.size
  owner.entries.push(new_entry(db, tx, event, day))
  db.owners.put(id, owner)
  number
}

// A release that was dated in the future would cover visits that haven't happened yet.
pub fn new_entry(db: State, tx: Tx, event: Event, day: Date) -> Entry {
  if day > db.production.date_at(tx.now) {
    fail calls.invalid("That day hasn't come yet. Record this once it has happened.", field: "day")
  }

  // A year that's typed as 27 would let a release from before the visit be recorded as covering it.
  if day.year < 1000 {
    fail calls.invalid("Enter all four digits of the year.", field: "day")
  }

  Entry { event, day, stamp: stamp(tx) }
}

pub fn stamp(tx: Tx) -> Stamp { Stamp { by: tx.user_id, at: tx.now } }

fn refusal(objection: Objection) -> calls.CallError {
  match objection {
    :already_settled => calls.invalid("That complaint has already been settled.")
    :no_such_complaint => calls.invalid("That complaint is no longer open.")
    :never_visited => calls.invalid("The filming has to be recorded first. Log it as a visit.")
    :complaint_open => calls.invalid("A complaint is still open. Settle it before you sign off.")
    :already_finished => calls.invalid("This owner has already been signed off.")
    :signed_too_early => calls.invalid(
      "That's before the latest visit or complaint, so the owner has to sign again.",
      field: "day",
    )
  }
}
