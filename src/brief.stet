// The rules of SPEC.md and NOTES.md, in the words that claims use. These call none of the code that
// they check, not even `Entry.stands`, so they can't share its mistakes.
import time { Date }
import server/backend { Tx }
import server/private_rows
import ./history { Entry, Event, Stamp }
import ./snapshots { Party }
import ./state { State }

pub spec fn is_finished(entries: [Entry]) -> Bool {
  are_all_settled(entries) and any number in 0..entries.size { is_final_release(entries, number) }
}

// ## Complaints

pub spec fn are_all_settled(entries: [Entry]) -> Bool {
  every number in 0..entries.size { not is_open(entries, number) }
}

pub spec fn is_open(entries: [Entry], number: Int) -> Bool {
  is_complaint(entries, number) and not has_settlement(entries, number)
}

// Whether there's a complaint with this number, which hasn't been voided.
pub spec fn is_complaint(entries: [Entry], number: Int) -> Bool {
  entry = entries.get(number) else return false
  entry.voiding is none and entry.event is :complaint(_)
}

pub spec fn has_settlement(entries: [Entry], complaint: Int) -> Bool {
  any entry in entries {
    entry.voiding is none and entry.event is :settlement(settled) and settled == complaint
  }
}

// ## Releases

pub spec fn has_signed(entries: [Entry]) -> Bool {
  any number in 0..entries.size { is_release(entries, number) }
}

// Whether this entry is a release that follows every visit, complaint and settlement.
pub spec fn is_final_release(entries: [Entry], number: Int) -> Bool {
  is_release(entries, number) and every other in 0..entries.size { follows(entries, number, other) }
}

// Whether there's a release with this number, which hasn't been voided.
pub spec fn is_release(entries: [Entry], number: Int) -> Bool {
  entry = entries.get(number) else return false
  entry.voiding is none and entry.event is :release(_)
}

// Whether a release follows another entry, or has no need to. None follows an open complaint.
pub spec fn follows(entries: [Entry], number: Int, other: Int) -> Bool {
  (some(release), some(entry)) = (entries.get(number), entries.get(other)) else return true
  if entry.voiding is not none { return true }
  match entry.event {
    :visit(_) => entry.day <= release.day and other < number
    :complaint(_) => entry.day <= release.day and other < number and has_settlement(entries, other)
    :settlement(_) => other < number
    :release(_) | :note(_) | :change(_) | :transfer(_) => true
  }
}

// Whether the file is ready for a release with this date.
pub spec fn can_be_signed(entries: [Entry], day: Date) -> Bool {
  is_late_enough = every entry in entries {
    if entry.voiding is none and entry.event is :visit(_) | :complaint(_) { entry.day <= day }
  }

  was_visited = any entry in entries { entry.voiding is none and entry.event is :visit(_) }
  was_visited and are_all_settled(entries) and not is_finished(entries) and is_late_enough
}

// Whether this is a visit, a complaint, a settlement, a transfer or a release that hasn't been
// voided.
pub spec fn counts(entries: [Entry], number: Int) -> Bool {
  entry = entries.get(number) else return false
  entry.voiding is none
    and entry.event is :visit(_) | :complaint(_) | :settlement(_) | :transfer(_) | :release(_)
}

pub spec fn numbers_that_count(entries: [Entry]) -> [Int] {
  range_list(0, entries.size).filter(number => counts(entries, number))
}

// ## Money
// These count in cents.

pub spec fn amount_of(db: State, id: Str, number: Int) -> Int {
  saved = db.amounts.row((id, number)) else return 0
  saved.read(private_rows.read_as("accounts"))?.amount.units else 0
}

// What this entry adds to the balance, which is above zero if we owe the owner.
pub spec fn effect_of(db: State, id: Str, entries: [Entry], number: Int) -> Int {
  entry = entries.get(number) else return 0
  if entry.voiding is not none { return 0 }
  match entry.event {
    :settlement(_) | :transfer(:refund) => amount_of(db, id, number)
    :transfer(:deposit | :payment) => -amount_of(db, id, number)
    else => 0
  }
}

// The balance of the first `count` entries.
pub spec fn balance(db: State, id: Str, entries: [Entry], count: Int) -> Int {
  range_list(0, count).sum(number => effect_of(db, id, entries, number))
}

pub spec fn has_money(entries: [Entry]) -> Bool {
  any entry in entries {
    entry.voiding is none and entry.event is :settlement(_) | :transfer(_)
  }
}

pub spec fn numbers_with_money(entries: [Entry]) -> [Int] {
  range_list(0, entries.size).filter(number => {
    entries.get(number) is some(entry)
      and entry.voiding is none
      and entry.event is :settlement(_) | :transfer(_)
  })
}

// ## Files

// Whether this is an entry that a location manager could have made, and so may see the files of.
pub spec fn is_report(entries: [Entry], number: Int) -> Bool {
  entry = entries.get(number) else return false
  entry.event is :visit(_) | :complaint(_) | :note(_)
}

// ## Changes

// An owner who isn't listed has no entries.
pub spec fn entries_of(db: State, id: Str) -> List<Entry> { db.owners.row(id)?.entries else [] }

pub spec fn is_listed_as(db: State, party: Party) -> Bool {
  db.owners.row(party.id) is some(owner)
    and party.name == owner.details.name
    and party.property == owner.details.property
}

// This is the one exception: it takes the code's word for today's date, which is only tested.
pub spec fn today(db: State, tx: Tx) -> Date { db.production.date_at(tx.now) }

pub spec fn is_fair_day(db: State, tx: Tx, day: Date) -> Bool {
  day <= today(db, tx) and day.year >= 1000
}

// Whether this owner has gained just this entry, and nothing else about any owner has changed.
pub spec fn adds(before: State, after: State, tx: Tx, id: Str, event: Event, day: Date) -> Bool {
  (some(was), some(now)) = (before.owners.row(id), after.owners.row(id)) else return false
  added = Entry { event, day, stamp: Stamp { by: tx.user_id, at: tx.now } }
  now.entries == was.entries + [added]
    and now.details == was.details
    and after.owners.differs_only_at(before.owners, id)
}
