// What an accountant had in front of them when they made a decision. The page sends one of these
// back with each, and it's refused if the same snapshot, taken now, would differ.
import ./brief
import ./history { Entry }
import ./state { Details, Owner, State }

// Whom a decision is about. With other names, it would go to someone whom it wasn't meant for.
pub data Party { id: Text, name: Text, property: Text }

pub fn Party.new(id: Str, details: Details) -> Party {
  Party { id, name: details.name, property: details.property }
}

// For a sign-off or a void. An entry is never edited, so its number stands for it. Notes and
// changes of details are left out, since they decide nothing.
pub data Review { party: Party, numbers: List<Int> }

pub fn Review.new(owner_id: Str, owner: Owner) -> Review {
  claim result.numbers == brief.numbers_that_count(owner.entries)

  var numbers = List<Int>()
  for number, entry in owner.entries {
    if entry.stands() and entry.event is not :note(_) | :change(_) { numbers.push(number) }
  }

  Review { party: Party(owner_id, owner.details), numbers }
}

pub spec fn Review.has_every_complaint(self, entries: [Entry]) -> Bool {
  every number in 0..entries.size {
    if brief.is_complaint(entries, number) { @numbers.has(number) }
  }
}

pub fn Review.misses_a_complaint(self, entries: [Entry]) -> Bool {
  claim result == not @has_every_complaint(entries)

  any number in 0..entries.size {
    entries[number].stands() and entries[number].event is :complaint(_) and not @numbers.has(number)
  }
}

// For a settlement. A complaint's words never change, and the rest of the file has no bearing on
// its amount.
pub data Payee { party: Party, currency: Text }

pub fn Payee.new(owner_id: Str, details: Details, currency: Str) -> Payee {
  Payee { party: Party(owner_id, details), currency }
}

// For a transfer, with the standing settlements and transfers that make up the balance. Everyone is
// sent this, so it has their numbers and not their amounts.
pub data Ledger { payee: Payee, numbers: List<Int> }

pub fn Ledger.new(owner_id: Str, owner: Owner, currency: Str) -> Ledger {
  claim result.numbers == brief.numbers_with_money(owner.entries)

  var numbers = List<Int>()
  for number, entry in owner.entries {
    if entry.stands() and entry.event.has_amount() { numbers.push(number) }
  }

  Ledger { payee: Payee(owner_id, owner.details, currency), numbers }
}

// For removing an owner, with all that would be destroyed. `entry_count` includes notes and voided
// entries.
pub data Removal { review: Review, details: Details, entry_count: Int, file_ids: List<Text> }

pub fn Removal.new(db: State, owner_id: Str, owner: Owner) -> Removal {
  Removal {
    review: Review(owner_id, owner),
    details: owner.details,
    entry_count: owner.entries.size,
    file_ids: db.attachments.all().under(owner_id).keys().map(key => key.1),
  }
}
