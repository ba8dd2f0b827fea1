// What an accountant had in front of them when they made a decision.
import ./brief
import ./history { Entry }
import ./state { Attachment, Details, Owner, State }

// An entry is never edited, so its number stands for it. Notes and changes of details are left out,
// since they decide nothing. The names are in, since a new one would hand the release to someone
// who never signed it.
pub data Review { owner_id: Text, names: (Text, Text), numbers: List<Int> }

pub fn Review.new(owner_id: Str, owner: Owner) -> Review {
  claim result.numbers == brief.numbers_that_count(owner.entries)

  var numbers = List<Int>()
  for number, entry in owner.entries {
    if entry.stands() and entry.event is not :note(_) | :change(_) { numbers.push(number) }
  }

  Review { owner_id, names: (owner.details.name, owner.details.property), numbers }
}

pub spec fn Review.has_every_complaint(self, entries: [Entry]) -> Bool {
  every number in 0..entries.size {
    if brief.is_complaint(entries, number) { @numbers.has(number) }
  }
}

pub fn Review.misses_a_complaint(self, entries: [Entry]) -> Bool {
  claim result == not @has_every_complaint(entries)

  any number in 0..entries.size {
    entries[number].stands() and entries[number].event is :complaint(_) and not @numbers.has(number)
  }
}

// Whom a settlement is for, and in what currency. A complaint's words never change, and the rest of
// the file has no bearing on its amount.
pub data Payee { owner_id: Text, names: (Text, Text), currency: Text }

pub fn Payee.new(owner_id: Str, details: Details, currency: Str) -> Payee {
  Payee { owner_id, names: (details.name, details.property), currency }
}

// Whom a transfer is for, and the standing settlements and transfers that make up their balance.
// Everyone is sent this, so it has their numbers and not their amounts.
pub data Ledger { payee: Payee, numbers: List<Int> }

pub fn Ledger.new(owner_id: Str, owner: Owner, currency: Str) -> Ledger {
  claim result.numbers == brief.numbers_with_money(owner.entries)

  var numbers = List<Int>()
  for number, entry in owner.entries {
    if entry.stands() and entry.event.has_amount() { numbers.push(number) }
  }

  Ledger { payee: Payee(owner_id, owner.details, currency), numbers }
}

// All that would be destroyed along with an owner. `entry_count` includes notes and voided entries.
pub data Removal { review: Review, details: Details, entry_count: Int, file_ids: List<Text> }

pub fn Removal.new(db: State, owner_id: Str, owner: Owner) -> Removal {
  Removal {
    review: Review(owner_id, owner),
    details: owner.details,
    entry_count: owner.entries.size,
    file_ids: db.attachments.all().under(owner_id).keys().map(key => key.1),
  }
}

// How far other people have got with an owner's file, by which a page tells their changes from its
// user's. `changes` counts entries and voids. The currency is in, since it's set on another screen.
pub data ByOthers { changes: Int, newest_file: Text, currency: Text }

pub fn ByOthers.new(
  user_id: Str,
  owner: Owner,
  files: Map<Text, Attachment>,
  currency: Str,
) -> ByOthers {
  recorded = owner.entries.count(it => it.stamp.by != user_id)
  voided = owner.entries.count(it => it.voiding is some(voiding) and voiding.stamp.by != user_id)
  theirs = files.filter((_, saved) => saved.added_by != user_id)
  ByOthers { changes: recorded + voided, newest_file: theirs.keys().max() else "", currency }
}
