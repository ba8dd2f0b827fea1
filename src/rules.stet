// What a change may do to one owner. src/state.stet names these, and tests them on every owner that
// was changed. `was` is none for one who is being added, and `now` for one who is being removed.
import time { Date }
import server/private_rows { Reader }
import ../share/bookkeeping { Money }
import ./access
import ./brief
import ./history { Change, Entry, Particulars }
import ./objections
import ./state { Owner, State }
import ./status { status_of }

fn entries(owner: Owner?) -> List<Entry> { owner?.entries else [] }

// All that can happen to an entry is that it's voided, once. An owner may be removed only if they
// have never had a complaint, a transfer or a release.
pub fn keeps_entries(was: Owner?, now: Owner?) -> Bool {
  (before, after) = (entries(was), entries(now))
  if now is none {
    return not before.any(entry => entry.event is :complaint(_) | :transfer(_) | :release(_))
  }

  before.size <= after.size and every i in 0..before.size {
    before[i] == after[i] or before[i] == Entry { ..after[i], voiding: none }
  }
}

pub fn is_stamped_by(user_id: Str, was: Owner?, now: Owner?) -> Bool {
  (before, after) = (entries(was), entries(now))
  every i in 0..after.size {
    if i < before.size {
      before[i] == after[i] or after[i].voiding?.stamp.by == user_id
    } else {
      after[i].voiding is none and after[i].stamp.by == user_id
    }
  }
}

pub fn is_dated_by(today: Date, was: Owner?, now: Owner?) -> Bool {
  (before, after) = (entries(was), entries(now))
  every i in before.size..after.size { after[i].day <= today and after[i].day.year >= 1000 }
}

pub fn meets_no_objection(was: Owner?, now: Owner?) -> Bool {
  (before, after) = (entries(was), entries(now))
  every i in before.size..after.size {
    objections.to_adding(after[..i], after[i].event, after[i].day) is none
  }
}

pub fn adds_only_reports(was: Owner?, now: Owner?) -> Bool {
  (before, after) = (entries(was), entries(now))
  now is not none and every i in 0..after.size {
    if i < before.size {
      before[i] == after[i]
    } else {
      after[i].event is :visit(_) | :complaint(_) | :note(_) | :change(_)
    }
  }
}

pub fn finishes(was: Owner?, now: Owner?) -> Bool {
  status_of(entries(was)) is not :finished and status_of(entries(now)) is :finished
}

// Each complaint, settlement, transfer and release, even a voided one, still belongs to whom it
// did.
pub fn keeps_party(was: Owner?, now: Owner?) -> Bool {
  (some(before), some(after)) = (was, now) else return true
  not before.entries.any(
    entry => entry.event is :complaint(_) | :settlement(_) | :transfer(_) | :release(_)
  ) or particulars(before) == particulars(after)
}

// The history gains a change just when there was one, and it has the true old and new words.
pub fn records_changes(was: Owner?, now: Owner?) -> Bool {
  (some(before), some(after)) = (was, now) else return true
  made = Change { was: particulars(before), now: particulars(after) }
  (first, end) = (before.entries.size, after.entries.size)
  is_recorded = any i in first..end { after.entries[i].event is :change(_) }
  is_recorded == (made.was != made.now) and every i in first..end {
    if after.entries[i].event is :change(recorded) { recorded == made } else { true }
  }
}

// This doesn't call `Details.particulars`, which could then drop a field unnoticed.
fn particulars(owner: Owner) -> Particulars {
  Particulars {
    name: owner.details.name,
    property: owner.details.property,
    address: owner.details.address,
  }
}

pub fn voids_no_change(was: Owner?, now: Owner?) -> Bool {
  (before, after) = (entries(was), entries(now))
  every i in 0..min(before.size, after.size) {
    before[i].event is not :change(_) or before[i] == after[i]
  }
}

pub fn has_amounts(db: State, id: Str, was: Owner?, now: Owner?) -> Bool {
  (before, after) = (entries(was), entries(now))
  every i in before.size..after.size {
    after[i].event is not :settlement(_) | :transfer(_) or db.amounts.has((id, i))
  }
}

// No new payment leaves the owner owing us, and no new refund leaves us owing them.
pub fn stays_within_balance(db: State, reader: Reader, id: Str, was: Owner?, now: Owner?) -> Bool {
  proved require reader.owner == access.accounts_office

  (before, after) = (entries(was), entries(now))
  every i in before.size..after.size {
    match after[i].event {
      :transfer(:payment) => balance_through(db, reader, id, after, i) >= 0
      :transfer(:refund) => balance_through(db, reader, id, after, i) <= 0
      else => true
    }
  }
}

// This doesn't call `balance_of`, which it checks. Another rule refuses an entry with no amount.
fn balance_through(db: State, reader: Reader, id: Str, saved: [Entry], last: Int) -> Money {
  proved require reader.owner == access.accounts_office
  require 0 <= last < saved.size
  claim result.units == brief.balance(db, id, saved, last + 1)

  var owed: Money = 0
  for number in 0..=last {
    invariant owed.units == brief.balance(db, id, saved, number)

    stored = db.amounts.get((id, number)) else continue
    amount = stored.read(reader)?.amount else continue
    if saved[number].voiding is not none { continue }
    if saved[number].event is :settlement(_) | :transfer(:refund) { owed += amount }
    if saved[number].event is :transfer(:deposit | :payment) { owed -= amount }
  }

  owed
}

pub fn takes_an_amount(owner: Owner?, number: Int) -> Bool {
  entries(owner).get(number)?.event is some(:settlement(_) | :transfer(_))
}

// Each settlement that stands is for a complaint that stands, and is the only one for it.
pub fn has_sound_settlements(owner: Owner?) -> Bool {
  saved = entries(owner)
  every i in 0..saved.size {
    if saved[i].voiding is none and saved[i].event is :settlement(number) {
      saved.get(number) is some(settled)
        and settled.voiding is none
        and settled.event is :complaint(_)
        and every j in 0..i {
          saved[j].voiding is not none or saved[j].event != saved[i].event
        }
    } else {
      true
    }
  }
}

pub fn takes_files(owner: Owner?, number: Int, by_accountant: Bool) -> Bool {
  saved = entries(owner)
  entry = saved.get(number) else return false
  entry.voiding is none
    and entry.event is not :change(_)
    and (by_accountant or entry.event is :visit(_) | :complaint(_) | :note(_))
}

// Whether this entry has had a settlement, even one that was voided.
pub fn was_settled(owner: Owner?, number: Int) -> Bool {
  entries(owner).any(entry => entry.event is :settlement(settled) and settled == number)
}
