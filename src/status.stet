// What an owner needs. It's worked out from their history each time, so it can't fall behind.
import ./history { Entry }

pub table Status   | label: Str {
  needs_settlement | "Needs a settlement"
  needs_signature  | "Needs a signature"
  finished         | "Finished"
}

pub fn status_of(entries: [Entry]) -> Status {
  claim (result is :needs_settlement) == not are_all_settled(entries)
  claim (result is :finished)
    == (are_all_settled(entries)
      and any number in 0..entries.size { is_final_release(entries, number) })

  if has_open_complaint(entries) { return :needs_settlement }
  is_released = any number in 0..entries.size { is_in_force(entries, number) }
  if is_released { :finished } else { :needs_signature }
}

// ## Complaints

pub fn is_settled(entries: [Entry], complaint: Int) -> Bool {
  entries.any(
    entry => entry.stands() and entry.event is :settlement(settled) and settled == complaint
  )
}

pub fn is_open_complaint(entries: [Entry], number: Int) -> Bool {
  entry = entries.get(number) else return false
  entry.stands() and entry.event is :complaint(_) and not is_settled(entries, number)
}

pub fn has_open_complaint(entries: [Entry]) -> Bool {
  any number in 0..entries.size { is_open_complaint(entries, number) }
}

// ## Releases

// Whether this entry is a release that nothing has overtaken.
pub fn is_in_force(entries: [Entry], number: Int) -> Bool {
  claim result == is_final_release(entries, number)

  release = entries.get(number) else return false
  if not (release.stands() and release.event is :release(_)) { return false }
  every other in 0..entries.size {
    not overtakes(entries[other], release, is_recorded_later: other > number)
  }
}

// The numbers of the entries that have overtaken this one, if it's a release that stands.
pub fn overtakers(entries: [Entry], number: Int) -> List<Int> {
  require 0 <= number < entries.size

  // A release is never shown as in force when it doesn't cover the file, or the other way round.
  claim if entries[number].stands() and entries[number].event is :release(_) {
    result.is_empty() == is_final_release(entries, number)
  }

  release = entries[number]
  var numbers = List<Int>()
  if not (release.stands() and release.event is :release(_)) { return numbers }
  for other, entry in entries {
    if overtakes(entry, release, is_recorded_later: other > number) { numbers.push(other) }
  }

  numbers
}

pub fn has_release(entries: [Entry]) -> Bool {
  entries.any(entry => entry.stands() and entry.event is :release(_))
}

// Whether the owner was signed off, and now needs something again.
pub fn is_reopened(entries: [Entry]) -> Bool {
  has_release(entries) and status_of(entries) is not :finished
}

// A signature covers the visits before it, even one that's entered late. It doesn't cover a
// complaint or an amount that the accountant knew nothing of when they signed off.
pub fn overtakes(entry: Entry, release: Entry, is_recorded_later: Bool) -> Bool {
  if not entry.stands() { return false }
  match entry.event {
    :visit(_) => entry.day > release.day or (entry.day == release.day and is_recorded_later)
    :complaint(_) => entry.day > release.day or is_recorded_later
    :settlement(_) => is_recorded_later
    :release(_) | :note(_) => false
  }
}

// ## The brief's words
// Only claims use these. They call none of the code above, so they can't share its mistakes.

spec fn are_all_settled(entries: [Entry]) -> Bool {
  every number in 0..entries.size {
    if entries[number].stands() and entries[number].event is :complaint(_) {
      any other in entries {
        other.stands() and other.event is :settlement(settled) and settled == number
      }
    }
  }
}

// Whether this entry is a release that follows every visit, complaint and settlement.
spec fn is_final_release(entries: [Entry], number: Int) -> Bool {
  release = entries.get(number) else return false
  follows_all = every other in 0..entries.size {
    if entries[other].stands() {
      match entries[other].event {
        :visit(_) =>
          entries[other].day < release.day or (entries[other].day == release.day and other < number)
        :complaint(_) => entries[other].day <= release.day and other < number
        :settlement(_) => other < number
        else => true
      }
    }
  }

  release.stands() and release.event is :release(_) and follows_all
}
