// What an owner needs. It's worked out from their history each time, so it can't fall behind.
import ./brief
import ./history { Entry }

pub table Status   | label: Str {
  needs_settlement | "Needs a settlement"
  needs_signature  | "Needs a signature"
  finished         | "Finished"
}

pub fn status_of(entries: [Entry]) -> Status {
  claim (result is :needs_settlement) == not brief.are_all_settled(entries)
  claim (result is :finished) == brief.is_finished(entries)

  if has_open_complaint(entries) { return :needs_settlement }
  is_released = any number in 0..entries.size { is_in_force(entries, number) }
  if is_released { :finished } else { :needs_signature }
}

// ## Complaints

pub fn is_settled(entries: [Entry], complaint: Int) -> Bool {
  entries.any(
    entry => entry.stands() and entry.event is :settlement(settled) and settled == complaint
  )
}

pub fn is_open_complaint(entries: [Entry], number: Int) -> Bool {
  claim result == brief.is_open(entries, number)

  entry = entries.get(number) else return false
  entry.stands() and entry.event is :complaint(_) and not is_settled(entries, number)
}

pub fn has_open_complaint(entries: [Entry]) -> Bool {
  any number in 0..entries.size { is_open_complaint(entries, number) }
}

// ## Releases

// Whether this entry is a release that nothing has overtaken.
pub fn is_in_force(entries: [Entry], number: Int) -> Bool {
  claim result == brief.is_final_release(entries, number)

  // The claim above covers this one. It stays because it's NOTES.md's rule in its own words: "No
  // release is in force if a visit or a complaint that stands was entered after it".
  claim if result {
    every later in entries[number + 1..] {
      not (later.voiding is none and later.event is :visit(_) | :complaint(_))
    }
  }

  release = entries.get(number) else return false
  if not (release.stands() and release.event is :release(_)) { return false }
  every other in 0..entries.size { not overtakes(entries, other, number) }
}

// The numbers of the entries that have overtaken this one, if it's a release that stands.
pub fn overtakers(entries: [Entry], number: Int) -> List<Int> {
  require 0 <= number < entries.size

  // The next claim covers this one. It stays because it's NOTES.md's rule in its own words: "A
  // release is in force only while its owner is finished."
  claim if brief.is_release(entries, number) and result.is_empty() { brief.is_finished(entries) }

  // It names just the entries that the release doesn't follow, once each.
  claim every other: Int {
    result.has(other)
      == (brief.is_release(entries, number) and not brief.follows(entries, number, other))
  }

  claim every i in 1..result.size { result[i - 1] < result[i] }

  release = entries[number]
  var numbers = List<Int>()
  if not (release.stands() and release.event is :release(_)) { return numbers }
  for other in 0..entries.size {
    invariant every earlier: Int {
      numbers.has(earlier) == (earlier < other and not brief.follows(entries, number, earlier))
    }

    if overtakes(entries, other, number) { numbers.push(other) }
  }

  numbers
}

fn has_release(entries: [Entry]) -> Bool {
  entries.any(entry => entry.stands() and entry.event is :release(_))
}

// Whether the owner was signed off, and now needs something again.
pub fn is_reopened(entries: [Entry]) -> Bool {
  claim result == (brief.has_signed(entries) and not brief.is_finished(entries))

  has_release(entries) and status_of(entries) is not :finished
}

// A signature doesn't cover a visit, a complaint or an amount that the accountant knew nothing of
// when they signed off, whatever its date. Nor does it cover a complaint that's open again.
fn overtakes(entries: [Entry], number: Int, release_number: Int) -> Bool {
  require 0 <= number < entries.size and 0 <= release_number < entries.size

  entry = entries[number]
  release = entries[release_number]
  is_recorded_later = number > release_number
  if not entry.stands() { return false }
  match entry.event {
    :visit(_) => entry.day > release.day or is_recorded_later
    :complaint(_) => entry.day > release.day or is_recorded_later or not is_settled(entries, number)
    :settlement(_) => is_recorded_later
    :release(_) | :note(_) | :change(_) | :transfer(_) => false
  }
}
