// What may be added to an owner's history.
import time { Date }
import ./brief
import ./history { Entry, Event }
import ./status {
  has_open_complaint, is_in_force, is_open_complaint, is_reopened, is_settled, status_of,
}

pub type Objection =
  | already_settled
  | no_such_complaint
  | never_visited
  | complaint_open
  | already_finished
  | signed_too_early

pub fn to_adding(entries: [Entry], event: Event, day: Date) -> Objection? {
  // The third claim covers the first two, which stay because they're NOTES.md's rules in their own
  // words. "No complaint is settled twice."
  claim if result is none and event is :settlement(_) {
    every earlier in entries { not (earlier.voiding is none and earlier.event == event) }
  }

  // "Nobody is signed off while no visit stands", or with a paper from before the crew ever came.
  claim if result is none and event is :release(_) {
    any earlier in entries {
      earlier.voiding is none and earlier.event is :visit(_) and earlier.day <= day
    }
  }

  // `State.rules` relies on this function, so this says just what it lets through.
  claim (result is none) == match event {
    :settlement(complaint) => brief.is_open(entries, complaint)
    :release(_) => brief.can_be_signed(entries, day)
    :visit(_) | :complaint(_) | :note(_) | :change(_) | :transfer(_) => true
  }

  match event {
    :settlement(complaint) => to_settling(entries, complaint)
    :release(_) => to_signing_off(entries, day)
    :visit(_) | :complaint(_) | :note(_) | :change(_) | :transfer(_) => none
  }
}

fn to_settling(entries: [Entry], complaint: Int) -> Objection? {
  if is_settled(entries, complaint) { return :already_settled }
  if not is_open_complaint(entries, complaint) { return :no_such_complaint }
  none
}

fn to_signing_off(entries: [Entry], signed_on: Date) -> Objection? {
  was_visited = entries.any(entry => entry.stands() and entry.event is :visit(_))
  if not was_visited { return :never_visited }
  if has_open_complaint(entries) { return :complaint_open }
  if status_of(entries) is :finished { return :already_finished }

  is_too_early = entries.any(
    entry => entry.stands() and entry.event is :visit(_) | :complaint(_) and entry.day > signed_on
  )
  if is_too_early { :signed_too_early } else { none }
}

// ## What an entry does to an owner
// In each of these, `entries` ends with the one that has just been added.

pub proof fn a_sign_off_finishes(entries: [Entry], added: Entry) {
  require entries.last() == added and added.voiding is none and added.event is :release(_)
  require to_adding(entries[..entries.size - 1], added.event, added.day) is none
  claim status_of(entries) is :finished and is_in_force(entries, entries.size - 1)
}

pub proof fn a_complaint_reopens(entries: [Entry]) {
  require entries.last() is some(added) and added.voiding is none and added.event is :complaint(_)
  claim status_of(entries) is not :finished
}

pub proof fn a_returning_crew_reopens(entries: [Entry]) {
  require entries.last() is some(added) and added.voiding is none and added.event is :visit(_)
  claim status_of(entries) is not :finished
}

// Here `before` becomes `after` by gaining a transfer, or by a change to one, such as its void.
pub proof fn a_transfer_finishes_and_reopens_nobody(before: [Entry], after: [Entry], number: Int) {
  require before.size <= after.size and after.get(number)?.event is some(:transfer(_))
  require before.get(number)?.event is none | some(:transfer(_))
  require every other in 0..after.size { other == number or before.get(other) == after[other] }
  claim status_of(after) == status_of(before) and is_reopened(after) == is_reopened(before)
  claim every other: Int { is_in_force(after, other) == is_in_force(before, other) }
}
