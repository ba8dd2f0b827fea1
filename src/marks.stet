// How an entry is drawn in a history, which depends on what has become of it.
import ./brief
import ./history { Entry }
import ./status { is_in_force, is_open_complaint }

pub table Mark      | label: Str {
  visit             | "Visit"
  open_complaint    | "Open complaint"
  settled_complaint | "Settled complaint"
  release           | "Release in force"
  overtaken_release | "Overtaken release"
}

// Returns none for a note, a change of details, a settlement, a transfer or anything voided.
pub fn mark_of(entries: [Entry], number: Int) -> Mark? {
  require 0 <= number < entries.size

  spec entry = entries[number]
  claim (result == :visit) == (entry.voiding is none and entry.event is :visit(_))
  claim (result == :open_complaint) == brief.is_open(entries, number)
  claim (result == :settled_complaint)
    == (brief.is_complaint(entries, number) and brief.has_settlement(entries, number))
  claim (result == :release) == brief.is_final_release(entries, number)
  claim (result == :overtaken_release)
    == (brief.is_release(entries, number) and not brief.is_final_release(entries, number))

  // The claims above cover this one. It stays because it's NOTES.md's rule in its own words: "A
  // release is in force only while its owner is finished."
  claim if result == :release { brief.is_finished(entries) }

  if not entries[number].stands() { return none }
  match entries[number].event {
    :visit(_) => :visit
    :complaint(_) if is_open_complaint(entries, number) => :open_complaint
    :complaint(_) => :settled_complaint
    :release(_) if is_in_force(entries, number) => :release
    :release(_) => :overtaken_release
    :settlement(_) | :note(_) | :change(_) | :transfer(_) => none
  }
}
