// How an entry is drawn in a history, which depends on what has become of it.
import ./history { Entry }
import ./status { is_in_force, is_open_complaint }

pub table Mark      | label: Str {
  visit             | "Visit"
  open_complaint    | "Open complaint"
  settled_complaint | "Settled complaint"
  release           | "Release in force"
  overtaken_release | "Overtaken release"
}

// Returns none for a note, a settlement or anything voided.
pub fn mark_of(entries: [Entry], number: Int) -> Mark? {
  if not entries[number].stands() { return none }
  match entries[number].event {
    :visit(_) => :visit
    :complaint(_) if is_open_complaint(entries, number) => :open_complaint
    :complaint(_) => :settled_complaint
    :release(_) if is_in_force(entries, number) => :release
    :release(_) => :overtaken_release
    :settlement(_) | :note(_) => none
  }
}
