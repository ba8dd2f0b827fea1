// Short ways to write a history in a test. Each `day` is in December 2026.
import ./scenes { december }

const stamp = Stamp { by: "ana", at: Moment.epoch() }

fn entry(day: Int, event: Event) -> Entry { Entry { event, day: december(day), stamp } }

pub fn visit(day: Int) -> Entry { entry(day, :visit(Visit { purpose: :filming })) }
pub fn complaint(day: Int) -> Entry { entry(day, :complaint("Scratched floor")) }
pub fn settlement_of(number: Int) -> Entry { entry(28, :settlement(number)) }
pub fn release(day: Int) -> Entry { entry(day, :release(Release { signed_by: "Ada Finch" })) }
pub fn note(day: Int) -> Entry { entry(day, :note("Left a message")) }
pub fn transfer_of(kind: Transfer) -> Entry { entry(28, :transfer(kind)) }

pub fn change(was: Particulars, now: Particulars) -> Entry {
  entry(28, :change(Change { was, now }))
}

pub fn voided(mistake: Entry) -> Entry {
  Entry { ..mistake, voiding: Voiding { reason: "Wrong owner", stamp } }
}
