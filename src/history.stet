// An owner's history is a list of entries, in the order that they were recorded. None is ever taken
// out, so an entry is known by its position, which is called its number.
import time { Date }

// A form shows the message that follows each `where`.
pub type Name = Text
  where not it.is_blank() and it.char_count() <= 100, "Enter a name of up to 100 characters."

pub type Description = Text
  where not it.is_blank() and it.char_count() <= 1_000, "Say it in 1 to 1,000 characters."

pub type Remark = Text where it.char_count() <= 1_000, "Keep this to 1,000 characters."

pub type Detail = Text where it.char_count() <= 200, "Keep this to 200 characters."

// The details that say whose file this is.
pub data Particulars { name: Name, property: Name, address: Detail }

pub table Purpose | label: Str {
  filming         | "Filming"
  reshoot         | "Reshoot"
  clearing_up     | "Clearing up"
  repairs         | "Repairs"
  walk_through    | "Walk-through"
}

// Money that changed hands. We give a deposit or a payment, and the owner gives a refund.
pub table Transfer | label: Str {
  deposit          | "Deposit"
  payment          | "Payment"
  refund           | "Refund"
}

pub data Visit { purpose: Purpose, remark: Remark = "" }
pub data Release { signed_by: Name, remark: Remark = "" }
pub data Change { was: Particulars, now: Particulars }

pub type Event =
  | visit(Visit)
  | complaint(Description)
  | settlement(complaint: Int)  // Its amount is kept apart, since not everyone may see it.
  | release(Release)
  | note(Description)
  | change(Change)
  | transfer(Transfer)  // Its amount is kept apart too.

pub fn Event.has_amount(self) -> Bool { self is :settlement(_) | :transfer(_) }

// Who did something, by their user id, and when.
pub data Stamp { by: Text, at: Moment }

pub data Voiding { reason: Description, stamp: Stamp }

// `day` is when it happened, which may be well before it was recorded.
pub data Entry { event: Event, day: Date, stamp: Stamp, voiding: Voiding? = none }

pub fn Entry.stands(self) -> Bool { @voiding is none }
