// How the page words events and amounts.
import locale
import time { Date }
import ../../share/bookkeeping { Money }
import ../../src/history { Event }
import ../../src/owner_file { OwnerFile }

pub fn kind_of(event: Event) -> Text {
  match event {
    :visit(visit) => visit.purpose.label
    :complaint(_) => "Complaint"
    :settlement(_) => "Settlement"
    :release(_) => "Release"
    :note(_) => "Note"
    :change(_) => "Change of details"
    :transfer(kind) => kind.label
  }
}

// How a sentence refers to an event, as in "the reshoot on Feb 10, 2027".
pub fn mention(event: Event, day: Date) -> Text {
  "the {kind_of(event).lower_ascii()} on {locale.date(day)}"
}

// This shows an amount just as it was saved, even in a currency that's usually rounded.
pub fn money(amount: Money, currency: Str) -> Text { locale.money(amount, currency, decimals: 2) }

// As in "$450.00 is still to pay." It's none if the account is square, or the user may not know.
pub fn still_owed(file: OwnerFile) -> Text? {
  (sums, currency) = (try file.balance, file.payee.currency)
  match sums.owing() {
    :square => none
    :to_pay(amount) => "{money(amount, currency)} is still to pay."
    :to_recover(amount) => "{money(amount, currency)} is still to recover."
  }
}
