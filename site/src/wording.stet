// How the page words events and amounts.
import locale
import time { Date }
import ../../src/history { Event }
import ../../src/state { Money }

pub fn kind_of(event: Event) -> Text {
  match event {
    :visit(visit) => visit.purpose.label
    :complaint(_) => "Complaint"
    :settlement(_) => "Settlement"
    :release(_) => "Release"
    :note(_) => "Note"
    :change(_) => "Change of details"
    :transfer(kind) => kind.label
  }
}

// How a sentence refers to an event, as in "the reshoot on Feb 10, 2027".
pub fn mention(event: Event, day: Date) -> Text {
  "the {kind_of(event).lower_ascii()} on {locale.date(day)}"
}

// This shows an amount just as it was saved, even in a currency that's usually rounded.
pub fn money(amount: Money, currency: Str) -> Text { locale.money(amount, currency, decimals: 2) }
