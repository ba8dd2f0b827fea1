// The production's settings.
import calls { Edit }
import json { Json }
import time { Date }
import tzdata
import server/backend { Now, Staff, User }
import ./history { Name }
import ./state { State }

pub type Currency = Text
  where it.size == 3 and it.bytes.all(letter => letter is 'A'..='Z'),
    "Enter three capitals, such as USD, GBP or EUR."

pub data Production {
  title: Name = "Untitled production",
  currency: Currency = "USD",
  time_zone: Text = "UTC",
}

pub Production is Json

// Today's date where the production is shooting.
pub fn Production.date_at(self, now: Moment) -> Date {
  // A zone is checked when it's saved, but a later build's list might no longer have it.
  tzdata.load(@time_zone)?.to_local(now).date else time.date(now)
}

export query settings(_user: User, db: State) -> Production { db.production }

export query today(_user: User, db: State, now: Now) -> Date { db.production.date_at(now) }

export query time_zones(_: Staff) -> List<Text> { tzdata.names() }

// allow(mass-assignment): An accountant may set all of these.
export mutation update(_: Staff, edit db: State, change: Edit<Production>) -> Production {
  edited = change.over(db.production)
  if tzdata.load(edited.time_zone) is none {
    fail calls.invalid("Choose a time zone from the list.", field: "time_zone")
  }

  db.production = edited
  edited
}
