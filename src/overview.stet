// The list of every owner and what they need.
import fields
import time { Date }
import server/backend { User }
import ./access
import ./history { Entry }
import ./marks { Mark, mark_of }
import ./state { Details, State }
import ./status { Status, is_reopened, status_of }

pub data ListedOwner {
  key id: Text,
  details: Details,
  status: Status,
  is_reopened: Bool,
  marks: List<Mark>,  // in the order that they happened
  last_visit: Date?,
  last_release: Date?,
}

pub ListedOwner is fields.Fields

export query list(user: User, db: State) -> List<ListedOwner> { shown_to(user, db) }

// Those who need the most come first, and among them, those whom the crew left longest ago.
pub fn shown_to(user: User, db: State) -> List<ListedOwner> {
  listed = access.owners(db, user).map(((id, owner)) => {
    story = story_of(owner.entries)
    ListedOwner {
      id,
      details: owner.details,
      status: status_of(owner.entries),
      is_reopened: is_reopened(owner.entries),
      marks: story.map(it => it.mark),
      last_visit: story.last_where(it => it.mark is :visit)?.day,
      last_release: story.last_where(it => it.mark is :release | :overtaken_release)?.day,
    }
  })

  listed.sorted_by(owner => (Int(owner.status), owner.last_visit?.day_number() else 0))
}

data DatedMark { day: Date, mark: Mark }

fn story_of(entries: [Entry]) -> List<DatedMark> {
  var story = List<DatedMark>()
  for number, entry in entries {
    if mark_of(entries, number) is some(mark) { story.push(DatedMark { day: entry.day, mark }) }
  }

  story.sorted_by(it => it.day)
}
