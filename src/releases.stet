// The list of every release, with whatever has overtaken it.
import fields
import time { Date }
import server/backend { User }
import ./access
import ./history { Event }
import ./state { Details, Owner, State }
import ./status { overtakers, status_of }

pub table Standing | label: Str {
  overtaken        | "Overtaken"
  replaced         | "Overtaken, signed again"
  in_force         | "In force"
}

pub data ListedRelease {
  key id: Text,
  owner_id: Text,
  owner: Details,
  day: Date,
  standing: Standing,
  overtaken_by: List<LaterEvent>,
}

pub ListedRelease is fields.Fields

pub data LaterEvent { event: Event, day: Date }

export query list(user: User, db: State) -> List<ListedRelease> {
  standing_in(access.owners(db, user))
}

// Those that still have to be replaced come first, and then the newest.
fn standing_in(owners: [(Text, Owner)]) -> List<ListedRelease> {
  var listed = List<ListedRelease>()
  for (owner_id, owner) in owners {
    is_finished = status_of(owner.entries) is :finished
    for number, entry in owner.entries {
      if not (entry.stands() and entry.event is :release(_)) { continue }
      later =
        overtakers(owner.entries, number).map(other => owner.entries[other]).sorted_by(it => it.day)
      listed.push(ListedRelease {
        id: "{owner_id}-{number}",
        owner_id,
        owner: owner.details,
        day: entry.day,
        standing: standing_of(is_overtaken: not later.is_empty(), is_finished: is_finished),
        overtaken_by: later.map(it => LaterEvent { event: it.event, day: it.day }),
      })
    }
  }

  listed.sorted_by(release => (Int(release.standing), -release.day.day_number()))
}

table standing_of(is_overtaken: Bool, is_finished: Bool) -> Standing {
  false | _     => :in_force
  true  | true  => :replaced
  true  | false => :overtaken
}
