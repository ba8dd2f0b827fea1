// What only an accountant may do to an owner's history.
import calls { Seen }
import time { Date }
import server/backend { Tx, User }
import server/private_rows { Private }
import ./access
import ./brief
import ./entries
import ./history { Description, Release, Remark, Voiding }
import ./roles
import ./snapshots { Payee, Review }
import ./state { Amount, SavedAmount, State }
import ./status { is_settled }

export mutation settle(
  user: User,
  edit db: State,
  edit tx: Tx,
  seen: Seen<Payee>,
  complaint: Int,
  amount: Amount,
  memo: Remark = "",
) {
  spec was = brief.entries_of(old db, seen.value.party.id)
  spec today = brief.today(old db, old tx)

  // An accountant can settle any open complaint, if their screen had the right names and currency.
  // What's saved is what they sent.
  claim succeeds
    == (roles.is_accountant(tx.role)
      and brief.is_listed_as(old db, seen.value.party)
      and seen.value.currency == (old db).production.currency
      and brief.is_open(was, complaint)
      and today.year >= 1000)
  claim if succeeds {
    brief.adds(old db, db, tx, seen.value.party.id, :settlement(complaint), today)
  }

  claim if succeeds {
    sent = SavedAmount { amount, currency: (old db).production.currency, memo }
    db.amounts.row((seen.value.party.id, was.size)) is some(saved)
      and identical(saved, Private(access.accounts_office, sent))
  }

  access.check_accountant(tx, "Only an accountant can settle a complaint.")
  id = seen.value.party.id
  seen.check_unchanged(Payee(id, access.owner(db, user, id).details, db.production.currency))
  number =
    entries.record(user, edit db, tx, id, :settlement(complaint), db.production.date_at(tx.now))
  agreed = SavedAmount { amount, currency: db.production.currency, memo }
  db.amounts.insert((id, number), Private(access.accounts_office, agreed))
}

// `day` is the date on the release.
export mutation sign_off(
  user: User,
  edit db: State,
  edit tx: Tx,
  seen: Seen<Review>,
  day: Date,
  release: Release,
) {
  spec on_file = brief.entries_of(old db, seen.value.party.id)

  // The next claim covers this one. It stays because it's SPEC.md's rule in its own words: "a
  // complaint added meanwhile blocks a sign-off from an old screen".
  claim if succeeds and (old db).owners.row(seen.value.party.id) is some(was) {
    seen.value.has_every_complaint(was.entries)
  }

  // From a screen that's up to date, a fair sign-off is accepted, and saved as it was sent.
  claim succeeds
    == (roles.is_accountant(tx.role)
      and brief.is_listed_as(old db, seen.value.party)
      and seen.value.numbers == brief.numbers_that_count(on_file)
      and brief.can_be_signed(on_file, day)
      and brief.is_fair_day(old db, tx, day))
  claim if succeeds {
    brief.adds(old db, db, tx, seen.value.party.id, :release(release), day)
  }

  access.check_accountant(tx, "Only an accountant can sign off.")
  id = seen.value.party.id
  owner = access.owner_to_change(db, user, tx, id)
  if seen.value.misses_a_complaint(owner.entries) {
    fail calls.invalid("A complaint was added meanwhile, so this owner hasn't been signed off.")
      .with_code("changed_elsewhere")
  }

  seen.check_unchanged(Review(id, owner))
  _ = entries.record(user, edit db, tx, id, :release(release), day)
}

// Voiding a visit or a complaint can finish an owner, so even its author may not do it.
export mutation void(
  user: User,
  edit db: State,
  edit tx: Tx,
  seen: Seen<Review>,
  number: Int,
  reason: Description,
) {
  spec was = brief.entries_of(old db, seen.value.party.id)

  // From a screen that's up to date, an accountant can void anything that stands, except a settled
  // complaint or a change of details. No other entry changes.
  claim succeeds
    == (roles.is_accountant(tx.role)
      and brief.is_listed_as(old db, seen.value.party)
      and seen.value.numbers == brief.numbers_that_count(was)
      and was.get(number) is some(mistake)
      and mistake.voiding is none
      and mistake.event is not :change(_)
      and not brief.has_settlement(was, number))
  claim if succeeds {
    now = brief.entries_of(db, seen.value.party.id)
    now.size == was.size and every i in 0..was.size {
      if i == number { now[i].voiding?.reason == reason } else { now[i] == was[i] }
    }
  }

  claim if succeeds {
    db.owners.differs_only_at((old db).owners, seen.value.party.id)
  }

  access.check_accountant(tx, "Only an accountant can void an entry. Leave them a note.")
  id = seen.value.party.id
  var owner = access.owner_to_change(db, user, tx, id)
  entry = owner.entries.get(number) else fail calls.not_found("There's no such entry.")
  if not entry.stands() { fail calls.invalid("That has already been voided.") }
  if entry.event is :change(_) {
    fail calls.invalid("A change of details can't be voided. Edit the details again.")
  }

  if is_settled(owner.entries, number) {
    fail calls.invalid("This complaint has been settled. Void its settlement first.")
  }

  seen.check_unchanged(Review(id, owner))
  owner.entries[number].voiding = Voiding { reason, stamp: entries.stamp(tx) }
  db.owners.put(id, owner)
}
