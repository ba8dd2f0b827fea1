// Who may see and do what. Queries and mutations get owners, amounts and files from here.
import calls
import server/backend { Tx, User }
import server/private_rows
import server/store
import ./brief
import ./history { Entry, Event, Release }
import ./roles
import ./state { Amount, Attachment, Owner, SavedAmount, State }

// Everyone who can sign in was invited to this production, and may see all of its owners. Taking a
// User keeps an export that's open to visitors from calling these.
pub fn owners(db: State, user: User) -> List<(Text, Owner)> {
  db.owners.all().to_list().map(((id, saved)) => (id, as_shown_to(user, saved)))
}

pub fn owner(db: State, user: User, id: Str) -> Owner { as_shown_to(user, saved_owner(db, id)) }

// The whole row, for a mutation that changes this owner. A query has no Tx, so it can't call this.
pub fn owner_to_change(db: State, _user: User, _tx: Tx, id: Str) -> Owner { saved_owner(db, id) }

fn saved_owner(db: State, id: Str) -> Owner {
  db.owners.get(id) else fail calls.not_found("That owner isn't on the list.")
}

// A release's remarks may give an amount away.
pub fn as_shown_to(user: User, take saved: Owner) -> Owner {
  if roles.is_accountant(user.role) { return saved }
  Owner { ..saved, entries: saved.entries.map(without_release_remarks) }
}

fn without_release_remarks(entry: Entry) -> Entry {
  :release(release) = entry.event else return entry
  Entry { ..entry, event: :release(Release { signed_by: release.signed_by }) }
}

// Whether the page should offer what `check_accountant` guards.
pub fn may_decide(user: User) -> Bool { roles.is_accountant(user.role) }

pub fn check_accountant(tx: Tx, refusal: Str) {
  if not roles.is_accountant(tx.role) { fail calls.forbidden(refusal) }
}

pub fn check_may_see_balances(user: User) {
  if not roles.is_accountant(user.role) {
    fail calls.forbidden("Only an accountant can see balances.")
  }
}

// Whether the page should let the user change this owner's name, property and address.
pub fn may_change_particulars(user: User, listed: Owner) -> Bool {
  roles.is_accountant(user.role) or not listed.has_dealings()
}

// New ones could hand a complaint, a transfer or a release to someone else.
pub fn check_may_change_particulars(tx: Tx, listed: Owner) {
  if listed.has_dealings() {
    check_accountant(
      tx,
      "This owner has had a complaint, a deposit or a release, so only an accountant can change their name, property or address.",
    )
  }
}

// Amounts belong to the accountants together, and not to whichever of them recorded one. This is
// saved with each, so it can't change.
pub const accounts_office = "accounts"

// Returns this entry's amount and memo, if it's a settlement or a transfer and the user may know.
pub fn saved_amount(db: State, user: User, id: Str, number: Int) -> SavedAmount? {
  claim if result is not none { roles.is_accountant(user.role) }

  // An accountant is given just what was saved.
  claim every sent: SavedAmount {
    if roles.is_accountant(user.role)
        and db.amounts.row((id, number)) is some(saved)
        and identical(saved, private_rows.Private(accounts_office, sent)) {
      result == sent
    }
  }

  if not roles.is_accountant(user.role) { return none }
  stored = try db.amounts.get((id, number))
  copy stored.read(private_rows.read_as(accounts_office))
}

// The amount of a settlement or a transfer. Only call this for an accountant.
pub fn amount(db: State, user: User, id: Str, number: Int) -> Amount {
  claim result.units == brief.amount_of(db, id, number)

  saved_amount(db, user, id, number)?.amount
    else panic("each has an amount, which an accountant may see")
}

// A receipt or a signed release may show an amount.
pub fn has_private_files(event: Event) -> Bool { event is not :visit(_) | :complaint(_) | :note(_) }

pub fn may_see_files(user: User, event: Event) -> Bool {
  roles.is_accountant(user.role) or not has_private_files(event)
}

// Those of an owner's files that the user may see, by id.
pub fn attachments(db: State, user: User, id: Str) -> Map<Text, Attachment> {
  visible_among(db.attachments, user, id, owner(db, user, id).entries)
}

// This doesn't take `db`, so the proofs in privacy.stet can tell that it reads no other owner.
fn visible_among(
  files: store.Table<(Text, Text), Attachment>,
  user: User,
  id: Str,
  entries: [Entry],
) -> Map<Text, Attachment> {
  claim every file_id, saved in result {
    files.row((id, file_id)) == saved
      and (roles.is_accountant(user.role) or brief.is_report(entries, saved.number))
  }

  var visible = Map<Text, Attachment>()
  for row in files.all().under(id) {
    saved = row.value()
    if may_see_files(user, entries[saved.number].event) { visible[row.key().1] = saved }
  }

  visible
}

pub fn attachment(db: State, user: User, id: Str, file_id: Str) -> Attachment {
  claim if succeeds {
    db.attachments.row((id, file_id)) == result
      and (roles.is_accountant(user.role)
        or brief.is_report(brief.entries_of(db, id), result.number))
  }

  attachments(db, user, id).get(file_id) else fail calls.not_found("That file is no longer here.")
}

// Whether the page should offer to remove this file.
pub fn may_remove(user: User, entries: [Entry], saved: Attachment) -> Bool {
  roles.is_accountant(user.role) or (saved.added_by == user.id and not is_evidence(entries, saved))
}

pub fn check_may_remove(tx: Tx, entries: [Entry], saved: Attachment) {
  if saved.added_by != tx.user_id {
    check_accountant(tx, "Only an accountant can remove someone else's file.")
  }

  if is_evidence(entries, saved) {
    check_accountant(
      tx,
      "This complaint has had a settlement, so only an accountant can remove its files.",
    )
  }
}

// Whether this file's complaint has had a settlement, even one that was voided.
fn is_evidence(entries: [Entry], saved: Attachment) -> Bool {
  entries.any(entry => entry.event == :settlement(saved.number))
}
