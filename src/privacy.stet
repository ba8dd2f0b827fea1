// Proves that no list or file tells a location manager anything about an amount, its memo or a
// release's remarks, whether it stands or was voided. Each function asks a query, swaps one secret
// for any other, and asks again. Add a pair for each new query that reads the owners, since one for
// them all is too much for the prover.
//
// Nothing calls this code, but main.stet imports it so that it's proved.
import server/backend { Now, User }
import server/private_rows { Private }
import ./access
import ./complaints
import ./history { Release, Remark }
import ./overview
import ./owner_balances
import ./owner_file
import ./releases
import ./roles
import ./state { Owner, SavedAmount, State }
import ./statement

// A refusal could give a secret away too.
type Outcome<T, E> = replied(T) | refused(E)

fn outcome<T, E>(ask: fn() -> T fails E) -> Outcome<T, E> {
  :replied(ask() catch refusal { return :refused(refusal) })
}

// ## The amount and memo of a settlement or a transfer

pub data Swap { entry: (Text, Int), amount: Private<SavedAmount> }

pub fn owners_hide_it(user: User, edit db: State, swap: Swap) -> ProofOnly<Bool> fails nothing {
  claim result

  if roles.is_accountant(user.role) { return proof_only(true) }
  before = outcome(() => overview.list(user, db))
  db.amounts.put(swap.entry, swap.amount)
  after = outcome(() => overview.list(user, db))
  proof_only(identical(before, after))
}

pub fn complaints_hide_it(user: User, edit db: State, swap: Swap) -> ProofOnly<Bool> fails nothing {
  claim result

  if roles.is_accountant(user.role) { return proof_only(true) }
  before = outcome(() => complaints.list(user, db))
  db.amounts.put(swap.entry, swap.amount)
  after = outcome(() => complaints.list(user, db))
  proof_only(identical(before, after))
}

pub fn releases_hide_it(user: User, edit db: State, swap: Swap) -> ProofOnly<Bool> fails nothing {
  claim result

  if roles.is_accountant(user.role) { return proof_only(true) }
  before = outcome(() => releases.list(user, db))
  db.amounts.put(swap.entry, swap.amount)
  after = outcome(() => releases.list(user, db))
  proof_only(identical(before, after))
}

pub fn a_file_hides_it(user: User, edit db: State, swap: Swap, id: Text) -> ProofOnly<Bool>
    fails nothing {
  claim result

  if roles.is_accountant(user.role) { return proof_only(true) }
  before = outcome(() => owner_file.get(user, db, id))
  db.amounts.put(swap.entry, swap.amount)
  after = outcome(() => owner_file.get(user, db, id))
  proof_only(identical(before, after))
}

pub fn balances_hide_it(user: User, edit db: State, swap: Swap) -> ProofOnly<Bool> fails nothing {
  claim result

  if roles.is_accountant(user.role) { return proof_only(true) }
  before = outcome(() => owner_balances.list(user, db))
  db.amounts.put(swap.entry, swap.amount)
  after = outcome(() => owner_balances.list(user, db))
  proof_only(identical(before, after))
}

pub fn a_statement_hides_it(
  user: User,
  edit db: State,
  swap: Swap,
  now: Now,
  id: Text,
) -> ProofOnly<Bool> fails nothing {
  claim result

  if roles.is_accountant(user.role) { return proof_only(true) }
  before = outcome(() => statement.get(user, db, now, id))
  db.amounts.put(swap.entry, swap.amount)
  after = outcome(() => statement.get(user, db, now, id))
  proof_only(identical(before, after))
}

// ## A release's remarks

pub data Rewording { owner_id: Text, number: Int, remark: Remark }

// Gives any one release other remarks. A manager's queries still start from just the same owners.
fn reword(user: User, edit db: State, new: Rewording) {
  proved require not roles.is_accountant(user.role)
  claim identical(db, State { ..old db, owners: db.owners })
  claim identical(access.owners(db, user), access.owners(old db, user))
  claim every id: Text {
    identical(shown_row(db, user, id), shown_row(old db, user, id))
  }

  was = db.owners.get(new.owner_id) else return
  some(:release(release)) = was.entries.get(new.number)?.event else return
  var now = copy was
  now.entries[new.number].event = :release(Release { ..release, remark: new.remark })
  prove identical(access.as_shown_to(user, now), access.as_shown_to(user, was))
  spec rows = db.owners.entries()
  db.owners.put(new.owner_id, now)
  prove db.owners.entries().size == rows.size
}

spec fn shown_row(db: State, user: User, id: Str) -> Owner? {
  db.owners.row(id).map(saved => access.as_shown_to(user, saved))
}

pub fn owners_hide_remarks(user: User, edit db: State, new: Rewording) -> ProofOnly<Bool>
    fails nothing {
  claim result

  if roles.is_accountant(user.role) { return proof_only(true) }
  before = outcome(() => overview.list(user, db))
  reword(user, edit db, new)
  after = outcome(() => overview.list(user, db))
  proof_only(identical(before, after))
}

pub fn complaints_hide_remarks(user: User, edit db: State, new: Rewording) -> ProofOnly<Bool>
    fails nothing {
  claim result

  if roles.is_accountant(user.role) { return proof_only(true) }
  before = outcome(() => complaints.list(user, db))
  reword(user, edit db, new)
  after = outcome(() => complaints.list(user, db))
  proof_only(identical(before, after))
}

pub fn releases_hide_remarks(user: User, edit db: State, new: Rewording) -> ProofOnly<Bool>
    fails nothing {
  claim result

  if roles.is_accountant(user.role) { return proof_only(true) }
  before = outcome(() => releases.list(user, db))
  reword(user, edit db, new)
  after = outcome(() => releases.list(user, db))
  proof_only(identical(before, after))
}

pub fn a_file_hides_remarks(user: User, edit db: State, new: Rewording, id: Text) -> ProofOnly<Bool>
    fails nothing {
  claim result

  if roles.is_accountant(user.role) { return proof_only(true) }
  before = outcome(() => owner_file.get(user, db, id))
  reword(user, edit db, new)
  after = outcome(() => owner_file.get(user, db, id))
  proof_only(identical(before, after))
}

pub fn balances_hide_remarks(user: User, edit db: State, new: Rewording) -> ProofOnly<Bool>
    fails nothing {
  claim result

  if roles.is_accountant(user.role) { return proof_only(true) }
  before = outcome(() => owner_balances.list(user, db))
  reword(user, edit db, new)
  after = outcome(() => owner_balances.list(user, db))
  proof_only(identical(before, after))
}

pub fn a_statement_hides_remarks(
  user: User,
  edit db: State,
  new: Rewording,
  now: Now,
  id: Text,
) -> ProofOnly<Bool> fails nothing {
  claim result

  if roles.is_accountant(user.role) { return proof_only(true) }
  before = outcome(() => statement.get(user, db, now, id))
  reword(user, edit db, new)
  after = outcome(() => statement.get(user, db, now, id))
  proof_only(identical(before, after))
}
