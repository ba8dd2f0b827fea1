// Proves that no list or file tells a location manager anything about a payment or a release's
// remarks, whether it stands or was voided. Each function asks a query, swaps one secret for any
// other, and asks again. Add a pair for each new query that reads the owners, since one for them
// all is too much for the prover.
//
// Nothing calls this code, but main.stet imports it so that it's proved.
import server/backend { User }
import server/private_rows { Private }
import ./complaints
import ./history { Release, Remark }
import ./overview
import ./owner_file
import ./releases
import ./roles
import ./state { Payment, State }

// A refusal could give a secret away too.
type Outcome<T, E> = replied(T) | refused(E)

fn outcome<T, E>(ask: fn() -> T fails E) -> Outcome<T, E> {
  :replied(ask() catch refusal { return :refused(refusal) })
}

// ## Payments

pub data Swap { settlement: (Text, Int), payment: Private<Payment> }

pub fn owners_hide_it(user: User, edit db: State, swap: Swap) -> ProofOnly<Bool> fails nothing {
  claim result

  if roles.is_accountant(user.role) { return proof_only(true) }
  before = outcome(() => overview.list(user, db))
  db.payments.put(swap.settlement, swap.payment)
  after = outcome(() => overview.list(user, db))
  proof_only(identical(before, after))
}

pub fn complaints_hide_it(user: User, edit db: State, swap: Swap) -> ProofOnly<Bool> fails nothing {
  claim result

  if roles.is_accountant(user.role) { return proof_only(true) }
  before = outcome(() => complaints.list(user, db))
  db.payments.put(swap.settlement, swap.payment)
  after = outcome(() => complaints.list(user, db))
  proof_only(identical(before, after))
}

pub fn releases_hide_it(user: User, edit db: State, swap: Swap) -> ProofOnly<Bool> fails nothing {
  claim result

  if roles.is_accountant(user.role) { return proof_only(true) }
  before = outcome(() => releases.list(user, db))
  db.payments.put(swap.settlement, swap.payment)
  after = outcome(() => releases.list(user, db))
  proof_only(identical(before, after))
}

pub fn a_file_hides_it(user: User, edit db: State, swap: Swap, id: Text) -> ProofOnly<Bool>
    fails nothing {
  claim result

  if roles.is_accountant(user.role) { return proof_only(true) }
  before = outcome(() => owner_file.get(user, db, id))
  db.payments.put(swap.settlement, swap.payment)
  after = outcome(() => owner_file.get(user, db, id))
  proof_only(identical(before, after))
}

// ## A release's remarks

pub data Rewording { owner_id: Text, number: Int, remark: Remark }

fn reword(edit db: State, new: Rewording) {
  var owner = db.owners.get(new.owner_id) else return
  some(:release(release)) = owner.entries.get(new.number)?.event else return
  owner.entries[new.number].event = :release(Release { ..release, remark: new.remark })
  db.owners.put(new.owner_id, owner)
}

pub fn owners_hide_remarks(user: User, edit db: State, new: Rewording) -> ProofOnly<Bool>
    fails nothing {
  claim result

  if roles.is_accountant(user.role) { return proof_only(true) }
  before = outcome(() => overview.list(user, db))
  reword(edit db, new)
  after = outcome(() => overview.list(user, db))
  proof_only(identical(before, after))
}

pub fn complaints_hide_remarks(user: User, edit db: State, new: Rewording) -> ProofOnly<Bool>
    fails nothing {
  claim result

  if roles.is_accountant(user.role) { return proof_only(true) }
  before = outcome(() => complaints.list(user, db))
  reword(edit db, new)
  after = outcome(() => complaints.list(user, db))
  proof_only(identical(before, after))
}

pub fn releases_hide_remarks(user: User, edit db: State, new: Rewording) -> ProofOnly<Bool>
    fails nothing {
  claim result

  if roles.is_accountant(user.role) { return proof_only(true) }
  before = outcome(() => releases.list(user, db))
  reword(edit db, new)
  after = outcome(() => releases.list(user, db))
  proof_only(identical(before, after))
}

pub fn a_file_hides_remarks(user: User, edit db: State, new: Rewording, id: Text) -> ProofOnly<Bool>
    fails nothing {
  claim result

  if roles.is_accountant(user.role) { return proof_only(true) }
  before = outcome(() => owner_file.get(user, db, id))
  reword(edit db, new)
  after = outcome(() => owner_file.get(user, db, id))
  proof_only(identical(before, after))
}
