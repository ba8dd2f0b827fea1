// Proves that no list or file tells a location manager anything about a payment. Nothing calls this
// code, but main.stet imports it so that it's proved.
import server/backend { User }
import server/private_rows { Private }
import ./complaints { ListedComplaint }
import ./overview { ListedOwner }
import ./owner_file { OwnerFile }
import ./releases { ListedRelease }
import ./roles
import ./state { Payment, State }

// Every query that reads the owners. Add a case for each new one.
pub type Query = owners | complaints | releases | owner_file(id: Text)

type Reply =
  | owners(List<ListedOwner>)
  | complaints(List<ListedComplaint>)
  | releases(List<ListedRelease>)
  | owner_file(OwnerFile)

fn reply_to(user: User, db: State, query: Query) -> Reply {
  match query {
    :owners => :owners(overview.list(user, db))
    :complaints => :complaints(complaints.list(user, db))
    :releases => :releases(releases.list(user, db))
    :owner_file(id) => :owner_file(owner_file.get(user, db, id))
  }
}

// A refusal could give a secret away too.
type Outcome<E> = replied(Reply) | refused(E)

fn outcome<E>(ask: fn() -> Reply fails E) -> Outcome<E> {
  :replied(ask() catch refusal { return :refused(refusal) })
}

// The payment may be any settlement's, whether that stands or was voided.
pub fn a_payment_changes_no_reply(
  user: User,
  edit db: State,
  query: Query,
  key: (Text, Int),
  other: Private<Payment>,
) -> ProofOnly<Bool> fails nothing {
  claim result

  if roles.is_accountant(user.role) { return proof_only(true) }
  before = outcome(() => reply_to(user, db, query))
  db.payments.put(key, other)
  after = outcome(() => reply_to(user, db, query))
  proof_only(identical(before, after))
}
