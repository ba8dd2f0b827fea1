// Who may see and do what. Queries and mutations get their rows from here, and don't test the user
// themselves.
import calls
import server/backend { User }
import ./state { Owner, State }

// Everyone who can sign in was invited to this production, and may see all of its owners. Taking a
// User keeps an export that's open to visitors from calling these.
pub fn owners(db: State, _user: User) -> List<(Text, Owner)> { db.owners.all().to_list() }

pub fn owner(db: State, _user: User, id: Str) -> Owner {
  db.owners.get(id) else fail calls.not_found("That owner isn't on the list.")
}
