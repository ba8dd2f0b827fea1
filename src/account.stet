// Signing in, and a user's own account. Nobody can join without an invitation (people.stet).
import calls { Edit }
import server/backend { Password, Session, Tx, User }
import ./history { Name }
import ./roles
import ./spelling
import ./state { database, State }

pub fn name_of(db: State, user_id: Str) -> Name { db.names.get(user_id) else "Someone" }

pub fn set_name(edit db: State, user_id: Str, name: Name) {
  is_kept = db.names.get(user_id) is some(was) and spelling.is_kept(was, name)
  if not is_kept and db.is_someone_elses_name(user_id, name) {
    fail calls.invalid("Someone else here goes by that name. Add a surname or an initial.")
  }

  db.names.put(user_id, name)
}

pub data Me { name: Name, is_accountant: Bool }

export query me(user: User, db: State) -> Me {
  Me { name: name_of(db, user.id), is_accountant: roles.is_accountant(user.role) }
}

export mutation rename(edit db: State, edit tx: Tx, change: Edit<Name>) -> Name {
  name = change.over(name_of(db, tx.user_id))
  set_name(edit db, tx.user_id, name)
  name
}

export mutation sign_in(edit session: Session, email: Text, password: Password) by anyone {
  safe to repeat

  backend.sign_in(edit session, email, password, database)
}

export mutation change_password(
  edit session: Session,
  user: User,
  old_password: Password,
  new_password: Password,
) {
  backend.change_password(edit session, user, old_password, new_password, database, (_, _) => {})
}
