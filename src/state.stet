// What the server saves, and the rules that it follows. Rows are held in memory, and each change is
// synced to a log on disk before the reply is sent.
import unicode
import server/members
import server/saved_state
import server/store
import ./history { Name }
import ./production { Production }
import ./roles { Role }

pub type Detail = Text where it.char_count() <= 200, "Keep this to 200 characters."

pub data Details { name: Name, property: Name, address: Detail = "", contact: Detail = "" }

// Two files with the same identity would be about the same owner and property.
pub fn Details.identity(self) -> (Text, Text) { (plain(@name), plain(@property)) }

fn plain(name: Str) -> Text { unicode.name_key(unicode.words(name).join(" ")) }

pub data Owner { details: Details }

pub data OwnerIndexes { identity: store.Index<(Text, Text)> }

pub OwnerIndexes is store.Indexes<Text, Owner> {
  fn add_keys(edit self, _id: Text, owner: Owner) { @identity.add_unique(owner.details.identity()) }
}

pub type State {
  pub production: Production = Production {},

  // By user id. Show these to others, and not email addresses.
  pub names: store.Table<Text, Name> = store.Table(),
  pub owners: store.Table<Text, Owner, store.InMemory, OwnerIndexes> = store.Table(),
}

pub State is store.Tables

pub const database = saved_state.Database<State>.new()

// Users sign in with an email address that they've shown is theirs. Their session is in a cookie.
pub const store_options: saved_state.Options = saved_state.Options {
  members: members.Options {
    token_transport: :cookie,
    names: :confirmed_emails,
    top_role: Role.accountant.rank(),  // An accountant who leaves can be removed by another.
  },
}

pub State is saved_state.Stored {
  keeps_members = true
  keeps_jobs = true
  staff_role = Role.accountant.rank()  // The lowest rank for an export that takes `Staff`.

  // This runs after every change, whichever mutation, job or sign-up made it. If a rule is broken,
  // nothing is saved.
  fn rules(before: State, after: State, edit tx: saved_state.Tx) {
    State { production: _, names, owners: _ } = after
    by_accountant = roles.is_accountant(tx.role)

    tx.guard_rule(
      "only an accountant can set up the production",
      by_accountant or after.production == before.production,
    )

    only_own_name = names.all_changes(before.names, (member_id, _, _) => member_id == tx.user_id)
    tx.guard_rule("only an accountant can set someone else's name", by_accountant or only_own_name)
  }
}
