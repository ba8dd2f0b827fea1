// What the server saves. Rows are held in memory, and each change is synced to a log on disk before
// the reply is sent.
import time { Date }
import server/backend_uploads { SavedFile }
import server/members
import server/private_rows { Private }
import server/saved_state
import server/store
import ../share/bookkeeping { Money }
import ./access
import ./history { Detail, Entry, Name, Particulars, Remark }
import ./production { Currency, Production }
import ./roles { Role }
import ./rules
import ./spelling

pub data Details { name: Name, property: Name, address: Detail = "", contact: Detail = "" }

pub fn Details.keeps_names_of(self, was: Details) -> Bool {
  spelling.is_kept(was.name, @name) and spelling.is_kept(was.property, @property)
}

pub fn Details.particulars(self) -> Particulars {
  Particulars { name: @name, property: @property, address: @address }
}

// Two files with the same identity would be about the same owner and property.
pub fn Details.identity(self) -> (Text, Text) { (spelling.key(@name), spelling.key(@property)) }

pub data Owner { details: Details, entries: List<Entry> }

// Whether they've ever had a complaint, a transfer or a release, even one that was voided.
pub fn Owner.has_dealings(self) -> Bool {
  @entries.any(entry => entry.event is :complaint(_) | :settlement(_) | :transfer(_) | :release(_))
}

pub fn Owner.has_standing_amount(self) -> Bool {
  @entries.any(entry => entry.stands() and entry.event.has_amount())
}

// This isn't unique, since a build that tells fewer spellings apart still has to start.
pub data OwnerIndexes { identity: store.Index<(Text, Text)> }

pub OwnerIndexes is store.Indexes<Text, Owner> {
  fn add_keys(edit self, _id: Text, owner: Owner) { @identity.add(owner.details.identity()) }
}

// The limit leaves room to add up any number of amounts that the server could hold.
pub type Amount = Money where 0 <= it <= 999_999_999, "Enter an amount from 0 to 999,999,999."

// The private part of a settlement or a transfer. The production's currency may change once that
// has been voided, so this keeps its own.
pub data SavedAmount { amount: Amount, currency: Currency, memo: Remark }

// `number` is that of the entry which it's attached to.
pub data Attachment { number: Int, added_by: Text, file: SavedFile }

pub type State {
  pub production: Production = Production {},

  // By user id. Show these to others, and not email addresses.
  pub names: store.Table<Text, Name> = store.Table(),
  pub owners: store.Table<Text, Owner, store.InMemory, OwnerIndexes> = store.Table(),

  // By the owner's id and the entry's number. Only `access.saved_amount` and the rules can look
  // inside.
  pub amounts: store.Table<(Text, Int), Private<SavedAmount>> = store.Table(),

  // By the owner's id and the file's.
  pub attachments: store.Table<(Text, Text), Attachment> = store.Table(),
}

// `amounts` was first called `payments`. That's still its name on disk, so that old data opens.
pub State is store.Tables { amounts as "payments" }

pub fn State.is_someone_elses_name(self, user_id: Str, name: Str) -> Bool {
  wanted = spelling.key(name)
  @names.all().to_list().any(((id, other)) => id != user_id and spelling.key(other) == wanted)
}

fn State.has_standing_amount(self) -> Bool {
  @owners.all().values().any(owner => owner.has_standing_amount())
}

fn State.has_release_after(self, day: Date) -> Bool {
  @owners.all()
    .values()
    .any(
      owner => owner.entries.any(
        entry => entry.stands() and entry.event is :release(_) and entry.day > day
      )
    )
}

pub const database = saved_state.Database<State>.new()

// Users sign in with an email address that they've shown is theirs. Their session is in a cookie.
pub const store_options: saved_state.Options = saved_state.Options {
  members: members.Options {
    token_transport: :cookie,
    names: :confirmed_emails,
    top_role: Role.accountant.rank(),  // An accountant who leaves can be removed by another.
  },
}

pub State is saved_state.Stored {
  keeps_members = true
  keeps_jobs = true
  keeps_files = true
  staff_role = Role.accountant.rank()  // The lowest rank for an export that takes `Staff`.

  // This runs after every change, and if a rule is broken, nothing is saved.
  fn rules(before: State, after: State, edit tx: saved_state.Tx) {
    // A new table won't compile until it's listed here, so give it rules too.
    State { production: settings, names: _, owners: _, amounts: _, attachments: _ } = after
    today = settings.date_at(tx.now)

    // One proved rule has to stay in this function. Without it, the prover would try the others on
    // any two states, and not just on what a mutation can do (stet doc 18.2).
    only_accountants_set_up = tx.keeps_rule(
      "only an accountant can set up the production",
      roles.is_accountant(tx.role) or settings == before.production,
    )
    proved require only_accountants_set_up

    check_settings(before, after, edit tx, today)
    check_names(before, after, edit tx)
    check_entries(before, after, edit tx, today)
    check_managers(before, after, edit tx)
    check_changes_of_details(before, after, edit tx)
    check_amounts(before, after, edit tx)
    check_files(before, after, edit tx)
  }

  // These run after every change too, and also on all the rows when a new build first starts. A
  // balance relies on them, to count each complaint once and to find an amount for each entry.
  fn invariants(before: State, after: State, edit checks: saved_state.Checks) {
    State { owners, amounts, .. } = after

    // A proof starts from any rows at all, so this lets off a file that was unsound already. A
    // start refuses such a file.
    settlements_have_complaints = checks.keeps_rule(
      "a standing settlement has a standing complaint to itself",
      owners.all_changes(
        before.owners,
        (_, was, now) => rules.has_sound_settlements(now) or not rules.has_sound_settlements(was),
      ),
    )
    proved require settlements_have_complaints

    entries_have_amounts = checks.keeps_rule(
      "every settlement or transfer has an amount",
      owners.all_changes(before.owners, (id, was, now) => rules.has_amounts(after, id, was, now)),
    )
    proved require entries_have_amounts

    amounts_have_entries = checks.keeps_rule(
      "every amount belongs to a settlement or a transfer",
      amounts.all_changes(
        before.amounts,
        ((id, number), _, _) => rules.takes_an_amount(owners.get(id), number),
      ),
    )
    proved require amounts_have_entries
  }
}

// ## The rules, by what they're about
// A `guard_rule` is checked on each save. So is a `keeps_rule`, and `stet prove` also shows that no
// mutation can break it. For that, its result has to be named, and required on the next line.

fn check_settings(before: State, after: State, edit tx: saved_state.Tx, today: Date) {
  tx.guard_rule(
    "the currency is fixed while a settlement or a transfer stands",
    after.production.currency == before.production.currency or not after.has_standing_amount(),
    message: "The currency can't be changed, since a settlement, a deposit, a payment or a refund stands in it.",
  )

  // Further west it may still be yesterday, and a visit there would be dated before the release.
  tx.guard_rule(
    "a new time zone puts no release in the future",
    after.production.time_zone == before.production.time_zone or not after.has_release_after(today),
    message: "A release is dated on a day that hasn't come yet in that time zone. Try tomorrow.",
  )
}

fn check_names(before: State, after: State, edit tx: saved_state.Tx) {
  State { names, owners, .. } = after

  only_own_name = names.all_changes(before.names, (id, _, _) => id == tx.user_id)
  tx.guard_rule(
    "only an accountant can set someone else's name",
    roles.is_accountant(tx.role) or only_own_name,
  )

  // A history shows who did something only by their name.
  no_namesakes = names.all_changes(before.names, (id, was, now) => {
    name = now else return true
    if was is some(earlier) and spelling.is_kept(earlier, name) { return true }
    not after.is_someone_elses_name(id, name)
  })

  tx.guard_rule("no two people are given the same name", no_namesakes)

  listed_once = owners.all_changes(before.owners, (_, was, now) => {
    owner = now else return true
    if was is some(earlier) and owner.details.keeps_names_of(earlier.details) { return true }
    owners.count_by(it => it.identity, owner.details.identity()) == 1
  })

  tx.guard_rule("an owner isn't listed twice", listed_once)
}

fn check_entries(before: State, after: State, edit tx: saved_state.Tx, today: Date) {
  State { owners, .. } = after

  no_entry_is_edited = tx.keeps_rule(
    "an entry is never edited or taken out",
    owners.all_changes(before.owners, (_, was, now) => rules.keeps_entries(was, now)),
  )
  proved require no_entry_is_edited

  stamped_by_the_user = tx.keeps_rule(
    "nobody records anything in someone else's name",
    owners.all_changes(before.owners, (_, was, now) => rules.is_stamped_by(tx.user_id, was, now)),
  )
  proved require stamped_by_the_user

  dated_by_today = tx.keeps_rule(
    "nothing is dated after today, or with a short year",
    owners.all_changes(before.owners, (_, was, now) => rules.is_dated_by(today, was, now)),
  )
  proved require dated_by_today

  no_objection_is_ignored = tx.keeps_rule(
    "no complaint is settled twice, and nobody is signed off too soon",
    owners.all_changes(before.owners, (_, was, now) => rules.meets_no_objection(was, now)),
  )
  proved require no_objection_is_ignored
}

// What a location manager can't do to an owner.
fn check_managers(before: State, after: State, edit tx: saved_state.Tx) {
  State { owners, .. } = after
  by_accountant = roles.is_accountant(tx.role)

  only_accountants_decide = tx.keeps_rule(
    "only an accountant can settle, sign off, void or remove",
    by_accountant
      or owners.all_changes(before.owners, (_, was, now) => rules.adds_only_reports(was, now)),
  )
  proved require only_accountants_decide

  managers_finish_nobody = tx.keeps_rule(
    "a location manager never makes an owner finished",
    by_accountant
      or owners.all_changes(before.owners, (_, was, now) => not rules.finishes(was, now)),
  )
  proved require managers_finish_nobody

  only_accountants_reassign = tx.keeps_rule(
    "only an accountant can change whom a complaint, a transfer or a release belongs to",
    by_accountant
      or owners.all_changes(before.owners, (_, was, now) => rules.keeps_party(was, now)),
  )
  proved require only_accountants_reassign
}

fn check_changes_of_details(before: State, after: State, edit tx: saved_state.Tx) {
  State { owners, .. } = after

  changes_are_recorded = tx.keeps_rule(
    "every change of name, property or address is recorded",
    owners.all_changes(before.owners, (_, was, now) => rules.records_changes(was, now)),
  )
  proved require changes_are_recorded

  no_change_is_voided = tx.keeps_rule(
    "a change of details is never voided",
    owners.all_changes(before.owners, (_, was, now) => rules.voids_no_change(was, now)),
  )
  proved require no_change_is_voided
}

fn check_amounts(before: State, after: State, edit tx: saved_state.Tx) {
  State { owners, amounts, .. } = after

  no_amount_is_changed =
    tx.keeps_rule("an amount is never changed", amounts.all_old_rows(before.amounts, _ => false))
  proved require no_amount_is_changed

  nobody_is_overpaid = tx.keeps_rule(
    "no payment or refund is for more than is owed",
    owners.all_changes(before.owners, (id, was, now) => {
      rules.stays_within_balance(after, private_rows.read_as(access.accounts_office), id, was, now)
    }),
  )
  proved require nobody_is_overpaid
}

fn check_files(before: State, after: State, edit tx: saved_state.Tx) {
  State { owners, attachments, .. } = after
  by_accountant = roles.is_accountant(tx.role)

  entries_take_their_files = tx.keeps_rule(
    "a file is attached in the user's own name, to a standing entry whose files they may see",
    attachments.all_changes(before.attachments, ((id, _), _, now) => {
      added = now else return true
      added.added_by == tx.user_id
        and rules.takes_files(owners.get(id), added.number, by_accountant)
    }),
  )
  proved require entries_take_their_files

  managers_remove_only_their_own = tx.keeps_rule(
    "only an accountant can remove someone else's file",
    by_accountant
      or attachments.all_old_rows(before.attachments, saved => saved.added_by == tx.user_id),
  )
  proved require managers_remove_only_their_own

  managers_remove_no_evidence = tx.keeps_rule(
    "only an accountant can remove the files of a complaint that has had a settlement",
    by_accountant or attachments.all_changes(before.attachments, ((id, _), was, _) => {
      not (was is some(saved) and rules.was_settled(owners.get(id), saved.number))
    }),
  )
  proved require managers_remove_no_evidence

  no_strays = owners.all_changes(
    before.owners,
    (id, _, now) => now is not none or attachments.count_under(id) == 0,
  )
  tx.guard_rule("a removed owner's files go too", no_strays)
}
