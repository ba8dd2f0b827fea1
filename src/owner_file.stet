// Everything about one owner, as the page shows it.
import time { Date }
import server/backend { User }
import ../share/bookkeeping { Balance, Money }
import ./access
import ./account
import ./balance { balance_of }
import ./brief
import ./closing { Closing, closing_for }
import ./history { Entry, Event, Stamp }
import ./marks { Mark, mark_of }
import ./others_work { OthersWork }
import ./roles
import ./snapshots { Ledger, Payee, Removal, Review }
import ./state { Attachment, Details, Owner, SavedAmount, State }
import ./status { Status, is_open_complaint, is_reopened, overtakers, status_of }

pub data OwnerFile {
  id: Text,
  details: Details,
  status: Status,
  is_reopened: Bool,
  review: Review,
  payee: Payee,
  ledger: Ledger,
  others_work: OthersWork,
  balance: Balance?,  // if the user may know
  closing: Closing,
  may_decide: Bool,
  may_change_particulars: Bool,
  removal: Removal?,  // if the user may remove this owner
  lines: List<Line>,  // in the order that they happened
}

// An entry, with what has become of it.
pub data Line {
  key number: Int,
  event: Event,
  day: Date,
  mark: Mark?,
  recorded: Byline,
  voided: Voided?,
  is_open: Bool,            // for a complaint
  amount: ShownAmount?,     // for a settlement or a transfer, if the user may know
  overtaken_by: List<Int>,  // for a release
  files: List<Attached>,
  may_attach: Bool,
  may_void: Bool,
}

pub data ShownAmount { value: Money, currency: Text, memo: Text }
pub data Attached { key id: Text, name: Text, is_picture: Bool, may_remove: Bool }
pub data Byline { name: Text, day: Date }
pub data Voided { reason: Text, byline: Byline }

export query get(user: User, db: State, id: Text) -> OwnerFile {
  claim if succeeds and not roles.is_accountant(user.role) {
    result.removal is none and result.balance is none and every shown in result.lines {
      if shown.event is :settlement(_) | :transfer(_) | :release(_) { shown.files.is_empty() }
    }
  }

  // The release form's words follow the balance, or fit any if the user may not know it.
  spec saved = brief.entries_of(db, id)
  spec owed = brief.balance(db, id, saved, saved.size)
  claim if succeeds {
    match result.closing {
      :square => owed == 0 and (roles.is_accountant(user.role) or not brief.has_money(saved))
      :to_pay => owed > 0 and roles.is_accountant(user.role)
      :to_recover => owed < 0 and roles.is_accountant(user.role)
      :any_balance => not roles.is_accountant(user.role) and brief.has_money(saved)
    }
  }

  // The claim above covers this one. It stays because it's NOTES.md's rule in its own words: while
  // we still have to pay, no form has the owner confirm outright that nothing more is owed.
  claim if succeeds and owed > 0 { result.closing is :to_pay | :any_balance }

  owner = access.owner(db, user, id)
  files = access.attachments(db, user, id)
  may_remove = access.may_decide(user) and not owner.has_dealings()
  sums = if access.may_decide(user) { some(balance_of(db, user, id, owner.entries)) } else { none }

  // The proof in privacy.stet can follow `db` through `map`, but not through `filled_by`.
  numbers = List.filled_by(owner.entries.size, number => number)
  lines = numbers.map(number => line(db, user, id, owner.entries, files, number))
  OwnerFile {
    id,
    details: owner.details,
    status: status_of(owner.entries),
    is_reopened: is_reopened(owner.entries),
    review: Review(id, owner),
    payee: Payee(id, owner.details, db.production.currency),
    ledger: Ledger(id, owner, db.production.currency),
    others_work: OthersWork(user.id, owner, files, db.production.currency),
    balance: sums,
    closing: closing_for(owner, sums),
    may_decide: access.may_decide(user),
    may_change_particulars: access.may_change_particulars(user, owner),
    removal: if may_remove { Removal(db, id, owner) } else { none },
    lines: lines.sorted_by(it => it.day),
  }
}

fn line(
  db: State,
  user: User,
  id: Str,
  entries: [Entry],
  files: Map<Text, Attachment>,
  number: Int,
) -> Line {
  entry = entries[number]
  has_buttons = entry.stands() and entry.event is not :change(_)
  Line {
    number,
    event: entry.event,
    day: entry.day,
    mark: mark_of(entries, number),
    recorded: byline(db, entry.stamp),
    voided: entry.voiding.map(it => Voided { reason: it.reason, byline: byline(db, it.stamp) }),
    is_open: is_open_complaint(entries, number),
    overtaken_by: overtakers(entries, number),
    amount: shown_amount(db, user, id, number),
    files: attached(user, entries, files, number),
    may_attach: has_buttons and access.may_see_files(user, entry.event),
    may_void: has_buttons and access.may_decide(user),
  }
}

fn shown_amount(db: State, user: User, id: Str, number: Int) -> ShownAmount? {
  SavedAmount { amount, currency, memo } = try access.saved_amount(db, user, id, number)
  ShownAmount { value: amount, currency, memo }
}

fn attached(
  user: User,
  entries: [Entry],
  files: Map<Text, Attachment>,
  number: Int,
) -> List<Attached> {
  claim result.is_empty() or any _, saved in files { saved.number == number }

  var visible = copy files
  visible.retain((_, saved) => saved.number == number)
  visible.map((file_id, saved) => Attached {
    id: file_id,
    name: saved.file.name,
    is_picture: saved.file.is_picture(),
    may_remove: access.may_remove(user, entries, saved),
  })
}

fn byline(db: State, stamp: Stamp) -> Byline {
  Byline { name: account.name_of(db, stamp.by), day: db.production.date_at(stamp.at) }
}
