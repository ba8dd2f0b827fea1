// These tests break each rule on purpose. The mutations never do, so nothing else would notice if
// one were weakened or removed.
import server/attachments { fake_file }
import server/backend_uploads { SavedFile }
import server/private_rows { Private }
import server/saved_state
import ./account
import ./history {
  Transfer, change, complaint, note, release, settlement_of, transfer_of, visit, voided,
}
import ./roles { Role }
import ./scenes { december, details }
import ./state { Amount, Attachment, Details, SavedAmount, State }

fn state_with(entries: [Entry]) -> State {
  var sample = State {}
  sample.owners.insert("ada", Owner { details: details("Ada Finch"), entries })
  sample
}

// Returns the name of the first rule that this edit breaks, or "" if it breaks none.
fn broken_by(role: Role, before: State, user_id: Str = "ana", make_edit: fn(edit State)) -> Text {
  now = december(28).start_of_day()
  var after = copy before, tx = saved_state.fake_tx(user_id, now, role.rank())
  make_edit(edit after)
  saved_state.run_rules(before, after, edit tx)
  if tx.broken_rule is some(rule) { "{rule.text()}" } else { "" }
}

fn broken_by_rewrite(role: Role, was: [Entry], now: [Entry], user_id: Str = "ana") -> Text {
  broken_by(role, state_with(was), user_id, db => db.owners.put("ada", Owner {
    details: details("Ada Finch"),
    entries: now,
  }))
}

test "only an accountant can change the settings, or someone else's name" {
  expect broken_by(:manager, State {}, db => db.names.put("ana", "Ana")) == ""
  expect broken_by(:accountant, State {}, db => db.names.put("leo", "Leo")) == ""
  expect broken_by(:manager, State {}, db => db.names.put("leo", "Leo")).contains("else's name")
  expect broken_by(:manager, State {}, db => { db.production.title = "Mine" }).contains("set up")
}

test "no two people are given the same name" {
  var sample = State {}
  for id in ["leo", "leo-2"] { sample.names.put(id, "Leo Marsh") }
  expect broken_by(:accountant, sample, db => db.names.put("ana", "Ana")) == ""
  expect broken_by(:accountant, sample, db => db.names.put("ana", "leo  marsh"))
    .contains("same name")
}

test "of two people on file who differ by a quote mark, neither can take the other's name" {
  var sample = State {}
  for (id, name) in [("ana", "Ana O´Neil"), ("leo", "Ana O'Neil")] { sample.names.put(id, name) }
  for kept in ["Ana O´Neil", "ana o´neil"] {
    expect broken_by(:manager, sample, db => account.set_name(edit db, "ana", kept)) == ""
  }

  expect broken_by(:manager, sample, db => db.names.put("ana", "Ana O’Neil")).contains("same name")
  expect account.set_name(edit sample, "ana", "Ana O'Neil") fails e and e.kind is :invalid
}

test "an entry can be voided, but not edited, restored or taken out" {
  expect broken_by_rewrite(:accountant, [visit(1)], [voided(visit(1))]) == ""
  expect broken_by_rewrite(:accountant, [visit(2)], [each(visit(1), voided(visit(1)))])
    .contains("never edited")
  expect broken_by_rewrite(:accountant, [voided(visit(1))], [visit(1)]).contains("never edited")
  expect broken_by_rewrite(:accountant, [complaint(1)], []).contains("never edited")
}

test "nobody records anything in someone else's name" {
  expect broken_by_rewrite(:accountant, [], [visit(1)], "leo").contains("else's name")
  expect broken_by_rewrite(:accountant, [visit(1)], [voided(visit(1))], "leo").contains("else's")
}

test "nothing is dated after the production's today, or with a short year" {
  day = each(december(29), Date { year: 999, month: 12, day: 31 })
  misdated = Entry { ..each(visit(1), complaint(1), release(1), note(1)), day }
  expect broken_by_rewrite(:accountant, [], [misdated]).contains("after today")

  sign_on_the_28th = Owner { details: details("Ada Finch"), entries: [visit(1), release(28)] }
  var sample = state_with([])
  expect broken_by(:accountant, sample, db => db.owners.put("ada", sign_on_the_28th)) == ""
  sample.production.time_zone = "America/Los_Angeles"
  expect broken_by(:accountant, sample, db => db.owners.put("ada", sign_on_the_28th))
    .contains("after today")
}

test "only a release that stands, and would be in the future, holds back a new time zone" {
  expect broken_by_going_west([release(28)]).contains("hasn't come yet")
  expect broken_by_going_west([release(27), visit(28), voided(release(28))]) == ""
}

fn broken_by_going_west(entries: [Entry]) -> Text {
  broken_by(:accountant, state_with(entries), db => { db.production.time_zone = "America/Denver" })
}

test "no complaint is settled twice, and nobody is signed off too soon" {
  settled: List<Entry> = [complaint(2), settlement_of(0), visit(1)]
  expect broken_by_rewrite(:accountant, settled, settled + [release(2)]) == ""
  expect broken_by_rewrite(:accountant, settled, settled + [settlement_of(0)]).contains("twice")
  expect broken_by_rewrite(:accountant, settled, settled + [release(1)]).contains("too soon")
  expect broken_by_rewrite(:accountant, [], [visit(1), complaint(1), release(2)])
    .contains("too soon")
  expect broken_by_rewrite(:accountant, [], [release(2)]).contains("too soon")
}

test "a location manager can only add visits, complaints and notes" {
  open: List<Entry> = [complaint(1)]
  expect broken_by_rewrite(:manager, [], [visit(1), complaint(1), note(1)]) == ""
  expect broken_by_rewrite(:manager, [], [visit(1), release(1)]).contains("only an accountant")
  expect broken_by_rewrite(:manager, open, open + [settlement_of(0)]).contains("only an accountant")
  expect broken_by_rewrite(:manager, open, [voided(complaint(1))]).contains("only an accountant")
}

// An earlier rule refuses each such change first, so this one is tested by itself.
test "a change finishes an owner only if they weren't finished before it" {
  unsigned = Owner { details: details("Ada Finch"), entries: [visit(1)] }
  signed = Owner { ..unsigned, entries: [visit(1), release(2)] }
  expect finishes(unsigned, signed) and finishes(none, signed)
  expect not (finishes(signed, signed) or finishes(signed, unsigned) or finishes(none, unsigned))
}

test "a settlement has an amount, which is never changed" {
  settled = [complaint(1), settlement_of(0)]
  expect broken_by_rewrite(:accountant, [complaint(1)], settled).contains("has an amount")

  var sample = state_with(settled)
  sample.amounts.insert(("ada", 1), Private("accounts", SavedAmount {
    amount: 5.00,
    currency: "USD",
    memo: "",
  }))

  more = Private("accounts", SavedAmount { amount: 50.00, currency: "USD", memo: "" })
  expect broken_by(:accountant, sample, db => db.amounts.put(("ada", 1), more)).contains("never")
  expect broken_by(:accountant, sample, db => { db.production.currency = "EUR" })
    .contains("currency")
}

test "a transfer has an amount, and is recorded only by an accountant" {
  deposit = [transfer_of(:deposit)]
  expect broken_by_rewrite(:accountant, [], deposit).contains("has an amount")
  expect broken_by_rewrite(:manager, [], deposit).contains("only an accountant")
}

// Adds an entry to Ada Finch's file, with its amount.
fn add_with_amount(edit db: State, entry: Entry, amount: Amount) {
  var ada = db.owners.get("ada") else panic("she's listed")
  saved = SavedAmount { amount, currency: "USD", memo: "" }
  db.amounts.insert(("ada", ada.entries.size), Private("accounts", saved))
  ada.entries.push(entry)
  db.owners.put("ada", ada)
}

test "no payment or refund is for more than is owed" {
  (deposit, fair, unfair): (Amount, Transfer, Transfer) =
    each((400.00, :payment, :refund), (500.00, :refund, :payment))
  var sample = state_with([complaint(1)])
  add_with_amount(edit sample, settlement_of(0), 450.00)
  add_with_amount(edit sample, transfer_of(:deposit), deposit)
  add_with_amount(edit sample, voided(transfer_of(:deposit)), 9000.00)
  expect broken_by_adding(sample, fair, [30.00, 20.00]) == ""
  expect broken_by_adding(sample, :deposit, [9000.00]) == ""
  expect broken_by_adding(sample, fair, [50.01]).contains("more than is owed")
  expect broken_by_adding(sample, fair, [30.00, 20.01]).contains("more than is owed")
  expect broken_by_adding(sample, unfair, [0.01]).contains("more than is owed")
}

fn broken_by_adding(sample: State, kind: Transfer, amounts: [Amount]) -> Text {
  broken_by(:accountant, sample, db => {
    for amount in amounts { add_with_amount(edit db, transfer_of(kind), amount) }
  })
}

test "any transfer that stands holds back a new currency" {
  made = transfer_of(each(:deposit, :payment, :refund))
  for entry in [made, voided(made)] {
    broken = broken_by(:accountant, state_with([entry]), db => { db.production.currency = "EUR" })
    expect broken.contains("currency") == entry.stands()
  }
}

test "an amount belongs to a settlement or a transfer" {
  saved = Private("accounts", SavedAmount { amount: 5.00, currency: "USD", memo: "" })
  key: (Text, Int) = each(("ada", 0), ("ada", 1), ("bo", 0))
  expect broken_by(:accountant, state_with([complaint(1)]), db => db.amounts.put(key, saved))
    .contains("belongs to a settlement")
}

test "a complaint is voided only once its settlement has been" {
  (standing, withdrawn) = (settlement_of(0), voided(settlement_of(0)))
  (open, dropped) = (complaint(1), voided(complaint(1)))
  expect broken_by_rewrite(:accountant, [open, withdrawn], [dropped, withdrawn]) == ""
  expect broken_by_rewrite(:accountant, [open, standing], [dropped, standing])
    .contains("standing complaint")
}

test "a saved settlement is unsound if it's a second one, or isn't for a complaint" {
  entries: List<Entry> = [
    complaint(1), visit(1), settlement_of(0), settlement_of(each(0, 1, 4, -1)),
  ]
  expect not has_sound_settlements(Owner { details: details("Ada Finch"), entries })
}

test "only an accountant removes an owner, and never one who has had a complaint, a transfer or a release" {
  expect broken_by(:accountant, state_with([visit(1)]), db => db.owners.remove("ada")) == ""
  expect broken_by(:manager, state_with([visit(1)]), db => db.owners.remove("ada")).contains("only")
  with_a_past = state_with([each(voided(complaint(1)), release(1), voided(transfer_of(:deposit)))])
  expect broken_by(:accountant, with_a_past, db => db.owners.remove("ada")).contains("taken out")
}

// Ada Finch's file once she has been given these details, with the change recorded.
fn changed_to(other: Details, entries: [Entry] = []) -> Owner {
  recorded = change(details("Ada Finch").particulars(), other.particulars())
  Owner { details: other, entries: entries + [recorded] }
}

test "a change of name, property or address is recorded truly, and never voided" {
  (sample, ada) = (state_with([]), details("Ada Finch"))
  other =
    each(details("Bo Finch"), details("Ada Finch", "Barn"), Details { ..ada, address: "Quay" })
  honest = changed_to(other)
  expect broken_by(:manager, sample, db => db.owners.put("ada", honest)) == ""
  for dishonest in [
    Owner { ..honest, entries: [] },
    Owner { ..honest, details: ada },
    Owner { ..honest, details: details("Cy Finch") },
  ] {
    expect broken_by(:accountant, sample, db => db.owners.put("ada", dishonest))
      .contains("is recorded")
  }

  expect broken_by_rewrite(:accountant, honest.entries, [voided(honest.entries[0])])
    .contains("never voided")
}

test "only an accountant can change whom a complaint, a transfer or a release belongs to" {
  entry = each(
    complaint(1),
    release(1),
    voided(complaint(1)),
    voided(release(1)),
    transfer_of(:deposit),
    voided(transfer_of(:deposit)),
  )
  (sample, ada) = (state_with([entry]), details("Ada Finch"))
  other =
    each(details("Bo Finch"), details("Ada Finch", "Barn"), Details { ..ada, address: "Quay" })
  renamed = changed_to(other, [entry])
  expect broken_by(:manager, sample, db => db.owners.put("ada", renamed)).contains("belongs to")
  expect broken_by(:accountant, sample, db => db.owners.put("ada", renamed)) == ""

  with_a_phone = Owner { details: Details { ..ada, contact: "555 0100" }, entries: [entry] }
  expect broken_by(:manager, sample, db => db.owners.put("ada", with_a_phone)) == ""
}

test "an owner isn't listed twice, but one who already is can still be worked on" {
  twin = Owner { details: details("Ada Finch", "Millhouse"), entries: [] }
  var sample = state_with([])
  expect broken_by(:manager, sample, db => db.owners.put("twin", twin)).contains("listed twice")
  sample.owners.put("twin", Owner { ..twin, details: details("Bo Finch") })
  expect broken_by(:manager, sample, db => db.owners.put("twin", twin)).contains("listed twice")

  sample.owners.put("twin", twin)
  with_a_complaint = Owner { ..twin, entries: [complaint(1)] }
  expect broken_by(:manager, sample, db => db.owners.put("twin", with_a_complaint)) == ""
}

test "of two owners on file who differ by a quote mark, one can be tidied but not made the other" {
  var sample = State {}
  for (id, property) in [("old", "Villa „Seeblick“"), ("new", `Villa "Seeblick"`)] {
    sample.owners.insert(id, Owner { details: details("Greta Holm", property), entries: [] })
  }

  (property, is_refused) = each(("VILLA  „Seeblick“", false), (`Villa "Seeblick"`, true))
  (was, now) = (details("Greta Holm", "Villa „Seeblick“"), details("Greta Holm", property))
  renamed = Owner { details: now, entries: [change(was.particulars(), now.particulars())] }
  expect broken_by(:manager, sample, db => db.owners.put("old", renamed))
    == if is_refused { "an owner isn't listed twice" } else { "" }
}

fn scan(number: Int, added_by: Str) -> Attachment {
  file = SavedFile { file: fake_file(), name: "scan.pdf", media_type: "application/pdf" }
  Attachment { number, added_by, file }
}

fn broken_by_attaching(role: Role, added: Attachment) -> Text {
  sample = state_with(
    [complaint(1), voided(visit(1)), settlement_of(0), release(2)]
      + changed_to(details("Bo Finch")).entries
  )
  broken_by(role, sample, db => db.attachments.put(("ada", "scan"), added))
}

test "a file is attached in one's own name, to a standing entry whose files one may see" {
  expect broken_by_attaching(:manager, scan(0, "ana")) == ""
  for paper in [2, 3] {
    expect broken_by_attaching(:accountant, scan(paper, "ana")) == ""
    expect broken_by_attaching(:manager, scan(paper, "ana")).contains("is attached")
  }

  for wrong in [scan(0, "leo"), scan(1, "ana"), scan(4, "ana"), scan(5, "ana")] {
    expect broken_by_attaching(:accountant, wrong).contains("is attached")
  }
}

test "a file is removed by whoever attached it or by an accountant, and goes with its owner" {
  var sample = state_with([visit(1)])
  key: (Text, Text) = ("ada", "scan")
  sample.attachments.insert(key, scan(0, "leo"))
  expect broken_by(:manager, sample, "leo", db => db.attachments.remove(key)) == ""
  expect broken_by(:accountant, sample, db => db.attachments.remove(key)) == ""
  expect broken_by(:manager, sample, db => db.attachments.remove(key)).contains("else's file")
  expect broken_by(:accountant, sample, db => db.owners.remove("ada")).contains("files go too")
}

test "only an accountant can remove or move the files of a complaint that has had a settlement" {
  var sample =
    state_with([complaint(1), complaint(2), each(settlement_of(0), voided(settlement_of(0)))])
  key: (Text, Text) = ("ada", "scan")
  sample.attachments.put(key, scan(1, "ana"))
  expect broken_by(:manager, sample, db => db.attachments.remove(key)) == ""

  sample.attachments.put(key, scan(0, "ana"))
  expect broken_by(:accountant, sample, db => db.attachments.remove(key)) == ""
  expect broken_by(:manager, sample, db => db.attachments.remove(key)).contains("had a settlement")
  expect broken_by(:manager, sample, db => db.attachments.put(key, scan(1, "ana")))
    .contains("had a settlement")
}
