// Takes the server and a plain model through the same drawn history, and compares all that's shown.
import calls { Edit, ExportCall, Seen }
import csv
import random { Rng }
import test_tabs { css }
import time { Date }
import server/scenarios { TestClient }
import ../share/bookkeeping { Balance, Money }
import ./complaints
import ./entries
import ./history { Release, Visit }
import ./main { play }
import ./model { Folder, Item, Kind }
import ./overview
import ./owner_balances
import ./owners
import ./releases
import ./scenes {
  accountant, add_owner, december, file_of, manager, settling, signing_off, transferring, voiding,
}
import ./state { Amount, Details }
import ./statement
import ./transfers { TransferAmount }

const today = Date { year: 2027, month: 3, day: 1 }

// Steps come from a seed, since a generated list is seldom long enough to sign off an owner twice.
test "the server agrees with a plain model" (seed: u32) with scenarios, test_tabs {
  set_time_limit(5m)
  play(() => {
    (ana, leo) = (accountant(), manager("leo"))
    var dice = random.new(seed), folders = ["Cy", "Ada", "Bo"].map(name => new_folder(leo, name))
    for step in 0..80 {
      edit folder = folders[dice.below(folders.size)]

      // Days drift later, but often tie or go back.
      day = december(1 + step / 20 + dice.below(3))
      if dice.below(8) == 0 {
        sign_from_an_old_screen(ana, edit folder, edit dice, day)
      } else if dice.below(12) == 0 {
        transfer_from_an_old_screen(ana, edit folder, edit dice, day)
      } else {
        take_step(ana, edit folder, edit dice, day)
      }

      check_file(ana, folder, sees_amounts: true)
      check_file(leo, folder, sees_amounts: false)
      if step % 10 == 9 {
        check_lists(ana, folders, sees_amounts: true)
        check_lists(leo, folders, sees_amounts: false)
        check_balances(ana, folders)
      }
    }

    for folder in folders { check_file(leo, folder, sees_amounts: false) }

    check_totals(ana, folders)
  })
}

// ## Steps

fn new_folder(client: TestClient, name: Str) -> Folder {
  var folder = Folder { id: add_owner(client, name), name }
  _ = folder.add(:visit, december(1))
  folder
}

type Step = visit | complain | note | settle | sign | void | move | transfer

const steps: [Step] = [
  :visit, :complain, :complain, :note, :settle, :settle, :settle, :sign, :sign, :sign, :void, :void,
  :move, :transfer, :transfer, :transfer, :transfer,
]

fn take_step(ana: TestClient, edit folder: Folder, edit dice: Rng, day: Date) {
  id = copy folder.id

  // This is usually a recent entry, and may be one past the end.
  number = max(dice.below(folder.count + 1), dice.below(folder.count))
  (call, is_fair) = match steps[dice.below(steps.size)] {
    :visit =>
      (Server.entries.add_visit(id, day, Visit { purpose: :reshoot }), folder.add(:visit, day))
    :complain =>
      (Server.entries.add_complaint(id, day, "Damage {folder.count}"), folder.add(:complaint, day))
    :note => (Server.entries.add_note(id, "Left a message"), folder.add(:note, today))
    :settle => {
      choices = folder.open_complaints() + folder.open_complaints() + [number]
      complaint = choices[dice.below(choices.size)]
      amount =
        Amount.of(Money.units(dice.below(4) * dice.below(100_000))) else panic("that's in range")
      (
        settling(ana, id, complaint, amount, "PO {amount}"),
        folder.add(:settlement(complaint, amount), today),
      )
    }
    :sign => (signing_off(ana, id, day), folder.add(:release, day))
    :void => (voiding(ana, id, number, "A mistake"), folder.void(number))
    :transfer => {
      (transfer, kind) = draw_transfer(ana, folder, edit dice, day)
      (transfer, folder.add(kind, day))
    }
    :move => {
      move(ana, edit folder)
      return
    }
  }

  expect is_accepted(ana, call) == is_fair
}

fn move(ana: TestClient, edit folder: Folder) {
  was = file_of(ana, folder.id).details
  folder.address = "Quay {folder.count}"
  _ = ana.send(Server.owners.update(folder.id, Edit.of(was, Details {
    ..was,
    address: folder.address,
  })))

  expect folder.add(:move, today)
}

fn sign_from_an_old_screen(ana: TestClient, edit folder: Folder, edit dice: Rng, day: Date) {
  (old_call, shown) = (signing_off(ana, folder.id, day), folder.deciding_items())
  for _ in 0..=dice.below(2) { take_step(ana, edit folder, edit dice, day) }

  is_fair = folder.deciding_items() == shown and folder.add(:release, day)
  expect is_accepted(ana, old_call) == is_fair
}

// The amount is often just at the limit, or a cent to either side of it.
fn draw_transfer(
  ana: TestClient,
  folder: Folder,
  edit dice: Rng,
  day: Date,
) -> (ExportCall<()>, Kind) {
  limit = folder.balance().abs().units
  cents = [limit - 1, limit, limit + 1, limit / 2, dice.below(100_000)][dice.below(5)]
  amount = TransferAmount.of(Money.units(max(cents, 1))) else panic("that's in range")
  match dice.below(5) {
    0 => (transferring(ana, folder.id, :deposit, amount, day: day), :deposit(amount))
    1 | 2 => (transferring(ana, folder.id, :payment, amount, day: day), :payment(amount))
    else => (transferring(ana, folder.id, :refund, amount, day: day), :refund(amount))
  }
}

fn transfer_from_an_old_screen(ana: TestClient, edit folder: Folder, edit dice: Rng, day: Date) {
  ((old_call, kind), shown) = (draw_transfer(ana, folder, edit dice, day), folder.money_items())
  for _ in 0..=dice.below(2) { take_step(ana, edit folder, edit dice, day) }

  is_fair = folder.money_items() == shown and folder.add(kind, day)
  expect is_accepted(ana, old_call) == is_fair
}

fn is_accepted(client: TestClient, call: ExportCall<()>) -> Bool {
  client.send(call) catch e {
    expect e.kind is :invalid | :not_found or e.code == "changed_elsewhere"
    return false
  }

  true
}

// ## What's shown

fn check_file(client: TestClient, folder: Folder, sees_amounts: Bool) {
  file = file_of(client, folder.id)
  expect file.status.label == folder.need() and file.is_reopened == folder.is_reopened()
  expect file.lines.size == folder.count
  expect file.balance.map(figures_in) == if sees_amounts { some(folder.figures()) } else { none }
  expect file.closing.name == folder.closing(is_accountant: sees_amounts)

  standing = file.lines.filter(line => line.voided is none)
  expect standing.map(it => (it.number, it.day)) == folder.in_order().map(it => (it.number, it.day))
  for position, item in folder.in_order() {
    line = standing[position]
    expect line.mark?.label == folder.mark(item)
    expect line.is_open == folder.open_complaints().has(item.number)
    expect line.amount?.value == if sees_amounts { item.amount() } else { none }
    later: List<Item> = if item.kind is :release { folder.overtaking(item) } else { [] }
    expect line.overtaken_by == later.map(it => it.number).sorted()
  }
}

fn check_lists(client: TestClient, folders: [Folder], sees_amounts: Bool) {
  check_owners(client, folders)
  check_complaints(client, folders, sees_amounts)
  check_releases(client, folders)
}

fn check_owners(client: TestClient, folders: [Folder]) {
  by_visit = folders.sorted_by(folder => folder.last_day_of(:visit)?.day else 0)
  expected = ["Needs a settlement", "Needs a signature", "Finished"].flat_map(
    need => by_visit.filter(folder => folder.need() == need)
  )
  listed = client.send(Server.overview.list())
  expect listed.map(it => it.id) == expected.map(it => it.id)
  for position, folder in expected {
    owner = listed[position]
    expect owner.status.label == folder.need() and owner.is_reopened == folder.is_reopened()
    expect owner.marks.map(it => Text(it.label))
      == folder.in_order().filter_map(it => folder.mark(it))
    expect owner.last_visit == folder.last_day_of(:visit)
    expect owner.last_release == folder.last_day_of(:release)
  }

  expect rows_of(client, "/owners.csv") == expected.map(folder => {
    reopened = if folder.is_reopened() { "Yes" } else { "No" }
    visited = folder.last_day_of(:visit).map(day => "{day}") else ""
    signed = folder.last_day_of(:release).map(day => "{day}") else ""
    "{folder.name}|Mill House|{folder.address}||{folder.need()}|{reopened}|{visited}|{signed}"
  })
}

// A spreadsheet's rows, without the headings.
fn rows_of(client: TestClient, path: Str) -> List<Text> {
  sheet = client.get(path).body.lines()[1..].join("\n")
  csv.rows(sheet, ',').map(row => row.join("|"))
}

data Complaint { owner: Text, text: Text, day: Date, is_settled: Bool, amount: Money?, memo: Text }

fn check_complaints(client: TestClient, folders: [Folder], sees_amounts: Bool) {
  expected = folders
    .flat_map(folder => folder.all_of(:complaint).map(item => {
      agreed = folder.settled_for(item.number)
      amount = if sees_amounts { agreed } else { none }
      Complaint {
        owner: folder.name,
        text: "Damage {item.number}",
        day: item.day,
        is_settled: agreed is not none,
        amount,
        memo: amount.map(it => "PO {it}") else "",
      }
    }))
    .sorted_by(it => (it.is_settled, it.day))

  listed = client.send(Server.complaints.list()).map(it => Complaint {
    owner: it.owner.name,
    text: it.text,
    day: it.day,
    is_settled: it.is_settled,
    amount: it.amount,
    memo: it.memo,
  })

  expect listed == expected
  expect rows_of(client, "/complaints.csv") == expected.map(it => {
    status = if it.is_settled { "Settled" } else { "Open" }
    amount = it.amount.map(agreed => "{agreed}") else ""
    "{it.owner}|Mill House|{it.text}|{it.day}|{status}|{it.memo}|{amount}"
  })
}

data Paper { owner: Text, day: Date, standing: Text, overtaken_on: List<Date> }

fn check_releases(client: TestClient, folders: [Folder]) {
  papers = folders
    .flat_map(folder => folder.all_of(:release).map(item => {
      overtaken_on = folder.overtaking(item).map(it => it.day)
      overtaken = if folder.is_reopened() { "Overtaken" } else { "Overtaken, signed again" }
      standing = if overtaken_on.is_empty() { "In force" } else { overtaken }
      Paper { owner: folder.name, day: item.day, standing, overtaken_on }
    }))
    .sorted_by(it => -it.day.day_number())

  listed = client.send(Server.releases.list()).map(it => Paper {
    owner: it.owner.name,
    day: it.day,
    standing: it.standing.label,
    overtaken_on: it.overtaken_by.map(later => later.day),
  })

  expect listed == ["Overtaken", "Overtaken, signed again", "In force"].flat_map(
    standing => papers.filter(it => it.standing == standing)
  )
}

fn figures_in(sums: Balance) -> List<Money> {
  [sums.deposits, sums.settled, sums.paid, sums.refunded, sums.to_pay, sums.to_recover]
}

fn check_balances(ana: TestClient, folders: [Folder]) {
  by_name = folders.filter(it => not it.money_items().is_empty()).sorted_by(it => it.name[..])
  expected = by_name.filter(it => it.balance() > 0).sorted_by(it => -it.balance())
    + by_name.filter(it => it.balance() < 0).sorted_by(it => it.balance())
    + by_name.filter(it => it.balance() == 0)
  expect ana.send(Server.owner_balances.list()).map(it => (copy it.id, figures_in(it.balance)))
    == expected.map(it => (copy it.id, it.figures()))
  expect rows_of(ana, "/accounts.csv") == expected.map(folder => {
    "{folder.name}|Mill House|{folder.need()}|{folder.figures().map(it => "{it}").join("|")}"
  })

  for folder in folders { check_statement(ana, folder) }
}

fn check_statement(ana: TestClient, folder: Folder) {
  printed = ana.send(Server.statement.get(folder.id))
  expect printed.lines.map(it => (it.number, it.day, some(it.amount)))
    == folder.money_items().map(it => (it.number, it.day, it.amount()))
  expect printed.lines.map(it => it.complaint) == folder.money_items().map(item => {
    if item.kind is :settlement(number, _) { some("Damage {number}") } else { none }
  })

  expect figures_in(printed.balance) == folder.figures()
  expect printed.may_change == not folder.open_complaints().is_empty()
}

// The page shows these. An owner's total is of their settlements, and the other is of complaints.
fn check_totals(ana: TestClient, folders: [Folder]) {
  tab = ana.open_tab("/complaints")
  open = folders.sum(folder => folder.open_complaints().size)
  settled = folders.sum(folder => folder.all_of(:complaint).size) - open
  total = folders.sum(folder => folder.total())
  expect tab.texts(css(".stats dd")).map(it => it.replace(",", ""))
    == ["{open}", "{settled}", "${total}"]
  for folder in folders {
    tab.visit("/owners/{folder.id}")
    expect tab.texts(css(".sums dd"))[1].replace(",", "") == "${folder.total()}"
  }

  tab.visit("/accounts")
  expect tab.texts(css(".stats dd")).map(it => it.replace(",", ""))
    == List.filled_by(6, column => "${folders.sum(folder => folder.figures()[column])}")

  tab.visit("/")
  expect tab.texts(css("[role=tab]")) == [
    "{folders.size} All owners",
    "{folders.count(it => it.need() == "Needs a settlement")} Need a settlement",
    "{folders.count(it => it.need() == "Needs a signature")} Need a signature",
    "{folders.count(it => it.need() == "Finished")} Finished",
    "{folders.count(it => it.is_reopened())} Reopened",
  ]

  tab.visit("/releases")
  marks = folders.flat_map(folder => folder.items.filter_map(item => folder.mark(item)))
  in_force = marks.count(mark => mark == "Release in force")
  overtaken = marks.count(mark => mark == "Overtaken release")
  expect tab.is_visible("{in_force} in force, and {overtaken} overtaken by later events")
}
