// Decisions from a screen that was open while someone changed the owner's file.
import calls { Edit }
import test_tabs { BrowserTab, css }
import server/scenarios { TestClient, wait }
import ./account
import ./attachments
import ./entries
import ./history { Transfer }
import ./main { play }
import ./overview
import ./owners
import ./people
import ./production { Production }
import ./scenes {
  accountant, add_owner, attach, begin_sign_off, begin_transfer, complain, december, details,
  file_of, headline, invited, manager, owed, removing, return_to, second_accountant, settle_for,
  settling, sign, sign_in_by_form, signed_in, signing_off, transfer, transferring, voiding,
}
import ./state { Details }

with scenarios, test_tabs

// Ends this person's other sessions, as when they change their password on another device.
fn end_session(name: Str) {
  signed_in(name).send(Server.account.change_password("a-password", "another-password"))
  wait(3s)
}

// This goes through the dialog, so the screen keeps what it had.
fn sign_in_again(tab: BrowserTab, name: Str) {
  sign_in_by_form(tab, name, "another-password")
  wait(3s)
}

fn says_it_changed(tab: BrowserTab) -> Bool { tab.screen().contains("has changed since") }

// Attaches a file to the filming, on a link so slow that it takes 15 seconds.
fn begin_upload(tab: BrowserTab) {
  tab.add_file("survey.pdf", "application/pdf", "%PDF-1.7\n%%EOF\n")
  tab.set_network(:late_request(15s), only: "attachments/add")
  tab.type(css(".timeline > li:last-child input[type=file]"), "survey.pdf")
}

// The change overtakes this press on its way to the server, and comes to the page with its answer.
fn press_slowly(tab: BrowserTab, button: Str, change: fn()) {
  tab.set_network(:late_request(2s))
  tab.click(button)
  change()
  wait(10s)
}

// Tries both ways for a change to go unseen: it's drawn just before the press, or it overtakes it.
fn press_around(tab: BrowserTab, button: Str, change: fn()) {
  if each(true, false) {
    change()
    wait(3s)
    tab.click(button)
  } else {
    press_slowly(tab, button, change)
    tab.set_network(:ok)
  }
}

// ## Settling

test "an accountant whose form is open is told that someone else has settled" {
  play(() => {
    (ana, bea) = (accountant(), second_accountant())
    id = add_owner(ana, "Ada Finch")
    complain(ana, id, december(5))
    tab = ana.open_tab("/owners/{id}")
    tab.click("Settle Scratched floor")
    tab.type("Amount in USD", "90")
    bea.send(settling(bea, id, 1, 80.00))
    wait(3s)
    tab.click("Save settlement")
    expect tab.is_visible("That complaint has already been settled.")
  })
}

test "an amount isn't saved in a currency, or for an owner, that its form didn't have" {
  play(() => {
    (ana, leo) = (accountant(), manager("leo"))
    id = add_owner(leo, "Ada Finch")
    complain(leo, id, december(5))
    tab = ana.open_tab("/owners/{id}")
    tab.click("Settle Scratched floor")
    tab.type("Amount in USD", "80")
    press_around(tab, "Save settlement", () => {
      if each(true, false) {
        yen = Production { currency: "JPY" }
        _ = ana.send(Server.production.update(Edit.of(Production {}, yen)))
      } else {
        _ = ana.send(Server.owners.update(id, Edit.of(details("Ada Finch"), details("Bo Finch"))))
      }
    })

    expect file_of(ana, id).status is :needs_settlement
    expect tab.has_text(css("dialog"), "has changed since")
    tab.click("Save settlement")
    expect file_of(ana, id).status is :needs_signature
  })
}

// ## Transfers

test "a payment from an old form is refused though it fits, until its accountant looks again" {
  play(() => {
    (ana, bea, leo) = (accountant(), second_accountant(), manager("leo"))
    id = add_owner(leo, "Ada Finch")
    settle_for(ana, id, 450.00)
    (anas, beas) = (ana.open_tab("/owners/{id}"), bea.open_tab("/owners/{id}"))
    begin_transfer(anas, :payment, "200")
    begin_transfer(beas, :payment, "200")
    press_around(beas, "Save payment", () => anas.click("Save payment"))
    expect beas.has_text(css("dialog"), "has changed since") and owed(ana, id) == (250.00, 0.00)
    expect beas.texts(css("dialog .headline")) == ["To pay $250.00"]
    beas.click("Save payment")
    expect owed(ana, id) == (50.00, 0.00)

    wait(3s)
    begin_transfer(anas, :payment, "50")
    return_to(leo, id, december(3))
    wait(3s)
    anas.click("Save payment")
    expect headline(anas) == "Square"

    beas.click("Record a release")
    beas.type("Signed on", "2026-12-10")
    transfer(ana, id, :deposit, 300.00)
    wait(3s)
    beas.click("Sign off")
    expect beas.has_text(css("dialog"), "has changed since")
    expect file_of(ana, id).status is :needs_signature
  })
}

test "after signing in again, a payment that someone else has recorded isn't recorded twice" {
  play(() => {
    (ana, bea) = (accountant(), second_accountant())
    id = add_owner(bea, "Ada Finch")
    settle_for(bea, id, 450.00)
    tab = ana.open_tab("/owners/{id}")
    tab.click("Record a payment")
    tab.type("Amount in USD", "200")
    end_session("ana")
    transfer(bea, id, :payment, 200.00)
    sign_in_again(tab, "ana")
    tab.click("Save payment")
    expect file_of(bea, id).balance?.to_pay == 250.00
    expect says_it_changed(tab) and tab.value("Amount in USD") == "200"
  })
}

test "a transfer is refused if the money, the names or the currency have changed meanwhile" {
  play(() => {
    ana = accountant()
    id = add_owner(ana, "Ada Finch")
    (ada, barn) = (details("Ada Finch"), details("Ada Finch", "The Barn"))
    for step in 0..9 {
      old_calls = Transfer.all.map(kind => transferring(ana, id, kind, 1.00))
      match step {
        0 => {
          _ = ana.send(
            Server.production.update(Edit.of(Production {}, Production { currency: "GBP" }))
          )
        }
        1 => settle_for(ana, id, 450.00)
        2 => transfer(ana, id, :payment, 100.00)
        3 => transfer(ana, id, :deposit, 900.00)
        4 => transfer(ana, id, :refund, 100.00)
        5 => ana.send(voiding(ana, id, 2, "The settlement was mistyped"))
        6 => ana.send(voiding(ana, id, 3, "The payment bounced"))
        7 => { _ = ana.send(Server.owners.update(id, Edit.of(ada, barn))) }
        else => {
          _ = ana.send(Server.owners.update(id, Edit.of(barn, details("Bo Finch", "The Barn"))))
        }
      }

      for call in old_calls {
        expect ana.send(call) fails e and e.code == "changed_elsewhere"
      }
    }
  })
}

test "a visit, a complaint, a release, a note or a new address doesn't block a transfer" {
  play(() => {
    ana = accountant()
    (id, ada) = (add_owner(ana, "Ada Finch"), details("Ada Finch"))
    settle_for(ana, id, 450.00)
    old_call = transferring(ana, id, :payment, 450.00)
    sign(ana, id, december(10))
    return_to(ana, id, december(11))
    complain(ana, id, december(12), "Mud")
    ana.send(Server.entries.add_note(id, "Left a message"))
    ana.send(voiding(ana, id, 0, "Wrong day"))
    _ = ana.send(Server.owners.update(id, Edit.of(ada, Details { ..ada, address: "Quay" })))
    ana.send(old_call)
    expect owed(ana, id) == (0.00, 0.00)
  })
}

// ## Signing off

test "a complaint that overtakes a sign-off on its way to the server blocks it" {
  play(() => {
    (ana, leo) = (accountant(), manager("leo"))
    id = add_owner(leo, "Ada Finch")
    tab = ana.open_tab("/owners/{id}")
    begin_sign_off(tab, december(20))
    tab.set_network(:late_request(2s))
    tab.click("Sign off")
    complain(leo, id, december(5))
    wait(10s)
    expect tab.is_visible("A complaint was added meanwhile, so this owner hasn't been signed off.")
    expect sign(ana, id, december(20)) fails e and e.message.contains("A complaint is still open")
  })
}

test "a complaint blocks an old screen's sign-off even once it's settled" {
  play(() => {
    (ana, bea) = (accountant(), second_accountant())
    id = add_owner(ana, "Ada Finch")
    (tab, old_call) = (ana.open_tab("/owners/{id}"), signing_off(ana, id, december(20)))
    begin_sign_off(tab, december(20))
    complain(bea, id, december(5))
    wait(3s)
    expect tab.is_visible("A complaint is now open. It has to be settled first.")
    bea.send(settling(bea, id, 1, 80.00))
    wait(3s)

    expect ana.send(old_call) fails e and e.message.contains("A complaint was added meanwhile")
    tab.click("Sign off")
    expect tab.has_text(css("dialog"), "has changed since")
    expect file_of(ana, id).status is :needs_signature
    tab.click("Sign off")
    expect file_of(ana, id).status is :finished
  })
}

test "after signing in again, a sign-off is refused once if a complaint came meanwhile" {
  play(() => {
    (ana, bea) = (accountant(), second_accountant())
    id = add_owner(bea, "Ada Finch")
    tab = ana.open_tab("/owners/{id}")
    tab.click("Record a release")
    expect tab.is_visible("This release covers:")
    tab.type("Signed on", "2026-12-10")
    has_changed = each(true, false)
    end_session("ana")
    if has_changed { settle_for(bea, id, 450.00) }
    sign_in_again(tab, "ana")
    if has_changed {
      tab.click("Sign off")
      expect file_of(bea, id).status is :needs_signature
      expect says_it_changed(tab) and tab.value("Signed on") == "2026-12-10"
    }

    tab.click("Sign off")
    expect file_of(bea, id).status is :finished
  })
}

test "a sign-off is refused if a complaint came while its tab was hidden and uploading" {
  play(() => {
    (ana, bea) = (accountant(), second_accountant())
    id = add_owner(bea, "Ada Finch")
    tab = ana.open_tab("/owners/{id}")
    begin_upload(tab)
    tab.click("Record a release")
    tab.type("Signed on", "2026-12-10")
    tab.hide()
    settle_for(bea, id, 450.00)
    wait(20s)
    tab.show()
    wait(3s)
    tab.click("Sign off")
    file = file_of(bea, id)
    expect file.status is :needs_signature and file.lines[0].files.size == 1
    expect says_it_changed(tab) and tab.value("Signed on") == "2026-12-10"
  })
}

test "a visit blocks an old screen's sign-off too, but a note doesn't" {
  play(() => {
    ana = accountant()
    id = add_owner(ana, "Ada Finch")
    before_visit = signing_off(ana, id, december(20))
    return_to(ana, id, december(5))
    expect ana.send(before_visit) fails e and e.code == "changed_elsewhere"

    before_note = signing_off(ana, id, december(20))
    ana.send(Server.entries.add_note(id, "It's in the post"))
    ana.send(before_note)
    expect sign(ana, id, december(21)) fails e
      and e.message == "This owner has already been signed off."
  })
}

test "a settlement alone blocks an old screen's sign-off" {
  play(() => {
    ana = accountant()
    id = add_owner(ana, "Ada Finch")
    complain(ana, id, december(5))
    old_call = signing_off(ana, id, december(20))
    ana.send(settling(ana, id, 1, 80.00))
    expect ana.send(old_call) fails e and e.code == "changed_elsewhere"
    sign(ana, id, december(20))
  })
}

test "a void alone blocks an old screen's sign-off, unless it's of a note" {
  play(() => {
    ana = accountant()
    id = add_owner(ana, "Ada Finch")
    sign(ana, id, december(2))
    complain(ana, id, december(5))
    ana.send(settling(ana, id, 2, 80.00))
    ana.send(Server.entries.add_note(id, "It's in the post"))

    // These are the visit, the release, the settlement and its complaint.
    for number in [0, 1, 3, 2] {
      old_call = signing_off(ana, id, december(20))
      ana.send(voiding(ana, id, number, "Wrong owner"))
      expect ana.send(old_call) fails e and e.code == "changed_elsewhere"
    }

    return_to(ana, id, december(7))
    with_the_note = signing_off(ana, id, december(20))
    ana.send(voiding(ana, id, 4, "Wrong owner"))
    ana.send(with_the_note)
  })
}

test "a transfer, or its void, blocks a sign-off or a void from an old screen" {
  play(() => {
    ana = accountant()
    id = add_owner(ana, "Ada Finch")
    settle_for(ana, id, 450.00)
    for step in 0..4 {
      old_calls = [signing_off(ana, id, december(20)), voiding(ana, id, 0, "Wrong day")]
      match step {
        0 => transfer(ana, id, :payment, 100.00)
        1 => transfer(ana, id, :deposit, 900.00)
        2 => transfer(ana, id, :refund, 100.00)
        else => ana.send(voiding(ana, id, 4, "Wrong owner"))
      }

      for call in old_calls {
        expect ana.send(call) fails e and e.code == "changed_elsewhere"
      }
    }
  })
}

test "a complaint that's added and then voided meanwhile doesn't block a sign-off" {
  play(() => {
    ana = accountant()
    id = add_owner(ana, "Ada Finch")
    old_call = signing_off(ana, id, december(20))
    complain(ana, id, december(25))
    ana.send(voiding(ana, id, 1, "Wrong owner"))
    ana.send(old_call)
    expect file_of(ana, id).status is :finished
  })
}

test "a sign-off from an old screen doesn't finish an owner who has been renamed" {
  play(() => {
    (ana, leo) = (accountant(), manager("leo"))
    id = add_owner(leo, "Ada Finch")
    (ada, old_call) = (details("Ada Finch"), signing_off(ana, id, december(20)))
    other = each(details("Bo Finch"), details("Ada Finch", "The Barn"))
    _ = leo.send(Server.owners.update(id, Edit.of(ada, other)))
    expect ana.send(old_call) fails e and e.code == "changed_elsewhere"

    _ = leo.send(Server.owners.update(id, Edit.of(other, Details {
      ..ada,
      address: "1 Mill Lane",
    })))

    ana.send(old_call)
  })
}

test "an accountant who has been demoted can't sign off from the screen that they had" {
  play(() => {
    (bea, bea_id) = invited("bea", :accountant)
    old_call = signing_off(bea, add_owner(bea, "Ada Finch"), december(2))
    accountant().send(Server.people.set_role(bea_id, :manager))
    expect bea.send(old_call) fails e and e.kind is :forbidden
  })
}

// ## Voiding

test "two accountants who each void one copy of a visit don't finish the owner" {
  play(() => {
    (ana, bea) = (accountant(), second_accountant())
    id = add_owner(ana, "Ada Finch")
    sign(ana, id, december(3))
    for day in [10, 11] { return_to(ana, id, december(day)) }

    tab = ana.open_tab("/owners/{id}")
    tab.click("Void the reshoot on Dec 10, 2026")
    tab.type("Why it's void", "Logged twice")
    press_around(tab, "Void it", () => bea.send(voiding(bea, id, 3, "Logged twice")))
    expect file_of(ana, id).status is :needs_signature
    expect tab.has_text(css("dialog"), "has changed since")
    tab.click("Void it")
    expect file_of(ana, id).status is :finished
  })
}

test "after signing in again, voiding the other copy of a reshoot doesn't finish the owner" {
  play(() => {
    (ana, bea) = (accountant(), second_accountant())
    id = add_owner(bea, "Ada Finch")
    sign(bea, id, december(5))
    for _ in 0..2 { return_to(bea, id, december(10)) }

    tab = ana.open_tab("/owners/{id}")
    tab.click(css(".timeline > li:first-child button", text: "Void…"))
    tab.type("Why it's void", "Logged twice")
    end_session("ana")
    bea.send(voiding(bea, id, 2, "Logged twice"))
    sign_in_again(tab, "ana")
    tab.click("Void it")
    expect file_of(bea, id).status is :needs_signature
    expect says_it_changed(tab) and tab.value("Why it's void") == "Logged twice"
  })
}

test "a void is refused once if the other copy was voided before its form was opened" {
  play(() => {
    (ana, bea) = (accountant(), second_accountant())
    id = add_owner(bea, "Ada Finch")
    sign(bea, id, december(5))
    for _ in 0..2 { return_to(bea, id, december(10)) }

    tab = ana.open_tab("/owners/{id}")
    bea.send(voiding(bea, id, 2, "Logged twice"))
    wait(3s)
    tab.click("Void the reshoot on Dec 10, 2026")
    tab.type("Why it's void", "Logged twice")
    tab.click("Void it")
    expect says_it_changed(tab) and tab.value("Why it's void") == "Logged twice"
    expect file_of(bea, id).status is :needs_signature
    tab.click("Void it")
    expect file_of(bea, id).status is :finished
  })
}

test "an accountant's own change doesn't make their screen old" {
  play(() => {
    ana = accountant()
    tab = ana.open_tab("/owners/{add_owner(ana, "Ada Finch")}")
    tab.click("Log a visit")
    tab.click("Save visit")
    wait(3s)
    tab.click("Void the filming on Dec 1, 2026")
    tab.type("Why it's void", "Wrong day")
    tab.click("Void it")
    expect tab.texts(css(".timeline .badge")) == ["Voided"]
  })
}

// ## Removing an owner

test "a visit blocks an old screen's removal" {
  play(() => {
    (ana, leo) = (accountant(), manager("leo"))
    id = add_owner(leo, "Ada Finch")
    old_call = removing(ana, id)
    return_to(leo, id, december(2))
    expect ana.send(old_call) fails e and e.code == "changed_elsewhere"
  })
}

test "removing an owner destroys nothing that was added meanwhile" {
  play(() => {
    (ana, leo) = (accountant(), manager("leo"))
    (id, ada) = (add_owner(leo, "Ada Finch"), details("Ada Finch"))
    tab = ana.open_tab("/owners/{id}")
    tab.click("Remove owner")
    press_around(tab, "Remove", () => {
      match each("photo", "note", "address") {
        "photo" => { _ = attach(leo, id, 0) }
        "note" => leo.send(Server.entries.add_note(id, "We did film here"))
        else => {
          _ = leo.send(Server.owners.update(id, Edit.of(ada, Details { ..ada, address: "Quay" })))
        }
      }
    })

    expect ana.send(Server.overview.list()).size == 1
    expect says_it_changed(tab)
    tab.click("Remove owner")
    tab.click("Remove")
    expect ana.send(Server.overview.list()).is_empty()
  })
}

test "a removal is refused once if a photo was swapped for another before it was asked for" {
  play(() => {
    (ana, leo) = (accountant(), manager("leo"))
    id = add_owner(leo, "Ada Finch")
    photo = attach(leo, id, 0, "GIF89a, of the hall")
    tab = ana.open_tab("/owners/{id}")

    // In a hidden tab, the page never sees the file with no photo.
    each(Arrival.at_once, :when_shown).bring(tab, () => {
      leo.send(Server.attachments.remove(id, photo))
      _ = attach(leo, id, 0, "GIF89a, of the gate")
    })

    for is_first in [true, false] {
      tab.click("Remove owner")
      tab.click("Remove")
      expect ana.send(Server.overview.list()).size == if is_first { 1 } else { 0 }
      if is_first { expect says_it_changed(tab) }
    }
  })
}

test "an accountant who removes a file can still remove the owner at the first press" {
  play(() => {
    (ana, bea) = (accountant(), second_accountant())
    id = add_owner(bea, "Ada Finch")
    _ = attach(bea, id, 0)
    tab = ana.open_tab("/owners/{id}")
    tab.click("Remove scan.pdf")
    tab.click("Remove")
    wait(3s)
    Form.removal.fill_in(tab)
    tab.click("Remove")
    expect Form.removal.is_saved(bea, id)
  })
}

// ## Every form, and every way for a change to reach it

// Add a row for each new form that decides something. Removing an owner has no field.
table Form   | opener: Str                       | field: Str        | typed: Str   | button: Str {
  sign_off   | "Record a release"                | "Signed on"       | "2026-12-20" | "Sign off"
  deposit    | "Record a deposit"                | "Memo (optional)" | "Check 7"    | "Save deposit"
  settlement | "Settle Scratched floor"          | "Memo (optional)" | "PO 77"      | "Save settlement"
  void       | "Void the filming on Dec 1, 2026" | "Why it's void"   | "Wrong day"  | "Void it"
  removal    | "Remove owner"                    | ""                | ""           | "Remove"
}

fn Form.owner(self, bea: TestClient) -> Text {
  id = add_owner(bea, "Ada Finch")
  if self is :settlement { complain(bea, id, december(2)) }
  id
}

fn Form.fill_in(self, tab: BrowserTab) {
  tab.click(@opener)
  if self is :deposit | :settlement { tab.type(css("dialog [name=amount]"), "200") }
  if self is not :removal { tab.type(@field, @typed) }
}

// Whether Ana's decision is on file.
fn Form.is_saved(self, bea: TestClient, id: Str) -> Bool {
  if bea.send(Server.overview.list()).is_empty() { return true }
  file_of(bea, id).lines.any(
    line => line.recorded.name == "Accountant" and line.event is not :note(_)
      or line.voided?.byline.name == "Accountant"
  )
}

// Makes a change that NOTES.md says blocks this form.
fn Form.block(self, bea: TestClient, id: Str) {
  match self {
    :sign_off | :deposit => settle_for(bea, id, 450.00)
    :void => return_to(bea, id, december(10))
    :settlement if each(true, false) => {
      _ = bea.send(Server.owners.update(id, Edit.of(details("Ada Finch"), details("Bo Finch"))))
    }
    :settlement => {
      _ = bea.send(Server.production.update(Edit.of(Production {}, Production { currency: "GBP" })))
    }
    :removal if each(true, false) => { _ = attach(bea, id, 0) }
    :removal => bea.send(Server.entries.add_note(id, "We did film here"))
  }
}

// Checks that the last press was refused with a reason, and that the next is accepted.
fn Form.check_refused_once(self, tab: BrowserTab, bea: TestClient, id: Str) {
  wait(3s)
  expect not @is_saved(bea, id)
  expect says_it_changed(tab) or tab.screen().contains("A complaint was added meanwhile")
  if self is :removal { tab.click(@opener) } else { expect tab.value(@field) == @typed }
  tab.click(@button)
  expect @is_saved(bea, id)
}

type Arrival = at_once | after_an_outage | when_shown | with_a_sign_in | with_an_upload

// This comes before a form covers the screen. An untouched page may reload when its session ends,
// and is then no longer old.
fn Arrival.prepare(self, tab: BrowserTab) {
  if self is :with_a_sign_in { tab.click(css("h1")) }
  if self is :with_an_upload { begin_upload(tab) }
}

fn Arrival.bring(self, tab: BrowserTab, change: fn()) {
  match self {
    :at_once => change()
    :after_an_outage => {
      tab.set_network(:offline)
      change()
      tab.set_network(:ok)
    }
    :when_shown | :with_an_upload => {
      tab.hide()
      change()
      wait(20s)
      tab.show()
    }
    :with_a_sign_in => {
      end_session("ana")
      change()
      sign_in_again(tab, "ana")
    }
  }

  wait(10s)
}

test "however a change reaches an open form that it blocks, just the first press is refused" {
  set_time_limit(5m)
  (form, arrival) = (each(Form.all), each(Arrival.all))
  play(() => {
    (ana, bea) = (accountant(), second_accountant())
    id = form.owner(bea)
    tab = ana.open_tab("/owners/{id}")
    arrival.prepare(tab)
    form.fill_in(tab)
    arrival.bring(tab, () => form.block(bea, id))
    tab.click(form.button)
    form.check_refused_once(tab, bea, id)
  })
}

test "so is a press that the change overtakes" {
  set_time_limit(5m)
  form = each(Form.all)
  play(() => {
    (ana, bea) = (accountant(), second_accountant())
    id = form.owner(bea)
    tab = ana.open_tab("/owners/{id}")
    form.fill_in(tab)
    press_slowly(tab, form.button, () => form.block(bea, id))
    form.check_refused_once(tab, bea, id)
  })
}

test "a double click counts as the first press" {
  set_time_limit(5m)
  form = each(Form.all)
  play(() => {
    (ana, bea) = (accountant(), second_accountant())
    id = form.owner(bea)
    tab = ana.open_tab("/owners/{id}")
    form.fill_in(tab)
    Arrival.at_once.bring(tab, () => form.block(bea, id))
    tab.double_click(form.button)
    form.check_refused_once(tab, bea, id)
  })
}

// These three don't list what they depend on, so the accountant goes by the screen behind them.
const short_forms: [Form] = [:settlement, :void, :removal]

test "a short form is also refused for a change that came before it was opened" {
  set_time_limit(5m)
  (form, arrival) = (each(short_forms), each(Arrival.all))
  play(() => {
    (ana, bea) = (accountant(), second_accountant())
    id = form.owner(bea)
    tab = ana.open_tab("/owners/{id}")
    arrival.prepare(tab)
    arrival.bring(tab, () => form.block(bea, id))
    form.fill_in(tab)
    tab.click(form.button)
    form.check_refused_once(tab, bea, id)
  })
}

test "that goes for a change which came with the accountant's own note, but not for the note" {
  set_time_limit(5m)
  (form, is_blocked) = (each(short_forms), each(true, false))
  play(() => {
    (ana, bea) = (accountant(), second_accountant())
    id = form.owner(bea)
    tab = ana.open_tab("/owners/{id}")
    tab.click("Add a note")
    tab.type("Your note", "Left a message")
    press_slowly(tab, "Save note", () => if is_blocked { form.block(bea, id) })
    form.fill_in(tab)
    tab.click(form.button)
    if is_blocked { form.check_refused_once(tab, bea, id) }
    expect form.is_saved(bea, id)
  })
}

test "after a reload in the middle of a short form's save, the page finds out what became of it" {
  form = each(short_forms)
  play(() => {
    (ana, bea) = (accountant(), second_accountant())
    tab = ana.open_tab("/owners/{form.owner(bea)}")
    form.fill_in(tab)
    tab.set_network(:late_request(5s))
    tab.click(form.button)
    tab.reload()
    wait(50s)
    expect not tab.screen().contains("may not have been saved before you left")
  })
}

test "a change that doesn't block a form never stops it, however it arrives" {
  set_time_limit(5m)

  // Any entry or file blocks a removal.
  (form, arrival) = (each(Form.all.filter(it => it is not :removal)), each(Arrival.all))
  play(() => {
    (ana, bea) = (accountant(), second_accountant())
    id = form.owner(bea)
    tab = ana.open_tab("/owners/{id}")
    arrival.prepare(tab)
    form.fill_in(tab)
    arrival.bring(tab, () => bea.send(Server.entries.add_note(id, "It's in the post")))
    tab.click(form.button)
    expect form.is_saved(bea, id)
  })
}
