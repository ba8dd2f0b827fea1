// Forms that were open while someone else changed the owner's file.
import calls { Edit }
import test_tabs { BrowserTab, css }
import server/scenarios { TestClient, wait }
import ./account
import ./attachments
import ./entries
import ./main { play }
import ./overview
import ./owners
import ./production { Production }
import ./scenes {
  accountant, add_owner, attach, complain, december, details, file_of, manager, return_to,
  second_accountant, settle_for, sign, sign_in_by_form, signed_in, transfer, voiding,
}

with scenarios, test_tabs

// Ends this person's other sessions, as when they change their password on another device.
fn end_session(name: Str) {
  signed_in(name).send(Server.account.change_password("a-password", "another-password"))
  wait(3s)
}

// This goes through the dialog, so the screen keeps what it had.
fn sign_in_again(tab: BrowserTab, name: Str) {
  sign_in_by_form(tab, name, "another-password")
  wait(3s)
}

fn says_it_changed(tab: BrowserTab) -> Bool { tab.screen().contains("has changed since") }

test "after signing in again, a sign-off is refused once if a complaint came meanwhile" {
  play(() => {
    (ana, bea) = (accountant(), second_accountant())
    id = add_owner(bea, "Ada Finch")
    tab = ana.open_tab("/owners/{id}")
    tab.click("Record a release")
    expect tab.is_visible("This release covers:")
    tab.type("Signed on", "2026-12-10")
    has_changed = each(true, false)
    end_session("ana")
    if has_changed { settle_for(bea, id, 450.00) }
    sign_in_again(tab, "ana")
    if has_changed {
      tab.click("Sign off")
      expect file_of(bea, id).status is :needs_signature
      expect says_it_changed(tab) and tab.value("Signed on") == "2026-12-10"
    }

    tab.click("Sign off")
    expect file_of(bea, id).status is :finished
  })
}

test "after signing in again, a payment that someone else has recorded isn't recorded twice" {
  play(() => {
    (ana, bea) = (accountant(), second_accountant())
    id = add_owner(bea, "Ada Finch")
    settle_for(bea, id, 450.00)
    tab = ana.open_tab("/owners/{id}")
    tab.click("Record a payment")
    tab.type("Amount in USD", "200")
    end_session("ana")
    transfer(bea, id, :payment, 200.00)
    sign_in_again(tab, "ana")
    tab.click("Save payment")
    expect file_of(bea, id).balance?.to_pay == 250.00
    expect says_it_changed(tab) and tab.value("Amount in USD") == "200"
  })
}

test "after signing in again, voiding the other copy of a reshoot doesn't finish the owner" {
  play(() => {
    (ana, bea) = (accountant(), second_accountant())
    id = add_owner(bea, "Ada Finch")
    sign(bea, id, december(5))
    for _ in 0..2 { return_to(bea, id, december(10)) }

    tab = ana.open_tab("/owners/{id}")
    tab.click(css(".timeline > li:first-child button", text: "Void…"))
    tab.type("Why it's void", "Logged twice")
    end_session("ana")
    bea.send(voiding(bea, id, 2, "Logged twice"))
    sign_in_again(tab, "ana")
    tab.click("Void it")
    expect file_of(bea, id).status is :needs_signature
    expect says_it_changed(tab) and tab.value("Why it's void") == "Logged twice"
  })
}

// Attaches a file to the filming, on a link so slow that it takes 15 seconds.
fn begin_upload(tab: BrowserTab) {
  tab.add_file("survey.pdf", "application/pdf", "%PDF-1.7\n%%EOF\n")
  tab.set_network(:late_request(15s), only: "attachments/add")
  tab.type(css(".timeline > li:last-child input[type=file]"), "survey.pdf")
}

test "a sign-off is refused if a complaint came while its tab was hidden and uploading" {
  play(() => {
    (ana, bea) = (accountant(), second_accountant())
    id = add_owner(bea, "Ada Finch")
    tab = ana.open_tab("/owners/{id}")
    begin_upload(tab)
    tab.click("Record a release")
    tab.type("Signed on", "2026-12-10")
    tab.hide()
    settle_for(bea, id, 450.00)
    wait(20s)
    tab.show()
    wait(3s)
    tab.click("Sign off")
    file = file_of(bea, id)
    expect file.status is :needs_signature and file.lines[0].files.size == 1
    expect says_it_changed(tab) and tab.value("Signed on") == "2026-12-10"
  })
}

// ## Every form, and every way for a change to reach it

// Add a row for each new form that decides something. Removing an owner has no field.
table Form   | opener: Str                       | field: Str        | typed: Str   | button: Str {
  sign_off   | "Record a release"                | "Signed on"       | "2026-12-20" | "Sign off"
  deposit    | "Record a deposit"                | "Memo (optional)" | "Check 7"    | "Save deposit"
  settlement | "Settle Scratched floor"          | "Memo (optional)" | "PO 77"      | "Save settlement"
  void       | "Void the filming on Dec 1, 2026" | "Why it's void"   | "Wrong day"  | "Void it"
  removal    | "Remove owner"                    | ""                | ""           | "Remove"
}

fn Form.owner(self, bea: TestClient) -> Text {
  id = add_owner(bea, "Ada Finch")
  if self is :settlement { complain(bea, id, december(2)) }
  id
}

fn Form.fill_in(self, tab: BrowserTab) {
  tab.click(@opener)
  if self is :deposit | :settlement { tab.type(css("dialog [name=amount]"), "200") }
  if self is not :removal { tab.type(@field, @typed) }
}

// Whether Ana's decision is on file.
fn Form.is_saved(self, bea: TestClient, id: Str) -> Bool {
  if bea.send(Server.overview.list()).is_empty() { return true }
  file_of(bea, id).lines.any(
    line => line.recorded.name == "Accountant" and line.event is not :note(_)
      or line.voided?.byline.name == "Accountant"
  )
}

// Makes a change that NOTES.md says blocks this form.
fn Form.block(self, bea: TestClient, id: Str) {
  match self {
    :sign_off | :deposit => settle_for(bea, id, 450.00)
    :void => return_to(bea, id, december(10))
    :settlement if each(true, false) => {
      _ = bea.send(Server.owners.update(id, Edit.of(details("Ada Finch"), details("Bo Finch"))))
    }
    :settlement => {
      _ = bea.send(Server.production.update(Edit.of(Production {}, Production { currency: "GBP" })))
    }
    :removal if each(true, false) => { _ = attach(bea, id, 0) }
    :removal => bea.send(Server.entries.add_note(id, "We did film here"))
  }
}

// Checks that the last press was refused with a reason, and that the next is accepted.
fn Form.check_refused_once(self, tab: BrowserTab, bea: TestClient, id: Str) {
  wait(3s)
  expect not @is_saved(bea, id)
  expect says_it_changed(tab) or tab.screen().contains("A complaint was added meanwhile")
  if self is :removal { tab.click(@opener) } else { expect tab.value(@field) == @typed }
  tab.click(@button)
  expect @is_saved(bea, id)
}

type Arrival = at_once | after_an_outage | when_shown | with_a_sign_in | with_an_upload

// This comes before a form covers the screen. An untouched page may reload when its session ends,
// and is then no longer old.
fn Arrival.prepare(self, tab: BrowserTab) {
  if self is :with_a_sign_in { tab.click(css("h1")) }
  if self is :with_an_upload { begin_upload(tab) }
}

fn Arrival.bring(self, tab: BrowserTab, change: fn()) {
  match self {
    :at_once => change()
    :after_an_outage => {
      tab.set_network(:offline)
      change()
      tab.set_network(:ok)
    }
    :when_shown | :with_an_upload => {
      tab.hide()
      change()
      wait(20s)
      tab.show()
    }
    :with_a_sign_in => {
      end_session("ana")
      change()
      sign_in_again(tab, "ana")
    }
  }

  wait(10s)
}

// The change is saved first, and comes to the page with the answer to this press.
fn press_slowly(tab: BrowserTab, button: Str, change: fn()) {
  tab.set_network(:late_request(2s))
  tab.click(button)
  change()
  wait(10s)
}

test "however a change reaches an open form that it blocks, just the first press is refused" {
  set_time_limit(5m)
  (form, arrival) = (each(Form.all), each(Arrival.all))
  play(() => {
    (ana, bea) = (accountant(), second_accountant())
    id = form.owner(bea)
    tab = ana.open_tab("/owners/{id}")
    arrival.prepare(tab)
    form.fill_in(tab)
    arrival.bring(tab, () => form.block(bea, id))
    tab.click(form.button)
    form.check_refused_once(tab, bea, id)
  })
}

test "so is a press that the change overtakes" {
  set_time_limit(5m)
  form = each(Form.all)
  play(() => {
    (ana, bea) = (accountant(), second_accountant())
    id = form.owner(bea)
    tab = ana.open_tab("/owners/{id}")
    form.fill_in(tab)
    press_slowly(tab, form.button, () => form.block(bea, id))
    form.check_refused_once(tab, bea, id)
  })
}

test "a double click counts as the first press" {
  set_time_limit(5m)
  form = each(Form.all)
  play(() => {
    (ana, bea) = (accountant(), second_accountant())
    id = form.owner(bea)
    tab = ana.open_tab("/owners/{id}")
    form.fill_in(tab)
    Arrival.at_once.bring(tab, () => form.block(bea, id))
    tab.double_click(form.button)
    form.check_refused_once(tab, bea, id)
  })
}

// These three don't list what they depend on, so the accountant goes by the screen behind them.
const short_forms: [Form] = [:settlement, :void, :removal]

test "a short form is also refused for a change that came before it was opened" {
  set_time_limit(5m)
  (form, arrival) = (each(short_forms), each(Arrival.all))
  play(() => {
    (ana, bea) = (accountant(), second_accountant())
    id = form.owner(bea)
    tab = ana.open_tab("/owners/{id}")
    arrival.prepare(tab)
    arrival.bring(tab, () => form.block(bea, id))
    form.fill_in(tab)
    tab.click(form.button)
    form.check_refused_once(tab, bea, id)
  })
}

test "that goes for a change which came with the accountant's own note, but not for the note" {
  set_time_limit(5m)
  (form, is_blocked) = (each(short_forms), each(true, false))
  play(() => {
    (ana, bea) = (accountant(), second_accountant())
    id = form.owner(bea)
    tab = ana.open_tab("/owners/{id}")
    tab.click("Add a note")
    tab.type("Your note", "Left a message")
    press_slowly(tab, "Save note", () => if is_blocked { form.block(bea, id) })
    form.fill_in(tab)
    tab.click(form.button)
    if is_blocked { form.check_refused_once(tab, bea, id) }
    expect form.is_saved(bea, id)
  })
}

test "after a reload in the middle of a short form's save, the page finds out what became of it" {
  form = each(short_forms)
  play(() => {
    (ana, bea) = (accountant(), second_accountant())
    tab = ana.open_tab("/owners/{form.owner(bea)}")
    form.fill_in(tab)
    tab.set_network(:late_request(5s))
    tab.click(form.button)
    tab.reload()
    wait(50s)
    expect not tab.screen().contains("may not have been saved before you left")
  })
}

test "a change that doesn't block a form never stops it, however it arrives" {
  set_time_limit(5m)

  // Any entry or file blocks a removal.
  (form, arrival) = (each(Form.all.filter(it => it is not :removal)), each(Arrival.all))
  play(() => {
    (ana, bea) = (accountant(), second_accountant())
    id = form.owner(bea)
    tab = ana.open_tab("/owners/{id}")
    arrival.prepare(tab)
    form.fill_in(tab)
    arrival.bring(tab, () => bea.send(Server.entries.add_note(id, "It's in the post")))
    tab.click(form.button)
    expect form.is_saved(bea, id)
  })
}

test "a void is refused once if the other copy was voided before its form was opened" {
  play(() => {
    (ana, bea) = (accountant(), second_accountant())
    id = add_owner(bea, "Ada Finch")
    sign(bea, id, december(5))
    for _ in 0..2 { return_to(bea, id, december(10)) }

    tab = ana.open_tab("/owners/{id}")
    bea.send(voiding(bea, id, 2, "Logged twice"))
    wait(3s)
    tab.click("Void the reshoot on Dec 10, 2026")
    tab.type("Why it's void", "Logged twice")
    tab.click("Void it")
    expect says_it_changed(tab) and tab.value("Why it's void") == "Logged twice"
    expect file_of(bea, id).status is :needs_signature
    tab.click("Void it")
    expect file_of(bea, id).status is :finished
  })
}

test "a removal is refused once if a photo was swapped for another before it was asked for" {
  play(() => {
    (ana, leo) = (accountant(), manager("leo"))
    id = add_owner(leo, "Ada Finch")
    photo = attach(leo, id, 0, "GIF89a, of the hall")
    tab = ana.open_tab("/owners/{id}")

    // In a hidden tab, the page never sees the file with no photo.
    each(Arrival.at_once, :when_shown).bring(tab, () => {
      leo.send(Server.attachments.remove(id, photo))
      _ = attach(leo, id, 0, "GIF89a, of the gate")
    })

    for is_first in [true, false] {
      tab.click("Remove owner")
      tab.click("Remove")
      expect ana.send(Server.overview.list()).size == if is_first { 1 } else { 0 }
      if is_first { expect says_it_changed(tab) }
    }
  })
}

test "an accountant who removes a file can still remove the owner at the first press" {
  play(() => {
    (ana, bea) = (accountant(), second_accountant())
    id = add_owner(bea, "Ada Finch")
    _ = attach(bea, id, 0)
    tab = ana.open_tab("/owners/{id}")
    tab.click("Remove scan.pdf")
    tab.click("Remove")
    wait(3s)
    Form.removal.fill_in(tab)
    tab.click("Remove")
    expect Form.removal.is_saved(bea, id)
  })
}
