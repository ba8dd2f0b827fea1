// What scenes are written with. A helper whose name ends in "ing" gives the call that its client's
// screen would make as the file is now, to send later or in a race.
import calls { ExportCall, Seen, Upload }
import test_tabs { BrowserTab, css }
import time { Date }
import server/scenarios {
  Checkpoint, TestClient, anonymous, as_user, becomes_true, checkpoint, last_as_reply, wait,
}
import ../share/bookkeeping { Money }
import ./account
import ./attachments
import ./decisions
import ./entries
import ./history { Purpose, Release, Remark, Transfer, Visit }
import ./owner_file { OwnerFile }
import ./owners
import ./people
import ./reset
import ./roles { Role }
import ./state { Amount, Details }
import ./transfers { TransferAmount }

// ## Days

// Every shoot is in December 2026, and a scene's today is March 1, 2027.
pub fn december(day: Int) -> Date { Date.of(2026, 12, day) else panic("there's no such day") }

pub const before_filming = Date { year: 2026, month: 11, day: 28 }

// ## People

// Signs in Ana, whom the settings in `play` add as the first accountant, named "Accountant".
pub fn accountant() -> TestClient { signed_in("ana") }

// This is Bea, and a scene can invite her only once.
pub fn second_accountant() -> TestClient { invited("bea", :accountant).0 }

pub fn manager(name: Str) -> TestClient { invited(name, :manager).0 }

// Returns someone whom the first accountant has invited, and their account's id.
pub fn invited(name: Str, role: Role) -> (TestClient, Text) {
  (first, since) = (accountant(), checkpoint())
  first.send(Server.people.invite(name, "{name}@example.com", role))
  anonymous().send(Server.reset.set_password(mailed_code(name, since), "a-password"))
  (signed_in(name), id_of(first, name))
}

pub fn id_of(staff: TestClient, name: Str) -> Text {
  everyone = staff.send(Server.people.list())
  copy (everyone.first_where(it => it.email == "{name}@example.com") else panic("not listed")).id
}

// Returns the code at the end of the link in the newest mail to them.
pub fn mailed_code(name: Str, since: Checkpoint) -> Text {
  to_them: Text = "MAIL {name.lower_ascii()}@example.com"
  expect becomes_true(20s, () => not since.outgoing_calls(to_them).is_empty())
  line = copy last_as_reply(since.outgoing_calls(to_them)).body.lines()[0]
  Text(line.cut('#').1 else line)
}

pub fn signed_in(name: Str) -> TestClient {
  signing_in = Server.account.sign_in("{name}@example.com", "a-password")
  as_user(name).with_login(anonymous().post_call(signing_in))
}

pub fn sign_in_by_form(tab: BrowserTab, name: Str, password: Str) {
  tab.type("Email", "{name}@example.com")
  tab.type("Password", password)
  tab.click("Sign in")
}

// ## Owners

pub fn details(name: Str, property: Str = "Mill House") -> Details { Details { name, property } }

// Returns their id.
pub fn add_owner(
  client: TestClient,
  name: Str,
  property: Str = "Mill House",
  address: Str = "",
  contact: Str = "",
  filmed_on: Date = december(1),
) -> Text {
  client.send(Server.owners.add(Details { name, property, address, contact }, filmed_on))
}

pub fn file_of(client: TestClient, id: Str) -> OwnerFile { client.send(Server.owner_file.get(id)) }

// What's to pay, and what's to recover.
pub fn owed(ana: TestClient, id: Str) -> (Money, Money) {
  sums = file_of(ana, id).balance else panic("an accountant is sent it")
  (sums.to_pay, sums.to_recover)
}

pub fn removing(client: TestClient, id: Str) -> ExportCall<()> {
  Server.owners.remove(Seen.of(file_of(client, id).removal else panic("it isn't offered")))
}

// ## Entries

pub fn return_to(client: TestClient, id: Str, day: Date, purpose: Purpose = :reshoot) {
  client.send(Server.entries.add_visit(id, day, Visit { purpose }))
}

pub fn complain(client: TestClient, id: Str, day: Date, text: Str = "Scratched floor") {
  client.send(Server.entries.add_complaint(id, day, text))
}

pub fn settling(
  client: TestClient,
  id: Str,
  complaint: Int,
  amount: Amount,
  memo: Str = "",
) -> ExportCall<()> {
  Server.decisions.settle(Seen.of(file_of(client, id).payee), complaint, amount, memo)
}

// Logs a complaint dated 2026-12-02, and settles it.
pub fn settle_for(ana: TestClient, id: Str, amount: Amount, memo: Str = "") {
  number = file_of(ana, id).lines.size
  complain(ana, id, december(2))
  ana.send(settling(ana, id, number, amount, memo))
}

pub fn transferring(
  client: TestClient,
  id: Str,
  kind: Transfer,
  amount: TransferAmount,
  day: Date = december(5),
  memo: Remark = "",
) -> ExportCall<()> {
  Server.transfers.record(Seen.of(file_of(client, id).ledger), kind, day, amount, memo)
}

pub fn transfer(client: TestClient, id: Str, kind: Transfer, amount: TransferAmount) {
  client.send(transferring(client, id, kind, amount))
}

pub fn signing_off(client: TestClient, id: Str, day: Date, remark: Remark = "") -> ExportCall<()> {
  seen = Seen.of(file_of(client, id).review)
  Server.decisions.sign_off(seen, day, Release { signed_by: "A. Finch", remark })
}

pub fn sign(client: TestClient, id: Str, day: Date, remark: Remark = "") {
  client.send(signing_off(client, id, day, remark))
}

pub fn voiding(client: TestClient, id: Str, number: Int, reason: Str) -> ExportCall<()> {
  Server.decisions.void(Seen.of(file_of(client, id).review), number, reason)
}

// ## Files

pub const pdf = "%PDF-1.7\n%%EOF\n"

pub fn attaching(
  id: Str,
  number: Int,
  contents: Str = pdf,
  name: Str = "scan.pdf",
) -> ExportCall<()> {
  Server.attachments.add(id, number, Upload<20_000_000> {
    client_file_name: name,
    client_content_type: "application/pdf",
    bytes: contents.bytes,
  })
}

// Returns the file's id.
pub fn attach(client: TestClient, id: Str, number: Int, contents: Str = pdf) -> Text {
  client.send(attaching(id, number, contents))
  copy file_of(client, id).lines[number].files[0].id
}

// ## On the page

pub fn begin_sign_off(tab: BrowserTab, day: Date) {
  tab.click("Record a release")
  tab.type("Signed on", "{day}")
}

pub fn begin_transfer(tab: BrowserTab, kind: Transfer, amount: Str) {
  tab.click("Record a {kind.name}")
  tab.type("Amount in USD", amount)
}

// The balance, as the owner's file words it.
pub fn headline(tab: BrowserTab) -> Text { tab.texts(css(".card .headline")).join("") }
