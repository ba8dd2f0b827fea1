import calls { Edit }
import test_tabs { BrowserTab, css }
import server/scenarios { wait }
import ./main { play }
import ./production { Production }
import ./scenes {
  accountant, add_owner, before_filming, complain, december, file_of, manager, settle_for, sign,
  transfer, transferring, voiding,
}

with scenarios, test_tabs

const nothing_is_owed = "I confirm that the property has been returned to me, that any complaint above has been settled, and that nothing more is owed to me."
const once_paid = "I confirm that the property has been returned to me, that any complaint above has been settled, and that nothing more will be owed to me once I have been paid the balance on my statement of Mar 1, 2027."

const will_return =
  "{nothing_is_owed} I will return the balance on my statement of Mar 1, 2027 to the production."

const any_balance = "I confirm that the property has been returned to me, that any complaint above has been settled, and that nothing more will be owed to me once I have been paid any balance due to me on my statement of Mar 1, 2027. I will return any balance due from me on that statement to the production."

const link = "Open the statement"

const ask_an_accountant = "Get today's statement from an accountant, to go with this form."

// Lets an open form catch up, and checks how it ends, and that it says where any statement is.
fn check_form(tab: BrowserTab, words: Str) {
  wait(3s)
  expect tab.texts(css(".paper p")).last() == words and tab.is_visible("Print")
  expect tab.is_visible(link) == words.contains("the balance on my statement")
  expect tab.is_visible(ask_an_accountant) == (words == any_balance)
}

fn has_no_form(tab: BrowserTab) -> Bool {
  tab.count(css(".paper")) == 0
    and not ["Print", link, ask_an_accountant].any(it => tab.is_visible(it))
}

// ## An accountant's form

test "with no money, or a settlement for nothing, nothing more is owed" {
  play(() => {
    ana = accountant()
    id = add_owner(ana, "Ada Finch")
    tab = ana.open_tab("/owners/{id}/form")
    check_form(tab, nothing_is_owed)
    settle_for(ana, id, 0.00)
    check_form(tab, nothing_is_owed)
  })
}

test "an owner doesn't sign that nothing is owed until the last cent is paid" {
  play(() => {
    ana = accountant()
    _ = add_owner(ana, "Bo Finch")
    id = add_owner(ana, "Ada Finch")
    settle_for(ana, id, 450.00)
    tab = ana.open_tab("/owners/{id}/form")
    check_form(tab, once_paid)
    expect not tab.screen().contains("450")
    expect tab.count(css(".screen-only a", text: link)) == 1 and tab.count(css(".paper a")) == 0

    tab.click(link)
    expect tab.address() == "/owners/{id}/statement"
    expect tab.texts(css(".paper dd"))
      == ["Untitled production", "Ada Finch", "Mill House", "Mar 1, 2027"]
    tab.back()

    transfer(ana, id, :payment, 449.99)
    check_form(tab, once_paid)
    transfer(ana, id, :payment, 0.01)
    check_form(tab, nothing_is_owed)
  })
}

test "an owner who holds some of a deposit, even a cent, promises to return it" {
  play(() => {
    ana = accountant()
    id = add_owner(ana, "Ada Finch")
    transfer(ana, id, :deposit, 2000.00)
    settle_for(ana, id, 450.00)
    tab = ana.open_tab("/owners/{id}/form")
    check_form(tab, will_return)
    expect not tab.screen().contains("550")

    transfer(ana, id, :refund, 1550.00)
    check_form(tab, nothing_is_owed)
    ana.send(voiding(ana, id, 4, "It bounced"))
    check_form(tab, will_return)
    transfer(ana, id, :refund, 1549.99)
    check_form(tab, will_return)
  })
}

test "a deposit that covers the settlement is square, until it's voided" {
  play(() => {
    ana = accountant()
    id = add_owner(ana, "Ada Finch")
    transfer(ana, id, :deposit, 450.00)
    settle_for(ana, id, 450.00)
    tab = ana.open_tab("/owners/{id}/form")
    check_form(tab, nothing_is_owed)
    ana.send(voiding(ana, id, 1, "It was never sent"))
    check_form(tab, once_paid)
  })
}

test "an owner who is still to be paid is signed off, and a new complaint stops the form" {
  play(() => {
    (ana, leo) = (accountant(), manager("leo"))
    id = add_owner(leo, "Ada Finch")
    settle_for(ana, id, 450.00)
    tab = ana.open_tab("/owners/{id}/form")
    check_form(tab, once_paid)
    sign(ana, id, december(10))
    file = file_of(ana, id)
    expect file.status is :finished and file.balance?.to_pay == 450.00

    complain(leo, id, december(11), "Mud")
    wait(3s)
    expect has_no_form(tab)
    expect tab.is_visible("A complaint is open, so there's no release to sign yet.")
  })
}

test "the form and its statement agree, after each kind of entry" {
  play(() => {
    ana = accountant()
    id = add_owner(ana, "Ada Finch")
    ana.send(transferring(ana, id, :deposit, 500.00, day: before_filming))
    ana.send(transferring(ana, id, :refund, 100.00, day: december(3)))
    settle_for(ana, id, 700.00)
    ana.send(transferring(ana, id, :payment, 250.00, day: ana.send(Server.production.today())))
    tab = ana.open_tab("/owners/{id}/form")
    check_form(tab, once_paid)

    tab.click(link)
    expect tab.texts(css(".paper .words")) == [
      "Deposit to the owner",
      "Refund from the owner",
      "Settlement: Scratched floor",
      "Payment to the owner",
    ]
    expect tab.texts(css(".paper p")) == ["The production is to pay $50.00 to the owner."]
  })
}

test "a form that's left open takes the new date at midnight in the production's zone" {
  play(() => {
    ana = accountant()

    // This makes it 23:59 there. To a tab that was already open, the jumps would be an outage.
    wait(59m, jumps: 4)
    hawaii = Production { time_zone: "Pacific/Honolulu" }
    _ = ana.send(Server.production.update(Edit.of(Production {}, hawaii)))
    id = add_owner(ana, "Ada Finch")
    settle_for(ana, id, 450.00)
    (form, statement) = (ana.open_tab("/owners/{id}/form"), ana.open_tab("/owners/{id}/statement"))
    check_form(form, once_paid.replace("Mar 1", "Feb 28"))
    expect statement.texts(css(".paper dd")).last() == "Feb 28, 2027"

    wait(1m)
    check_form(form, once_paid)
    expect statement.texts(css(".paper dd")).last() == "Mar 1, 2027"
  })
}

// ## A location manager's form

test "a location manager's form says that nothing is owed only while no settlement or transfer stands" {
  play(() => {
    (ana, leo) = (accountant(), manager("leo"))
    id = add_owner(leo, "Ada Finch")
    tab = leo.open_tab("/owners/{id}")
    tab.click("Print a form")
    check_form(tab, nothing_is_owed)
    expect tab.texts(css(".paper dd")) == ["Untitled production", "Ada Finch", "Mill House"]
    expect tab.texts(css(".paper li")) == ["Filming on Dec 1, 2026"]

    transfer(ana, id, :deposit, 500.00)
    check_form(tab, any_balance)
    ana.send(voiding(ana, id, 1, "Wrong owner"))
    check_form(tab, nothing_is_owed)
  })
}

test "a location manager has the same form, whichever way the balance runs" {
  play(() => {
    (ana, leo) = (accountant(), manager("leo"))
    id = add_owner(leo, "Ada Finch")
    transfer(ana, id, :deposit, 450.00)
    settle_for(ana, id, each(0.00, 450.00, 900.00))
    tab = leo.open_tab("/owners/{id}")
    tab.click("Print a form")
    check_form(tab, any_balance)
    tab.set_printing(true)
    expect tab.is_visible(any_balance) and not tab.is_visible(ask_an_accountant)
  })
}

test "a location manager's form stays the same as money moves, until the complaint is open again" {
  play(() => {
    (ana, leo) = (accountant(), manager("leo"))
    id = add_owner(leo, "Ada Finch")
    (office, field) = (ana.open_tab("/owners/{id}/form"), leo.open_tab("/owners/{id}/form"))
    check_form(field, nothing_is_owed)
    settle_for(ana, id, 450.00)
    check_form(field, any_balance)
    check_form(office, once_paid)

    shown = field.screen()
    transfer(ana, id, :payment, 450.00)
    check_form(office, nothing_is_owed)
    expect field.screen() == shown
    transfer(ana, id, :deposit, 2000.00)
    check_form(office, will_return)
    expect field.screen() == shown

    for number in [4, 3, 2] { ana.send(voiding(ana, id, number, "Wrong owner")) }
    wait(3s)
    expect has_no_form(office) and has_no_form(field)
    field.visit("/owners/{id}")
    expect field.is_visible("Needs a settlement") and not field.is_visible("Print a form")
  })
}
