import calls { Edit, ExportCall }
import tasks
import test_tabs { BrowserTab, css }
import server/scenarios { TestClient, anonymous, wait }
import ./history { Visit }
import ./main { play }
import ./owners
import ./production { Production }
import ./scenes {
  accountant, add_owner, before_filming, begin_transfer, december, details, file_of, headline,
  manager, owed, removing, second_accountant, settle_for, settling, transfer, transferring, voiding,
}

with scenarios

// ## The balance

test "the owner's file shows the balance and its four sums, as each form is saved" with test_tabs {
  play(() => {
    ana = accountant()
    id = add_owner(ana, "Ada Finch")
    tab = ana.open_tab("/owners/{id}")
    expect headline(tab) == "Square"

    begin_transfer(tab, :deposit, "500")
    tab.type("Day of the deposit", "2026-11-28")
    tab.type("Memo (optional)", "Check 1041")
    tab.click("Save deposit")
    expect headline(tab) == "To recover $500.00"
    begin_transfer(tab, :refund, "120.25")
    tab.click("Save refund")
    expect headline(tab) == "To recover $379.75"

    settle_for(ana, id, 1250.50)
    wait(3s)
    begin_transfer(tab, :payment, "700")
    expect tab.texts(css("dialog .headline")) == ["To pay $870.75"]
    tab.click("Save payment")
    expect headline(tab) == "To pay $170.75"
    expect tab.texts(css(".sums dt")) == ["Deposits", "Settled", "Paid", "Refunded"]
    expect tab.texts(css(".sums dd")) == ["$500.00", "$1,250.50", "$700.00", "$120.25"]
    expect tab.texts(css(".timeline h3"))
      == ["Payment", "Refund", "Complaint", "Filming", "Deposit"]
    expect tab.has_text(css(".timeline > li:last-child"), "$500.00 · Check 1041")
  })
}

test "a voided deposit keeps its currency, and the balance is in the new one" with test_tabs {
  play(() => {
    ana = accountant()
    id = add_owner(ana, "Ada Finch")
    transfer(ana, id, :deposit, 2000.00)
    ana.send(voiding(ana, id, 1, "Wrong currency"))
    _ = ana.send(Server.production.update(Edit.of(Production {}, Production { currency: "JPY" })))
    transfer(ana, id, :deposit, 1500.50)

    tab = ana.open_tab("/owners/{id}")
    expect tab.texts(css(".entry p")) == ["¥1,500.50", "$2,000.00"]
    expect tab.texts(css(".voided p")) == ["$2,000.00"]
    expect headline(tab) == "To recover ¥1,500.50"
    tab.click("Print a statement")
    expect tab.texts(css(".paper td.number")) == ["¥1,500.50"]
  })
}

// ## Limits

test "the form says why an amount is refused" with test_tabs {
  play(() => {
    ana = accountant()
    id = add_owner(ana, "Ada Finch")
    transfer(ana, id, :deposit, 500.00)
    settle_for(ana, id, 1250.50)
    tab = ana.open_tab("/owners/{id}")
    tab.click("Record a payment")
    for (amount, reason) in [
      ("750.51", "That's more than there is to pay, which is 750.50 USD."),
      ("0", "Enter an amount from 0.01 to 999,999,999."),
      ("-5", "Enter an amount from 0.01 to 999,999,999."),
      ("999999999.01", "Enter an amount from 0.01 to 999,999,999."),
      ("10.005", "2 decimal"),
    ] {
      tab.type("Amount in USD", amount)
      tab.click("Save payment")
      expect tab.has_text(css("dialog"), reason) and owed(ana, id) == (750.50, 0.00)
    }
  })
}

test "damage comes out of a deposit, and the owner refunds no more than the rest" {
  play(() => {
    ana = accountant()
    id = add_owner(ana, "Ada Finch")
    ana.send(transferring(ana, id, :deposit, 2000.00, day: before_filming))
    settle_for(ana, id, 450.00)
    expect owed(ana, id) == (0.00, 1550.00)
    expect transfer(ana, id, :payment, 450.00) fails e
      and e.message == "That's more than there is to pay, which is 0.00 USD."
    expect transfer(ana, id, :refund, 1550.01) fails e
      and e.message == "That's more than there is to recover, which is 1,550.00 USD."

    transfer(ana, id, :refund, 1000.00)
    transfer(ana, id, :refund, 550.00)
    expect owed(ana, id) == (0.00, 0.00)
    expect transfer(ana, id, :refund, 0.01) fails e and e.message.contains("which is 0.00 USD")
  })
}

test "a payment is for no more than the deposit leaves, on a day that has come" {
  play(() => {
    ana = accountant()
    id = add_owner(ana, "Ada Finch")
    transfer(ana, id, :deposit, 500.00)
    settle_for(ana, id, 1250.50)
    expect owed(ana, id) == (750.50, 0.00)
    expect transfer(ana, id, :payment, 750.51) fails e and e.message.contains("is 750.50 USD")
    expect transfer(ana, id, :refund, 1.00) fails e and e.message.contains("is 0.00 USD")

    tomorrow = Date { year: 2027, month: 3, day: 2 }
    expect ana.send(transferring(ana, id, :payment, 700.00, day: tomorrow)) fails e
      and e.message.contains("hasn't come yet")
    expect ana.send(transferring(ana, id, :payment, 700.00, day: Date {
      ..tomorrow,
      year: 27,
    })) fails e and e.message.contains("four digits")

    transfer(ana, id, :payment, 700.00)
    expect owed(ana, id) == (50.50, 0.00)
  })
}

test "no balance prevents a void or a settlement, and the balance follows each" {
  play(() => {
    ana = accountant()
    id = add_owner(ana, "Ada Finch")
    settle_for(ana, id, 450.00)
    transfer(ana, id, :payment, 450.00)
    ana.send(voiding(ana, id, 2, "Mistyped"))
    expect file_of(ana, id).status is :needs_settlement and owed(ana, id) == (0.00, 450.00)
    ana.send(settling(ana, id, 1, 400.00))
    expect owed(ana, id) == (0.00, 50.00)
    ana.send(voiding(ana, id, 3, "It bounced"))
    expect owed(ana, id) == (400.00, 0.00)
  })
}

test "of two accountants who each clear the balance at once, one succeeds" {
  play(() => {
    both = [accountant(), second_accountant()]
    id = add_owner(both[0], "Ada Finch")
    kind: Transfer = each(:payment, :refund)
    settle_for(both[0], id, 450.00)
    if kind is :refund { transfer(both[0], id, :deposit, 900.00) }
    call = transferring(both[0], id, kind, 450.00)
    replies = simulate(only: [], () => tasks.map_index(2, i => both[i].post_call(call)))
    expect replies.count(reply => reply.contains("changed_elsewhere")) == 1
    expect owed(both[0], id) == (0.00, 0.00)
  })
}

test "a payment is saved once, with its amount, even if the server crashes" {
  play(() => {
    ana = accountant()
    id = add_owner(ana, "Ada Finch")
    settle_for(ana, id, 450.00)
    same_call = ana.with_header("idempotency-key", "paying")
    call = transferring(ana, id, :payment, 200.00)
    _ = simulate(() => same_call.post_call(call))
    same_call.send(call)
    expect owed(ana, id) == (250.00, 0.00)
  })
}

// ## Signing off

test "money moves after the signature, and the owner stays finished" with test_tabs {
  play(() => {
    (ana, leo) = (accountant(), manager("leo"))
    id = add_owner(leo, "Ada Finch")
    settle_for(ana, id, 450.00)
    tab = ana.open_tab("/owners/{id}/form")
    expect tab.is_visible("Location release") and not tab.screen().contains("450")
    tab.visit("/owners/{id}")
    tab.click("Record a release")
    expect tab.texts(css("dialog .alert")) == ["$450.00 is still to pay."]
    tab.type("Signed on", "2026-12-10")
    tab.click("Sign off")

    field = leo.open_tab("/owners/{id}")
    nothing_more = "Nothing more is needed, unless the crew returns or the owner complains."
    for step, (balance, advice) in [
      ("To pay $450.00", "Their release is in force. $450.00 is still to pay."),
      ("Square", nothing_more),
      ("To recover $300.00", "Their release is in force. $300.00 is still to recover."),
      ("To pay $150.00", "Their release is in force. $150.00 is still to pay."),
    ] {
      match step {
        1 => ana.send(transferring(ana, id, :payment, 450.00, day: december(20)))
        2 => ana.send(transferring(ana, id, :deposit, 300.00, day: december(21)))
        3 => ana.send(voiding(ana, id, 4, "It bounced"))
        else => {}
      }

      wait(3s)
      expect headline(tab) == balance
      expect tab.texts(css(".next-step :is(h2, p)")) == ["Finished", advice]
      expect field.texts(css(".next-step :is(h2, p)")) == ["Finished", nothing_more]
      expect tab.is_visible("In force") and not file_of(ana, id).is_reopened
    }
  })
}

test "the sign-off form says what's to recover, and nothing once it's square" with test_tabs {
  play(() => {
    ana = accountant()
    id = add_owner(ana, "Ada Finch")
    transfer(ana, id, :deposit, 2000.00)
    tab = ana.open_tab("/owners/{id}")
    tab.click("Record a release")
    expect tab.texts(css("dialog .alert")) == ["$2,000.00 is still to recover."]
    transfer(ana, id, :refund, 2000.00)
    wait(3s)
    expect tab.count(css("dialog .alert")) == 0 and file_of(ana, id).status is :needs_signature
  })
}

// ## Who sees what

test "a location manager sees a deposit's kind, date, author and void, and can't record one"
    with test_tabs {
  play(() => {
    (ana, leo) = (accountant(), manager("leo"))
    id = add_owner(leo, "Ada Finch")
    ana.send(transferring(ana, id, :deposit, 2000.00, day: before_filming, memo: "Check 1041"))
    is_voided = each(false, true)
    if is_voided { ana.send(voiding(ana, id, 1, "Wrong owner")) }

    (office, field) = (ana.open_tab("/owners/{id}"), leo.open_tab("/owners/{id}"))
    for tab in [office, field] {
      expect tab.texts(css(".timeline h3")) == ["Filming", "Deposit"]
      expect tab.texts(css(".timeline time")) == ["Dec 1, 2026", "Nov 28, 2026"]
      expect tab.has_text(css(".timeline > li:last-child"), "Recorded by Accountant on Mar 1, 2027")
      expect tab.is_visible("Voided by Accountant on Mar 1, 2027: Wrong owner") == is_voided
    }

    expect office.texts(css(".entry p")) == ["$2,000.00 · Check 1041"]
    expect not (field.screen().contains("$") or field.received_text().contains("Check 1041"))
    expect file_of(leo, id).balance is none and field.count(css(".balance")) == 0
    for kind in Transfer.all {
      call = transferring(leo, id, kind, 5.00)
      expect leo.send(call) fails e and e.kind is :forbidden
      expect anonymous().send(call) fails e and e.kind is :signed_out
    }
  })
}

test "a deposit locks its owner for good, and the currency until it's voided" with test_tabs {
  play(() => {
    (ana, leo) = (accountant(), manager("leo"))
    id = add_owner(leo, "Ada Finch")
    removal = removing(ana, id)
    renaming = Server.owners.update(id, Edit.of(details("Ada Finch"), details("Leo Marsh")))
    to_pounds = Server.production.update(Edit.of(Production {}, Production { currency: "GBP" }))
    transfer(ana, id, :deposit, 2000.00)
    expect ana.send(to_pounds) fails e and e.message.contains("The currency can't be changed")
    if each(false, true) {
      ana.send(voiding(ana, id, 1, "Wrong currency"))
      _ = ana.send(to_pounds)
    }

    expect ana.open_tab("/owners/{id}").texts(css(".entry p")) == ["$2,000.00"]
    expect ana.send(removal) fails e and e.message.contains("their file has to stay")
    expect leo.send(renaming) fails e and e.kind is :forbidden
    expect file_of(ana, id).removal is none and not file_of(leo, id).may_change_particulars
  })
}
