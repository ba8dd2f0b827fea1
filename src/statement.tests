import test_tabs { BrowserTab, css }
import server/scenarios { anonymous, wait }
import ./main { play }
import ./scenes {
  accountant, add_owner, before_filming, complain, december, manager, settle_for, transfer,
  transferring, voiding,
}

with scenarios, test_tabs

fn lines_on(tab: BrowserTab) -> List<Text> {
  tab.texts(css(".paper td")).chunks(3).map(row => row.join("|"))
}

test "a statement has what stands, oldest first and with no memos, and says who owes whom" {
  play(() => {
    (ana, leo) = (accountant(), manager("leo"))
    id = add_owner(leo, "Ada Finch", address: "4 Mill Lane")
    settle_for(ana, id, 450.00, "PO 4417")
    ana.send(transferring(ana, id, :deposit, 200.00, day: before_filming))
    ana.send(voiding(ana, id, 3, "Mistyped"))
    ana.send(transferring(ana, id, :deposit, 2000.00, day: before_filming, memo: "Check 1041"))

    tab = ana.open_tab("/owners/{id}")
    tab.click("Print a statement")
    expect tab.texts(css(".paper dd"))
      == ["Untitled production", "Ada Finch", "Mill House", "4 Mill Lane", "Mar 1, 2027"]
    lines: List<Text> = [
      "Nov 28, 2026|Deposit to the owner|$2,000.00",
      "Mar 1, 2027|Settlement: Scratched floor|$450.00",
    ]
    ending = "The owner is to return $1,550.00 to the production."
    expect lines_on(tab) == lines and tab.texts(css(".paper p")) == [ending]
    sent = ana.post_call(Server.statement.get(id))
    expect not (sent.contains("PO 4417") or sent.contains("Check 1041"))

    complain(leo, id, december(3), "Mud")
    wait(3s)
    expect lines_on(tab) == lines
    expect tab.texts(css(".paper p"))
      == ["A complaint is still open, so the balance may change.", ending]
  })
}

test "a statement keeps one day's entries as they were entered, and may be empty" {
  play(() => {
    ana = accountant()
    id = add_owner(ana, "Ada Finch")
    tab = ana.open_tab("/owners/{id}/statement")
    expect lines_on(tab).is_empty()
    expect tab.texts(css(".paper p"))
      == ["The account is square, so neither owes the other anything."]

    settle_for(ana, id, 450.00)
    transfer(ana, id, :payment, 300.00)
    transfer(ana, id, :deposit, 200.00)
    transfer(ana, id, :refund, 50.00)
    ana.send(voiding(ana, id, 3, "It bounced"))
    transfer(ana, id, :payment, 0.01)
    wait(3s)
    expect lines_on(tab) == [
      "Dec 5, 2026|Deposit to the owner|$200.00",
      "Dec 5, 2026|Refund from the owner|$50.00",
      "Dec 5, 2026|Payment to the owner|$0.01",
      "Mar 1, 2027|Settlement: Scratched floor|$450.00",
    ]
    expect tab.texts(css(".paper p")) == ["The production is to pay $299.99 to the owner."]
  })
}

test "nobody else can get a statement" {
  play(() => {
    leo = manager("leo")
    id = add_owner(leo, "Ada Finch")
    expect not leo.open_tab("/owners/{id}").is_visible("Print a statement")
    expect leo.open_tab("/owners/{id}/statement").is_visible("Only an accountant can see balances.")
    expect anonymous().send(Server.statement.get(id)) fails e and e.kind is :signed_out
  })
}
