import test_tabs { css }
import server/scenarios { TestClient, anonymous, wait }
import ./main { play }
import ./scenes { accountant, add_owner, manager, settle_for, transfer }
import ./shoot { keep_five_balances }

with scenarios, test_tabs

test "the screen lists who is owed and then who owes, and sets neither against the other" {
  play(() => {
    ana = accountant()
    tab = ana.open_tab("/")
    tab.click("Accounts")
    expect tab.is_visible("No settlement, deposit, payment or refund stands.")
    expect tab.texts(css(".stats dd")) == List.filled(6, Text("$0.00"))

    keep_five_balances(ana)
    tab.reload()
    expect tab.texts(css("th")).join("|")
      == "Owner|Property|Status|Deposits|Settled|Paid|Refunded|To pay|To recover"
    expect tab.texts(css("tbody td")).chunks(9).map(row => row.join("|")) == [
      "Cy|North Pier|Needs a signature|$0.00|$300.00|$0.00|$0.00|$300.00|$0.00",
      "Ada|Mill House|Needs a signature|$500.00|$1,250.50|$700.00|$0.00|$50.50|$0.00",
      "Ben|Ferry Inn|Finished|$2,000.00|$450.00|$0.00|$1,000.00|$0.00|$550.00",
      "Di|The Barn|Needs a signature|$0.00|$0.00|$0.00|$0.00|$0.00|$0.00",
    ]
    expect tab.texts(css(".stats dt")) == tab.texts(css("th"))[3..]
    expect tab.texts(css(".stats dd"))
      == ["$2,500.00", "$2,000.50", "$700.00", "$1,000.00", "$350.50", "$550.00"]
  })
}

test "a search finds an account by its owner, property or status, and leaves the totals" {
  play(() => {
    ana = accountant()
    keep_five_balances(ana)
    tab = ana.open_tab("/accounts")
    for (words, found) in [
      ("ada", "Ada"), ("pier", "Cy"), ("finished", "Ben"), ("needs a signature", "Cy Ada Di"),
    ] {
      tab.type("Find an account", words)
      wait(1s)
      expect tab.texts(css("tbody strong")).join(" ") == found
      expect tab.texts(css(".stats dd"))[0] == "$2,500.00"
    }

    tab.click("Cy")
    expect tab.is_visible("To pay $300.00")
  })
}

test "the largest to recover comes first, and ties go by name and property, whatever the capitals" {
  play(() => {
    ana = accountant()
    in_order = [
      ("Zoe", "Inn"), ("al z", "Inn"), ("Ala", "barn"), ("ALA", "Mill"), ("Bo", "Inn"),
      ("émile", "Inn"), ("Éva", "Inn"),
    ]
    for (name, property) in in_order.reversed() {
      id = add_owner(ana, name, property)
      transfer(ana, id, :deposit, if name == "Zoe" { 100.00 } else { 99.99 })
    }

    listed = ana.send(Server.owner_balances.list())
    expect listed.map(it => "{it.owner.name} {it.owner.property}")
      == in_order.map(((name, property)) => "{name} {property}")
  })
}

test "amounts are sorted by their size and not as words, here and on Complaints" {
  (path, heading) = each(("/accounts", "To pay"), ("/complaints", "Amount"))
  play(() => {
    ana = accountant()
    settle_for(ana, add_owner(ana, "Ada"), 80.00)
    settle_for(ana, add_owner(ana, "Ben"), 1000.00)
    settle_for(ana, add_owner(ana, "Cy"), 9.00)
    tab = ana.open_tab(path)
    for order in ["Cy Ada Ben", "Ben Ada Cy"] {
      tab.click(css("th button", text: heading))
      expect tab.texts(css("tbody strong")).join(" ") == order
    }
  })
}

test "each of an owner's properties has its own balance and its own papers" {
  play(() => {
    ana = accountant()
    mill = add_owner(ana, "Ada Finch", "Mill House")
    barn = add_owner(ana, "Ada Finch", "The Barn")
    settle_for(ana, mill, 450.00)
    transfer(ana, barn, :deposit, 450.00)
    tab = ana.open_tab("/accounts")
    expect tab.texts(css("tbody td:nth-child(2)")) == ["Mill House", "The Barn"]
    expect tab.texts(css(".stats dd"))[4..] == ["$450.00", "$450.00"]

    for (id, ending) in [
      (mill, "The production is to pay $450.00 to the owner."),
      (barn, "The owner is to return $450.00 to the production."),
    ] {
      tab.visit("/owners/{id}/statement")
      expect tab.texts(css(".paper p")) == [ending]
      expect tab.texts(css(".paper dt")) == ["Production", "Owner", "Property", "Date"]
      tab.visit("/owners/{id}/form")
      expect tab.texts(css(".paper dt")) == ["Production", "Owner", "Property"]
    }
  })
}

test "nobody else can see the accounts" {
  play(() => {
    leo = manager("leo")
    expect not leo.open_tab("/").is_visible("Accounts")
    expect leo.open_tab("/accounts").is_visible("Only an accountant can see balances.")
    expect anonymous().send(Server.owner_balances.list()) fails e and e.kind is :signed_out
  })
}
