import tasks
import test_tabs { css }
import server/scenarios { TestClient, anonymous, wait }
import ./entries { complain }
import ./main { play }
import ./owner_file { file_of }
import ./owners { add_owner }
import ./people { accountant, invited, manager }

with scenarios

// ## Settling

test "an accountant settles each complaint, and only they see the amounts" with test_tabs {
  play(() => {
    (ana, leo) = (accountant(), manager("leo"))
    id = add_owner(leo, "Ada Finch")
    complain(leo, id, 5, "Scratched floor")
    complain(leo, id, 3, "Bent gate")
    tab = ana.open_tab("/owners/{id}")
    expect tab.has_text(css(".next-step"), "2 complaints have")

    tab.click("Settle Bent gate")
    tab.type("Amount in USD", "-5")
    tab.click("Save settlement")
    expect tab.is_visible("Enter an amount from 0 to 999,999,999.")
    tab.type("Amount in USD", "1250.5")
    tab.type("Memo (optional)", "PO 77")
    tab.click("Save settlement")
    expect tab.texts(css(".timeline .badge")) == ["Open", "Settled"]
    expect tab.texts(css(".settlement p")) == ["Settled for $1,250.50 · PO 77"]

    ana.send(Server.decisions.settle(id, 1, 0.00))
    field = leo.open_tab("/owners/{id}")
    expect field.texts(css(".settlement p")) == ["Settled", "Settled"]
    expect field.is_visible("Needs a signature") and not field.received_text().contains("PO 77")
  })
}

test "nobody else can settle" with test_tabs {
  play(() => {
    leo = manager("leo")
    id = add_owner(leo, "Ada Finch")
    complain(leo, id, 5)
    expect not leo.open_tab("/owners/{id}").is_visible("Settle Scratched floor")
    settling = Server.decisions.settle(id, 1, 10.00)
    expect leo.send(settling) fails e and e.message == "Only an accountant can settle a complaint."
    expect anonymous().send(settling) fails e and e.kind is :signed_out
  })
}

test "of two accountants who settle at once, one succeeds" {
  play(() => {
    simulate(only: [], () => {
      both = [accountant(), invited("bea", :accountant).0]
      id = add_owner(both[0], "Ada Finch")
      complain(both[0], id, 5)
      replies = tasks.map_index(2, i => both[i].post_call(Server.decisions.settle(id, 1, 10.00)))
      expect replies.count(reply => reply.contains("already been settled")) == 1
      expect file_of(both[0], id).lines.count(line => line.paid is not none) == 1
    })
  })
}

test "an accountant whose form is open is told that someone else has settled" with test_tabs {
  play(() => {
    (ana, (bea, _)) = (accountant(), invited("bea", :accountant))
    id = add_owner(ana, "Ada Finch")
    complain(ana, id, 5)
    tab = ana.open_tab("/owners/{id}")
    tab.click("Settle Scratched floor")
    tab.type("Amount in USD", "90")
    bea.send(Server.decisions.settle(id, 1, 80.00))
    wait(3s)
    tab.click("Save settlement")
    expect tab.is_visible("That complaint has already been settled.")
  })
}

test "a settlement is saved once, with its amount, even if the server crashes" {
  play(() => {
    ana = accountant()
    id = add_owner(ana, "Ada Finch")
    complain(ana, id, 5)
    same_call = ana.with_header("idempotency-key", "settling")
    _ = simulate(() => same_call.post_call(Server.decisions.settle(id, 1, 80.00)))
    same_call.send(Server.decisions.settle(id, 1, 80.00))
    expect file_of(ana, id).lines.filter_map(line => line.paid?.amount) == [80.00]
  })
}
