import calls { Edit, ExportCall }
import tasks
import test_tabs { BrowserTab, css }
import server/scenarios { TestClient, anonymous, kill, start, wait }
import ./main { play }
import ./scenes {
  accountant, add_owner, begin_sign_off, complain, december, file_of, manager, return_to,
  second_accountant, settling, sign, signing_off, voiding,
}

with scenarios

// ## Settling

test "an accountant settles each complaint, and only they see the amounts" with test_tabs {
  play(() => {
    (ana, leo) = (accountant(), manager("leo"))
    id = add_owner(leo, "Ada Finch")
    complain(leo, id, december(5), "Scratched floor")
    complain(leo, id, december(3), "Bent gate")
    tab = ana.open_tab("/owners/{id}")
    expect tab.has_text(css(".next-step"), "2 complaints have")

    tab.click("Settle Bent gate")
    tab.type("Amount in USD", "-5")
    tab.click("Save settlement")
    expect tab.is_visible("Enter an amount from 0 to 999,999,999.")
    tab.type("Amount in USD", "1250.5")
    tab.type("Memo (optional)", "PO 77")
    tab.click("Save settlement")
    expect tab.texts(css(".timeline .badge")) == ["Open", "Settled"]
    expect tab.has_text(css(".next-step"), "1 complaint has")
    expect tab.texts(css(".settlement p")) == ["Settled for $1,250.50 · PO 77"]

    ana.send(settling(ana, id, 1, 0.00))
    field = leo.open_tab("/owners/{id}")
    expect field.texts(css(".settlement p")) == ["Settled", "Settled"]
    expect field.is_visible("Needs a signature") and not field.received_text().contains("PO 77")
  })
}

test "nobody else can settle" with test_tabs {
  play(() => {
    leo = manager("leo")
    id = add_owner(leo, "Ada Finch")
    complain(leo, id, december(5))
    expect not leo.open_tab("/owners/{id}").is_visible("Settle Scratched floor")
    call = settling(leo, id, 1, 10.00)
    expect leo.send(call) fails e and e.message == "Only an accountant can settle a complaint."
    expect anonymous().send(call) fails e and e.kind is :signed_out
  })
}

test "of two accountants who settle at once, one succeeds" {
  play(() => {
    simulate(only: [], () => {
      both = [accountant(), second_accountant()]
      id = add_owner(both[0], "Ada Finch")
      complain(both[0], id, december(5))
      call = settling(both[0], id, 1, 10.00)
      replies = tasks.map_index(2, i => both[i].post_call(call))
      expect replies.count(reply => reply.contains("already been settled")) == 1
      expect file_of(both[0], id).lines.count(line => line.amount is not none) == 1
    })
  })
}

test "a settlement is saved once, with its amount, even if the server crashes" {
  play(() => {
    ana = accountant()
    id = add_owner(ana, "Ada Finch")
    complain(ana, id, december(5))
    same_call = ana.with_header("idempotency-key", "settling")
    call = settling(ana, id, 1, 80.00)
    _ = simulate(() => same_call.post_call(call))
    same_call.send(call)
    expect file_of(ana, id).lines.filter_map(line => line.amount?.value) == [80.00]
  })
}

// ## Signing off

test "an owner is signed off, reopened by a reshoot, and signed off again" with test_tabs {
  play(() => {
    (ana, leo) = (accountant(), manager("leo"))
    id = add_owner(leo, "Ada Finch")
    tab = ana.open_tab("/owners/{id}")
    begin_sign_off(tab, december(3))
    tab.click("Sign off")
    expect tab.is_visible("Finished") and not tab.is_visible("Record a release")

    return_to(leo, id, december(10))
    wait(3s)
    expect tab.is_visible("Their release has been overtaken. Ask the owner to sign a new one.")
    expect tab.texts(css(".overtakers")) == ["Overtaken by the reshoot on Dec 10, 2026."]

    begin_sign_off(tab, december(9))
    expect tab.texts(css(".covered li")) == ["Filming on Dec 1, 2026", "Reshoot on Dec 10, 2026"]
    tab.click("Sign off")
    expect tab.has_text(css("dialog"), "That's before the latest visit or complaint")
    tab.type("Signed on", "2026-12-10")
    tab.click("Sign off")
    expect tab.is_visible("Finished")
    expect tab.texts(css(".timeline .badge")) == ["In force", "Overtaken"]
  })
}

test "a reshoot that's mistyped with last year's date reopens the owner" with test_tabs {
  play(() => {
    (ana, leo) = (accountant(), manager("leo"))
    id = add_owner(leo, "Ada Finch")
    sign(ana, id, december(10))
    mistyped = Date { year: 2026, month: 1, day: 5 }
    return_to(leo, id, mistyped)
    tab = leo.open_tab("/owners/{id}")
    expect tab.is_visible("Needs a signature") and file_of(leo, id).is_reopened
    expect tab.texts(css(".overtakers")) == ["Overtaken by the reshoot on Jan 5, 2026."]

    ana.send(voiding(ana, id, 2, "Wrong year"))
    wait(3s)
    expect tab.is_visible("Finished")
    expect tab.texts(css(".timeline .badge")) == ["In force", "Voided"]
  })
}

test "a paper that covers a visit which was entered late can be recorded again" {
  play(() => {
    (ana, leo) = (accountant(), manager("leo"))
    id = add_owner(leo, "Ada Finch")
    sign(ana, id, december(10))
    return_to(leo, id, december(3), :clearing_up)
    expect file_of(ana, id).status is :needs_signature
    expect sign(ana, id, december(2)) fails e and e.message.contains("before the latest visit")

    sign(ana, id, december(10))
    file = file_of(ana, id)
    expect file.status is :finished
    expect file.lines.filter(line => line.mark == :release).map(line => line.number) == [3]
  })
}

test "nobody is signed off until their filming has been recorded" with test_tabs {
  play(() => {
    (ana, leo) = (accountant(), manager("leo"))
    id = add_owner(leo, "Ada Finch")
    ana.send(voiding(ana, id, 0, "Wrong day"))
    tab = ana.open_tab("/owners/{id}")
    tab.click("Record a release")
    for day in ["2019-01-01", "2026-12-10"] {
      tab.type("Signed on", day)
      tab.click("Sign off")
      expect file_of(ana, id).status is :needs_signature
      expect tab.has_text(css("dialog"), "The filming has to be recorded first")
    }

    return_to(leo, id, december(2), :filming)
    sign(ana, id, december(2))
    expect file_of(ana, id).status is :finished

    // A release that's already on file doesn't need the visit.
    ana.send(voiding(ana, id, 1, "Wrong day"))
    expect file_of(ana, id).status is :finished
  })
}

test "nobody else can sign off" with test_tabs {
  play(() => {
    leo = manager("leo")
    id = add_owner(leo, "Ada Finch")
    expect not leo.open_tab("/owners/{id}").is_visible("Record a release")
    expect sign(leo, id, december(2)) fails e and e.message == "Only an accountant can sign off."
  })
}

test "whichever of a complaint and a sign-off comes first, no release is left in force" {
  play(() => {
    simulate(only: [], () => {
      clients = [accountant(), manager("leo")]
      id = add_owner(clients[0], "Ada Finch")
      racing = [
        signing_off(clients[0], id, december(20)),
        Server.entries.add_complaint(id, december(5), "Mud"),
      ]
      _ = tasks.map_index(2, i => clients[i].post_call(racing[i]))
      file = file_of(clients[0], id)
      expect file.status is :needs_settlement
      expect not file.lines.any(line => line.event is :release(_) and line.overtaken_by.is_empty())
    })
  })
}

test "a sign-off is saved once on a bad network, and outlasts a restart" with test_tabs {
  play(() => {
    ana = accountant()
    id = add_owner(ana, "Ada Finch")
    tab = ana.open_tab("/owners/{id}")
    begin_sign_off(tab, december(20))
    tab.set_network(each(:lost_request(1), :lost_reply(1)))
    tab.click("Sign off")
    wait(45s)
    expect tab.is_visible("Finished") and not tab.is_visible("Sign off")
    kill()
    start([])
    expect file_of(ana, id).lines.size == 2 and file_of(ana, id).status is :finished
  })
}

// ## Voiding

test "voiding a mistaken visit puts the release back in force" with test_tabs {
  play(() => {
    (ana, leo) = (accountant(), manager("leo"))
    id = add_owner(leo, "Ada Finch")
    sign(ana, id, december(3))
    return_to(leo, id, december(10))
    expect not leo.open_tab("/owners/{id}").is_visible("Void the reshoot on Dec 10, 2026")
    expect leo.send(voiding(leo, id, 2, "Oops")) fails e and e.kind is :forbidden

    tab = ana.open_tab("/owners/{id}")
    tab.click("Void the reshoot on Dec 10, 2026")
    tab.type("Why it's void", "That was next door")
    tab.click("Void it")
    expect tab.is_visible("Finished")
    expect tab.texts(css(".timeline .badge")) == ["Voided", "In force"]
    expect tab.is_visible("Voided by Accountant on Mar 1, 2027: That was next door")
    expect ana.send(voiding(ana, id, 2, "Again")) fails e and e.message.contains("already")
    expect ana.send(voiding(ana, id, -1, "What?")) fails e and e.kind is :not_found
  })
}

test "correcting an amount reopens the complaint, and then needs a new sign-off" with test_tabs {
  play(() => {
    ana = accountant()
    id = add_owner(ana, "Ada Finch")
    complain(ana, id, december(5))
    ana.send(settling(ana, id, 1, 80.00))
    sign(ana, id, december(6))
    expect ana.send(voiding(ana, id, 1, "Wrong")) fails e
      and e.message.contains("Void its settlement first")

    ana.send(voiding(ana, id, 2, "Mistyped"))
    expect file_of(ana, id).status is :needs_settlement
    ana.send(settling(ana, id, 1, 800.00))
    tab = ana.open_tab("/owners/{id}")
    expect tab.is_visible("Overtaken by the settlement on Mar 1, 2027.")
    expect tab.texts(css(".settlement p")) == ["Settled for $80.00", "Settled for $800.00"]
    expect tab.texts(css(".voided p")) == ["Settled for $80.00"]
    expect tab.texts(css(".sums dd")) == ["$0.00", "$800.00", "$0.00", "$0.00"]
    sign(ana, id, december(6))
    expect file_of(ana, id).status is :finished
  })
}

test "of a settlement and a void of its complaint at once, just one is saved" {
  play(() => {
    both = [accountant(), second_accountant()]
    id = add_owner(both[0], "Ada Finch")
    complain(both[0], id, december(5))
    racing = [settling(both[0], id, 1, 80.00), voiding(both[1], id, 1, "Wrong owner")]
    first = each(0, 1)
    replies =
      simulate(only: [], () => tasks.map_index(2, i => both[i].post_call(racing[(first + i) % 2])))
    expect replies.count(reply => reply.status() == 400) == 1

    lines = file_of(both[0], id).lines
    is_settled = replies[first].status() != 400
    expect lines.size == if is_settled { 3 } else { 2 }
    expect (lines[1].voided is none) == is_settled
  })
}
