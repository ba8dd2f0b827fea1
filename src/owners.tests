import calls { ExportCall }
import tasks
import test_tabs { css }
import server/scenarios { TestClient, anonymous, wait }
import ./complaints
import ./main { play }
import ./overview
import ./scenes {
  accountant, add_owner, attach, complain, december, details, file_of, manager, removing, settling,
  sign, voiding,
}

test "an owner is added by the form, and listed" with scenarios, test_tabs {
  play(() => {
    tab = manager("leo").open_tab("/")
    tab.click("Add an owner")
    tab.type("Owner's name", "Ada Finch")
    tab.type("Property", "Mill House")
    tab.click("Add owner")
    expect tab.title() == "Ada Finch"
    tab.click("Owners")
    expect tab.texts(css("tbody a")) == ["Ada Finch Mill House"]
    expect anonymous().send(Server.overview.list()) fails e and e.kind is :signed_out
  })
}

test "an owner is listed once for each of their properties" with scenarios {
  play(() => {
    leo = manager("leo")
    _ = add_owner(leo, "Ada Finch")
    _ = add_owner(leo, "Ada Finch", "The Barn")
    expect add_owner(leo, " ada  FINCH", "mill house") fails e
      and e.message == "That owner is already listed with this property."
  })
}

test "an owner isn't listed again because another keyboard typed their name" with scenarios {
  play(() => {
    leo = manager("leo")
    (first, second) =
      each(("J. R. Finch", "J.R. Finch"), ("Pat O'Neil", "Pat O’Neil"), ("Işık", "IŞIK"))
    _ = add_owner(leo, first)
    expect add_owner(leo, second) fails e and e.message.contains("already listed")
  })
}

test "an owner isn't listed again with other quote marks, but is with another accent"
    with scenarios {
  play(() => {
    leo = manager("leo")
    for (first, second) in [
      ("Villa „Seeblick“", `Villa "Seeblick"`),
      ("Café « Le Nord »", `Café "Le Nord"`),
      ("Haus ‚Anna‘", "Haus 'Anna'"),
      ("'The Ship'", `"The Ship"`),
      ("O´Brien Farm", "O'Brien Farm"),
    ] {
      _ = add_owner(leo, "Greta Holm", first)
      expect add_owner(leo, "Greta Holm", second) fails e and e.message.contains("already listed")
    }

    _ = add_owner(leo, "Greta Holm", `Cafe "Le Nord"`)
  })
}

test "details can be corrected, but not over someone else's edit or into a duplicate"
    with scenarios, test_tabs {
  play(() => {
    (leo, mia) = (manager("leo"), manager("mia"))
    (id, other) = (add_owner(leo, "Ada Finch"), add_owner(leo, "Bo Finch"))
    tab = leo.open_tab("/owners/{id}")
    tab.click("Edit details")
    tab.type("Address", "1 Mill Lane")
    tab.click("Save details")
    expect tab.texts(css(".facts dd")) == ["1 Mill Lane", "Not recorded"]

    late = Edit.of(details("Ada Finch"), details("Ada Lynch"))
    expect mia.send(Server.owners.update(id, late)) fails e and e.code == "changed_elsewhere"
    duplicate = Edit.of(details("Bo Finch"), details("Ada Finch"))
    expect mia.send(Server.owners.update(other, duplicate)) fails e
      and e.message.contains("already listed")
  })
}

test "an accountant removes an owner who was added by mistake" with scenarios, test_tabs {
  play(() => {
    ana = accountant()
    id = add_owner(ana, "Ada Finch")
    _ = attach(ana, id, 0)
    expect not manager("leo").open_tab("/owners/{id}").is_visible("Remove owner")
    tab = ana.open_tab("/owners/{id}")
    tab.click("Remove owner")
    tab.click("Remove")
    expect tab.address() == "/" and ana.send(Server.overview.list()).is_empty()
  })
}

test "an owner isn't removed by a manager, or after a complaint" with scenarios {
  play(() => {
    (ana, leo) = (accountant(), manager("leo"))
    id = add_owner(leo, "Ada Finch")
    call = removing(ana, id)
    expect leo.send(call) fails e and e.kind is :forbidden
    complain(leo, id, december(3))
    expect ana.send(call) fails e and e.message.contains("their file has to stay")
  })
}

test "a location manager can't pass a release to someone else by renaming" with scenarios {
  play(() => {
    (ana, leo) = (accountant(), manager("leo"))
    id = add_owner(leo, "Ada Finch")
    sign(ana, id, december(2))
    ada = details("Ada Finch")
    other = each(details("Bo Finch"), Details { ..ada, address: "1 Mill Lane" })
    renaming = Server.owners.update(id, Edit.of(ada, other))
    expect leo.send(renaming) fails e and e.message.contains("only an accountant can change")
    _ = ana.send(renaming)
  })
}

test "a location manager can't put a settlement under another name" with scenarios {
  play(() => {
    (ana, leo) = (accountant(), manager("leo"))
    id = add_owner(leo, "Ada Finch")
    complain(leo, id, december(2))
    ana.send(settling(ana, id, 1, 450.00))
    renaming = Server.owners.update(id, Edit.of(details("Ada Finch"), details("Leo Marsh")))
    expect leo.send(renaming) fails e and e.kind is :forbidden
    expect ana.send(Server.complaints.list()).map(it => it.owner.name) == ["Ada Finch"]
    expect add_owner(leo, "Ada Finch") fails e and e.message.contains("already listed")
  })
}

test "the form shows a location manager which details are locked, and why"
    with scenarios, test_tabs {
  play(() => {
    (ana, leo) = (accountant(), manager("leo"))
    id = add_owner(leo, "Ada Finch")
    fields = ["Owner's name", "Property", "Address", "Phone or email"]
    tab = leo.open_tab("/owners/{id}")
    tab.click("Edit details")
    tab.type("Owner's name", "Leo Marsh")
    tab.type("Phone or email", "555 0100")
    expect not fields.any(field => tab.is_disabled(field))

    complain(ana, id, december(2))
    wait(3s)
    expect fields.map(field => tab.is_disabled(field)) == [true, true, true, false]
    expect tab.has_text(
      css("dialog"),
      "locked, since this owner has had a complaint, a deposit or a release",
    )
    expect tab.value("Owner's name") == "Ada Finch"
    tab.click("Save details")
    expect file_of(leo, id).details == Details { ..details("Ada Finch"), contact: "555 0100" }

    office = ana.open_tab("/owners/{id}")
    office.click("Edit details")
    expect not fields.any(field => office.is_disabled(field))
    expect not office.has_text(css("dialog"), "locked")
  })
}

fn changing(client: TestClient, id: Str, to: Details) -> ExportCall<Details> {
  Server.owners.update(id, Edit.of(file_of(client, id).details, to))
}

test "a manager's renaming is in the history, and a voided complaint still locks the owner"
    with scenarios, test_tabs {
  play(() => {
    (ana, leo) = (accountant(), manager("leo"))
    (id, ada) = (add_owner(leo, "Ada Fynch"), details("Ada Finch"))
    _ = leo.send(changing(leo, id, ada))
    tab = leo.open_tab("/owners/{id}")
    expect tab.texts(css(".timeline h3")) == ["Change of details", "Filming"]
    expect tab.texts(css(".words")) == ["Name: from “Ada Fynch” to “Ada Finch”"]
    expect tab.has_text(css(".timeline > li:first-child"), "Recorded by leo on Mar 1, 2027")

    complain(leo, id, december(2), "Mud")
    ana.send(voiding(ana, id, 2, "Wrong owner"))
    for locked in [
      Details { ..ada, name: "Leo Marsh" },
      Details { ..ada, property: "The Barn" },
      Details { ..ada, address: "4 Mill Lane" },
      Details { ..ada, address: "4 Mill Lane", contact: "555 0100" },
    ] {
      expect leo.send(changing(leo, id, locked)) fails e and e.kind is :forbidden
      expect file_of(leo, id).details == ada
    }

    _ = leo.send(changing(leo, id, Details { ..ada, contact: "555 0100" }))
    expect file_of(leo, id).details.contact == "555 0100" and file_of(leo, id).lines.size == 3
  })
}

test "an accountant's change leaves a release in force, and can't be voided"
    with scenarios, test_tabs {
  play(() => {
    (ana, leo) = (accountant(), manager("leo"))
    ada = Details { ..details("Ada Finch"), address: "4 Mill Lane" }
    id = add_owner(leo, ada.name, address: ada.address)
    sign(ana, id, december(10))
    _ = ana.send(changing(ana, id, Details { ..ada, address: "14 Mill Lane" }))
    tab = leo.open_tab("/owners/{id}")
    expect tab.is_visible("Finished") and tab.texts(css(".timeline .badge")) == ["In force"]
    expect tab.texts(css(".words")) == ["Address: from “4 Mill Lane” to “14 Mill Lane”"]

    expect ana.open_tab("/owners/{id}").count(css(".timeline > li:first-child button")) == 0
    expect ana.send(voiding(ana, id, 2, "Oops")) fails e and e.message.contains("can't be voided")
    expect attach(ana, id, 2) fails e and e.kind is :invalid
  })
}

test "an owner whose details were changed can still be removed" with scenarios, test_tabs {
  play(() => {
    (ana, leo) = (accountant(), manager("leo"))
    id = add_owner(leo, "Ada Finch")
    _ = leo.send(changing(leo, id, Details { ..details("Bo Finch", "Barn"), address: "Quay" }))
    tab = ana.open_tab("/owners/{id}")
    expect tab.texts(css(".words")) == [
      "Name: from “Ada Finch” to “Bo Finch”",
      "Property: from “Mill House” to “Barn”",
      "Address: from nothing to “Quay”",
    ]

    tab.click("Remove owner")
    tab.click("Remove")
    expect ana.send(Server.overview.list()).is_empty()
  })
}

test "a manager's locked form saves the contact beside an accountant's new address"
    with scenarios, test_tabs {
  play(() => {
    (ana, leo) = (accountant(), manager("leo"))
    id = add_owner(leo, "Ada Finch")
    complain(leo, id, december(2))
    tab = leo.open_tab("/owners/{id}")
    tab.click("Edit details")
    tab.type("Phone or email", "555 0100")
    moved = Details { ..details("Ada Finch"), address: "Quay" }
    _ = ana.send(changing(ana, id, moved))
    wait(3s)
    expect tab.value("Address") == "Quay"

    // The first press only points out her change.
    for _ in 0..2 { tab.click("Save details") }
    expect file_of(leo, id).details == Details { ..moved, contact: "555 0100" }
  })
}

test "of a complaint and a manager's renaming at once, the renaming is first or is refused"
    with scenarios {
  play(() => {
    both = [manager("leo"), manager("mia")]
    id = add_owner(both[0], "Ada Finch")
    renaming = changing(both[0], id, details("Leo Marsh"))
    complaining = Server.entries.add_complaint(id, december(2), "Mud")
    renamer = each(0, 1)
    replies = simulate(only: [], () => tasks.map_index(2, i => {
      if i == renamer { both[i].post_call(renaming) } else { both[i].post_call(complaining) }
    }))

    file = file_of(both[0], id)
    changes = file.lines.filter(line => line.event is :change(_)).map(line => line.number)
    if replies[renamer].status() == 403 {
      expect file.details.name == "Ada Finch" and changes.is_empty()
    } else {
      expect file.details.name == "Leo Marsh" and changes == [1]
    }
  })
}
