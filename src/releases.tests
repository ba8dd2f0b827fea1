import test_tabs { css }
import server/scenarios { wait }
import ./entries
import ./main { play }
import ./scenes { accountant, add_owner, complain, december, manager, settling, sign, voiding }
import ./shoot { film_the_salt_road }

test "each release is listed with what overtook it, unless it's void" with scenarios, test_tabs {
  play(() => {
    leo = manager("leo")
    tab = leo.open_tab("/releases")
    expect tab.is_visible("No release has been recorded yet.")

    _ = film_the_salt_road(accountant(), leo)
    tab.reload()
    expect tab.is_visible("2 in force, and 3 overtaken by later events")
    expect tab.texts(css("tbody strong"))
      == ["Priya Nair", "Ada Finch", "Tom Okafor", "Tom Okafor", "Harbour Trust"]
    expect tab.texts(css("td:nth-child(2)")) == [13, 9, 3, 17, 8].map(day => "Dec {day}, 2026")
    expect tab.texts(css("tbody .badge"))
      == ["Overtaken", "Overtaken", "Overtaken, signed again", "In force", "In force"]
    expect tab.texts(css("td:nth-child(4)")) == [
      "the reshoot on Dec 25, 2026",
      "the reshoot on Dec 18, 2026 and the complaint on Dec 20, 2026",
      "the reshoot on Dec 15, 2026",
      "",
      "",
    ]
  })
}

test "a release isn't in force once a complaint that it covered is open again"
    with scenarios, test_tabs {
  play(() => {
    ana = accountant()
    id = add_owner(ana, "Ada Finch")
    complain(ana, id, december(5))
    ana.send(settling(ana, id, 1, 80.00))
    sign(ana, id, december(6))
    ana.send(voiding(ana, id, 2, "It was never agreed"))

    tab = ana.open_tab("/owners/{id}")
    expect tab.texts(css(".timeline .badge")) == ["Overtaken", "Open"]
    tab.visit("/releases")
    expect tab.is_visible("0 in force, and 1 overtaken by later events")
    expect tab.texts(css("td:nth-child(4)")) == ["the complaint on Dec 5, 2026"]
  })
}

test "a search for overtaken releases finds them all" with scenarios, test_tabs {
  play(() => {
    ana = accountant()
    _ = film_the_salt_road(ana, ana)
    tab = ana.open_tab("/releases")
    tab.type("Find a release", "overtaken")
    wait(1s)
    expect tab.texts(css("tbody strong")) == ["Priya Nair", "Ada Finch", "Tom Okafor"]
  })
}

test "only accountants see a release's remarks, standing or voided" with scenarios, test_tabs {
  play(() => {
    (ana, leo) = (accountant(), manager("leo"))
    id = add_owner(leo, "Ada Finch")
    sign(ana, id, december(10), "Paid 450 by check")
    is_voided = each(false, true)
    if is_voided { ana.send(voiding(ana, id, 1, "Wrong paper")) }

    // What a manager saves mustn't lose the remarks either.
    leo.send(Server.entries.add_note(id, "Left a message"))
    (office, field) = (ana.open_tab("/owners/{id}"), leo.open_tab("/owners/{id}"))
    for tab in [office, field] {
      expect tab.is_visible("Release signed by A. Finch") and tab.is_visible("Dec 10, 2026")
      expect tab.is_visible("Voided by Accountant on Mar 1, 2027: Wrong paper") == is_voided
    }

    expect office.is_visible("Paid 450 by check")
    for path in ["/", "/releases", "/complaints", "/owners/{id}/form"] { field.visit(path) }
    expect not field.received_text().contains("Paid 450")
  })
}
