import test_tabs { css }
import server/scenarios { TestClient, wait }
import ./main { play }
import ./scenes { accountant, add_owner, manager, voiding }
import ./shoot { film_the_salt_road }

test "a location manager's reports are listed by when they happened" with scenarios, test_tabs {
  play(() => {
    leo = manager("leo")
    tab = leo.open_tab("/owners/{add_owner(leo, "Ada Finch")}")
    expect tab.is_visible("Needs a signature")

    tab.click("Log a complaint")
    expect tab.value("Day of the complaint") == "2027-03-01"
    tab.type("What's wrong", "Scratched floor")
    tab.type("Day of the complaint", "2027-03-12")
    tab.click("Save complaint")
    expect tab.is_visible("That day hasn't come yet. Record this once it has happened.")
    tab.type("Day of the complaint", "2026-12-12")
    tab.click("Save complaint")

    tab.click("Log a visit")
    tab.type("What for", "reshoot")
    tab.type("Day of the visit", "2026-12-10")
    tab.type("Remarks (optional)", "Scene 14")
    tab.click("Save visit")

    tab.click("Add a note")
    tab.type("Your note", "Away until Friday")
    tab.click("Save note")

    expect tab.texts(css(".timeline h3")) == ["Note", "Complaint", "Reshoot", "Filming"]
    expect tab.texts(css(".timeline time"))
      == ["Mar 1, 2027", "Dec 12, 2026", "Dec 10, 2026", "Dec 1, 2026"]
    expect tab.texts(css(".words")) == ["Away until Friday", "Scratched floor", "Scene 14"]
    expect tab.is_visible("Recorded by leo on Mar 1, 2027")
    expect tab.is_visible("1 complaint has to be settled before the owner can be signed off.")
  })
}

test "the form to print lists what it covers, once no complaint is open" with scenarios, test_tabs {
  play(() => {
    (ana, leo) = (accountant(), manager("leo"))
    id = film_the_salt_road(ana, leo)
    (tab, field) = (ana.open_tab("/owners/{id}/form"), leo.open_tab("/owners/{id}/form"))
    for each_tab in [tab, field] {
      expect each_tab.is_visible("A complaint is open, so there's no release to sign yet.")
    }

    ana.send(voiding(ana, id, 5, "The gate is a neighbor's"))
    wait(3s)
    tab.click("Back to Ada Finch")
    tab.click("Print a form")
    expect tab.texts(css(".paper dd"))
      == ["The Salt Road", "Ada Finch", "Mill House", "4 Quay Road, Aberlyn"]
    expect tab.texts(css(".paper li")) == [
      "Filming on Dec 4, 2026",
      "Complaint of Dec 5, 2026: Dolly track scratched the oak floor",
      "Reshoot on Dec 18, 2026",
    ]
  })
}
