import test_tabs { css }
import server/scenarios { TestClient }
import ./main { play }
import ./owners { add_owner }
import ./people { manager }

pub fn file_of(client: TestClient, id: Str) -> OwnerFile { client.send(Server.owner_file.get(id)) }

test "a location manager's reports are listed by when they happened" with scenarios, test_tabs {
  play(() => {
    leo = manager("leo")
    tab = leo.open_tab("/owners/{add_owner(leo, "Ada Finch")}")
    expect tab.is_visible("Needs a signature")

    tab.click("Log a complaint")
    expect tab.value("Day of the complaint") == "2027-03-01"
    tab.type("What's wrong", "Scratched floor")
    tab.type("Day of the complaint", "2027-03-12")
    tab.click("Save complaint")
    expect tab.is_visible("That day hasn't come yet. Record this once it has happened.")
    tab.type("Day of the complaint", "2027-02-12")
    tab.click("Save complaint")

    tab.click("Log a visit")
    tab.type("What for", "reshoot")
    tab.type("Day of the visit", "2027-02-10")
    tab.type("Remarks (optional)", "Scene 14")
    tab.click("Save visit")

    tab.click("Add a note")
    tab.type("Your note", "Away until Friday")
    tab.click("Save note")

    expect tab.texts(css(".timeline h3")) == ["Note", "Complaint", "Reshoot", "Filming"]
    expect tab.texts(css(".timeline time"))
      == ["Mar 1, 2027", "Feb 12, 2027", "Feb 10, 2027", "Feb 1, 2027"]
    expect tab.texts(css(".words")) == ["Away until Friday", "Scratched floor", "Scene 14"]
    expect tab.is_visible("Recorded by leo on Mar 1, 2027")
    expect tab.is_visible("1 complaint has to be settled before the owner can be signed off.")
  })
}
