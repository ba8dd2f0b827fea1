import test_tabs { css }
import server/scenarios { TestClient, anonymous }
import ./history { february }
import ./main { play }
import ./people { manager }

pub fn details(name: Str, property: Str = "Mill House") -> Details { Details { name, property } }

// Adds an owner whose last day of filming was February 1, and returns their id.
pub fn add_owner(client: TestClient, name: Str, property: Str = "Mill House") -> Text {
  client.send(Server.owners.add(details(name, property), february(1)))
}

test "an owner is added by the form, and listed" with scenarios, test_tabs {
  play(() => {
    tab = manager("leo").open_tab("/")
    tab.click("Add an owner")
    tab.type("Owner's name", "Ada Finch")
    tab.type("Property", "Mill House")
    tab.click("Add owner")
    expect tab.title() == "Ada Finch"
    tab.click("Owners")
    expect tab.texts(css("tbody td")) == ["Ada Finch", "Mill House"]
    expect anonymous().send(Server.owners.list()) fails e and e.kind is :signed_out
  })
}

test "an owner is listed once for each of their properties" with scenarios {
  play(() => {
    leo = manager("leo")
    _ = add_owner(leo, "Ada Finch")
    _ = add_owner(leo, "Ada Finch", "The Barn")
    expect add_owner(leo, " ada  FINCH", "mill house") fails e
      and e.message == "That owner is already listed with this property."
  })
}
