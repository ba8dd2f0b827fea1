import test_tabs { css }
import server/scenarios
import ./main { play }
import ./scenes { accountant, manager }
import ./shoot { film_the_salt_road }

with scenarios, test_tabs

test "the list says what each owner needs, with the neediest first" {
  play(() => {
    leo = manager("leo")
    _ = film_the_salt_road(accountant(), leo)
    tab = leo.open_tab("/")
    expect tab.is_visible("2 of 6 owners signed off")
    expect ["danger", "warning", "success"].map(tone => tab.count(css(".reel .tone-{tone}")))
      == [1, 3, 2]
    expect tab.texts(css("tbody strong")) == [
      "Ada Finch", "Marta Lindqvist", "Rev. Huw Price", "Priya Nair", "Harbour Trust", "Tom Okafor",
    ]
    expect tab.texts(css(".need")) == [
      "Needs a settlement Reopened",
      "Needs a signature",
      "Needs a signature",
      "Needs a signature Reopened",
      "Finished",
      "Finished",
    ]
    expect tab.texts(css("td:nth-child(4)"))
      == [18, 11, 23, 25, 6, 15].map(day => "Dec {day}, 2026")
    expect tab.texts(css("td:nth-child(5)"))
      == ["Dec 9, 2026", "", "", "Dec 13, 2026", "Dec 8, 2026", "Dec 17, 2026"]
    expect tab.name_of(css("tr:nth-child(1) .story"))
      == "Visit, Settled complaint, Overtaken release, Visit, Open complaint"
    expect tab.name_of(css("tr:nth-child(5) .story")) == "Visit, Release in force"
  })
}

test "each group has its count and its owners, and a search finds a property" {
  play(() => {
    ana = accountant()
    _ = film_the_salt_road(ana, ana)
    tab = ana.open_tab("/")
    expect tab.texts(css("[role=tab]"))
      == ["6 All owners", "1 Need a settlement", "3 Need a signature", "2 Finished", "2 Reopened"]
    tab.click("2 Reopened")
    expect tab.texts(css("tbody strong")) == ["Ada Finch", "Priya Nair"]
    tab.click("2 Finished")
    tab.type("Find an owner or a property", "ferry")
    expect tab.texts(css("tbody strong")) == ["Tom Okafor"]
  })
}

test "an empty list tells each person how to begin" {
  play(() => {
    expect accountant().open_tab("/").is_visible("invite your location managers")
    tab = manager("leo").open_tab("/")
    expect tab.is_visible("No owners yet") and not tab.is_visible("invite your location managers")
  })
}
