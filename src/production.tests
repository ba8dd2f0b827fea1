import test_tabs { css }
import server/scenarios { wait }
import ./main { play }
import ./people { accountant, manager }

test "an accountant sets up the production, and today follows its zone" with scenarios, test_tabs {
  play(() => {
    ana = accountant()
    tab = ana.open_tab("/production")
    tab.type("Title", "The Salt Road")
    tab.type("Currency", "NZD")
    tab.type("Time zone", "auckl")
    tab.click(css("[role=option]"))
    tab.click("Save")
    expect ana.send(Server.production.settings())
      == Production { title: "The Salt Road", currency: "NZD", time_zone: "Pacific/Auckland" }

    tab.close()
    expect "{ana.send(Server.production.today())}" == "2027-03-01"
    wait(2h)
    expect "{ana.send(Server.production.today())}" == "2027-03-02"
  })
}

test "the settings need an accountant, and a real time zone" with scenarios {
  play(() => {
    change = Server.production.update(Edit.of(Production {}, Production { time_zone: "Mars" }))
    expect manager("leo").send(change) fails e and e.kind is :forbidden
    expect accountant().send(change) fails e and e.message == "Choose a time zone from the list."
  })
}
