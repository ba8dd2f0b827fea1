import calls { Seen }
import test_tabs { css }
import time
import server/scenarios { wait }
import ./main { play }
import ./scenes {
  accountant, add_owner, complain, december, file_of, manager, return_to, settling, sign, voiding,
}

test "an accountant sets up the production, and today follows its zone" with scenarios, test_tabs {
  play(() => {
    ana = accountant()
    tab = ana.open_tab("/production")
    tab.type("Title", "The Salt Road")
    tab.type("Currency", "NZD")
    tab.type("Time zone", "auckl")
    tab.click(css("[role=option]"))
    tab.click("Save")
    expect ana.send(Server.production.settings())
      == Production { title: "The Salt Road", currency: "NZD", time_zone: "Pacific/Auckland" }

    tab.close()
    expect "{ana.send(Server.production.today())}" == "2027-03-01"
    wait(2h)
    expect "{ana.send(Server.production.today())}" == "2027-03-02"
    local_day = ana.send(Server.production.today())
    complain(ana, add_owner(ana, "Ada Finch"), local_day, "Mud")
  })
}

test "a day begins at midnight in the production's zone, in summer too" {
  (time_zone, midnight, day) = each(
    ("America/Los_Angeles", "2027-03-14T08:00:00Z", "2027-03-14"),
    ("America/Los_Angeles", "2027-03-15T07:00:00Z", "2027-03-15"),
    ("Asia/Kathmandu", "2028-02-28T18:15:00Z", "2028-02-29"),
    ("Pacific/Kiritimati", "2027-12-31T10:00:00Z", "2028-01-01"),
  )
  (settings, start) = (Production { time_zone }, time.parse(midnight) else panic("it's a time"))
  expect "{settings.date_at(start)}" == day
  expect settings.date_at(start - 1ms).plus_days(1) == settings.date_at(start)
}

test "the settings need an accountant, and a real time zone" with scenarios {
  play(() => {
    change = Server.production.update(Edit.of(Production {}, Production { time_zone: "Mars" }))
    expect manager("leo").send(change) fails e and e.kind is :forbidden
    expect accountant().send(change) fails e and e.message == "Choose a time zone from the list."
  })
}

test "the currency is fixed until every settlement in it has been voided" with scenarios {
  play(() => {
    ana = accountant()
    id = add_owner(ana, "Ada Finch")
    complain(ana, id, december(2))
    ana.send(settling(ana, id, 1, 80.00))
    change = Server.production.update(Edit.of(Production {}, Production { currency: "EUR" }))
    expect ana.send(change) fails e and e.message.contains("The currency can't be changed")
    ana.send(voiding(ana, id, 2, "Wrong currency"))
    _ = ana.send(change)
    expect file_of(ana, id).lines[2].amount?.currency == "USD"
  })
}

// Otherwise a crew that came back today would seem to have come before the signature.
test "a new time zone can't put a release in the future" with scenarios {
  play(() => {
    ana = accountant()
    id = add_owner(ana, "Ada Finch")
    sign(ana, id, ana.send(Server.production.today()))

    // It's 23:00 on the day before there.
    hawaii = Production { time_zone: "Pacific/Honolulu" }
    moving = Server.production.update(Edit.of(Production {}, hawaii))
    expect ana.send(moving) fails e and e.message.contains("hasn't come yet")
    wait(1h, jumps: 4)
    expect ana.send(moving) == hawaii
    returned_on = ana.send(Server.production.today())
    return_to(ana, id, returned_on)
    expect file_of(ana, id).is_reopened
  })
}
