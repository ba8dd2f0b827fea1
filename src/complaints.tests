import test_tabs { css }
import server/scenarios
import ./main { play }
import ./scenes { accountant, manager }
import ./shoot { film_the_salt_road }

with scenarios, test_tabs

test "the total leaves out a voided amount, and the list a voided complaint" {
  play(() => {
    ana = accountant()
    tab = ana.open_tab("/complaints")
    expect tab.is_visible("Nobody has complained.")
    expect tab.texts(css(".stats dd")) == ["0", "0", "$0.00"]

    _ = film_the_salt_road(ana, ana)
    tab.reload()
    expect tab.texts(css(".stats dd")) == ["1", "2", "£1,630.50"]
    expect tab.texts(css("tbody td")).chunks(6).map(row => row.join("|")) == [
      "Ada Finch Mill House|Generator truck bent the gate|Dec 20, 2026|Open||",
      "Ada Finch Mill House|Dolly track scratched the oak floor|Dec 5, 2026|Settled|PO 4417|£1,250.00",
      "Marta Lindqvist Saltmarsh Farm|Ruts across the lower field|Dec 12, 2026|Settled|PO 4431|£380.50",
    ]
  })
}

test "a location manager sees the complaints, but no money" {
  play(() => {
    leo = manager("leo")
    _ = film_the_salt_road(accountant(), leo)
    tab = leo.open_tab("/complaints")
    expect tab.texts(css(".stats dd")) == ["1", "2"]
    expect tab.texts(css("th")) == ["Owner", "Complaint", "Made", "Status"]
    expect leo.send(Server.complaints.list()).all(it => it.amount is none and it.memo == "")
  })
}
