// The searches on Complaints, Releases and Accounts.
import test_tabs { BrowserTab, css }
import server/scenarios { wait }
import ./decisions { settling, sign_on }
import ./entries
import ./history { Visit, december }
import ./main { play }
import ./owners { add_in_december, details }
import ./people { accountant, manager }

with scenarios, test_tabs

// The text of each row that's found, or of one cell in each.
fn search(tab: BrowserTab, words: Str, cell: Str = "") -> List<Text> {
  tab.type(css("input[type=search]"), words)
  wait(1s)
  tab.texts(css("tbody tr:has(a) {cell}"))
}

test "a row is found by its status, by an amount as it's shown, and by what overtook it" {
  play(() => {
    (ana, leo) = (accountant(), manager("leo"))
    (id, other) = (add_in_december(leo), add_in_december(leo, details("Bo Finch")))
    for text in ["Ruts", "Gate left open"] {
      leo.send(Server.entries.add_complaint(id, december(2), text))
    }

    ana.send(settling(ana, id, 2, 1000.00))
    sign_on(ana, other, december(5))
    leo.send(Server.entries.add_visit(other, december(10), Visit { purpose: :reshoot }))

    (office, field) = (ana.open_tab("/complaints"), leo.open_tab("/complaints"))
    complaint = "td:nth-child(2)"
    expect search(office, "open", complaint) == ["Ruts", "Gate left open"]
    for words in ["settled", "$1,000.00", "1000", "1,000"] {
      expect search(office, words, complaint) == ["Gate left open"]
    }

    expect search(field, "settled", complaint) == ["Gate left open"]
    for words in ["$1,000.00", "1000", "$"] { expect search(field, words).is_empty() }

    office.visit("/accounts")
    expect search(office, "$1,000.00", "strong") == ["Ruth Okafor"]
    expect search(office, "$2,000.00").is_empty()
    office.visit("/releases")
    expect search(office, "reshoot", "strong") == ["Bo Finch"]
    expect search(office, "complaint").is_empty()
  })
}
