// The searches on Complaints, Releases and Accounts.
import test_tabs { BrowserTab, css }
import server/scenarios { wait }
import ./main { play }
import ./scenes { accountant, add_owner, complain, december, manager, return_to, settling, sign }
import ./shoot { film_the_salt_road }

with scenarios, test_tabs

// The text of each row that's found, or of one cell in each.
fn search(tab: BrowserTab, words: Str, cell: Str = "") -> List<Text> {
  tab.type(css("input[type=search]"), words)
  wait(1s)
  tab.texts(css("tbody tr:has(a) {cell}"))
}

test "a row is found by its status, by an amount as it's shown, and by what overtook it" {
  play(() => {
    (ana, leo) = (accountant(), manager("leo"))
    (id, other) = (add_owner(leo, "Ada Finch"), add_owner(leo, "Bo Finch"))
    for text in ["Ruts", "Gate left open"] { complain(leo, id, december(2), text) }

    ana.send(settling(ana, id, 2, 1000.00))
    sign(ana, other, december(5))
    return_to(leo, other, december(10))

    (office, field) = (ana.open_tab("/complaints"), leo.open_tab("/complaints"))
    complaint = "td:nth-child(2)"
    expect search(office, "open", complaint) == ["Ruts", "Gate left open"]
    for words in ["settled", "$1,000.00", "1000", "1,000"] {
      expect search(office, words, complaint) == ["Gate left open"]
    }

    expect search(field, "settled", complaint) == ["Gate left open"]
    for words in ["$1,000.00", "1000", "$"] { expect search(field, words).is_empty() }

    office.visit("/accounts")
    expect search(office, "$1,000.00", "strong") == ["Ada Finch"]
    expect search(office, "$2,000.00").is_empty()
    office.visit("/releases")
    expect search(office, "reshoot", "strong") == ["Bo Finch"]
    expect search(office, "complaint").is_empty()
  })
}

// This takes its words from the screen, so it covers any column that's added later.
test "every row is found by each cell that it shows, and by its whole text" {
  set_time_limit(5m)
  path = each("/complaints", "/releases", "/accounts")
  play(() => {
    (ana, leo) = (accountant(), manager("leo"))
    _ = film_the_salt_road(ana, leo)
    tab = if path == "/accounts" or each(true, false) {
      ana.open_tab(path)
    } else {
      leo.open_tab(path)
    }

    (rows, cells) = (search(tab, ""), search(tab, "", "td"))
    expect rows.size >= 2
    for index, cell in cells {
      expect search(tab, cell).has(rows[index / (cells.size / rows.size)])
    }

    for row in rows { expect search(tab, row) == [row] }
  })
}

test "what was found by its saved form still is" {
  (path, words, found) = each(
    ("/complaints", "2026-12-12", "Marta Lindqvist"),
    ("/complaints", "1250", "Ada Finch"),
    ("/releases", "2026-12-13", "Priya Nair"),
    ("/accounts", "1250", "Ada Finch"),
  )
  play(() => {
    ana = accountant()
    _ = film_the_salt_road(ana, ana)
    expect search(ana.open_tab(path), words, "strong") == [found]
  })
}
