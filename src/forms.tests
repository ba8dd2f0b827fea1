// What the page's forms share.
import test_tabs { css }
import server/scenarios
import ./main { play }
import ./owner_file { file_of }
import ./owners { add_in_december }
import ./people { manager }

with scenarios, test_tabs

const question = "Discard what you've entered?"

test "Escape asks before it discards a half-written complaint" {
  play(() => {
    leo = manager("leo")
    id = add_in_december(leo)
    tab = leo.open_tab("/owners/{id}")
    tab.click("Log a complaint")
    tab.press("escape")
    expect tab.count(css("dialog")) == 0

    tab.click("Log a complaint")
    tab.type("What's wrong", "Scratched fl")
    tab.press("escape")
    expect tab.is_visible(question)
    tab.click("Keep editing")
    expect tab.value("What's wrong") == "Scratched fl"

    tab.press("escape")
    tab.click("Discard")
    expect tab.count(css("dialog")) == 0 and file_of(leo, id).lines.size == 1
    tab.click("Log a complaint")
    expect tab.value("What's wrong") == ""
  })
}
