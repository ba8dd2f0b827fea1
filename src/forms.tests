// What the page's forms share.
import test_tabs { css }
import server/scenarios
import ./main { play }
import ./scenes { accountant, add_owner, complain, december, file_of, manager }

with scenarios, test_tabs

const question = "Discard what you've entered?"

test "Escape asks before it discards a half-written complaint" {
  play(() => {
    leo = manager("leo")
    id = add_owner(leo, "Ada Finch")
    tab = leo.open_tab("/owners/{id}")
    tab.click("Log a complaint")
    tab.press("escape")
    expect tab.count(css("dialog")) == 0

    tab.click("Log a complaint")
    tab.type("What's wrong", "Scratched fl")
    tab.press("escape")
    expect tab.is_visible(question)
    tab.click("Keep editing")
    expect tab.value("What's wrong") == "Scratched fl"

    tab.press("escape")
    tab.click("Discard")
    expect tab.count(css("dialog")) == 0 and file_of(leo, id).lines.size == 1
    tab.click("Log a complaint")
    expect tab.value("What's wrong") == ""
  })
}

test "in every form, Escape asks once any field has been changed, and Cancel never does" {
  (button, field, typed) = each(
    ("Add an owner", "Owner's name", "Bo"),
    ("Add an owner", "Last day of filming", "2026-12-03"),
    ("Edit details", "Address", "Quay"),
    ("Log a visit", "What for", "repairs"),
    ("Log a visit", "Day of the visit", "2026-12-03"),
    ("Log a visit", "Remarks (optional)", "Scene 14"),
    ("Log a complaint", "Day of the complaint", "2026-12-03"),
    ("Add a note", "Your note", "Away"),
    ("Settle Scratched floor", "Amount in USD", "4x"),
    ("Record a deposit", "Amount in USD", "20"),
    ("Record a payment", "Day of the payment", "2026-12-03"),
    ("Record a refund", "Memo (optional)", "Check 7"),
    ("Record a release", "Signed by", ""),
    ("Void the filming on Dec 1, 2026", "Why it's void", "Wrong day"),
  )
  play(() => {
    ana = accountant()
    id = add_owner(ana, "Ada Finch")
    if button.starts_with("Settle") { complain(ana, id, december(2)) }
    tab = ana.open_tab(if button == "Add an owner" { "/" } else { "/owners/{id}" })
    tab.click(button)
    tab.type(field, typed)

    // Escape also declines the question. Chromium treats the later presses differently (--browser).
    for _ in 0..3 {
      tab.press("escape")
      expect tab.is_visible(question)
      tab.press("escape")
      expect not tab.is_visible(question) and tab.value(field) == typed
    }

    tab.click("Cancel")
    expect tab.count(css("dialog")) == 0

    tab.click(button)
    tab.press("escape")
    expect tab.count(css("dialog")) == 0
  })
}
