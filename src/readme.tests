// The example in README.md, step by step. Change the two together.
import test_tabs { BrowserTab, css }
import server/scenarios
import ./main { play }
import ./scenes { accountant, begin_sign_off, begin_transfer, december, headline }

fn need(tab: BrowserTab) -> Text { tab.texts(css(".next-step h2")).join("") }

test "one owner goes from filming to a release that a reshoot overtakes" with scenarios, test_tabs {
  play(() => {
    tab = accountant().open_tab("/")
    tab.click("Add an owner")
    tab.type("Owner's name", "Ada Finch")
    tab.type("Property", "Mill House")
    tab.type("Last day of filming", "2026-12-01")
    tab.click("Add owner")
    expect need(tab) == "Needs a signature" and tab.texts(css(".timeline h3")) == ["Filming"]

    begin_transfer(tab, :deposit, "2000")
    tab.type("Day of the deposit", "2026-11-28")
    tab.click("Save deposit")
    expect headline(tab) == "To recover $2,000.00"

    tab.click("Log a complaint")
    tab.type("What's wrong", "Scratched floor")
    tab.type("Day of the complaint", "2026-12-02")
    tab.click("Save complaint")
    expect need(tab) == "Needs a settlement"

    tab.click("Settle Scratched floor")
    tab.type("Amount in USD", "450")
    tab.click("Save settlement")
    expect need(tab) == "Needs a signature" and headline(tab) == "To recover $1,550.00"

    begin_transfer(tab, :refund, "1550")
    tab.type("Day of the refund", "2026-12-08")
    tab.click("Save refund")
    expect headline(tab) == "Square"

    tab.click("Print a form")
    expect tab.is_visible("Location release")
    tab.click("Back to Ada Finch")
    begin_sign_off(tab, december(10))
    tab.click("Sign off")
    expect need(tab) == "Finished"

    tab.click("Log a visit")
    tab.type("What for", "reshoot")
    tab.type("Day of the visit", "2026-12-15")
    tab.click("Save visit")
    expect need(tab) == "Needs a signature"
    expect tab.is_visible("Overtaken by the reshoot on Dec 15, 2026.")
    tab.click("Owners")
    expect tab.texts(css(".need")) == ["Needs a signature Reopened"]
  })
}
