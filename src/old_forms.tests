// Forms that were open while someone else changed the owner's file.
import test_tabs { BrowserTab, css }
import server/scenarios { TestClient, wait }
import ./account { end_session, sign_in_again }
import ./decisions { sign_on, voiding }
import ./entries
import ./history { Visit, december }
import ./main { play }
import ./owner_file { file_of }
import ./owners { add_in_december }
import ./people { accountant, invited }
import ./transfers { settle_for, transfer }

with scenarios, test_tabs

fn ana_and_bea() -> (TestClient, TestClient) { (invited("ana", :accountant).0, accountant()) }

fn says_it_changed(tab: BrowserTab) -> Bool { tab.screen().contains("has changed since") }

test "after signing in again, a sign-off is refused once if a complaint came meanwhile" {
  play(() => {
    (ana, bea) = ana_and_bea()
    id = add_in_december(bea)
    tab = ana.open_tab("/owners/{id}")
    tab.click("Record a release")
    tab.type("Signed on", "2026-12-10")
    has_changed = each(true, false)
    end_session("ana")
    if has_changed { settle_for(bea, id, 450.00) }
    sign_in_again(tab, "ana")
    if has_changed {
      tab.click("Sign off")
      expect file_of(bea, id).status is :needs_signature
      expect says_it_changed(tab) and tab.value("Signed on") == "2026-12-10"
    }

    tab.click("Sign off")
    expect file_of(bea, id).status is :finished
  })
}

test "after signing in again, a payment that someone else has recorded isn't recorded twice" {
  play(() => {
    (ana, bea) = ana_and_bea()
    id = add_in_december(bea)
    settle_for(bea, id, 450.00)
    tab = ana.open_tab("/owners/{id}")
    tab.click("Record a payment")
    tab.type("Amount in USD", "200")
    end_session("ana")
    transfer(bea, id, :payment, 200.00)
    sign_in_again(tab, "ana")
    tab.click("Save payment")
    expect file_of(bea, id).balance?.to_pay == 250.00
    expect says_it_changed(tab) and tab.value("Amount in USD") == "200"
  })
}

test "after signing in again, voiding the other copy of a reshoot doesn't finish the owner" {
  play(() => {
    (ana, bea) = ana_and_bea()
    id = add_in_december(bea)
    sign_on(bea, id, december(5))
    for _ in 0..2 {
      bea.send(Server.entries.add_visit(id, december(10), Visit { purpose: :reshoot }))
    }

    tab = ana.open_tab("/owners/{id}")
    tab.click(css(".timeline > li:first-child button", text: "Void…"))
    tab.type("Why it's void", "Logged twice")
    end_session("ana")
    bea.send(voiding(bea, id, 2, "Logged twice"))
    sign_in_again(tab, "ana")
    tab.click("Void it")
    expect file_of(bea, id).status is :needs_signature
    expect says_it_changed(tab) and tab.value("Why it's void") == "Logged twice"
  })
}

// Attaches a file to the filming, on a link so slow that it takes 15 seconds.
fn begin_upload(tab: BrowserTab) {
  tab.add_file("survey.pdf", "application/pdf", "%PDF-1.7\n%%EOF\n")
  tab.set_network(:late_request(15s), only: "attachments/add")
  tab.type(css(".timeline > li:last-child input[type=file]"), "survey.pdf")
}

test "a sign-off is refused if a complaint came while its tab was hidden and uploading" {
  play(() => {
    (ana, bea) = ana_and_bea()
    id = add_in_december(bea)
    tab = ana.open_tab("/owners/{id}")
    begin_upload(tab)
    tab.click("Record a release")
    tab.type("Signed on", "2026-12-10")
    tab.hide()
    settle_for(bea, id, 450.00)
    wait(20s)
    tab.show()
    wait(3s)
    tab.click("Sign off")
    file = file_of(bea, id)
    expect file.status is :needs_signature and file.lines[0].files.size == 1
    expect says_it_changed(tab) and tab.value("Signed on") == "2026-12-10"
  })
}
