// How the release form and the statement fit on a sheet. These run in Chromium.
import test_tabs { BrowserTab, css }
import server/scenarios
import ./main { play }
import ./owners { add_in_december, details }
import ./people { accountant }
import ./state { Details }
import ./transfers { settle_for }

with scenarios, test_tabs

// The pixels across Letter and A4, inside margins of an inch.
const sheet_widths = [624, 602]

// A browser shrinks a page that's wider than the sheet, and then cuts off what's left over.
fn check_fits(tab: BrowserTab) {
  tab.set_printing(true)
  for width in sheet_widths {
    tab.resize(width, 900)
    expect not tab.overflows_horizontally(css("html, .paper, .paper *"))
    for box in tab.bounding_boxes(css(".paper, .paper *")) {
      expect 0.0 <= box.x and box.x + box.width <= F64(width)
    }
  }
}

const map_link = "https://www.google.com/maps/place/Mill+House/@51.7520209,1.2577263,17z/data=!3m1!4b1!4m6!3m5!1s0x4876c6a9ef8c485b:0xd2ff1883a001afed!8m2!3d51.7520209!4d1.2577263!16zL20vMDVsNW4"

test "with a map link as the address, a statement keeps its amounts and a form its date line" {
  play(() => {
    ana = accountant()
    id = add_in_december(ana, Details { ..details("Ruth Okafor"), address: map_link })
    settle_for(ana, id, 450.00)
    tab = ana.open_tab("/owners/{id}/statement")
    check_fits(tab)
    expect tab.texts(css(".paper dd")).has(map_link)
    expect tab.texts(css(".paper .number")) == ["Amount", "$450.00"]

    tab.visit("/owners/{id}/form")
    check_fits(tab)
    expect tab.texts(css(".paper dd")).has(map_link)
    expect tab.texts(css(".signatures span")) == ["Signature", "Name", "Date"]
  })
}
