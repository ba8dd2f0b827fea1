// How the release form and the statement fit on a sheet. These run in Chromium.
import calls { Edit }
import test_tabs { BrowserTab, css }
import server/scenarios
import ./main { play }
import ./production { Production }
import ./scenes { accountant, add_owner, complain, december, settle_for, settling, transfer }

with scenarios, test_tabs

// The pixels across Letter and A4, inside margins of an inch.
const sheet_widths = [624, 602]

// A browser shrinks a page that's wider than the sheet, and then cuts off what's left over.
fn check_fits(tab: BrowserTab) {
  tab.set_printing(true)
  for width in sheet_widths {
    tab.resize(width, 900)
    expect not tab.overflows_horizontally(css("html, .paper, .paper *"))
    for box in tab.bounding_boxes(css(".paper, .paper *")) {
      expect 0.0 <= box.x and box.x + box.width <= F64(width)
    }
  }
}

const map_link = "https://www.google.com/maps/place/Mill+House/@51.7520209,1.2577263,17z/data=!3m1!4b1!4m6!3m5!1s0x4876c6a9ef8c485b:0xd2ff1883a001afed!8m2!3d51.7520209!4d1.2577263!16zL20vMDVsNW4"

test "with a map link as the address, a statement keeps its amounts and a form its date line" {
  play(() => {
    ana = accountant()
    id = add_owner(ana, "Ada Finch", address: map_link)
    settle_for(ana, id, 450.00)
    tab = ana.open_tab("/owners/{id}/statement")
    check_fits(tab)
    expect tab.texts(css(".paper dd")).has(map_link)
    expect tab.texts(css(".paper .number")) == ["Amount", "$450.00"]

    tab.visit("/owners/{id}/form")
    check_fits(tab)
    expect tab.texts(css(".paper dd")).has(map_link)
    expect tab.texts(css(".signatures span")) == ["Signature", "Name", "Date"]
  })
}

// The Arabic ligature is about the widest character there is, and a line doesn't break at the
// spaces or the dots in the last two.
const fillers: List<Text> = ["W", "家", "﷽", "a\u{a0}", ".."]

fn filled(filler: Str, limit: Int) -> Text { filler.repeat(limit / filler.char_count()) }

test "both papers fit, with every field as long as it may be" {
  set_time_limit(5m)
  filler = each(fillers)
  play(() => {
    ana = accountant()
    (name, detail, words) = (filled(filler, 100), filled(filler, 200), filled(filler, 1000))
    settings = Production { title: name, currency: "WWW" }
    _ = ana.send(Server.production.update(Edit.of(Production {}, settings)))
    id = add_owner(ana, name, name, address: detail, contact: detail)
    complain(ana, id, december(2), words)
    ana.send(settling(ana, id, 1, 999_999_999.00, words))
    transfer(ana, id, :payment, 0.01)
    for paper in ["statement", "form"] {
      tab = ana.open_tab("/owners/{id}/{paper}")
      check_fits(tab)

      // Nor is a column squeezed so thin that its figures or its own words are broken up.
      for box in tab.bounding_boxes(css(".paper :is(dt, th, .signatures span)")) {
        expect box.width >= 40.0 and box.height < 60.0
      }
    }
  })
}
