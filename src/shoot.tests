// Whole productions, for the tests of lists and totals.
import calls { Edit }
import server/scenarios { TestClient }
import ./production { Production }
import ./scenes {
  add_owner, complain, december, return_to, settle_for, settling, sign, transfer, voiding,
}

// This has an owner in each state. It returns the id of Ada Finch, who has the longest history.
pub fn film_the_salt_road(ana: TestClient, leo: TestClient) -> Text {
  settings = Production { title: "The Salt Road", currency: "GBP", time_zone: "Europe/London" }
  _ = ana.send(Server.production.update(Edit.of(Production {}, settings)))

  // He signed, and signed again after a reshoot.
  inn = film(leo, "Tom Okafor", "The Ferry Inn", 2)
  sign(ana, inn, december(3))
  return_to(leo, inn, december(15))
  sign(ana, inn, december(17))

  // She had a settlement and signed, and then a reshoot did more damage.
  mill = film(leo, "Ada Finch", "Mill House", 4)
  complain(leo, mill, december(5), "Dolly track scratched the oak floor")
  ana.send(settling(ana, mill, 1, 1250.00, "PO 4417"))
  sign(ana, mill, december(9))
  return_to(leo, mill, december(18))
  complain(leo, mill, december(20), "Generator truck bent the gate")

  // His only release was recorded by mistake.
  chapel = film(leo, "Rev. Huw Price", "St Bride's Chapel", 23)
  sign(ana, chapel, december(24))
  ana.send(voiding(ana, chapel, 1, "The verger can't sign for the parish"))

  // Her amount was mistyped and corrected, and an earlier visit was entered late.
  farm = film(leo, "Marta Lindqvist", "Saltmarsh Farm", 11)
  complain(leo, farm, december(12), "Ruts across the lower field")
  ana.send(settling(ana, farm, 1, 38.05))
  ana.send(voiding(ana, farm, 2, "Mistyped"))
  ana.send(settling(ana, farm, 1, 380.50, "PO 4431"))
  return_to(leo, farm, december(7))

  // They signed, and a complaint was logged against them by mistake.
  pier = film(leo, "Harbour Trust", "North Pier", 6)
  sign(ana, pier, december(8))
  complain(leo, pier, december(10), "Broken window")
  ana.send(voiding(ana, pier, 2, "Wrong owner"))

  // She signed, and the crew came back.
  shop = film(leo, "Priya Nair", "Nair's Bookshop", 12)
  sign(ana, shop, december(13))
  return_to(leo, shop, december(25))
  mill
}

fn film(client: TestClient, name: Str, property: Str, day: Int) -> Text {
  (address, contact) = ("{day} Quay Road, Aberlyn", "01632 960{100 + day}")
  add_owner(client, name, property, address: address, contact: contact, filmed_on: december(day))
}

// Ada and Cy are owed money, Ben owes some, Di is square, and Ed's only deposit was voided.
pub fn keep_five_balances(ana: TestClient) {
  ada = add_owner(ana, "Ada", "Mill House")
  transfer(ana, ada, :deposit, 500.00)
  settle_for(ana, ada, 1250.50)
  transfer(ana, ada, :payment, 700.00)

  ben = add_owner(ana, "Ben", "Ferry Inn")
  transfer(ana, ben, :deposit, 2000.00)
  settle_for(ana, ben, 450.00)
  transfer(ana, ben, :refund, 1000.00)
  sign(ana, ben, december(10))

  settle_for(ana, add_owner(ana, "Cy", "North Pier"), 300.00)
  settle_for(ana, add_owner(ana, "Di", "The Barn"), 0.00)

  ed = add_owner(ana, "Ed", "The Chapel")
  transfer(ana, ed, :deposit, 100.00)
  ana.send(voiding(ana, ed, 1, "Wrong owner"))
}
