import calls { Edit }
import server/scenarios { anonymous }
import ./main { play }
import ./production { Production }
import ./scenes { accountant, manager }
import ./shoot { film_the_salt_road, keep_five_balances }

test "the spreadsheets have what each person's screen shows" with scenarios {
  play(() => {
    (ana, leo) = (accountant(), manager("leo"))
    _ = film_the_salt_road(ana, leo)
    sheet = leo.get("/owners.csv").body
    expect sheet.lines().size == 7
    expect sheet.lines()[1]
      == `"Ada Finch","Mill House","4 Quay Road, Aberlyn","'01632 960104","Needs a settlement","Yes","2026-12-18","2026-12-09"`

    ruts = "Marta Lindqvist,Saltmarsh Farm,Ruts across the lower field,2026-12-12,Settled"
    expect ana.get("/complaints.csv").body.lines()[3] == "{ruts},PO 4431,380.50"
    expect leo.get("/complaints.csv").body.lines()[3] == "{ruts},,"
    for path in ["/owners.csv", "/complaints.csv"] { expect anonymous().get(path).status() == 401 }
  })
}

test "the accounts' spreadsheet names the currency, has no totals, and is only for accountants"
    with scenarios {
  play(() => {
    ana = accountant()
    _ = ana.send(Server.production.update(Edit.of(Production {}, Production { currency: "GBP" })))
    keep_five_balances(ana)
    expect ana.get("/accounts.csv").body.lines() == [
      "Owner,Property,Status,Deposits (GBP),Settled (GBP),Paid (GBP),Refunded (GBP),To pay (GBP),To recover (GBP)",
      "Cy,North Pier,Needs a signature,0.00,300.00,0.00,0.00,300.00,0.00",
      "Ada,Mill House,Needs a signature,500.00,1250.50,700.00,0.00,50.50,0.00",
      "Ben,Ferry Inn,Finished,2000.00,450.00,0.00,1000.00,0.00,550.00",
      "Di,The Barn,Needs a signature,0.00,0.00,0.00,0.00,0.00,0.00",
    ]
    expect [manager("leo"), anonymous()].map(it => it.get("/accounts.csv").status()) == [403, 401]
  })
}
