import server/scenarios { anonymous }
import ./main { play }
import ./people { accountant, manager }
import ./shoot { film_the_salt_road }

test "the spreadsheets have what each person's screen shows" with scenarios {
  play(() => {
    (ana, leo) = (accountant(), manager("leo"))
    _ = film_the_salt_road(ana, leo)
    sheet = leo.get("/owners.csv").body
    expect sheet.lines().size == 7
    expect sheet.lines()[1]
      == `"Ada Finch","Mill House","4 Quay Road, Aberlyn","'01632 960104","Needs a settlement","Yes","2027-02-18","2027-02-09"`

    ruts = "Marta Lindqvist,Saltmarsh Farm,Ruts across the lower field,2027-02-12,Settled"
    expect ana.get("/complaints.csv").body.lines()[3] == "{ruts},PO 4431,380.50"
    expect leo.get("/complaints.csv").body.lines()[3] == "{ruts},,"
    for path in ["/owners.csv", "/complaints.csv"] { expect anonymous().get(path).status() == 401 }
  })
}
