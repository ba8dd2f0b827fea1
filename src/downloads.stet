// The lists as spreadsheets, for the production's wrap report. They're made from the page's own
// queries, so each person gets just what their screen shows.
import csv
import error
import time { Date }
import server/backend { Request, User }
import server/http
import server/sheets
import ./complaints
import ./overview
import ./owner_balances
import ./state { database }

pub fn owners_sheet(user: User, request: Request) -> http.Response {
  var sheet = csv.Writer.for_people(',', [:words, :words, :words, :words])
  sheet.write_row([
    "Owner", "Property", "Address", "Contact", "Status", "Reopened", "Last visit", "Last release",
  ])
  for owner in database.read(request, db => overview.shown_to(user, db)) {
    sheet.write_row([
      owner.details.name,
      owner.details.property,
      owner.details.address,
      owner.details.contact,
      owner.status.label,
      if owner.is_reopened { "Yes" } else { "No" },
      day_or_blank(owner.last_visit),
      day_or_blank(owner.last_release),
    ])
  }

  sheets.download("owners.csv", sheet)
}

pub fn complaints_sheet(user: User, request: Request) -> http.Response {
  (listed, currency) =
    database.read(request, db => (complaints.shown_to(user, db), db.production.currency))
  var sheet = csv.Writer.for_people(',', [:words, :words, :words, :general, :general, :words])
  sheet.write_row([
    "Owner",
    "Property",
    "Complaint",
    "Made",
    "Status",
    "Memo",
    "Amount ({currency})",
  ])
  for complaint in listed {
    sheet.write_row([
      complaint.owner.name,
      complaint.owner.property,
      complaint.text,
      "{complaint.day}",
      if complaint.is_settled { "Settled" } else { "Open" },
      complaint.memo,
      if complaint.amount is some(amount) { "{amount}" } else { "" },
    ])
  }

  sheets.download("complaints.csv", sheet)
}

pub fn balances_sheet(user: User, request: Request) -> http.Response {
  (listed, currency) = database.read(request, db => {
    // It only refuses someone who isn't an accountant.
    shown = owner_balances.shown_to(user, db) catch _ { fail error.forbidden() }
    (shown, db.production.currency)
  })

  var sheet = csv.Writer.for_people(',', [:words, :words, :words])
  sheet.write_row([
    "Owner",
    "Property",
    "Status",
    "Deposits ({currency})",
    "Settled ({currency})",
    "Paid ({currency})",
    "Refunded ({currency})",
    "To pay ({currency})",
    "To recover ({currency})",
  ])
  for row in listed {
    sums = row.balance
    sheet.write_row([
      row.owner.name,
      row.owner.property,
      row.status.label,
      "{sums.deposits}",
      "{sums.settled}",
      "{sums.paid}",
      "{sums.refunded}",
      "{sums.to_pay}",
      "{sums.to_recover}",
    ])
  }

  sheets.download("accounts.csv", sheet)
}

fn day_or_blank(day: Date?) -> Text {
  if day is some(known) { "{known}" } else { "" }
}
