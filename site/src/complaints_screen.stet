// Every complaint, and for an accountant, what they've cost.
import fields
import icons { Icon }
import locale
import extra/data_table { Column, column }
import ../../src/account
import ../../src/complaints { ListedComplaint }
import ../../src/production
import ./badges { OwnerLink }
import ./layout { Shell }
import ./wording { money }

view ComplaintsScreen() at "/complaints" in Shell {
  live listed = await Server.complaints.list()
  live settings = await Server.production.settings()
  live me = await Server.account.me()

  <title>"Complaints"</title>
  <header>
    <h1>"Complaints"</h1>
    <a class="button ghost" href="/complaints.csv" download>
      <Icon name={icons.download}/>"Spreadsheet"
    </a>
  </header>
  <dl class="stats">
    <div><dt>"Open"</dt><dd>{@listed.count(it => not it.is_settled)}</dd></div>
    <div><dt>"Settled"</dt><dd>{@listed.count(it => it.is_settled)}</dd></div>
    if @me.is_accountant {
      <div>
        <dt>"Total settled"</dt>
        <dd>{money(@listed.sum(it => it.amount else 0), @settings.currency)}</dd>
      </div>
    }
  </dl>
  <ComplaintsTable
    listed={@listed}
    currency={@settings.currency}
    shows_amounts={@me.is_accountant}
  />
}

// The search only reads a row's fields, so the words that its cells show are fields too.
data Row { complaint: ListedComplaint, status: Text, amount: Text }

Row is fields.Fields

view ComplaintsTable(listed: List<ListedComplaint>, currency: Str, shows_amounts: Bool) {
  live rows = listed.map(complaint => Row {
    complaint,
    status: if complaint.is_settled { "Settled" } else { "Open" },
    amount: complaint.amount.map(it => money(it, currency)) else "",
  })

  live common: List<Column> = [
    column("complaint.owner.name", "Owner", cell_class: "wrap", also_shows: [
      "complaint.owner.property",
    ]),
    column("complaint.text", "Complaint", cell_class: "wrap"),
    column("complaint.day", "Made"),
    column("complaint.is_settled", "Status", also_shows: ["status"]),
  ]
  live columns = if shows_amounts {
    @common + [
      column("complaint.memo", "Memo", cell_class: "wrap"),
      column("complaint.amount", "Amount", also_shows: ["amount"]),
    ]
  } else {
    @common
  }

  live table = data_table.table(@rows, row => row.complaint.id, @columns)

  <data_table.Search table={@table} label="Find a complaint"/>
  <data_table.Table table={@table} label="Owners' complaints" empty="Nobody has complained.">
    view cell(row, field) {
      complaint = row.complaint
      match field {
        "complaint.owner.name" => <OwnerLink id={complaint.owner_id} details={complaint.owner}/>
        "complaint.day" => "{locale.date(complaint.day)}"
        "complaint.is_settled" => <span class="badge" class.danger={not complaint.is_settled}>
          {row.status}
        </span>
        "complaint.amount" => "{row.amount}"
        else => "{@table.cell_text(row, field)}"
      }
    }
  </data_table.Table>
  if @table.page_count > 1 { <data_table.Footer table={@table}/> }
}
