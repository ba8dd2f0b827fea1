// Every complaint, and for an accountant, what they've cost.
import icons { Icon }
import locale
import extra/data_table { Column, column }
import ../../src/account
import ../../src/complaints { ListedComplaint }
import ../../src/production
import ./badges { OwnerLink }
import ./layout { Shell }
import ./wording { money }

view ComplaintsScreen() at "/complaints" in Shell {
  live listed = await Server.complaints.list()
  live settings = await Server.production.settings()
  live me = await Server.account.me()

  <title>"Complaints"</title>
  <header>
    <h1>"Complaints"</h1>
    <a class="button ghost" href="/complaints.csv" download>
      <Icon name={icons.download}/>"Spreadsheet"
    </a>
  </header>
  <dl class="stats">
    <div><dt>"Open"</dt><dd>{@listed.count(it => not it.is_settled)}</dd></div>
    <div><dt>"Settled"</dt><dd>{@listed.count(it => it.is_settled)}</dd></div>
    if @me.is_accountant {
      <div>
        <dt>"Total settled"</dt>
        <dd>{money(@listed.sum(it => it.amount else 0), @settings.currency)}</dd>
      </div>
    }
  </dl>
  <ComplaintsTable
    listed={@listed}
    currency={@settings.currency}
    shows_amounts={@me.is_accountant}
  />
}

view ComplaintsTable(listed: List<ListedComplaint>, currency: Str, shows_amounts: Bool) {
  live common: List<Column> = [
    column("owner.name", "Owner", cell_class: "wrap", also_shows: ["owner.property"]),
    column("text", "Complaint", cell_class: "wrap"),
    column("day", "Made"),
    column("is_settled", "Status"),
  ]
  live columns = if shows_amounts {
    @common + [column("memo", "Memo", cell_class: "wrap"), column("amount", "Amount")]
  } else {
    @common
  }

  live table = data_table.table(listed, complaint => complaint.id, @columns)

  <data_table.Search table={@table} label="Find a complaint"/>
  <data_table.Table table={@table} label="Owners' complaints" empty="Nobody has complained.">
    view cell(complaint, field) {
      match field {
        "owner.name" => <OwnerLink id={complaint.owner_id} details={complaint.owner}/>
        "day" => "{locale.date(complaint.day)}"
        "is_settled" if complaint.is_settled => <span class="badge">"Settled"</span>
        "is_settled" => <span class="badge danger">"Open"</span>
        "amount" => if complaint.amount is some(amount) { "{money(amount, currency)}" }
        else => "{@table.cell_text(complaint, field)}"
      }
    }
  </data_table.Table>
  if @table.page_count > 1 { <data_table.Footer table={@table}/> }
}
