// Accounts, which lists every owner's balance. A location manager gets the error page.
import fields
import icons { Icon }
import extra/data_table { FilterOption, column }
import ../../src/owner_balances { ListedBalance }
import ../../src/production
import ../../src/status { Status }
import ./badges { tone }
import ./figures { Figure }
import ./layout { Shell }
import ./wording { money }

fn field_of(figure: Figure) -> Text { "item.balance.{figure.name}" }

view OwnerBalancesScreen() at "/accounts" in Shell {
  live listed = await Server.owner_balances.list()
  live settings = await Server.production.settings()

  <title>"Accounts"</title>
  <header>
    <hgroup>
      <h1>"Accounts"</h1><p>"Totals for {@listed.size.with_noun("owner", "owners")}"</p>
    </hgroup>
    <a class="button ghost" href="/accounts.csv" download>
      <Icon name={icons.download}/>"Spreadsheet"
    </a>
  </header>
  <dl class="stats totals">
    for figure in Figure.all key figure {
      <div>
        <dt>{figure.label}</dt>
        <dd>{money(@listed.sum(it => figure.within(it.balance)), @settings.currency)}</dd>
      </div>
    }
  </dl>
  <BalancesTable listed={@listed} currency={@settings.currency}/>
}

// The search only reads a row's fields, so `amounts` has each Figure as its cell shows it.
data Row { item: ListedBalance, amounts: Text }

Row is fields.Fields

view BalancesTable(listed: List<ListedBalance>, currency: Str) {
  live rows = listed.map(item => Row {
    item,
    amounts: Figure.all.map(figure => money(figure.within(item.balance), currency)).join(" "),
  })

  live statuses = Status.all.map(it => FilterOption { value: it.name, label: it.label })
  live columns = [
    column("item.owner.name", "Owner", cell_class: "wrap", also_shows: ["amounts"]),
    column("item.owner.property", "Property", cell_class: "wrap"),
    column("item.status", "Status", options: @statuses),
  ] + Figure.all.map(figure => column(field_of(figure), figure.label))
  live table = data_table.table(@rows, row => row.item.id, @columns)

  <data_table.Search table={@table} label="Find an account"/>
  <data_table.Table
    table={@table}
    label="Owners' accounts"
    empty="No settlement, deposit, payment or refund stands."
  >
    view cell(row, field) {
      item = row.item
      match field {
        "item.owner.name" => <a class="row-link owner-link" href="/owners/{item.id}">
          <strong>{item.owner.name}</strong>
        </a>
        "item.owner.property" => "{item.owner.property}"
        "item.status" => <span class="badge {tone(item.status)}">{item.status.label}</span>
        else => if Figure.all.first_where(it => field_of(it) == field) is some(figure) {
          amount = figure.within(item.balance)
          <span class.muted={amount == 0}>{money(amount, currency)}</span>
        }
      }
    }
  </data_table.Table>
  if @table.page_count > 1 { <data_table.Footer table={@table}/> }
}
