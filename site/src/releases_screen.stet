// Every release on file, and which of them later events have overtaken.
import fields
import locale
import extra/data_table { FilterOption, column }
import ../../src/releases { ListedRelease, Standing }
import ./badges { OwnerLink }
import ./layout { Shell }
import ./wording { mention }

// The search only reads a row's fields, so the words that its cells show are fields too.
data Row { release: ListedRelease, reasons: Text }

Row is fields.Fields

view ReleasesScreen() at "/releases" in Shell {
  live listed = await Server.releases.list()
  live in_force = @listed.count(release => release.standing is :in_force)
  live standings = Standing.all.map(it => FilterOption { value: it.name, label: it.label })
  live rows = @listed.map(release => Row {
    release,
    reasons: locale.list(release.overtaken_by.map(it => mention(it.event, it.day))),
  })

  live columns = [
    column("release.owner.name", "Owner", cell_class: "wrap", also_shows: [
      "release.owner.property",
    ]),
    column("release.day", "Signed"),
    column("release.standing", "Standing", options: @standings),
    column("reasons", "Overtaken by", sortable: false, cell_class: "wrap"),
  ]
  live table = data_table.table(@rows, row => row.release.id, @columns)

  <title>"Releases"</title>
  <header>
    <hgroup>
      <h1>"Releases"</h1>
      <p>"{@in_force} in force, and {@listed.size - @in_force} overtaken by later events"</p>
    </hgroup>
  </header>
  <data_table.Search table={@table} label="Find a release"/>
  <data_table.Table
    table={@table}
    label="Signed releases"
    empty="No release has been recorded yet."
  >
    view cell(row, field) {
      release = row.release
      match field {
        "release.owner.name" => <OwnerLink id={release.owner_id} details={release.owner}/>
        "release.day" => "{locale.date(release.day)}"
        "release.standing" => <StandingBadge standing={release.standing}/>
        else => "{row.reasons}"
      }
    }
  </data_table.Table>
  if @table.page_count > 1 { <data_table.Footer table={@table}/> }
}

view StandingBadge(standing: Standing) {
  <span class="badge" class.success={standing is :in_force} class.warning={standing is :overtaken}>
    {standing.label}
  </span>
}
