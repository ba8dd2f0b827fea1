// Every release on file, and which of them later events have overtaken.
import locale
import extra/data_table { FilterOption, column }
import ../../src/releases { Standing }
import ./badges { OwnerLink }
import ./layout { Shell }
import ./wording { mention }

view ReleasesScreen() at "/releases" in Shell {
  live listed = await Server.releases.list()
  live in_force = @listed.count(release => release.standing is :in_force)
  live standings = Standing.all.map(it => FilterOption { value: it.name, label: it.label })
  live columns = [
    column("owner.name", "Owner", cell_class: "wrap", also_shows: ["owner.property"]),
    column("day", "Signed"),
    column("standing", "Standing", options: @standings),
    column("reasons", "Overtaken by", cell_class: "wrap", has_data: false),
  ]
  live table = data_table.table(@listed, release => release.id, @columns)

  <title>"Releases"</title>
  <header>
    <hgroup>
      <h1>"Releases"</h1>
      <p>"{@in_force} in force, and {@listed.size - @in_force} overtaken by later events"</p>
    </hgroup>
  </header>
  <data_table.Search table={@table} label="Find a release"/>
  <data_table.Table
    table={@table}
    label="Signed releases"
    empty="No release has been recorded yet."
  >
    view cell(release, field) {
      match field {
        "owner.name" => <OwnerLink id={release.owner_id} details={release.owner}/>
        "day" => "{locale.date(release.day)}"
        "standing" => <StandingBadge standing={release.standing}/>
        else => "{locale.list(release.overtaken_by.map(it => mention(it.event, it.day)))}"
      }
    }
  </data_table.Table>
  if @table.page_count > 1 { <data_table.Footer table={@table}/> }
}

view StandingBadge(standing: Standing) {
  <span class="badge" class.success={standing is :in_force} class.warning={standing is :overtaken}>
    {standing.label}
  </span>
}
