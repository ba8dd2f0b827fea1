// The table of owners on the first screen.
import locale
import extra/data_table { column }
import ../../src/marks { Mark }
import ../../src/overview { ListedOwner }
import ./badges { MarkIcon, OwnerLink, tone }

pub view OwnersTable(owners: List<ListedOwner>) {
  live columns = [
    column("details.name", "Owner", cell_class: "wrap", also_shows: [
      "details.property", "details.address",
    ]),
    column("status", "Status", searchable: false),
    column("story", "History", has_data: false),
    column("last_visit", "Last visit"),
    column("last_release", "Last release"),
  ]
  live table = data_table.table(owners, owner => owner.id, @columns)

  <data_table.Search table={@table} label="Find an owner or a property"/>
  <data_table.Table table={@table} label="Property owners" empty="There's nobody in this group.">
    view cell(owner, field) {
      match field {
        "details.name" => <OwnerLink id={owner.id} details={owner.details}/>
        "status" => <Need owner={owner}/>
        "story" => <Story marks={owner.marks}/>
        "last_visit" => if owner.last_visit is some(day) { "{locale.date(day)}" }
        else => if owner.last_release is some(day) { "{locale.date(day)}" }
      }
    }
  </data_table.Table>
  if @table.page_count > 1 { <data_table.Footer table={@table}/> }
  <div class="legend row muted">
    for mark in Mark.all { <small><MarkIcon mark={mark}/>{mark.label}</small> }
  </div>
}

view Need(owner: ListedOwner) {
  <span class="need">
    <span class="badge {tone(owner.status)}">{owner.status.label}</span>
    if owner.is_reopened { " " <span class="badge">"Reopened"</span> }
  </span>
}

view Story(marks: [Mark]) {
  <span class="story" role="img" aria-label={marks.map(mark => Text(mark.label)).join(", ")}>
    for i, mark in marks key i { <MarkIcon mark={mark}/> }
  </span>
}
