// The first screen, which lists every owner.
import fields
import icons { Icon }
import extra/data_table
import ./layout { Shell }
import ./owner_forms { NewOwnerDialog }
import ../../src/owners

data OwnerRow { id: Text, name: Text, property: Text }

OwnerRow is fields.Fields

view OwnersScreen() at "/" in Shell {
  live owners = await Server.owners.list()
  live rows = @owners.map(owner => OwnerRow {
    id: owner.id,
    name: owner.details.name,
    property: owner.details.property,
  })

  live columns = [data_table.column("name", "Owner"), data_table.column("property", "Property")]
  live table = data_table.table(@rows, row => row.id, @columns)
  var is_adding = false

  <title>"Owners"</title>
  <header>
    <h1>"Owners"</h1>
    <button class="primary" on.click={@is_adding = true}>
      <Icon name={icons.plus}/>"Add an owner"
    </button>
  </header>
  <data_table.Table table={@table} label="Owners"/>
  if @is_adding { <NewOwnerDialog on.close={@is_adding = false}/> }
}
