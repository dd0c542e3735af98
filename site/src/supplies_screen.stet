// The buyers' table of every supply.
import icons { Icon }
import extra/data_table
import ../../src/supplies { Listing }
import ./layout { Shell }
import ./stock_views { StockBadges }
import ./supply_form { EditSupplyDialog, NewSupplyDialog }

view SuppliesScreen() at "/supplies" in Shell {
  live listings = await Server.supplies.list()
  live columns = [
    data_table.column("details.name", "Supply", cell_class: "wrap"),
    data_table.column("details.place", "Place", filter: true),
    data_table.column("details.supplier", "Supplier", filter: true),
    data_table.column("details.spares", "Spares kept"),
    data_table.column("shelf", "On the shelf", has_data: false),
    data_table.actions_column("Actions"),
  ]
  live table = data_table.table(@listings, it => it.id, @columns, default_sort: "details.name")
  var is_adding = false
  var editing_id: Text? = none

  <title>"Supplies"</title>
  <header>
    <hgroup>
      <h1>"Supplies"</h1>
      <p>"What the closet keeps, and where it comes from."</p>
    </hgroup>
    <button class="primary" on.click={@is_adding = true}>
      <Icon name={icons.plus}/>"Add a supply"
    </button>
  </header>
  <data_table.DataTable
    table={@table}
    label="All supplies"
    empty="No supplies yet. Add the first one."
  >
    view cell(supply, field) {
      match field {
        "details.name" => <a class="row-link" href="/supplies/{supply.id}">{supply.details.name}</a>
        "shelf" if supply.is_retired => <span class="badge">"Retired"</span>
        "shelf" => <StockBadges stock={supply.stock}/>
        "actions" => <button
          class="ghost icon small"
          aria-label="Edit {supply.details.name}"
          on.click={@editing_id = supply.id}
        >
          <Icon name={icons.pencil}/>
        </button>
        else => "{@table.cell_text(supply, field)}"
      }
    }
  </data_table.DataTable>
  if @is_adding { <NewSupplyDialog on.close={@is_adding = false}/> }
  if @listings.first_where(it => it.id == @editing_id) is some(supply) {
    <EditSupplyDialog supply={supply} on.close={@editing_id = none}/>
  }
}
