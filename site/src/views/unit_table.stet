import extra/data_table { DataTable, column }
import ../units/catalog { Catalog }
import ../units/listing { list_units }

pub view UnitTable(catalog: Catalog) {
  live columns = [
    column("name", "Unit"),
    column("symbols", "Symbol"),
    column("kind", "Measures", filter: true),
    column("definition", "Defined as", sortable: false, searchable: false),
    column("prefixes", "Prefixes", sortable: false, searchable: false),
  ]
  live table = data_table.table(list_units(catalog), listing => listing.name, @columns)

  <div class="card" style.background="var(--background)">
    <DataTable table={@table} label="Units"/>
  </div>
}
