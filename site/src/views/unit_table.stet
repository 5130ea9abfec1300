import extra/data_table { column }
import ../units/catalog { Catalog }
import ../units/listing { list_units }

pub view UnitTable(catalog: Catalog) {
  live columns = [
    column("name", "Unit"),
    column("symbols", "Symbol"),
    column("kind", "Measures", filter: true),
    column("definition", "Defined as", sortable: false, searchable: false),
    column("prefixes", "Prefixes", sortable: false, searchable: false),
  ]
  live table =
    data_table.table(list_units(catalog), listing => listing.name, @columns, is_paged: false)

  <div class="card stack">
    <div class="row">
      <data_table.Search table={@table}/>
      <data_table.Filter table={@table} field="kind"/>
    </div>
    <data_table.Table table={@table} label="Units" style.max-height="26rem"/>
  </div>
}
