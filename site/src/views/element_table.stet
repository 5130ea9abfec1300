import fields
import extra/data_table { column }
import ../chemistry/elements

data Row { number: Int, symbol: Text, name: Text, weight: Text }
Row is fields.Fields

const rows: List<Row> = elements.all.map(element => Row {
  number: element.number,
  symbol: element.symbol,
  name: element.name,
  weight: element.weight?.figures else "none",
})

pub view ElementTable() {
  live columns = [
    column("number", "Number"),
    column("symbol", "Symbol"),
    column("name", "Element"),
    column("weight", "Atomic weight", sortable: false, searchable: false),
  ]
  live table = data_table.table(rows, row => row.symbol, @columns, is_paged: false)

  <div class="card stack">
    <p class="muted">
      "Molar masses are added up from these, IUPAC's abridged standard atomic weights. An element "
      "that has none can't be in a formula."
    </p>
    <div class="row"><data_table.Search table={@table}/></div>
    <data_table.Table table={@table} label="Elements" style.max-height="26rem"/>
  </div>
}
