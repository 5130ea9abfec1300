// Describes each unit in a catalog, for the table of all units.
import fields
import ./catalog { Catalog, Unit }
import ./kinds
import ./prefix { PrefixSet }
import ./writing

pub data Listing { name: Text, symbols: Text, kind: Text, definition: Text, prefixes: Text }
pub Listing is fields.Fields

pub fn list_units(catalog: Catalog) -> List<Listing> {
  catalog.units_in_use().map(id => {
    unit = catalog.unit(id)
    Listing {
      name: catalog.name(id),
      symbols: unit.symbols.first_items(2).join(", "),
      kind: kinds.describe(catalog.unit_dimension(id)),
      definition: definition_text(catalog, unit),
      prefixes: prefix_text(unit.prefixes),
    }
  })
}

fn definition_text(catalog: Catalog, unit: Unit) -> Text {
  :defined(ratio) = unit.meaning else return "a base unit"
  text = writing.ratio_text(catalog, ratio)
  if unit.origin is :freezes_at(reading) { return "{text}, with freezing at {reading}" }
  if unit.is_exact { text } else { "about {text}" }
}

table prefix_text(prefixes: PrefixSet) -> Str {
  :plain   => "none"
  :metric  => "all metric"
  :large   => "kilo and up"
  :digital => "kilo, kibi and up"
}
