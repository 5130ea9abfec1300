import ../units/standard { standard_catalog }
import ./samples { conversion_of }

fn filled(quantity: Str, target: Str, supplied: Str) -> Text {
  :mismatched(leftover) = conversion_of(quantity, target).outcome else panic("there's no gap")
  fill(standard_catalog, Question { quantity, target }, leftover, supplied).quantity
}

expect filled("25 g / 2 L", "M", "58.44 g/mol") == "25 g / 2 L ÷ 58.44 g/mol"
expect filled("5 ft 11 in", "m/s", "1 / 3 s") == "5 ft 11 in × 1 per 3 s"
expect filled("1 m^12/ft^11", "1", "2 m") == "1 m^12/ft^11 ÷ 2 m"

expect filled("1 m^12/ft^11", "s", "5 km/h") fails Refusal {
  message: "With that put in, the quantity would be too much to work with.",
}
