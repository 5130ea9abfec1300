import ../reading/samples { pick }
import ../units/standard { standard_catalog }
import ./asking { conversion_of }

fn filled(quantity: Str, target: Str, supplied: Str) -> Text {
  :mismatched(leftover) = conversion_of(quantity, target).outcome else panic("there's no gap")
  fill(standard_catalog, Question { quantity, target }, leftover, supplied).quantity
}

expect filled("25 g / 2 L", "M", "58.44 g/mol") == "25 g / 2 L ÷ 58.44 g/mol"
expect filled("5 ft 11 in", "m/s", "1 / 3 s") == "5 ft 11 in × 1 per 3 s"
expect filled("1 m^12/ft^11", "1", "2 m") == "1 m^12/ft^11 ÷ 2 m"
expect filled("2 J", "W", "3 m/s / 500 nm") == "2 J × 3 m/(500 nm·s)"

expect filled("2 J/K", "J", "-40 °C") == "2 J/K × -40 °C"
expect filled("2 J/K", "J", "-2 × -3 K") == "2 J/K × 6 K"
expect filled("2 J", "J/K", "0 °F") == "2 J ÷ 0 °F"
expect filled("2 J/mol K", "J", "3 mol × 25 °C") == "2 J/mol K × (3 mol × 25 °C)"
expect filled("2 J/mol K", "J", "-25 °C/2 × mol") == "2 J/mol K × (-25 °C × 1 mol/2)"

expect filled("2 J/K", "J", each("0 K", "-2 × 25 °C", "2 × -3 K", "25 °C ÷ -2")) fails Refusal {
  message: "It has to be more than zero.",
}

expect filled("1 m^12/ft^11", "s", "5 km/h") fails Refusal {
  message: "With that put in, the quantity would be too much to work with.",
}

const angles: List<Str> = ["rev", "rad", "°", "rpm s", "mrad", "sr/rad", "arcmin^-1"]
const others: List<Str> = ["1", "m", "N m", "kg/s", "Hz"]

// The dimension can't tell which of the two is meant, so one button alone would be a guess.
test "wherever an angle is left over, it can be filled by a turn or by a radian" (
  angle: u8,
  other: u8,
  is_wanted: Bool,
) {
  (has, lacks) = ("{pick(others, other)} × {pick(angles, angle)}", pick(others, other))
  (quantity, target) = if is_wanted { (lacks, has) } else { (has, lacks) }
  :mismatched(leftover) = conversion_of(quantity, target).outcome else panic("there's no gap")
  offered = fillers(standard_catalog, Question { quantity, target }, leftover)
  expect offered.map(((filler, _)) => "{filler.quantity}") == ["1 rev", "1 rad"]
}
