// Generated conversions between compound units.
import ../asking { conversion_of }
import ../conversion { Conversion }

const families = [
  "m mm km in ft mi nmi pc", "g kg mg lb oz t slug", "s ms min h yr", "L mL gal tsp cc",
  "J kWh Btu cal eV", "Pa psi kPa atm", "mph kn", "rad mrad ° rev", "K °C °F Δ°F °R", "% ppm",
]

// One unit of a quantity, and a unit of the same kind for its target.
pub data Pair { family: u8, from: u8, to: u8, is_squared: Bool, is_below: Bool }

fn term_text(pair: Pair, choice: u8, is_flipped: Bool) -> Text {
  units = families[pair.family % families.size].split_text(" ")
  sign = if pair.is_below != is_flipped { "-" } else { "" }
  " ({units[choice % units.size]})^{sign}{if pair.is_squared { 2 } else { 1 }}"
}

// Builds a conversion between compound units that measure the same thing, or its reciprocal.
pub fn sample_conversion(amount: Int, pairs: [Pair], is_flipped: Bool) -> Conversion {
  from = pairs.first_items(3).map(pair => term_text(pair, pair.from, false)).join("")
  to = pairs.first_items(3).map(pair => term_text(pair, pair.to, is_flipped)).join("")
  conversion_of("{amount}/7{from}", "1{to}")
}
