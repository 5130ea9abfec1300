import ../numbers/numerals { with_power }
import ../reading/parser { read_quantity, read_target }
import ../units/standard { standard_catalog }
import ./chain { Link, Side }
import ./conversion { Conversion }

pub fn conversion_of(quantity: Str, target: Str) -> Conversion {
  catalog = standard_catalog
  Conversion(catalog, read_quantity(catalog, quantity), read_target(catalog, target))
}

const families = [
  "m mm km in ft mi nmi pc", "g kg mg lb oz t slug", "s ms min h yr", "L mL gal tsp cc",
  "J kWh Btu cal eV", "Pa psi kPa atm", "mph kn", "rad mrad ° rev", "K °C °F Δ°F °R", "% ppm",
]

// One unit of a quantity, and a unit of the same kind for its target.
pub data Pair { family: u8, from: u8, to: u8, is_squared: Bool, is_below: Bool }

fn term_text(pair: Pair, choice: u8, is_flipped: Bool) -> Text {
  units = families[pair.family % families.size].split_text(" ")
  sign = if pair.is_below != is_flipped { "-" } else { "" }
  " ({units[choice % units.size]})^{sign}{if pair.is_squared { 2 } else { 1 }}"
}

// Builds a conversion between compound units that measure the same thing, or its reciprocal.
pub fn sample_conversion(amount: Int, pairs: [Pair], is_flipped: Bool) -> Conversion {
  from = pairs.first_items(3).map(pair => term_text(pair, pair.from, false)).join("")
  to = pairs.first_items(3).map(pair => term_text(pair, pair.to, is_flipped)).join("")
  conversion_of("{amount}/7{from}", "1{to}")
}

// Writes a chain on one line, with what's struck in square brackets.
pub fn chain_text(links: [Link]) -> Text {
  texts = links.map(link => {
    below = if link.bottom.is_empty() { "" } else { " / {side_text(link.bottom)}" }
    "{link.sign} {side_text(link.top)}{below}"
  })

  texts.join(" ").trim()
}

fn side_text(side: Side) -> Text {
  marks = side.marks.map(mark => {
    (whole, left) = (with_power(mark.symbol, mark.power), with_power(mark.symbol, mark.left))
    if mark.left == mark.power {
      whole
    } else if mark.left == 0 {
      "[{whole}]"
    } else {
      "[{whole}]→{left}"
    }
  })

  "{side.number} {marks.join(" ")}".trim()
}
