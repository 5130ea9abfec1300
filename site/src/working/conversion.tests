import ../own/definitions { Definition }
import ../reading/parser { read_definition, read_target }
import ../units/standard { standard_catalog }
import ./asking { conversion_of, converted_back, result_of }
import ./samples/compound_units { Pair, sample_conversion }
import ./way_back { way_back }
import ../units/writing

expect result_of("1 gal/min/ft^2", "mm/h") == "2444.75 mm/h"
expect result_of("1 m", "ft + in") == "3 ft 428/127 in"
expect result_of("30 mpg", "L/100 km") == "flipped 112903/14400 L/100 km"
expect result_of("8 mph", "min + s per mile") == "flipped 7 min 30 s/mi"
expect result_of("1 L", "250 mL") == "4 × 250 mL"
expect result_of("1 ft lbf", "ft + in * lbf") == "12 in·lbf"
expect result_of("1 KiB", "bit") == "8192 bit"
expect result_of("5 mg/kg", "ppm") == "5 ppm"
expect result_of("1 cup", "g") == "mismatch"
expect result_of("0 mpg", "L/100 km") == "1 ÷ 0"
expect result_of("60 rpm", "Hz") == "mismatch"

expect result_of("98.6 °F", "°C") == "37 °C"
expect result_of("-40 °C", "°F") == "-40 °F"
expect result_of("0 K", "°F") == "-459.67 °F"
expect result_of("0 °C", "mK") == "273150 mK"
expect result_of("10 K", "°R") == "18 °R"
expect result_of("10 Δ°C", "°F") == "18 °F"
expect result_of("5 °C/min", "°F/h") == "540 °F/h"
expect result_of("5 °C/min × 2 min", "°F", sense: :change) == "18 °F"

test "there and back through the fields' text gives the original" (
  amount: i16,
  pairs: List<Pair>,
  is_flipped: Bool,
) {
  there = sample_conversion(amount, pairs, is_flipped and amount != 0)
  returned = converted_back(there).answer() else panic("there's no answer")
  expect writing.write(standard_catalog, returned)
    == writing.write(standard_catalog, there.quantity)
}

expect way_back(standard_catalog, conversion_of("-1/7 pc^-6", "m^-6")) is not none
expect way_back(standard_catalog, conversion_of("1 Ypc^24", "ym^24")) is none

const own_catalog: Catalog = definitions.build([
  Definition { name: "albumin", text: "66 kDa" },
  Definition { name: "arc", text: "2 rad" },
  Definition { name: "bend", text: "3 arcs" },
  Definition { name: "tilt", text: "5 ° arc/rad" },
]).catalog

// The same units, but with other numbers for the three that aren't exact.
const nudged_catalog: Catalog = nudged([("pc", 2), ("Da", 3), ("rad", 5)])

fn nudged(nudges: [(Str, Int)]) -> Catalog {
  var catalog = Catalog()
  for index in 0..own_catalog.size() {
    var unit = copy own_catalog.unit(UnitId { index })
    factor = nudges.first_where(((symbol, _)) => symbol == unit.symbols[0])?.1 else 1
    if edit unit.meaning is :defined(ratio) { ratio.top = ratio.top.times(Fraction(factor)) }
    catalog.add(unit)
  }

  catalog
}

fn depends_on_no_rounded_number(conversion: Conversion) -> Bool {
  Conversion(nudged_catalog, conversion.quantity, conversion.target).outcome == conversion.outcome
}

test "an answer is called exact just when no rounded number has a part in it" (
  pairs: List<Pair>,
  is_flipped: Bool,
) {
  conversion = sample_conversion(3, pairs, is_flipped)
  expect conversion.is_exact == depends_on_no_rounded_number(conversion)
}

test "between any two units, just what a rounded number affects is marked as not exact" {
  catalog = own_catalog
  units = List.filled_by(catalog.size(), index => UnitId { index })
  for from in units {
    quantity = read_definition(catalog, catalog.symbol(from))
    for to in units {
      if not catalog.unit_dimension(from).matches(catalog.unit_dimension(to)) { continue }
      conversion = Conversion(catalog, quantity, read_target(catalog, catalog.symbol(to)))
      expect conversion.is_exact == depends_on_no_rounded_number(conversion)
      for factor in Route.all.flat_map(route => conversion.factors(catalog, route)) {
        text = writing.ratio_text(catalog, factor.ratio)
        expect (text, factor.is_exact) == (text, nudged_catalog.size_of(factor.ratio).is_one())
      }
    }
  }
}

test "a rounded number that's inside both units cancels, and leaves the answer exact" {
  for (quantity, target, is_exact) in [
    ("1 fc", "lx", true), ("1 sr", "mrad^2", true), ("1 kDa", "Da", true),
    ("1 lm", "cd deg^2", false), ("1 kDa", "g", false),
  ] {
    conversion = conversion_of(quantity, target)
    expect conversion.is_exact == is_exact and depends_on_no_rounded_number(conversion) == is_exact
  }
}
