import ../numbers/numerals
import ../units/standard { standard_catalog }
import ../units/writing
import ./helpers { rewritten }
import ./parser { read_definition, read_quantity, read_target }
import ./problem { Problem }

// The numbers that stand alone with a degree, apart from one that's the quantity's amount.
fn lone(text: Str) -> Text {
  measure = read_quantity(standard_catalog, text).measure
  measure.ratios.filter_map(ratio => numerals.exact((try ratio.lone_degree()).1)).join(" ")
}

expect lone(each("2 L × 25 °C", "2 L (25 degF)", "2 L*25 (°C)", "2 L × (25) ℃", "(2 L × 25° C)"))
  == "25"

expect lone(each("2 L/25 °C", "2 L / 25 °C", "2 L ÷ 25 °C", "2 L per 25 °C", "1/(25 °C)")) == "25"
expect lone(each("J/25 °C/mol", "J / 25 °C / mol", "J × 25 °C/1 atm", "J × 25 °C × mol")) == "25"
expect lone("2 L × 0 °C ÷ -40 °F / -3 °C (-1 °C)^2") == "0 -40 -3 -1"
expect lone(each("4 J/g °C", "2 °C/min", "3 s × 2 °C/min", "K / 2 °C/min", "m × 2/°C")) == ""

expect lone(each("m × 2 °C^2", "m × 2 °C s", "m × 2 °C (s)", "m × °C", "m × 2 K", "m × 2 Δ°C"))
  == ""

test rewritten {
  "2 L × (50 °C/25 °C)"  => "2 L × 50 °C ÷ 25 °C"
  "25 °C/2 atm"          => "25 °C ÷ 2 atm"
  "(2 mol)(25 °C)/(4 s)" => "2 mol/4 s × 25 °C"
  "-(25 °C) mol"         => "-25 °C × 1 mol"
  "-1 (25 °C)"           => "-1 × 25 °C"
  "3 W/(-40 °F)^4"       => "3 W ÷ (-40 °F)⁴"
  "25 × (°C)"            => "25 °C"
  "25 × 2 × °C"          => "25 °C × 2"
  "-25 °C (2 mol)"       => "-25 °C × 2 mol"
  "-25 °C (0 mol)"       => "0 mol × -25 °C"
  "-25 °C × 0 mol"       => "0 mol × -25 °C"
  "(25 °C)^2 (0 mol)"    => "0 mol × (25 °C)²"
  "(25 °C)"              => "25 °C"
  "(300 K × 2)"          => "600 K × 1"
}

expect lone(each("m × -2 °C/min", "m × -2 K", "m × 0 °C/min")) == ""
expect lone(each("m × -2 (°C)", "m × -(2) °C", "m × -(2 °C)", "m/-2 °C", "m per -2 °C")) == "-2"
expect lone(each("m × -(2 °C)^2", "m × -3 (2 °C)", "m × -(-2 °C)")) == "2"

// Only a reading may be a divisor of zero, or have a minus after any slash. A definition has none.
expect lone(each("m/-2 °C s", "m/-2 K", "m ÷ 0 °C/min", "5 °C - 2 °C")) fails Problem { .. }
expect read_definition(standard_catalog, each("m × -2 °C", "m × 0 °C")) fails Problem { .. }
expect read_target(standard_catalog, "-2 °C/min") fails Problem { .. }

expect lone(each("m (1e99 °C)^20", "m" + " × 1e99 °C".repeat(20))) fails Problem {
  message: "These numbers are too long to work with.",
  ..,
}

test "the line under a field has each lone degree's number" {
  quantity = read_quantity(standard_catalog, "L × -4 °F/(1 °C)^2")
  expect writing.in_words(standard_catalog, quantity.measure)
    == "liters times -4 degrees Fahrenheit divided by (1 degree Celsius)²"
}
