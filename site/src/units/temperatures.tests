import ../reading/parser { read_quantity }
import ./standard { standard_catalog }

fn passes(text: Str) -> Text {
  measure = read_quantity(standard_catalog, text).measure
  results = [
    ("amount_degree", amount_degree(standard_catalog, measure) is not none),
    ("is_bare", is_bare(standard_catalog, measure.ratios)),
    ("thermometer", thermometer(standard_catalog, measure) is not none),
  ]
  results.filter(result => result.1).map(result => "{result.0}").join(" ")
}

test passes {
  "25 °C"         => "amount_degree is_bare thermometer"
  "300 K"         => "is_bare thermometer"
  "5 Δ°C"         => "is_bare"
  "25 °C × 2 mol" => "amount_degree"
  "300 K × 1"     => "thermometer"
  "2 mol × 25 °C" => ""
  "2 °C/min"      => ""
}

test "a lone degree keeps its number in either shape" (number: i16) {
  quantity = read_quantity(standard_catalog, "{number} °F × {number} °F")
  [amount, factor] = quantity.ratios() else panic("there are two fractions")
  expect as_factor(amount) == factor and as_amount(factor) == amount
  for position in 0..2 {
    expect degree_at(standard_catalog, quantity, position)?.1 == Fraction(number)
  }
}
