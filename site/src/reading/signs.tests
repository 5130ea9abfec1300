import ../numbers/numerals
import ../units/standard { standard_catalog }
import ./helpers { blamed, rewritten }
import ./parser { read_quantity, read_target }
import ./problem { Problem }

fn number(text: Str) -> Text {
  numerals.exact(read_quantity(standard_catalog, text).ratio().value())
}

test number {
  "2 m x -3"            => "-6"
  "2 m times − 3"       => "-6"
  "2 m*-1 1/2"          => "-3"
  "2 m × -10^2"         => "-200"
  "2 m × -2 million"    => "-4000000"
  "2 kg × -gee"         => "-2"
  "2 × (-3 m)^2"        => "18"
  "2 × -(3 m)^2"        => "-18"
  "2 × (-2 m)^-3"       => "-0.25"
  "2 × -(-3 m)"         => "6"
  "12 m/(-2 s)"         => "-6"
  "126 in ÷ -5 ft 3 in" => "-2"
  "(-5' 3\")^2"         => "3969"
  "2 × -(5 ft) + 3 in"  => "-126"
  "2 g O2(-3 J/g)"      => "-6"
}

expect blamed(
  read_quantity,
  each("2 m /-3 s", "2 m/ -3 s", "2 m per -3 s", "2 m · -3 s", "2 m/-(3 s)"),
) == "-"

expect blamed(
  read_quantity,
  each("--2 m", "2 m × -", "2 m × - × 3", "2 × 5 ft -3 in", "5 ft + -3 in"),
) == "-"

expect blamed(read_quantity, each("5 ft + (-3 in)", "(-3 in) + 5 ft", "2 × -5 ft + (-3 in)"))
  == "(-3 in)"

expect blamed(read_quantity, "2 × -3 °C + 5 K") == "3 °C + 5 K"
expect blamed(read_quantity, "2 m/-3 °C s") == "-3"
expect read_target(standard_catalog, each("-2 m", "m/-2 s", "m - s")) fails Problem { .. }

expect number(each("2 m × 0", "2 m × -0 s", "0 m × 0 s", "2 m ÷ 3 s × (4 × 0)")) == "0"
expect blamed(read_quantity, each("2 m ÷ -0 s", "2 m / -0 s", "0 m × 0 ÷ 0 s")) == "0 s"
expect blamed(read_quantity, each("2 m ÷ (-3 × 0)", "2 m/(-3 × 0)")) == "(-3 × 0)"
expect read_target(standard_catalog, each("m × 0", "m × -0 s", "(-2 m)(0)")) fails Problem { .. }

test rewritten {
  "-(25 °C) × 2"         => "-25 °C × 2"
  "-(25 °C × 2)"         => "25 °C × -2"
  "-(25 °C / 50 °C)"     => "25 °C ÷ 50 °C × -1"
  "-(25 °C)^2"           => "-1 × (25 °C)²"
  "-(25 °C)^2 (3) × 4 m" => "-1 × (25 °C)² × 3 × 4 m"
  "2 m × -(25 °C)^2"     => "2 m × -1 × (25 °C)²"
  "2 m × -0 ft 3 in"     => "2 m × -3 in"
}

// Picking a suggestion replaces what's blamed, and that mustn't take the minus with it.
expect blamed(read_quantity, "2 m × -blink") == "blink"
