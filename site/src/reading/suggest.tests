import ../units/standard { standard_catalog }

fn symbols(word: Str) -> Text {
  suggest(standard_catalog, word).map(suggestion => suggestion.symbol).join(" ")
}

expect symbols("MPH") == "mph"
expect symbols("kwh") == "kWh"
expect symbols("gb").starts_with("GB Gbit ")
expect symbols("kilome") == "km kt kph"
expect symbols(each("galon", "galolns")) == "gal"
expect symbols("farenheight") == "" and symbols("farenheit") == "°F"
expect symbols("kilo").starts_with("km kg ")
expect symbols("kgs") == "kg"
expect symbols("qqq") == ""
expect symbols("parts") == "ppm ppb"

fn first_symbol(word: Str) -> Text { symbols(word).cut(' ').0 }

test first_symbol {
  "Mpa"    => "MPa"
  "kohms"  => "kΩ"
  "mmoles" => "mmol"
  "Mbytes" => "MB"
  "mbars"  => "mbar"
  "Mhz"    => "MHz"
  "furl"   => "furlong"
}
