import ../own/definitions { Definition }
import ../units/standard { standard_catalog }

fn symbols(word: Str) -> Text {
  suggest(standard_catalog, word).map(suggestion => suggestion.symbol).join(" ")
}

expect symbols("MPH") == "mph"
expect symbols("kwh") == "kWh"
expect symbols("gb").starts_with("GB Gbit ")
expect symbols("kilome") == "km kt kph"
expect symbols(each("galon", "galolns")) == "gal"
expect symbols("farenheight") == "" and symbols("farenheit") == "°F"
expect symbols("kilo").starts_with("km kg ")
expect symbols("kgs") == "kg"
expect symbols("qqq") == ""
expect symbols("parts") == "ppm ppb"

fn first_symbol(word: Str) -> Text { symbols(word).cut(' ').0 }

test first_symbol {
  "Mpa"    => "MPa"
  "kohms"  => "kΩ"
  "mmoles" => "mmol"
  "Mbytes" => "MB"
  "mbars"  => "mbar"
  "Mhz"    => "MHz"
  "furl"   => "furlong"
}

const own_catalog: Catalog =
  definitions.build([Definition { name: "smoot", text: "67 in" }]).catalog

// Each bit of `capitals` gives one letter its case.
fn in_any_case(spelling: Str, capitals: u16) -> Text {
  var text = ""
  for at, letter in spelling.char_list() {
    is_capital = (capitals >> (at % 16)) & 1 == 1
    text.push_char(if is_capital { unicode.upper_char(letter) } else { unicode.lower_char(letter) })
  }

  text
}

test "the first suggestion keeps a prefix, however the unit after it is spelled" (
  choice: u8,
  prefix: Prefix,
  capitals: u16,
) {
  takers = own_catalog.units_in_use().filter(id => own_catalog.unit(id).prefixes.has(prefix))
  meant = UnitId { ..takers[choice % takers.size], prefix }
  unit = own_catalog.unit(meant)
  for start in prefix.typed_symbols() {
    for spelling in unit.symbols + unit.names.flat_map(name => [name.singular, name.plural]) {
      word = start + in_any_case(spelling, capitals)

      // Nothing is suggested for a known word, and "dah" is both a dAh and a daH.
      if own_catalog.find(word) is not none or word == "dah" { continue }
      first = suggest(own_catalog, word).first() else panic("{word} gets no suggestion")
      expect (word, own_catalog.find(first.symbol)) == (word, meant)
    }
  }
}
