import ../own/definitions { Definition }
import ../units/standard { standard_catalog }
import ../units/writing
import ./parser

fn read_with(catalog: Catalog, text: Str) -> Text {
  quantity = parser.read_quantity(catalog, text) catch problem {
    return "[{text[problem.from..problem.to]}] {problem.message}"
  }

  written = writing.write(catalog, quantity).text()
  expect parser.read_quantity(catalog, written).measure == quantity.measure
  written
}

fn as_read(text: Str) -> Text { read_with(standard_catalog, text) }

test as_read {
  "25 g NaCl"                  => "25 g NaCl"
  "2 moles of H2O"             => "2 mol H₂O"
  "0.1 mM (NH4)2SO4"           => "0.1 mM (NH₄)₂SO₄"
  "3 troy ounces Au"           => "3 ozt Au"
  "3 oz. Cu"                   => "3 oz Cu"
  "3 formula units CuSO4·5H2O" => "3 formula unit CuSO₄·5H₂O"
  "1 g OF2"                    => "1 g OF₂"
  "100 mg C6H12O6/dL"          => "100 mg C₆H₁₂O₆/dL"
  "4 J/g H2O·K"                => "4 J/(g H₂O·K)"
  "4 kJ mol-1 NaCl"            => "4 kJ/mol NaCl"
  "4 g CO^2"                   => "4 (g CO)²"
  "(8 g O2)(2 L/mol)"          => "16 g O₂·L/mol"
  "8 g O2(2 L/mol)"            => "16 g O₂·L/mol"
  "1 lb 4 oz NaCl"             => "1 lb 4 oz NaCl"
  "1 lb NaCl + 4 oz"           => "1 lb 4 oz NaCl"
  "2.4 g of Mg"                => "2.4 g of Mg"
  "1 g H2"                     => "1 g H₂"
}

test "without “of”, a unit stays a unit" {
  text = each(
    "2.4 g Mg",
    "8 J/mol K",
    "8 J/mol (K)",
    "8 J mol-1 K-1",
    "1 g H^2",
    "1 g·H2",
    "1 kg-N2",
    "1 kg m2",
    "1 kg M2",
    "1 kg Hz2",
    "1 lb US gallon",
    "1 lb INCH",
    "1 fl oz H2",
    "1 foot pound N2",
    "1 mol C02",
    "1 J/mol K(2 K)",
    "1 kg (m/s)^2",
    "1 kg Pm2",
  )
  expect parser.read_quantity(standard_catalog, text)
    == parser.read_definition(standard_catalog, text)
}

expect as_read("1 mol of C02") == "[C02] A count can't start with a zero. Oxygen is the letter O."
expect as_read("1 mol of nacl") == "[nacl] Each element starts with a capital letter, as in NaCl."
expect as_read("1 mol of Ca(OH") == "[Ca(OH] A bracket in the formula isn't closed."
expect as_read("1 mol of Tc") == "[Tc] There's no standard atomic weight for technetium, Tc."
expect as_read("1 mol of") == "[of] A formula is missing here."
expect as_read("1 g NaCl 2 mg KCl") == "[1 g NaCl 2 mg KCl] Different substances can't be added up."

expect as_read("1 (g {"(".repeat(30)}H{")999".repeat(30)})^24")
  .ends_with("These numbers are too long to work with.")

const own_catalog: Catalog = definitions.build([
  Definition { name: "pinch", text: "0.3 g" },
  Definition { name: "of", text: "2 m" },
  Definition { name: "CO", text: "3 s" },
  Definition { name: "odd", text: "1 g H2" },
  Definition { name: "salt", text: "1 g NaCl" },
]).catalog

expect read_with(own_catalog, "2 pinches NaCl") == "2 pinch NaCl"
expect read_with(own_catalog, "2 g of") == "2 g·of"
expect read_with(own_catalog, "2 g CO") == "2 g·CO"
expect read_with(own_catalog, "2 g of CO") == "2 g of CO"

test "a definition takes no formula" {
  odd = own_catalog.find("odd") else panic("it's read as a gram times a henry squared")
  expect own_catalog.unit_dimension(odd).power("current") == -4 and own_catalog.find("salt") is none
}
