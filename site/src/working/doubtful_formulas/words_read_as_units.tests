import ../../own/definitions { Definition }

const own_catalog: Catalog = definitions.build([
  Definition { name: "pinch", text: "0.3 g" },
  Definition { name: "CO", text: "3 s" },
]).catalog

// Each two-way word, after the unit before it.
fn two_way_in(text: Str) -> Text {
  words_read_as_units(own_catalog, text)
    .filter_map(found => found.two_way.map(word => "{found.holder}: {word}"))
    .join(", ")
}

test two_way_in {
  "24 g Mg × 1 mol MgO / 1 mol Mg" => "g: Mg, mol: Mg"
  "3 troy ounces Pt"               => "troy ounces: Pt"
  "3 oz. C"                        => "oz: C"
  "0.1 M H^2"                      => "M: H"
  "2 pinches CO"                   => "pinches: CO"
  "96485 J/mol V"                  => "mol: V"
  "24 g (Mg)"                      => "g: Mg"
  "12 g C(s)"                      => "g: C"
  "12 g C(2 mol)"                  => "g: C"
  "1 g N(H)"                       => "g: N(H)"
}

expect two_way_in(
  each(
    "24 g of Mg",
    "24 g·Mg",
    "24 g · Mg",
    "24 g ⋅Mg",
    "24 g-Mg",
    "24 g*Mg",
    "24 g(Mg)",
    "24 Mg",
    "2 mL C",
    "1 fl oz C",
    "1 g NaCl K",
    "1 g H2",
    "1 g J",
    "1 g Pm",
    "1 mol C02",
    "1 kg (N m)",
    "1 kg (2 N)",
    "1 lb US gallon",
    "$3 (C)",
    "",
  )
) == ""

test "a K stays the kelvin after a unit that's under a slash with no number of its own" {
  text = each(
    "J/mol K",
    "J/(g K)",
    "J per mole K",
    "J / mol K",
    "J/mol (K)",
    "J/mol^2 K",
    "J/long ton K",
    "J/s mol K",
    "J/(m/s) mol K",
    "J/(s × mol K)",
    "2 L / 8 J/mol K",
    "J/2 s mol K",
    "per g K",
  )
  expect two_way_in(text) == ""
}

test "any other K is two-way" {
  text = each(
    "39 g K",
    "mol K",
    "J/2 mol K",
    "J/(1 mol K)",
    "J per 2 (mol K)",
    "J/2 square mol K",
    "J ÷ mol K",
    "J/s × mol K",
    "(J/s) mol K",
    "J/s × (mol K)",
    "J mol-1 K-1",
    "mol K/L",
  )
  expect two_way_in(text).ends_with(": K")
}
