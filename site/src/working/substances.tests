import ../numbers/fraction { Fraction }
import ../numbers/samples { ratio_of }
import ../own/definitions { Definition }
import ../reading/parser
import ../units/writing
import ./asking { converted_back, drawn, result_of }
import ./attempt { Attempt }
import ./rulers
import ./samples/substance_problems { Chemistry, Named, Typed }
import ./way_back { way_back }

const own_catalog: Catalog = definitions.build([
  Definition { name: "scoop", text: "2 cup × 0.5 g/mL" },
  Definition { name: "pair", text: "2 atoms" },
]).catalog

expect result_of("25 g NaCl ÷ 58.5 g/mol", "mol NaCl") == "50/117 mol NaCl"
expect result_of("25 g NaCl × 58.44 g/mol", "mol") == "mismatch"
expect result_of("58.5 g NaCl/mol", "mol/g") == "flipped 2/117 mol/g"
expect result_of("1 kg H2O × 2 m/s^2", "N") == "2 N"
expect result_of("1 lb 4 oz NaCl", "oz") == "20 oz NaCl"
expect result_of("20 oz", "lb + oz NaCl") == "1 lb 4 oz NaCl"
expect result_of("8.314 J/mol K", "J/mol °C") == "8.314 J/(mol·°C)"

expect result_of("2 mol Cu", "atoms") == "1204428152000000000000000 atom Cu"

expect result_of("2 mol H2O", each("atoms", "atoms of H2O", "pairs"), catalog: own_catalog)
  == "H₂O has more than one atom, so count it in molecules or formula units."

expect drawn("25 g NaCl ÷ 58.5 g/mol", "mol", route: :every_step)
  == "25 [g NaCl] × 1 mol NaCl / 58.5 [g NaCl] ≈ 0.4274 mol NaCl"

expect drawn("2 M NaOH × 3 L", "mol", route: :every_step)
  == "2 [M NaOH] × 3 [L] × 1 mol NaOH / 1 [L] [M NaOH] = 6 mol NaOH"

expect drawn("1 scoop NaCl", "g", route: :every_step, catalog: own_catalog)
  .starts_with("1 [scoop NaCl] × 1 [cup] g NaCl / 1 [mL] [scoop NaCl]")

expect drawn("1 slug Fe", "g", route: :every_step)
  == "1 [slug Fe] × 8.896443230521 × 10¹² g Fe / 609,600,000 [slug Fe] ≈ 14,590 g Fe"

expect drawn("2 kg^2 CO", "g^2", route: :every_step)
  == "2 [(kg CO)²] × 1,000² (g CO)² / 1 [(kg CO)²] = 2,000,000 (g CO)²"

expect result_of("25 g NaCl", "mol") == "≈ 0.427789 mol NaCl"
expect result_of("25 g", "mol of NaCl") == "≈ 0.427789 mol NaCl"
expect result_of("1 lb 4 oz NaCl", "mol") == "≈ 9.70210 mol NaCl"
expect result_of("100 mg C6H12O6/dL", "mmol/L") == "≈ 5.55074 mmol C₆H₁₂O₆/L"
expect result_of("2.4 g of Mg", "mol") == "≈ 0.0987451 mol of Mg"
expect result_of("9 g H2O", "molecules") == "≈ 3.00856 × 10²³ molecule H₂O"
expect result_of("9 g H2O", "atoms").starts_with("H₂O has more than one atom")
expect result_of("1 molecule H2O", "amu") == "≈ 18.0150 Da H₂O"
expect result_of("2 mol He × (500 m/s)^2", "J") == "≈ 2,001.3 J"
expect result_of("2 L/g O2", "mol/L") == "flipped ≈ 0.0156260 mol O₂/L"
expect result_of("20 oz NaCl", "lb + oz") == "1 lb 4 oz NaCl"
expect result_of("29 g NaCl / 2 kg H2O", "mol NaCl/kg H2O") == "≈ 0.248118 mol NaCl/kg H₂O"
expect result_of("8 g O2", "L") == "mismatch"
expect result_of("4 g^2 NaCl", "mol^2") == "mismatch"
expect result_of("25 g", "mol") == "mismatch"

test "a mole weighs its molar mass, with or without “of”" {
  (typed, grams) = each(
    ("Ca(OH)2", "74.092 g Ca(OH)₂"),
    ("(NH4)2SO4", "132.134 g (NH₄)₂SO₄"),
    ("CuSO₄·5H₂O", "249.677 g CuSO₄·5H₂O"),
    ("C2H6", "30.07 g C₂H₆"),
    ("CO", "28.01 g CO"),
    ("Co", "58.933 g Co"),
  )
  expect result_of("1 mol {each("", "of ")}{typed}", "g") == "≈ {grams}"
}

expect drawn("25 mg NaCl", "mmol", route: :every_step)
  == "25 [mg NaCl] × 1 [g NaCl] / 1,000 [mg NaCl] × 1 [mol NaCl] / 58.44 [g NaCl] "
    + "× 1,000 mmol NaCl / 1 [mol NaCl] ≈ 0.4278 mmol NaCl"

expect drawn("2/mol NaCl", "g", route: :every_step)
  == "1 [mol NaCl] / 2 × 58.44 g NaCl / 1 [mol NaCl] ≈ 29.22 g NaCl"

expect result_of("10 g H2", "g H2O") == "mismatch"
expect result_of("1 mol C2H5OH", "mol CH3OCH3") == "mismatch"
expect result_of("10 g H2 × 2 mol H2O / 2 mol H2", "g H2O") == "≈ 89.3601 g H₂O"
expect result_of("10 g H2 ÷ 2 g H2/mol H2 × 1 mol H2O / 1 mol H2", "mol H2O") == "5 mol H₂O"
expect result_of("2 mol H2/mol O2", "mol O₂/mol H₂") == "flipped 0.5 mol O₂/mol H₂"
expect result_of("2 mol H2/mol O2", "g O2/g H2") == "flipped ≈ 7.93601 g O₂/g H₂"
expect result_of("5 g NaCl/kg H2O", "mg NaCl/g H2O") == "5 mg NaCl/g H₂O"
expect result_of("1 kg H2O × 2 m/s^2 × 1 g H2/g H2", "N") == "mismatch"
expect result_of("2 (g NO2)^2/mol N2O4", "(mol NO2)^2/mol N2O4").starts_with("≈ 0.000944974 ")

expect result_of("25 mL × 0.1 M NaOH × 1 mol H2SO4 / 2 mol NaOH ÷ 10 mL", "M H2SO4")
  == "0.125 M H₂SO₄"

expect result_of("10 g H2 × 2 mol H2O / 2 mol H2", "g").starts_with("“g” names no substance.")

expect result_of("10 g H2 ÷ 2.016 g/mol × 1 mol H2O / 1 mol H2 × 18.015 g/mol", "g H2O")
  .starts_with("“g” names no substance.")

expect result_of("1 mol Cu × 1 mol H2 / 1 mol Cu", "atoms H2")
  .starts_with("H₂ has more than one atom")

expect result_of("1 mol H2 × 1 mol Cu / 2 mol H2", "pairs Cu", catalog: own_catalog)
  == "150553519000000000000000 pair Cu"

// What README.md's rules for substances give, worked out with no catalog and no dimensions.
type Expected = refused | mismatch | number(Fraction, is_flipped: Bool, is_exact: Bool)

fn by_the_rules(chemistry: Chemistry) -> Expected {
  (have, want) = chemistry.units()
  named = Named.all.filter(substance => (have + want).any(typed => typed.substance == substance))
  if named.size > 1 and (have + want).any(typed => typed.substance is none) { return :refused }
  for exponent in [1, -1] {
    left = have + want.map(typed => Typed { ..typed, power: -exponent * typed.power })
    var value = Fraction(Int(chemistry.amount) + 1), cancels = true, is_exact = true
    for typed in left {
      value = value.times(ratio_of(typed.unit.top, typed.unit.bottom).raised_to(typed.power))
    }

    groups: List<Named?> = if named.is_empty() { [none] } else { named.map(one => some(one)) }
    for group in groups {
      own = left.filter(typed => typed.substance is none or typed.substance == group)
      mass = own.sum(typed => if typed.unit.is_mass { typed.power } else { 0 })
      is_too_often = mass.abs() > named.size and named.size < 2
      if own.sum(typed => typed.power) != 0 or is_too_often { cancels = false }
      if mass != 0 { is_exact = false }
      value = value.times(ratio_of(1000, group?.thousandths else 1000).raised_to(mass))
    }

    if cancels {
      return :number(value.raised_to(exponent), exponent < 0, is_exact)
    }
  }

  :mismatch
}

test "any question about substances gets what the rules say, and converts back" (
  chemistry: Chemistry,
) {
  conversion = Attempt(own_catalog, chemistry.question()).conversion() else {
    expect by_the_rules(chemistry) == :refused
    return
  }

  amount = conversion.outcome.amount() else {
    expect by_the_rules(chemistry) == :mismatch
    return
  }

  expect by_the_rules(chemistry) == :number(amount, conversion.is_flipped(), conversion.is_exact)
  returned =
    converted_back(conversion, catalog: own_catalog).answer() else panic("there's no answer")
  expect writing.write(own_catalog, returned) == writing.write(own_catalog, conversion.quantity)
}

// The substance that some text names for each of its units, above the bar and then below it.
fn labels(text: Str) -> List<Substance?> {
  ratio = parser.read_quantity(own_catalog, text).ratio()
  (ratio.above() + ratio.below())
    .filter(term => own_catalog.takes_formula(term.unit))
    .map(term => term.unit.substance)
}

test "among several units of matter, only those that were typed with a substance are shown with one" (
  chemistry: Chemistry,
) {
  question = chemistry.question()
  conversion = Attempt(own_catalog, question).conversion() else return
  found = conversion.answer() else return
  back = way_back(own_catalog, conversion) else panic("there's no way back")
  span = rulers.span_around(own_catalog, conversion)
  upper = rulers.upper_ruler(own_catalog, conversion, span).title
  lower = rulers.lower_ruler(own_catalog, conversion, span).title
  for (typed, shown) in [
    (question.target, writing.write(own_catalog, found).text()),
    (question.target, lower.trim_prefix("× ")),
    (question.target, back.quantity),
    (question.quantity, upper.trim_prefix("× ")),
    (question.quantity, back.target),
  ] {
    expect labels(shown)
      == if labels(typed) is [none] { [conversion.substances().first()] } else { labels(typed) }
  }
}
