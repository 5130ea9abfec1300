import ../own/definitions { Definition }
import ../units/writing
import ./attempt { Attempt }
import ./chain { lay_out }
import ./conversion { Question }
import ./samples { chain_text }

const own_catalog: Catalog = definitions.build([
  Definition { name: "scoop", text: "2 cup × 0.5 g/mL" },
  Definition { name: "pair", text: "2 atoms" },
]).catalog

fn answer(quantity: Str, target: Str) -> Text {
  attempt = Attempt(own_catalog, Question { quantity, target })
  conversion = attempt.conversion else return attempt.refusal?.message else "no conversion"
  found = conversion.answer() else return "mismatch"
  text = if conversion.is_exact {
    writing.write(own_catalog, found).text()
  } else {
    "≈ {writing.write(own_catalog, found, digits: 6).text()}"
  }

  if conversion.is_flipped() { "flipped {text}" } else { text }
}

fn drawn(quantity: Str, target: Str) -> Text {
  conversion =
    Attempt(own_catalog, Question { quantity, target }).conversion else panic("it's refused")
  chain_text(lay_out(own_catalog, conversion, :every_step, 4))
}

expect answer("25 g NaCl ÷ 58.5 g/mol", "mol NaCl") == "50/117 mol NaCl"
expect answer("25 g NaCl × 58.44 g/mol", "mol") == "mismatch"
expect answer("58.5 g NaCl/mol", "mol/g") == "flipped 2/117 mol NaCl/g NaCl"
expect answer("1 kg H2O × 2 m/s^2", "N") == "2 N"
expect answer("1 lb 4 oz NaCl", "oz") == "20 oz NaCl"
expect answer("20 oz", "lb + oz NaCl") == "1 lb 4 oz NaCl"
expect answer("8.314 J/mol K", "J/mol °C") == "8.314 J/(mol·°C)"

expect answer("2 mol Cu", "atoms") == "1204428152000000000000000 atom Cu"

expect answer("2 mol H2O", each("atoms", "atoms of H2O", "pairs"))
  == "H₂O has more than one atom, so count it in molecules or formula units."

expect drawn("25 g NaCl ÷ 58.5 g/mol", "mol")
  == "25 [g NaCl] × 1 mol NaCl / 58.5 [g NaCl] ≈ 0.4274 mol NaCl"

expect drawn("2 M NaOH × 3 L", "mol")
  == "2 [M NaOH] × 3 [L] × 1 mol NaOH / 1 [L] [M NaOH] = 6 mol NaOH"

expect drawn("1 scoop NaCl", "g")
  .starts_with("1 [scoop NaCl] × 1 [cup] g NaCl / 1 [mL] [scoop NaCl]")

expect drawn("1 slug Fe", "g")
  == "1 [slug Fe] × 8.896443230521 × 10¹² g Fe / 609,600,000 [slug Fe] ≈ 14,590 g Fe"

expect drawn("2 kg^2 CO", "g^2")
  == "2 [(kg CO)²] × 1,000² (g CO)² / 1 [(kg CO)²] = 2,000,000 (g CO)²"

expect answer("25 g NaCl", "mol") == "≈ 0.427789 mol NaCl"
expect answer("25 g", "mol of NaCl") == "≈ 0.427789 mol NaCl"
expect answer("1 lb 4 oz NaCl", "mol") == "≈ 9.70210 mol NaCl"
expect answer("100 mg C6H12O6/dL", "mmol/L") == "≈ 5.55074 mmol C₆H₁₂O₆/L"
expect answer("2.4 g of Mg", "mol") == "≈ 0.0987451 mol of Mg"
expect answer("9 g H2O", "molecules") == "≈ 3.00856 × 10²³ molecule H₂O"
expect answer("9 g H2O", "atoms").starts_with("H₂O has more than one atom")
expect answer("1 molecule H2O", "amu") == "≈ 18.0150 Da H₂O"
expect answer("2 mol He × (500 m/s)^2", "J") == "≈ 2,001.3 J"
expect answer("2 L/g O2", "mol/L") == "flipped ≈ 0.0156260 mol O₂/L"
expect answer("8 g O2", "L") == "mismatch"
expect answer("4 g^2 NaCl", "mol^2") == "mismatch"
expect answer("25 g", "mol") == "mismatch"

test "a mole weighs its molar mass, with or without “of”" {
  (typed, grams) = each(
    ("Ca(OH)2", "74.092 g Ca(OH)₂"),
    ("(NH4)2SO4", "132.134 g (NH₄)₂SO₄"),
    ("CuSO₄·5H₂O", "249.677 g CuSO₄·5H₂O"),
    ("C2H6", "30.07 g C₂H₆"),
    ("CO", "28.01 g CO"),
    ("Co", "58.933 g Co"),
  )
  expect answer("1 mol {each("", "of ")}{typed}", "g") == "≈ {grams}"
}

expect drawn("25 mg NaCl", "mmol")
  == "25 [mg NaCl] × 1 [g NaCl] / 1,000 [mg NaCl] × 1 [mol NaCl] / 58.44 [g NaCl] "
    + "× 1,000 mmol NaCl / 1 [mol NaCl] ≈ 0.4278 mmol NaCl"

expect drawn("2/mol NaCl", "g") == "1 [mol NaCl] / 2 × 58.44 g NaCl / 1 [mol NaCl] ≈ 29.22 g NaCl"
