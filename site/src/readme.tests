// What README.md tells a reader to type, which has to come out as it's shown there.
import test_tabs { css }
import ./visitor { ask, shown }
import ./working/asking { result_of }

test "the first conversion has the chain and the answer that README.md gives" with test_tabs {
  tab = ask("90 km/h", "m/s")
  expect tab.texts(css(".chain li")) == [
    "90 km over h",
    "× 1 h over 60 min",
    "× 1 min over 60 s",
    "× 1,000 m over 1 km",
    "= 25 m over s",
  ]
  expect shown(tab, ".chain del") == "km | h | h | min | min | km"
  expect shown(tab, "#answer, #exactness") == "= 25 m/s | Exact, with nothing rounded."
}

test "what Limits says to write instead gets the number that was meant" {
  (quantity, target, answer) = each(
    ("4x0.5 L", "L", "2 L"),
    ("5 per 100 thousand", "ppm", "50 ppm"),
    ("10 mg/5 ppm", "kg", "2 kg"),
    ("5 mi / 3/4 h", "mph", "20/3 mph"),
    ("5 ft 11 in × 2", "ft + in", "11 ft 10 in"),
    ("7 lb 2/3 oz", "lb", "169/24 lb"),
    ("2 kg x -gee", "N", "-19.6133 N"),
    ("1 mol × 0.08206 L atm/mol K × 25 °C ÷ atm", "L", "24.466189 L"),
    ("2 L × 50 degC/25 degC", "L", "12926/5963 L"),
    ("0.1 M NO3", "g/L", "≈ 6.2004 g NO₃/L"),
    ("10 g H2 × 1 mol O2 / 2 mol H2", "g O2", "≈ 79.3601 g O₂"),
    ("10 g Cu × 2 mol Ag / 1 mol Cu", "g Ag", "≈ 33.9502 g Ag"),
    ("1 long ton", "kg", "1016.0469088 kg"),
    ("58 g NaCl/kg H2O", "kg H2O/mol NaCl", "flipped ≈ 1.00759 kg H₂O/mol NaCl"),
    ("1 mol NaCl ÷ 0.5 mol NaCl/kg H2O", "kg H2O", "2 kg H₂O"),
  )
  expect result_of(quantity, target, sense: :reading) == answer
}
