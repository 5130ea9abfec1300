import test_tabs { css, open_tab }
import ../visitor { shown }

with test_tabs

test "each example comes out as it does by hand" {
  tab = open_tab("/")
  for answer in [
    "Flipped ≈ 7.84049 L/100 km",
    "≈ 5 ft 10.8661 in",
    "Left over: volume per mass",
    "≈ 176.667 °C",
    "Flipped ≈ 8 min 0.571973 s/mi",
    "≈ 89.3601 g H₂O",
    "≈ 220.632 kPa",
    "≈ 2 h 58.9570 min",
    "≈ 0.997857 cm/min",
    "≈ −887.615 kJ",
    "≈ 366.713 mm/h",
  ] {
    tab.click("Another example")
    expect shown(tab, "#answer, #leftover") == answer
  }

  tab.click(css("small", text: "An oven, whose zero moves"))
  expect shown(tab, "#answer") == "≈ 176.667 °C"
}

test "each sample in the help works" {
  tab = open_tab("/")
  tab.click("Help")
  var answers = List<Text>()
  for sample in tab.texts(css("dd button")) {
    tab.click(sample)
    answers.push(shown(tab, "#answer"))
  }

  expect answers == [
    "= 10.8 MJ",
    "≈ 32.1522 ft/s²",
    "= 4,184 J/(kg·K)",
    "≈ 0.427789 mol",
    "= 0.25 Hz",
    "≈ 118.294 mL",
    "= 34.925 mm",
    "≈ 3 kg 345.244 g",
    "≈ 189.271 L",
    "≈ −887.615 kJ",
    "= 10.46 kJ",
    "= 2.5 mmol NaOH",
    "≈ 0.0987451 mol of Mg",
    "≈ 39.7982 g MgO",
    "≈ 0.427789 mol NaCl",
    "≈ 31.9122 g O₂",
    "≈ 3.00856 × 10²³ molecules H₂O",
  ]
}

test "the table has standard units and the visitor's own" {
  tab = open_tab("/")
  tab.click("All units")
  tab.type(css("input[type=search]"), "furlong")
  expect shown(tab, "tbody tr > *") == "furlong | furlong | length | 660 ft | none"
  tab.type(css("input[type=search]"), "parsec")
  expect tab.is_visible("about 206264.80624709635516 au")
  tab.type(css("input[type=search]"), "pizza")
  expect shown(tab, "tbody tr > *") == "pizza | pizza | slice | 8 slice | all metric"
}

test "the atomic weights are listed as they're published" {
  tab = open_tab("/")
  tab.click("Elements")
  tab.type(css("input[type=search]"), "sodium")
  expect shown(tab, "tbody tr > *") == "11 | Na | sodium | 22.990"
  tab.type(css("input[type=search]"), "technetium")
  expect shown(tab, "tbody tr > *") == "43 | Tc | technetium | none"
}
