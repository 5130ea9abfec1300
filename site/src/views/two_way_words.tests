// What the page makes of a word that may be a formula or a unit.
import test_tabs { BrowserTab, css }
import ../visitor { ask, retype, shown, typed }

with test_tabs

fn is_held(tab: BrowserTab) -> Bool {
  tab.count(css("#answer, .chain, .rulers, #leftover, #choice, #caution, #no-answer")) == 0
    and tab.count(css("#held")) == 1
    and tab.is_disabled("Convert back")
}

fn add_of(tab: BrowserTab) {
  expect is_held(tab)
  tab.click(css(".paper button"))
}

test "burning magnesium gets no number while Mg may be the megagram" {
  tab = ask("24 g Mg × 1 mol MgO / 1 mol Mg", each("g MgO", "g"))
  expect is_held(tab)
  expect shown(tab, "#guess").starts_with(
    "Mg may be magnesium or the megagram. Write “g of Mg” for the substance, or “g·Mg” for the unit."
  )
}

test "one button makes magnesium of each Mg, and the question is then like any other" {
  tab = ask("24 g Mg × 1 mol MgO / 1 mol Mg", "g MgO")
  add_of(tab)
  expect typed(tab) == "24 g of Mg × 1 mol MgO / 1 mol of Mg → g MgO"
  expect shown(tab, "#answer") == "≈ 39.7982 g MgO"
  tab.click("Convert back")
  expect shown(tab, "#answer").starts_with("≈ 24 g of Mg ")
  retype(tab, "24 g Mg × 1 mol MgO / 1 mol Mg", "g")
  add_of(tab)
  expect shown(tab, "#answer, #no-answer").starts_with("“g” names no substance.")
}

test "carbon, nitrogen and potassium get their numbers once the button is pressed" {
  (quantity, target, answer) = each(
    ("12 g C × 1 mol CO2 / 1 mol C", "g CO2", "≈ 43.9687 g CO₂"),
    ("50 g NH3 × 1 mol N / 1 mol NH3", "g N", "≈ 41.1221 g of N"),
    ("39 g K × 1 mol H2 / 2 mol K", "g H2", "≈ 1.00547 g H₂"),
    ("3 g CO2/g C", "mol CO2/mol C", "≈ 0.818764 mol CO₂/mol of C"),
  )
  tab = ask(quantity, target)
  add_of(tab)
  expect shown(tab, "#answer") == answer
}

test "a question is held up whether or not it would have converted" {
  tab = ask("10 g Mg", "g Pt")
  expect shown(tab, "#guess").contains("Pt may be platinum or the petatonne.")
  add_of(tab)
  expect shown(tab, "#answer, #leftover") == "Left over: Mg per Pt"
  retype(tab, "24 g Mg", "g MgO")
  add_of(tab)
  expect shown(tab, "#answer, #leftover") == "Left over: Mg per MgO"
}

test "a word is asked about before a degree or a slash is" {
  tab = ask("8 g O2 × 8.314 J mol-1 K-1 × 25 °C", "J")
  expect is_held(tab) and shown(tab, "#guess").contains("“mol-1·K” for the unit.")
  expect is_held(ask("24 g Mg/24.3 g Mg/mol", "mol MgO"))
}

test "a kelvin under a slash, and one two-way word by itself, have their numbers at once" {
  set_time_limit(120s)
  (quantity, target, answer) = each(
    ("8 g O2 × 0.08206 L atm/mol K × 298.15 K ÷ 1 atm", "L", "≈ 6.11693 L"),
    ("2 mol H2O × 4.184 J/(g K) × 10 K", "J", "≈ 1,507.50 J"),
    ("12 g C", "kg C", "= 0.012 kg·C"),
  )
  expect shown(ask(quantity, target), "#answer, #caution, #held") == answer
  expect shown(ask("4.184 J/g K × 18.015 g H2O/mol", "J/mol K"), "#exactness")
    .starts_with("Exactly 75.37476 J/")
}

test "a dot keeps a unit a unit, through the slider and converting back" {
  tab = ask("2 mol Cu × 96485 J/mol V × 1.1 V", "kJ")
  expect is_held(tab) and shown(tab, "#guess").contains("“mol·V” for the unit.")
  tab.type("I have", "2 mol Cu × 96485 J/mol·V × 1.1 V")
  expect shown(tab, "#answer") == "= 212.267 kJ"
  tab.click("Convert back")
  expect shown(tab, "#answer").starts_with("= 2 mol Cu × ")
  tab.click("Convert back")
  tab.type("Slide along the rulers", "20")
  expect shown(tab, "#answer") == "≈ 106.134 kJ"
}

// The page would write the C of what's supplied as mol·C, and so hide that it had been two-way.
test "the box for what's missing goes by the same rule" {
  (quantity, target, supplied, word) = each(
    ("44 g CO2", "L", "1 mol C / 1 mol CO2 × 0.44 L / 1 g C", "C may be carbon"),
    ("24 g Mg", "g", "1 mol MgO / 1 mol Mg", "Mg may be magnesium"),
  )
  tab = ask(quantity, target)
  tab.type(css("#supplied"), supplied)
  tab.click("Put it in the chain")
  expect (typed(tab), shown(tab, "#answer")) == ("{quantity} → {target}", "")
  expect shown(tab, "form .danger").starts_with(word)
}

test "a mistyped formula gets its reason, and no number" {
  tab = ask("44 g C02 × 1 mol O2 / 1 mol C02", "g O2")
  expect is_held(tab) and shown(tab, "#held").ends_with("Oxygen is the letter O.")
  tab.type("I have", "44 g CO2 × 1 mol O2 / 1 mol CO2")
  expect shown(tab, "#answer") == "≈ 31.9915 g O₂"
}
