// What the page makes of a question that names a substance.
import test_tabs { BrowserTab, css, wait }
import ../visitor { answer_to, ask, shown, typed }

with test_tabs

test "a molar mass joins the chain, is added up, and converts back" {
  tab = ask("25 g NaCl", "mol")
  expect shown(tab, "#answer") == "≈ 0.427789 mol NaCl"
  expect shown(tab, "#exactness")
    == "Not exact, since a molar mass comes from measured atomic weights."
  expect shown(tab, ".chain .line") == "25 g NaCl | 1 mol NaCl | 58.44 g NaCl | 0.427789 mol NaCl"
  expect shown(tab, ".chain del") == "g NaCl | g NaCl"
  expect shown(tab, ".note") == "Molar mass of NaCl. 22.990 for Na + 35.45 for Cl = 58.44 g/mol."
  tab.click("Convert back")
  expect (typed(tab), shown(tab, "#answer")) == ("625/1461 mol NaCl → g NaCl", "≈ 25 g NaCl")
}

test "the substance has subscripts everywhere, and the slider and the address keep it" {
  tab = ask("5 mol Ca(OH)2", "g")
  expect shown(tab, ".field p") == "moles of Ca(OH)₂ | grams"
  expect shown(tab, ".face .title") == "mol Ca(OH)₂ | g Ca(OH)₂"
  expect shown(tab, ".flag") == "5 mol Ca(OH)₂ | 370.46 g Ca(OH)₂"
  expect shown(tab, ".note")
    .ends_with("40.078 for Ca + 2 × 15.999 for O + 2 × 1.008 for H = 74.092 g/mol.")
  tab.type("Slide along the rulers", "20")
  wait(1s)
  tab.reload()
  expect (typed(tab), shown(tab, "#answer")) == ("2 mol Ca(OH)₂ → g", "≈ 148.184 g Ca(OH)₂")
}

test "a gas law with a substance still asks about its degree" {
  tab = ask("8 g O2 × 0.08206 L atm/mol K × 25 °C ÷ 1 atm", "L")
  expect shown(tab, "#answer") == ""
  tab.click("A reading")
  expect shown(tab, "#answer") == "≈ 6.11693 L"
  tab.click("Convert back")
  expect shown(tab, "#answer").starts_with("≈ 8 g O₂ × 0.08206 L·atm/(mol·K) × 25 °C")
}

test "atoms are refused for a formula with more than one" {
  tab = ask("9 g H2O", "atoms")
  expect shown(tab, "#answer, #no-answer")
    == "H₂O has more than one atom, so count it in molecules or formula units."
}

test "a slash's second reading is offered with its substance" {
  tab = ask("25 g H₂O/18 g/mol", "mol")
  tab.click("25 g H₂O ÷ 18 g/mol → mol")
  expect shown(tab, "#exactness") == "Exactly 25/18 mol H₂O"
}

test "one substance isn't turned into another, and what's left is named" {
  tab = ask("10 g H2", "g H2O")
  expect (shown(tab, "#leftover"), shown(tab, "#answer")) == ("Left over: H₂ per H₂O", "")
  expect shown(tab, "#reason").starts_with("You have H₂ and want H₂O.")
  expect shown(tab, ".chain .result .line") == "H₂ | H₂O"
  tab.type("I have", "2 M HCl")
  expect shown(tab, "#leftover") == "Left over: HCl per H₂O per volume"
}

fn supply(tab: BrowserTab, quantity: Str) {
  tab.type(css("#supplied"), quantity)
  tab.click("Put it in the chain")
}

test "a mole ratio can be supplied either way up, and then both molar masses are in the chain" {
  tab = ask("10 g H2", "g H2O")
  expect tab.count(css(".paper form button[type=button]")) == 0
  supply(tab, each("2 mol H2O / 2 mol H2", "2 mol H2 / 2 mol H2O"))
  expect shown(tab, "#answer") == "≈ 89.3601 g H₂O"
  expect shown(tab, ".chain .line")
    == "10 g H₂ | 2 mol H₂O | 2 mol H₂ | 1 mol H₂ | 2.016 g H₂ | 18.015 g H₂O | 1 mol H₂O | 89.3601 g H₂O"
  expect tab.count(css(".note")) == 2
  tab.click("Convert back")
  expect shown(tab, "#answer").starts_with("≈ 10 g H₂ × ")
  tab.click("Convert back")
  tab.type("I want", "g")
  expect shown(tab, "#answer, #no-answer").starts_with("“g” names no substance.")
}

test "what doesn't make the question convert is refused, with the reason" {
  tab = ask("10 g H2", "g H2O")
  supply(tab, "1 mol O2 / 2 mol H2")
  expect shown(tab, "form .danger") == "That's O₂ per H₂, and what's missing is H₂ per H₂O."
  supply(tab, "1 mol H2O/mol")
  expect shown(tab, "form .danger").starts_with("“mol” names no substance.")
  expect typed(tab) == "10 g H2 → g H2O"
}

test "a molar volume fills the gap from grams to liters, and another material's density isn't offered" {
  tab = ask("8 g O2", "L")
  expect shown(tab, "#leftover") == "Left over: density"
  expect tab.count(css(".paper form button[type=button]")) == 0
  supply(tab, "2 s")
  expect shown(tab, "form .danger") == "That's time, and what's missing is density."
  supply(tab, "22.4 L/mol")
  expect (typed(tab), shown(tab, "#answer")) == ("8 g O2 × 22.4 L/mol → L", "≈ 5.60035 L")
  tab.type("I have", "2 mol H2O")
  expect shown(tab, ".paper form button[type=button]") == "Water, 1 g/mL"
}

test "a formula after a volume is refused, with a hint" {
  tab = ask("25 mL NaOH", "L")
  expect (shown(tab, "mark"), shown(tab, "#answer")) == ("NaOH", "")
  expect shown(tab, "#have-status").contains("A formula goes right after a unit of mass")
  tab.type("I have", "3 KW")
  expect shown(tab, "[role=option]").starts_with("kW kilowatt")
}

test "a formula that's also a unit stays that unit, and “of” is offered" {
  tab = ask("2.4 g Mg", "mol")
  expect shown(tab, "#answer") == ""
  expect shown(tab, "#caution").starts_with("Without “of”, Mg is the megagram. Did you mean")
  tab.click("2.4 g of Mg → mol")
  expect (shown(tab, "#answer"), shown(tab, "#caution")) == ("≈ 0.0987451 mol of Mg", "")
  tab.click("Convert back")
  expect (tab.value("I want"), shown(tab, "#answer")) == ("g of Mg", "≈ 2.4 g of Mg")
  expect shown(ask("8.314 J/mol K", "cal/mol K"), "#answer, #caution") == "≈ 1.98709 cal/(mol·K)"
}

test "a mixed form keeps its substance on the way back" {
  tab = ask("1 lb 4 oz NaCl", "mol")
  expect shown(tab, "#answer") == "≈ 9.70210 mol NaCl"
  tab.click("Convert back")
  expect (tab.value("I want"), shown(tab, "#answer")) == ("lb + oz NaCl", "≈ 1 lb 4 oz NaCl")
}

test "a change of zero in brackets keeps the substance" {
  tab = ask("(2 g H2O)(0 °C)", "mol·K")
  tab.click("A change")
  expect shown(tab, "#answer") == "≈ 0 mol H₂O·K"
}

test "a molality's kilograms aren't labeled as the salt" {
  target = each("mol/kg", "mol NaCl/kg")
  tab = ask("29 g NaCl / 2 kg", target)
  expect shown(tab, "#answer") == "≈ 0.248118 {target}"
  expect shown(tab, ".lower .title, .flag.below") == "{target} | 0.248118 {target}"
  expect shown(tab, ".upper .title") == "g NaCl/2 kg"
  tab.click("Convert back")
  expect (typed(tab), shown(tab, "#answer"))
    == ("725/2922 {target} → g NaCl/2 kg", "≈ 29 g NaCl/2 kg")
}

test "a mole ratio is read back the way up that it was typed" {
  tab = ask("10 g H2 × 1 mol O2 / 2 mol H2", "g O2")
  expect shown(tab, "#answer") == "≈ 79.3601 g O₂"
  expect shown(tab, "#have-status") == "grams of H₂ times 1 mole of O₂ per 2 moles of H₂"
  expect shown(tab, ".upper .title, .flag.above")
    == "g H₂ × 1 mol O₂/2 mol H₂ | 10 g H₂ × 1 mol O₂/2 mol H₂"
  tab.type("Slide along the rulers", "20")
  expect tab.value("I have") == "4 g H₂ × 1 mol O₂/2 mol H₂"
}

test "an oxidation state gets no number, and is said to be one" {
  tab = ask("", "")
  for (quantity, target) in [
    ("1 mol Cu(II)SO4", "g"),
    ("52 mg Cr(VI)/L", "mM"),
    ("1 mol", "g of Fe(III)"),
  ] {
    expect answer_to(tab, quantity, target) == ""
    expect shown(tab, ".field .danger")
      .ends_with("A Roman numeral in brackets is an oxidation state, so leave it out.")
  }
}

test "iodine and other brackets are weighed" {
  tab = ask("", "g")
  for (formula, answer) in [
    ("CuSO4", "≈ 159.602 g CuSO₄"),
    ("PbI2", "≈ 461 g PbI₂"),
    ("Fe(NO3)3", "≈ 241.857 g Fe(NO₃)₃"),
  ] {
    tab.type("I have", "1 mol {formula}")
    expect shown(tab, "#answer") == answer
  }
}
