// What the page does with a degree that may be a reading or a change.
import test_tabs { BrowserTab, css, open_tab, wait }
import ../visitor { ask, retype, shown, typed }

with test_tabs

fn gas_law(degrees: Str) -> Text { "1 mol × 8.314 J/mol K × {degrees} °C ÷ 1 atm" }

fn is_asking(tab: BrowserTab) -> Bool {
  shown(tab, "#choice [aria-pressed=false]") == "A reading | A change"
    and tab.count(css("#answer, .chain, .rulers")) == 0
    and tab.is_disabled("Convert back")
}

fn chosen(tab: BrowserTab) -> Text { shown(tab, "#choice [aria-pressed=true]") }

// Changes the text in one edit, where `type` would pass through other units on the way.
fn rewrite(tab: BrowserTab, field: Str, text: Str) {
  tab.press_in(field, "ctrl+a")
  tab.paste(field, text)
}

test "the gas law asks once, and keeps the choice until the units change" {
  tab = ask(gas_law("25"), "L")
  expect is_asking(tab)
  tab.click("A reading")
  wait(1s)
  tab.reload()
  expect shown(tab, "#answer, #exactness") == "≈ 24.4640 L | Exactly 24788191/1013250 L"
  expect chosen(tab) == "A reading" and shown(tab, ".chain li").contains("× (25 + 273.15) °C")
  expect shown(tab, ".note strong") == "Counted from absolute zero."
  rewrite(tab, "I have", gas_law("0"))
  expect shown(tab, "#answer") == "≈ 22.4127 L"
  rewrite(tab, "I have", gas_law("-40"))
  expect shown(tab, "#answer") == "≈ 19.1306 L"
  rewrite(tab, "I have", gas_law("-300"))
  expect shown(tab, "#answer, #no-answer")
    == "−300 °C is below absolute zero, and nothing is that cold."
  expect chosen(tab) == "A reading"
  tab.type("I want", "kg")
  expect shown(tab, "#leftover, #choice") == "Left over: volume per mass"
  tab.type("I want", "L")
  expect is_asking(tab)
}

test "a choice outlasts each keystroke of a number" {
  tab = ask(gas_law("25"), "L")
  tab.click("A reading")
  for number in ["2", "", "-", "-4", "1/", "1/2", "1,", "1e", "2 ×", "2 × 10^", "2.5 × 10^1"] {
    rewrite(tab, "I have", gas_law(number))
  }

  expect shown(tab, "#answer") == "≈ 24.4640 L"
}

test "the caret stays where a number is being edited" {
  tab = ask("2 × 25 °C", "K")
  tab.click("A reading")
  tab.press_in("I have", "end")
  for key in ["left", "left", "left", "backspace", "backspace", "-", "4", "0"] { tab.press(key) }
  expect (typed(tab), shown(tab, "#answer")) == ("2 × -40 °C → K", "= 466.3 K")
}

test "a choice goes with any other units, even by way of text that can't be read" {
  tab = ask("300 K × 2", "°C")
  for target in ["°F", "1/(2 °F)", "°C"] {
    tab.click("A change")
    rewrite(tab, "I want", "°?")
    rewrite(tab, "I want", target)
    expect is_asking(tab)
  }

  tab.click("A change")
  tab.click("Another example")
  wait(1s)
  expect not tab.address().contains("degrees")
}

test "a choice can be switched, and each meaning converts back" {
  tab = ask("2 L × 50 °C ÷ 25 °C", "L")
  for (choice, answer) in [
    ("A reading", "≈ 2.16770 L | Exactly 12926/5963 L"),
    ("A change", "= 4 L | Exact, with nothing rounded."),
  ] {
    tab.click(choice)
    expect shown(tab, "#answer, #exactness") == answer and tab.is_focused(choice)
    tab.click("Convert back")
    expect (chosen(tab), shown(tab, "#answer")) == (choice, "= 2 L × 50 °C ÷ 25 °C")
    tab.click("Convert back")
    expect typed(tab) == "2 L × 50 °C ÷ 25 °C → L"
  }
}

test "each meaning comes out as it does by hand" {
  tab = open_tab("/")
  for (quantity, target, reading, change) in [
    ("100 g × 4.184 J/g °C × 25 °C", "kJ", "≈ 124.746 kJ", "= 10.46 kJ"),
    ("300 K × 2", "°C", "= 326.85 °C", "= 600 °C"),
    ("1 atm × 22.4 L ÷ 1 mol ÷ 0.08206 L atm/mol K", "°C", "≈ −0.179003 °C", "≈ 272.971 °C"),
    ("0.01 /K", "°C", "Flipped = −173.15 °C", "Flipped = 100 °C"),
  ] {
    retype(tab, quantity, target)
    expect is_asking(tab)
    tab.click("A reading")
    expect shown(tab, "#answer") == reading
    tab.click("A change")
    expect shown(tab, "#answer") == change
  }
}

test "a reading that's flipped converts back without asking" {
  tab = ask("25 °C", "1/K")
  tab.click("A reading")
  expect shown(tab, "#answer, #exactness") == "Flipped ≈ 0.00335402 per K | Exactly 20/5963 per K"
  expect shown(tab, ".note").contains("the other halves, counting from absolute zero.")
  tab.click("Convert back")
  expect shown(tab, "#answer") == "Flipped = 25 °C"
}

test "a degree that isn't doubtful is converted without asking" {
  tab = open_tab("/")
  for (quantity, target, answer) in [
    ("100 g × 4.184 J/g °C × 25 Δ°C", "kJ", "= 10.46 kJ"),
    ("350 °F", "°C", "≈ 176.667 °C"),
    ("20 deltaC", "°F", "= 36 °F"),
    ("2 °C/min", "°F/h", "= 216 °F/h"),
    ("4.184 J/g °C", "Btu/lb °F", "≈ 0.999331 Btu/(lb·°F)"),
  ] {
    retype(tab, quantity, target)
    expect shown(tab, "#choice, #answer") == answer
  }
}

test "sliding keeps the choice" {
  tab = ask("25 °C × 2 J/K", "J")
  tab.click("A reading")
  tab.type("Slide along the rulers", "20")
  expect (typed(tab), shown(tab, "#answer")) == ("0 °C × 2 J/K → J", "= 546.3 J")
}

test "a link with no such choice asks" {
  expect is_asking(open_tab("/?have=300+K*2&want=degC&degrees=neither"))
}

test "a temperature that's supplied or guessed is asked about too" {
  tab = ask("1 mol × 8.314 J/mol K ÷ 1 atm", "L")
  tab.type(css("#supplied"), "0 °C")
  tab.press("enter")
  expect is_asking(tab)
  tab.click("A reading")
  expect shown(tab, "#answer") == "≈ 22.4127 L"
  tab.type("I have", "2 L × 50 C ÷ 25 K")
  tab.click("2 L × 50 °C ÷ 25 K → L")
  expect is_asking(tab)
}

test "the choice and a long chain of readings fit a phone" {
  tab = ask("1 mol × 8.314 J/mol K × 25 °C ÷ 1 atm", "L × 50 °C ÷ -40 °F")
  tab.resize(360, 800)
  tab.click("A reading")
  expect shown(tab, "#answer") != ""
  for part in ["html", "#choice", ".chain"] { expect not tab.overflows_horizontally(css(part)) }
}

test "the offer of °C only adds degree signs, and then the page asks" {
  tab = ask("(2 mol)(8.314 J/mol K)(25 C)", "J")
  tab.click(css("#guess button"))
  expect typed(tab) == "(2 mol)(8.314 J/mol K)(25 °C) → J" and is_asking(tab)
  tab.click("A reading")
  expect shown(tab, "#exactness") == "Exactly 4957.6382 J"
  tab.click("A change")
  expect shown(tab, "#answer, #exactness") == "= 415.7 J | Exact, with nothing rounded."
}

test "a gas law with a plain C or F gets its reading by the offer" {
  (quantity, target, answer) = each(
    ("2 atm × 5 L/(0.08206 L atm/mol K × 25 C)", "mol", "≈ 0.408727 mol"),
    ("1 mol × 0.08206 L atm/mol K × 25 C / 1 atm", "L", "≈ 24.4662 L"),
    ("1 mol × 0.08206 L atm/mol K × 77F / 1 atm", "L", "≈ 24.4662 L"),
  )
  tab = ask(quantity, target)
  tab.click(css("#guess button"))
  tab.click("A reading")
  expect shown(tab, "#answer") == answer
}
