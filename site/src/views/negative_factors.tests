// What the page does with a factor that's negative or zero.
import test_tabs { css, open_tab }
import ../visitor { answer_to, ask, retype, shown, typed }

with test_tabs

test "a heat of reaction stays where it was typed, with its minus" {
  tab = ask("16 g CH4 × -890 kJ/mol", "kJ")
  expect shown(tab, "#answer") == "≈ −887.615 kJ"
  expect tab.texts(css(".chain li")).first_items(2) == ["16 g CH₄", "× −890 kJ over mol CH₄"]
  expect shown(tab, "#have-status") == "grams of CH₄ times -890 kilojoules per mole"
  expect shown(tab, ".face .title") == "g CH₄ × -890 kJ/mol | kJ"
}

test "a weight is negative, wherever its minus is" {
  quantity =
    each("2 kg * -9.8 m/s^2", "2 kg × (−9.8 m/s^2)", "(2 kg)(-9.8 m/s^2)", "(-2 kg)(9.8 m/s^2)")
  expect shown(ask(quantity, "N"), "#answer, #exactness")
    == "= −19.6 N | Exact, with nothing rounded."
}

test "brackets side by side keep their minuses" {
  tab = ask("(-2 kg)(-9.8 m/s^2)", "N")
  expect tab.texts(css(".chain li")).first_items(2) == ["−2 kg", "× −9.8 m over s²"]
  expect shown(tab, "#have-status") == "kilograms times -9.8 meters per second squared"
  expect shown(tab, ".flag") == "−2 kg × -9.8 m/s² | 19.6 N"
}

test "the rulers run opposite ways, and sliding keeps the minus" {
  tab = ask("2 kg * -9.8 m/s^2", "N")
  expect shown(tab, ".flag") == "2 kg × -9.8 m/s² | −19.6 N"
  expect shown(tab, ".upper .roomy text") == "0 | 0.5 | 1 | 1.5 | 2 | 2.5 | 3 | 3.5 | 4"
  expect shown(tab, ".lower .roomy text") == "0 | −5 | −10 | −15 | −20 | −25 | −30 | −35"

  // The 2 is halfway along, and −20 is just past it.
  expect tab.attribute(css(".upper .roomy text", text: "2"), "x") == "50%"
  expect tab.attribute(css(".lower .roomy text", text: "−20"), "x")?.starts_with("51.02") == true
  tab.type("Slide along the rulers", "60")
  expect (typed(tab), shown(tab, "#answer")) == ("3 kg × -9.8 m/s² → N", "= −29.4 N")
}

test "signs multiply as in arithmetic" {
  set_time_limit(120s)
  tab = open_tab("/")
  for (quantity, target, answer) in [
    ("-30 m/s / -6 m/s^2", "s", "= 5 s"),
    ("-445 kJ ÷ -890 kJ/mol CH4", "g CH4", "≈ 8.0215 g CH₄"),
    ("250 g × 4.184 J/g °C × -15 Δ°C", "kJ", "= −15.69 kJ"),
    ("0.5 × 2 kg × (-3 m/s)^2", "J", "= 9 J"),
    ("3 × -5 ft 3 in", "ft + in", "= −15 ft 9 in"),
    ("10 m / -2 s", "s/m", "Flipped = −0.2 s/m"),
  ] {
    expect answer_to(tab, quantity, target) == answer
  }
}

test "a target's factor can be negative, and converts back" {
  tab = ask("-19.6 N", "kg × -9.8 m/s^2")
  expect shown(tab, "#answer") == "= 2 kg × -9.8 m/s²"
  expect shown(tab, "#want-status") == "kilograms times -9.8 meters per second squared"
  tab.click("Convert back")
  expect (typed(tab), shown(tab, "#answer")) == ("2 kg × -9.8 m/s² → N", "= −19.6 N")
}

test "a minus doesn't hide a mismatch" {
  expect shown(ask("2 kg × -9.8 m/s", "N"), "#answer, #leftover") == "Left over: time"
}

test "there's no subtraction, and no dividing by zero" {
  tab = open_tab("/")
  for (quantity, target, marked) in [
    ("5 ft - 3 in", "in", "-"),
    ("10 m -2 s", "m s", "-"),
    ("10 m/-2 s", "m/s", "-"),
    ("2 kg × --3 m", "kg m", "-"),
    ("2 kg ÷ 0 s", "kg/s", "0 s"),
  ] {
    retype(tab, quantity, target)
    expect (shown(tab, "mark"), shown(tab, "#answer")) == (marked, "")
  }
}

test "cooling is asked about, and works as a change" {
  tab = ask("250 g × 4.184 J/g °C × -15 °C", "kJ")
  expect shown(tab, "#choice button, #answer") == "A reading | A change"
  tab.click("A change")
  expect shown(tab, "#answer") == "= −15.69 kJ" and shown(tab, ".chain li").contains("× −15 °C")
  tab.click("A reading")
  expect shown(tab, "#exactness") == "Exactly 270.0249 kJ"
}

test "a factor of zero goes first, and is what the slider changes" {
  tab = ask("2 kg × 0 m/s^2", "N")
  expect shown(tab, "#answer, .flag") == "= 0 N | 0 m/s² × 2 kg | 0 N"
  tab.type("Slide along the rulers", "30")
  expect (typed(tab), shown(tab, "#answer")) == ("3 m/s² × 2 kg → N", "= 6 N")
}

test "no change in temperature takes no heat" {
  tab = ask("250 g × 4.184 J/g °C × 0 °C", "kJ")
  tab.click("A change")
  expect shown(tab, "#answer") == "= 0 kJ"
  tab.click("A reading")
  expect shown(tab, "#exactness") == "Exactly 285.7149 kJ"
}

test "a minus before a bracket is on the whole product, and not on its reading" {
  (quantity, answer, change, back) = each(
    ("-(25 °C × 0.1 kJ/K)", "= −29.815 kJ", "= −2.5 kJ", "= 25 °C × -0.1 kJ/K"),
    (
      "2 mol × -(25 °C × 0.1 kJ/mol K)",
      "= −59.63 kJ",
      "= −5 kJ",
      "= 2 mol × -0.1 kJ/(mol·K) × 25 °C",
    ),
  )
  tab = ask(quantity, "kJ")
  tab.click("A change")
  expect shown(tab, "#answer") == change
  tab.click("A reading")
  expect shown(tab, "#answer, #exactness") == "{answer} | Exact, with nothing rounded."
  expect shown(tab, ".chain li").contains("(25 + 273.15) °C")
  expect not shown(tab, ".chain li").contains("−25")
  tab.click("Convert back")
  expect shown(tab, "#answer") == back
}

test "a minus that's only on a reading is below zero" {
  tab = ask(each("(-25 °C × 0.1 kJ/K)", "0.1 kJ/K × -(25 °C)", "-(25 °C) × 0.1 kJ/K"), "kJ")
  tab.click("A reading")
  expect shown(tab, "#answer") == "= 24.815 kJ"
}
