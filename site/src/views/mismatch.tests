import test_tabs { css }
import ../visitor { ask, retype, shown, typed }

with test_tabs

test "different things aren't converted, and the leftover is named" {
  tab = ask("3 gal/min", "mm/h")
  expect (shown(tab, "#leftover"), shown(tab, "#answer")) == ("Left over: area", "")
  expect shown(tab, "#reason").starts_with("You have flow rate and want speed.")
  expect shown(tab, ".chain .result") == "= length²"
  expect shown(tab, ".chain del") == "3 | time | time | length"
  expect tab.is_visible("What's missing is area. Divide by it, and the rest will cancel.")
  expect tab.is_disabled("Convert back")
}

test "what's missing can be supplied, but nothing else can" {
  tab = ask("3 gal/min", "mm/h")
  for (supplied, refusal) in [
    ("20 ft", "That's length, and what's missing is area."),
    ("0 acre", "It has to be more than zero."),
    ("2 lawns", "“lawns” isn't a known unit."),
  ] {
    tab.type(css("#supplied"), supplied)
    expect shown(tab, "form .danger") == ""
    tab.press("enter")
    expect (shown(tab, "form .danger"), typed(tab)) == (refusal, "3 gal/min → mm/h")
  }

  tab.type(css("#supplied"), "4 ft * 5 ft")
  tab.click("Put it in the chain")
  expect (typed(tab), shown(tab, "#answer")) == ("3 gal/min ÷ 20 ft·ft → mm/h", "≈ 366.713 mm/h")
}

test "a familiar density is multiplied or divided, as the gap needs" {
  tab = ask("2 L", "g")
  expect shown(tab, "#leftover") == "Left over: volume per mass"
  expect tab.is_visible("What's missing is density. Multiply by it, and the rest will cancel.")
  expect tab.count(css(".paper form button[type=button]")) == 4
  tab.click("Flour, 0.53 g/mL")
  expect shown(tab, "#answer") == "= 1,060 g"
  retype(tab, "170 g", "mL")
  tab.click("Sugar, 0.85 g/mL")
  expect (typed(tab), shown(tab, "#answer")) == ("170 g ÷ 0.85 g/mL → mL", "= 200 mL")
}

test "a refusal goes when the gap changes" {
  tab = ask("3 m", "s")
  tab.type(css("#supplied"), "2 kg")
  tab.press("enter")
  expect shown(tab, "form .danger") == "That's mass, and what's missing is speed."
  tab.type("I want", "m/s")
  expect shown(tab, "form .danger") == ""
}

test "a symbol that was probably mistaken gets a guess, which is only used if it's pressed" {
  tab = ask("68 F", "C")
  expect shown(tab, "#answer") == ""
  tab.click("68 °F → °C")
  expect shown(tab, "#answer") == "= 20 °C"
  for (quantity, target, guess) in [
    ("8 oz", "mL", "8 fl oz → mL"),
    ("2 bar", "lb/in^2", "2 bar → lbf/in²"),
    ("1.8 m", "feet inches", "1.8 m → ft + in"),
    ("2 kg", "m", ""),
  ] {
    expect shown(ask(quantity, target), "#guess button") == guess
  }
}

test "the buttons for an angle fit a phone" {
  tab = ask("100 N m × 3000 rpm", "kW")
  tab.resize(360, 800)
  expect not tab.overflows_horizontally(css(".paper form .row:last-child"))
}

test "a leftover angle offers a turn and a radian, and says what each is for" {
  turn = "A turn for counting cycles, 1 rev"
  radian = "A radian for torque, arcs and speed at a rim, 1 rad"
  for (quantity, target, button, answer) in [
    (
      "100 N m × 3000 rpm",
      "kW",
      radian,
      "≈ 31.4159 kW | Not exact, since a factor was measured or has π in it.",
    ),
    ("10 rad/s × 2 m", "m/s", radian, "= 20 m/s | Exact, with nothing rounded."),
    ("3000 rpm", "Hz", turn, "= 50 Hz | Exact, with nothing rounded."),
  ] {
    tab = ask(quantity, target)
    expect shown(tab, "#leftover") == "Left over: angle"
    expect tab.texts(css(".paper form button[type=button]")) == [turn, radian]
    tab.click(button)
    expect shown(tab, "#answer, #exactness") == answer
  }
}

test "an m that was meant as minutes gets the offer of min" {
  tab = ask("90 m", "h")
  expect shown(tab, "#answer, #leftover") == "Left over: speed"
  expect shown(tab, "#guess").starts_with("An m is a meter, and a minute is min.")
  tab.click("90 min → h")
  expect shown(tab, "#answer, #exactness") == "= 1.5 h | Exact, with nothing rounded."
}

test "a familiar gravity or speed fills the gap" {
  (quantity, target, button, answer) = each(
    ("70 kg", "N", "The Moon's gravity, 1.62 m/s²", "= 113.4 N"),
    ("10 km", "h + min", "Walking, 5 km/h", "= 2 h 0 min"),
  )
  tab = ask(quantity, target)
  expect shown(tab, "#answer") == ""
  tab.click(button)
  expect shown(tab, "#answer, #exactness") == "{answer} | Exact, with nothing rounded."
}
