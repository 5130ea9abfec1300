import test_tabs { css, open_tab }
import ../visitor { ask, shown }

with test_tabs

test "the chain is drawn with what cancels struck through" {
  tab = open_tab("/")
  expect tab.texts(css(".chain li")) == [
    "0.15 gal over min ft²", "× 231 in³ over 1 gal", "× 1 ft² over 12² in²", "× 25.4 mm over 1 in",
    "× 60 min over 1 h", "≈ 366.713 mm over h",
  ]
  expect shown(tab, ".chain del") == "gal | min | ft² | in³ | gal | ft² | in² | in | min"
  expect (shown(tab, ".pen-0"), shown(tab, ".pen-1")) == ("gal | gal", "min | min")
  tab.hover(css("del", text: "in²"))
  expect shown(tab, ".lit") == "in³ | in² | in"
}

test "a power that only partly cancels is corrected" {
  tab = ask("6 m^3 / 2 m", "m^2")
  expect (shown(tab, ".chain sup del"), shown(tab, ".chain sup b")) == ("3", "2")
}

test "shortcuts make a shorter chain with the same answer" {
  tab = ask("2 wk", "s")
  expect tab.count(css(".chain li")) == 6
  tab.click("Shortcuts")
  expect shown(tab, ".chain li") == "2 wk | × 604,800 s over 1 wk | = 1,209,600 s"
}

test "the answer says whether it's exact" {
  expect shown(ask("1 m", "in"), "#exactness") == "Exactly 5000/127 in"
  expect shown(ask("1 in", "m"), "#exactness") == "Exact, with nothing rounded."

  // All of the dalton's digits fit, but they were measured.
  tab = ask("1 Da", "kg")
  tab.type("Digits", "15")
  expect shown(tab, "#exactness") == "Not exact, since a factor was measured or has π in it."
  expect shown(tab, "#answer, .result") == "≈ 1.66053906892 × 10⁻²⁷ kg | ≈ 1.66053906892 × 10⁻²⁷ kg"
  expect tab.count(css("[data-caption='not exact']")) == 1
}

test "an upside-down pair is flipped and explained" {
  tab = ask("30 mpg", "liters per hundred kilometers")
  expect shown(tab, "#answer") == "Flipped ≈ 7.84049 L/100 km"
  expect shown(tab, ".chain li:first-child") == "1 over 30 mpg"
  expect shown(tab, ".note")
    .starts_with("Upside down. More miles per gallon means fewer liters per 100 kilometers")
  tab.click("Convert back")
  expect shown(tab, "#answer") == "Flipped = 30 mpg"
}

test "sums and temperatures are explained" {
  set_time_limit(120s)
  expect shown(ask("5'11\"", "cm"), ".note") == "Added up first. 5 ft 11 in is 71 in."
  expect shown(ask("-273.15 °C", "°F"), ".note strong") == "A thermometer's reading."
  expect shown(ask("-274 °C", "°F"), ".note strong") == "Below absolute zero."
  expect shown(ask("1 cal/g/°C", "J/kg/K"), ".note strong") == "A change in temperature."
  expect shown(ask("1 K", "mK"), ".note") == ""
}

test "an exact fraction that's too long isn't shown" {
  expect shown(ask("1 mi^12", "m^12"), "#answer, #exactness")
    == "≈ 3.01847 × 10³⁸ m¹² | Rounded from an exact fraction that's too long to show."
}

test "a colon, a stray bracket and a target of zero are each marked, with the reason" {
  (quantity, target, marked, reason) = each(
    ("7:30 min/mi", "mph", ":", "Write a time with its units, as in 7 min 30 s."),
    ("2 m)", "cm", ")", "This bracket was never opened."),
    ("2 m", "0 cm", "0 cm", "Nothing can be counted in units of zero."),
  )
  tab = ask(quantity, target)
  expect (shown(tab, "#answer"), shown(tab, "mark")) == ("", marked)
  expect shown(tab, ".field .danger") == reason
}
