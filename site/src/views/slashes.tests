// What the page makes of a slash.
import test_tabs { css, open_tab }
import ../visitor { answer_to, ask, shown }

with test_tabs

test "a spaced slash divides by the whole quantity after it" {
  tab = ask("25 g / 58.44 g/mol", "mol")
  expect shown(tab, "#answer, #exactness") == "≈ 0.427789 mol | Exactly 625/1461 mol"
  tab.click("Convert back")
  expect shown(tab, "#answer") == "= 25 g ÷ 58.44 g/mol"
  for (quantity, target, answer) in [
    ("25 g / 58.44 g/mol / 500 mL", "M", "≈ 0.855578 M"),
    ("120 miles / 60 miles per hour", "hours", "= 2 h"),
    ("20 m/s / 4 m/s^2", "s", "= 5 s"),
    ("2 h", "mi / 60 mi/h", "= 120 mi ÷ 60 mi/h"),
  ] {
    expect answer_to(tab, quantity, target) == answer
  }
}

test "a spaced slash divides by the whole quantity in a definition too" {
  tab = ask("3 bags", "h")
  tab.click("Your units")
  tab.type("Name", "bag")
  tab.type("Definition", "500 mL / 125 mL/h")
  tab.click("Add unit")
  expect shown(tab, "#answer") == "= 12 h"
}

test "other slashes divide in turn, and real upside-down pairs are flipped" {
  tab = open_tab("/")
  for (quantity, target, answer) in [
    ("50 mL/100 g/min", "L/kg/h", "= 30 L/(kg·h)"),
    ("50 mL / 100 g / min", "L/kg/h", "= 30 L/(kg·h)"),
    ("1 / 0.02 s", "Hz", "= 50 Hz"),
    ("1/4 s", "Hz", "Flipped = 4 Hz"),
    ("1/(4 s)", "Hz", "= 0.25 Hz"),
    ("4 m/s", "min + s / 500 m", "Flipped = 2 min 5 s/500 m"),
  ] {
    expect answer_to(tab, quantity, target) == answer
  }

  expect answer_to(tab, "30 mpg", "L / 100 km") == "Flipped ≈ 7.84049 L/100 km"
  tab.click("Convert back")
  expect shown(tab, "#answer") == "Flipped = 30 mpg"
}

test "a doubtful slash gets no flipped number, but a button for its second reading" {
  tab = open_tab("/")
  for (quantity, target, reading, answer) in [
    ("25g/58.44g/mol", "mol", "25g ÷ 58.44g/mol", "≈ 0.427789 mol"),
    ("25 g / 58.44 g / mol", "mol", "25 g ÷ 58.44 g/mol", "≈ 0.427789 mol"),
    ("1 / 2 cup", "mL", "1/2 cup", "≈ 118.294 mL"),
    ("3/ 4 in", "mm", "3/4 in", "= 19.05 mm"),
  ] {
    expect answer_to(tab, quantity, target) == "" and tab.count(css(".chain, .rulers")) == 0
    expect tab.is_visible("The slash can be read two ways.") and tab.is_disabled("Convert back")
    tab.click("{reading} → {target}")
    expect (tab.value("I have"), shown(tab, "#answer")) == (reading, answer)
  }
}

test "a long second reading fits a phone" {
  tab = ask("120 nautical miles/60 nautical miles per hour", "hours and minutes")
  tab.resize(360, 800)
  expect not tab.overflows_horizontally(css("#guess"))
    and not tab.overflows_horizontally(css(".paper"))
}

test "the line under a field tells a division by a whole quantity from per … per" {
  lines = [
    ("25 g / 58.44 g/mol", "grams divided by 58.44 grams per mole"),
    ("50 mL / 100 g / min", "milliliters per 100 grams per minute"),
    ("120 mi/60 mi/h", "miles per 60 miles per hour"),
    ("120 mi / 60 mph", "miles per (60 miles per hour)"),
    ("5 g / 1 g/mL", "grams divided by 1 gram per milliliter"),
    ("40 L / 8 L/100 km", "liters divided by 8 liters per 100 kilometers"),
    ("10 m / 2", "meters per 2"),
  ]
  tab = open_tab("/")
  for (quantity, line) in lines {
    tab.type("I have", quantity)
    expect shown(tab, "#have-status") == line
  }
}

test "the line under a field writes very large and small numbers with a power of ten" {
  tab = ask("2 m * 5.97e24 kg", "J / 1.6e-19 C")
  expect shown(tab, "#have-status") == "meters times 5.97 × 10²⁴ kilograms"
  expect shown(tab, "#want-status") == "joules per 1.6 × 10⁻¹⁹ coulombs"
}

test "a divisor's number stays with its own unit, in the chain, the rulers and the line" {
  tab = ask(each("3e8 m/s / 500 nm", "3e8 m/s/500 nm", "(3e8 m/s)/(500 nm)"), "Hz")
  expect shown(tab, "#answer") == "= 6 × 10¹⁴ Hz"
  expect shown(tab, "#have-status") == "meters per second divided by 500 nanometers"
  expect shown(tab, ".chain .line").starts_with("300,000,000 m | s | 1 | 500 nm | ")
  expect shown(tab, ".upper .title, .flag.above") == "× 10⁷ m/s ÷ 500 nm | 300,000,000 m/s ÷ 500 nm"
}

test "a power of a half is refused, and any other power divides" {
  tab = open_tab("/")
  for (quantity, target) in [("1 m^1/2", "m"), ("1 V/Hz^1/2", "V/Hz")] {
    expect answer_to(tab, quantity, target) == ""
    expect shown(tab, "#have-status") == "A power needs a whole number, as in m^2."
  }

  expect answer_to(tab, "10 m^2/2", "m^2") == "= 5 m²"
  expect answer_to(tab, "2 kg × (3 m/s)^2/2", "J") == "= 9 J"
}
