import test_tabs { BrowserTab, css, open_tab, wait }
import ./visitor { answer_to, ask, retype, shown, typed }

with test_tabs

test "each edit gives a new answer, and says how it was read" {
  tab = open_tab("/")
  expect shown(tab, "#answer") == "≈ 366.713 mm/h"
  expect shown(tab, ".field p") == "gallons per minute per square foot | millimeters per hour"
  tab.type("I have", "2 gal/min/ft^2")
  expect shown(tab, "#answer") == "= 4,889.5 mm/h"
  tab.type("Digits", "3")
  expect shown(tab, "#answer") == "≈ 4,890 mm/h"
}

test "a mistake is marked, and the last answer doesn't linger" {
  tab = ask("3 µm/blink", "mm/h")
  expect shown(tab, "#have-status") == "“blink” isn't a known unit."
  expect (shown(tab, "mark"), shown(tab, "#answer")) == ("blink", "")
  expect tab.is_disabled("Convert back")
  retype(tab, "3 m", "ft +")
  expect shown(tab, "mark") == "+"
  tab.type("I want", "")
  expect tab.is_visible("Type a quantity and the units that you want it in.")
}

test "converting back returns the original, though the answer was shown rounded" {
  tab = ask("1.8 m", "feet and inches")
  expect shown(tab, "#answer") == "≈ 5 ft 10.8661 in"
  tab.click("Convert back")
  expect (typed(tab), shown(tab, "#answer")) == ("5 ft 1380/127 in → m", "= 1.8 m")
  tab.click("Convert back")
  expect typed(tab) == "1.8 m → ft + in"
}

test "an answer's only unit is plural if it's a word, unless the number is 1" {
  tab = open_tab("/")
  for (quantity, target, answer) in [
    ("18 g H2O", "molecules", "≈ 6.01713 × 10²³ molecules H₂O"),
    ("1 mi", "furlongs", "= 8 furlongs"),
    ("220 yd", "furlongs", "= 1 furlong"),
    ("1 mi", "ft", "= 5,280 ft"),
  ] {
    expect answer_to(tab, quantity, target) == answer
  }
}

test "zero miles per gallon has no answer" {
  tab = ask("0 mpg", "L/100 km")
  expect tab.is_visible("1 ÷ 0") and shown(tab, "#answer") == ""
}

test "the address keeps the question and the open tab" {
  tab = ask("5 % × 2 m", "ft + in")
  tab.click("Help")
  wait(1s)
  tab.reload()
  expect tab.is_visible("Mixed forms")
  expect typed(tab) == "5 % × 2 m → ft + in"
}

test "the page fits a phone, even with the longest answers" {
  set_time_limit(480s)
  for (quantity, target) in [
    ("32 psi", "kPa"),
    ("1e-99 pc^12/Da^12", "in^12/gr^12"),
    ("1e99 m", "mi + ft + in"),
    ("1 H", "lx"),
    ("1 lb {"CH3".repeat(40)}", "molecules"),
    ("1 g {"CH3".repeat(40)}", "g H2O"),
    ("2.4 g Mg", "mol"),
  ] {
    tab = ask(quantity, target)
    tab.resize(360, 800)
    expect shown(tab, "#answer, #leftover") != ""
    expect not tab.overflows_horizontally(css("html"))
      and not tab.overflows_horizontally(css(".chain"))
  }
}

// A line of the answer is about 33 pixels tall on a phone.
fn is_on_one_line(tab: BrowserTab) -> Bool { tab.bounding_box(css("#answer strong")).height < 45.0 }

test "a phone keeps the answer's number on one line" {
  set_time_limit(120s)
  tab = ask("9 g H2O", "molecules")
  tab.resize(390, 800)
  expect shown(tab, "#answer strong") == "3.00856 × 10²³" and is_on_one_line(tab)
}

test "at any phone's width, a number that fits the sheet is on one line" {
  set_time_limit(120s)
  tab = ask("9 g H2O", "molecules")
  tab.type("Digits", "10")
  for (quantity, target) in [("9 g H2O", "molecules"), ("-7e20 s", "Hz"), ("1e12 m", "mi")] {
    retype(tab, quantity, target)

    // The type is the same size up to this width, and the sheet has a margin of 16 on each side.
    tab.resize(600, 800)
    needed = tab.bounding_box(css("#answer strong")).width + 32.0
    for width in [320, 360, 390, 430, 480] {
      tab.resize(width, 800)
      expect is_on_one_line(tab) == (needed <= tab.bounding_box(css(".paper header")).width)
      expect not tab.overflows_horizontally(css("#answer"))
    }
  }
}

test "nothing that's pressed or typed makes the page panic" {
  set_time_limit(240s)
  tab = open_tab("/")
  tab.run_random_steps(80)
}
