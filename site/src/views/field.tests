import test_tabs { css }
import ../visitor { ask, shown, typed }

with test_tabs

test "a suggestion replaces just the word that isn't known" {
  tab = ask("", "km/h")
  tab.type("I have", "3 µm × 2 furl/µm/min")
  expect shown(tab, "[role=option]") == "furlong furlong"
  tab.press("down")
  tab.press("enter")
  expect typed(tab) == "3 µm × 2 furlong/µm/min → km/h"
  expect (shown(tab, "[role=option]"), shown(tab, "#answer")) == ("", "≈ 72.4205 km/h")
}

test "the visitor's own units are suggested, and Escape leaves the text alone" {
  tab = ask("67 in", "smo")
  tab.press("escape")
  expect (shown(tab, "[role=option]"), typed(tab)) == ("", "67 in → smo")
  tab.type("I want", "smoo")
  tab.click(css("[role=option]"))
  expect shown(tab, "#answer") == "= 1 smoot"
}

test "Enter after parts per million doesn't divide by a million again" {
  tab = ask("", "ppb")
  tab.type("I have", "5 parts per million")
  tab.press("enter")
  expect (typed(tab), shown(tab, "#answer")) == ("5 parts per million → ppb", "= 5,000 ppb")
}

test "a click takes a suggestion, with the prefix that was typed" {
  tab = ask("", "ohm")
  tab.type("I have", "4.7 kohms")
  tab.click(css("[role=option]:first-child"))
  expect typed(tab) == "4.7 kΩ → ohm"
  expect shown(tab, "#answer, #exactness") == "= 4,700 Ω | Exact, with nothing rounded."
}

test "Tab and Enter only take a suggestion that the arrow keys have moved to" {
  set_time_limit(120s)
  (field, other, next) = each(("I have", "I want", "I want"), ("I want", "I have", "Examples"))
  tab = ask("", "")
  tab.type(other, "psi")
  tab.type(field, "200 Mpa")
  tab.press("tab")
  expect (tab.value(field), shown(tab, "#answer")) == ("200 Mpa", "")
  expect tab.is_focused(next)
  tab.type(field, "200 Mpa")
  tab.press("enter")
  expect (tab.value(field), shown(tab, "#answer")) == ("200 Mpa", "")
  for key in ["enter", "tab"] {
    tab.type(field, "200 Mpa")
    tab.press("down")
    tab.press(key)
    expect tab.value(field) == "200 MPa" and tab.is_focused(field)
  }

  expect shown(tab, "#answer")
    == if field == "I have" { "≈ 29,007.5 psi" } else { "≈ 0.0000344738 × 200 MPa" }
}

const keys: List<Str> = "down|up|escape|left|home|end|pagedown|pageup|shift+tab".split_text("|")

test "no suggestion enters a field unless it was picked, whatever comes before Tab or Enter" {
  set_time_limit(240s)
  (field, last_key) = (each("I have", "I want"), each("tab", "enter"))
  tab = ask("", "")
  for has_moved in [false, true] {
    for step in keys + ["retype", "hover", "leave"] {
      tab.type(field, "Mpa")
      if has_moved { tab.press("down") }
      match step {
        "retype" => tab.type(field, "Mpa")
        "hover" => tab.hover(css("[role=option]:last-child"))
        "leave" => tab.focus("Another example")
        else => tab.press(step)
      }

      expect (step, tab.value(field)) == (step, "Mpa")
      tab.press_in(field, last_key)

      // Up from the first suggestion goes back to the text.
      is_picked = if has_moved {
        step is "down" | "hover" | "pagedown" | "pageup"
      } else {
        step is "down" | "up"
      }

      expect (step, has_moved, tab.value(field) is "MPa" | "mPa") == (step, has_moved, is_picked)
    }
  }
}
