import test_tabs { css }
import ../visitor { ask, shown, typed }

with test_tabs

const slider = "Slide along the rulers"

test "the rulers line up amounts that are equal" {
  tab = ask("5 yd", "ft")
  expect shown(tab, ".face .title") == "yd | ft"
  expect shown(tab, ".flag") == "5 yd | 15 ft"
  expect shown(tab, ".upper .roomy text") == "0 | 1 | 2 | 3 | 4 | 5 | 6 | 7 | 8"
  expect tab.attribute(css(".upper .roomy text", text: "4"), "x") == "50%"
  expect tab.attribute(css(".lower .roomy text", text: "12"), "x") == "50%"
  expect tab.attribute(css(".hairline"), "style") is some(style) and style.contains("62.5%")
}

test "sliding changes the quantity, and the rulers stay still until it's typed over" {
  tab = ask("5 yd", "ft")
  tab.type(slider, "3")
  expect (typed(tab), shown(tab, "#answer")) == ("0.3 yd → ft", "= 0.9 ft")
  expect shown(tab, ".upper .roomy text").ends_with("| 8")
  tab.type("I have", "500 yd")
  expect shown(tab, ".upper .roomy text").ends_with("| 800")
  expect tab.value(slider) == "50"
}

test "dragging follows the pointer, and letting go at the end makes room to go on" {
  tab = ask("5 yd", "ft")
  width = tab.bounding_box(css(".track")).width
  tab.point_at(css(".track"), width * 0.625, 60.0)
  tab.pointer_down()
  tab.point_at(css(".track"), width * 0.25, 60.0)
  expect typed(tab) == "2 yd → ft"
  tab.point_at(css(".track"), width, 60.0)
  expect shown(tab, ".upper .roomy text").ends_with("| 8")
  tab.pointer_up()
  expect typed(tab) == "8 yd → ft"
  expect shown(tab, ".upper .roomy text").ends_with("| 16")
  tab.press("right")
  expect typed(tab) == "8.2 yd → ft"
  tab.press("end")
  tab.press("right")
  expect typed(tab) == "16.5 yd → ft"
}

test "sliding keeps a mixed form and any other factors" {
  tab = ask("5 ft 11 in × 2 lb/ft", "lb")
  tab.type(slider, "42")
  expect (typed(tab), shown(tab, "#answer")) == ("3 ft 6 in × 2 lb/ft → lb", "= 7 lb")
}

test "whole, half and tenth marks are drawn in their places, at three lengths" {
  tab = ask("5 yd", "ft")
  expect (tab.count(css(".upper line")), tab.count(css(".lower line"))) == (81, 121)
  for (place, tip) in [("12.5%", "44"), ("6.25%", "50"), ("2.5%", "55")] {
    expect tab.attribute(css(".upper line[x1='{place}'][x2='{place}']"), "y2") == tip
  }
}

test "the rulers follow a unit that's redefined after a slide" {
  (quantity, text) = each(("2 smoot 3 in", "200 m"), ("2 smoot", "2/m"))
  tab = ask(quantity, "ft")
  tab.type(slider, "30")
  tab.click("Your units")
  tab.click("Edit smoot")
  tab.type("Definition", text)
  tab.click("Save changes to smoot")
  place = tab.attribute(css(".hairline"), "style")
  expect place == ask(tab.value("I have"), "ft").attribute(css(".hairline"), "style")
}

test "letting go at zero keeps the rulers' scale" {
  tab = ask("500 yd", "ft")
  tab.press_in(slider, "home")
  tab.press("right")
  expect typed(tab) == "10 yd → ft"
}
