// The conversion that README.md shows a newcomer, which has to come out as it's shown there.
import test_tabs { css }
import ./visitor { ask, shown }

with test_tabs

test "the first conversion has the chain and the answer that README.md gives" {
  tab = ask("90 km/h", "m/s")
  expect tab.texts(css(".chain li")) == [
    "90 km over h",
    "× 1 h over 60 min",
    "× 1 min over 60 s",
    "× 1,000 m over 1 km",
    "= 25 m over s",
  ]
  expect shown(tab, ".chain del") == "km | h | h | min | min | km"
  expect shown(tab, "#answer, #exactness") == "= 25 m/s | Exact, with nothing rounded."
}
