// What the page makes of a word that may be a formula or a unit.
import test_tabs { css }
import ../visitor { ask, shown }

with test_tabs

test "burning magnesium gets no number while Mg may be the megagram" {
  tab = ask("24 g Mg × 1 mol MgO / 1 mol Mg", each("g MgO", "g"))
  expect shown(tab, "#answer") == "" and tab.count(css(".chain, .rulers")) == 0
}
