fn symbols_where(is_wanted: fn(Element) -> Bool) -> Text {
  all.filter(is_wanted).map(element => element.symbol).join(" ")
}

expect all.size == 118 and all.count(element => element.weight is not none) == 84
expect symbols_where(element => find(element.symbol) != element) == ""

expect symbols_where(element => element.number is 2 | 10 | 18 | 36 | 54 | 86 | 118)
  == "He Ne Ar Kr Xe Rn Og"

expect symbols_where(element => element.weight is none and element.number <= 92)
  == "Tc Pm Po At Rn Fr Ra Ac"

// A slip in a weight's first digits would show up as another such pair.
test "only the four well-known elements are lighter than the one before" {
  expect symbols_where(element => {
    element.weight is some(weight)
      and all.get(element.number - 2)?.weight is some(before)
      and weight.grams.is_below(before.grams)
  }) == "K Ni I Pa"
}
