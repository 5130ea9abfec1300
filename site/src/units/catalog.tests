import ../numbers/samples { ratio_of }

const meter = UnitId { index: 0 }
const centimeter = UnitId { index: 0, prefix: :centi }
const inch = UnitId { index: 1 }

fn lengths() -> Catalog {
  var catalog = Catalog()
  catalog.add(Unit {
    symbols: ["m"],
    names: [Name { singular: "meter", plural: "meters" }],
    meaning: :base("length"),
    prefixes: :metric,
  })

  catalog.add(Unit {
    symbols: ["in"],
    names: [Name { singular: "inch", plural: "inches" }],
    meaning: :defined(Ratio { top: ratio_of(254, 100), terms: [Term { unit: centimeter }] }),
  })

  catalog
}

test "a unit is found by its symbol or its name, with a prefix if it takes one" {
  catalog = lengths()
  expect catalog.find(each("m", "meter", "Meters")) == meter
  expect catalog.find(each("cm", "centimeters")) == centimeter
  expect catalog.find("Mm") == UnitId { index: 0, prefix: :mega }
  expect catalog.find("um") == catalog.find("µm")
  expect catalog.find(each("M", "kin", "Kim", "cmeter", "k", "")) is none
}

test "a compound's size and dimension follow from its terms" {
  ratio = Ratio {
    top: Fraction(2),
    terms: [Term { unit: inch, power: 3 }, Term { unit: centimeter, power: -1 }],
  }

  expect lengths().size_of(ratio) == ratio_of(32_774_128, 10_000_000_000)
  expect lengths().dimension_of(ratio.terms).parts() == [("length", 2)]
}
