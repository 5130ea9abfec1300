import ../numbers/samples { ratio_of }

const length = Dimension.base("length")
const speed = length.times(Dimension.base("time"), -1)

fn scale(dimension: Dimension, size: Fraction) -> Scale {
  Scale { dimension, size, zero: Fraction(0) }
}

test "a meter is an exact fraction of inches" {
  outcome = convert(Fraction(1), scale(length, Fraction(1)), scale(length, ratio_of(254, 10_000)))
  expect outcome == :converted(ratio_of(5000, 127))
}

test "a speed is flipped to give a pace, unless it's zero" {
  (fast, pace) = (scale(speed, Fraction(2)), scale(speed.inverse(), Fraction(3)))
  expect convert(Fraction(5), fast, pace) == :flipped(ratio_of(1, 30))
  expect convert(Fraction(0), fast, pace) == :zero_has_no_flip
}

test "a length is a speed with time left over, even if there's none of it" {
  outcome = convert(Fraction(each(0, 5)), scale(length, Fraction(1)), scale(speed, Fraction(1)))
  expect outcome is :mismatched(leftover) and leftover.parts() == [("time", 1)]
}

test "scales whose zeros differ are shifted" {
  dimension = Dimension.base("temperature")
  celsius = Scale { dimension, size: Fraction(1), zero: ratio_of(27_315, 100) }
  fahrenheit = Scale { dimension, size: ratio_of(5, 9), zero: ratio_of(45_967, 180) }
  expect convert(Fraction(100), celsius, fahrenheit) == :converted(Fraction(212))
}
