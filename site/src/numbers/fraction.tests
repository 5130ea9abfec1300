import ./samples { ratio_of }

expect ratio_of(1, 10).plus(ratio_of(2, 10)) == ratio_of(3, 10)
expect ratio_of(1, 3).minus(ratio_of(1, 2)) == ratio_of(1, -6)
expect ratio_of(-2, 3).raised_to(-3) == ratio_of(-27, 8)
expect ratio_of(-7, 2).to_whole(:floor) == Fraction(-4)
expect ratio_of(0, 7) == Fraction(0)
expect ten_to(40).times(ten_to(-40)).is_one()

test "equal values are equal fractions, however they were reached" (
  top: i16,
  bottom: u8,
  scale: i16,
) {
  if scale == 0 { return }
  divisor = Int(bottom) + 1
  expect ratio_of(Int(top) * scale, divisor * scale) == ratio_of(top, divisor)
}
