fn fraction(top: Int, bottom: Int) -> Fraction { Fraction(top).over(Fraction(bottom)) }

expect fraction(1, 10).plus(fraction(2, 10)) == fraction(3, 10)
expect fraction(1, 3).minus(fraction(1, 2)) == fraction(1, -6)
expect fraction(-2, 3).raised_to(-3) == fraction(-27, 8)
expect fraction(-7, 2).to_whole(:floor) == Fraction(-4)
expect fraction(0, 7) == Fraction(0)
expect ten_to(40).times(ten_to(-40)).is_one()

test "equal values are equal fractions, however they were reached" (
  top: i16,
  bottom: u8,
  scale: i16,
) {
  if scale == 0 { return }
  divisor = Int(bottom) + 1
  expect fraction(Int(top) * scale, divisor * scale) == fraction(top, divisor)
}
