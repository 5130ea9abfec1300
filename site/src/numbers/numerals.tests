import ./samples { ratio_of }

expect display(ratio_of(1_609_344, 1000), 6) == "1,609.34"
expect display(ratio_of(-2, 3), 3) == "−0.667"
expect display(ratio_of(5, 2), 6) == "2.5"
expect display(ratio_of(25_004, 10_000), 3) == "2.50"
expect display(ratio_of(99_996, 100), 4) == "1,000"
expect display(ratio_of(125, 1000), 2) == "0.13"
expect display(Fraction(1200), 2) == "1,200"
expect display(Fraction(0), 6) == "0"
expect display(Fraction(1_602_176).times(ten_to(-25)), 4) == "1.602 × 10⁻¹⁹"
expect display(Fraction(999_999_999_999), 6) == "1.00000 × 10¹²"

expect exact(ratio_of(-127, 50)) == "-2.54"
expect exact(ratio_of(50, 127)) == "50/127"
expect exact(ratio_of(1, 1024)) == "0.0009765625"
expect exact(Fraction(1000)) == "1000"

test "rounding moves a number by at most half of its last place" (top: i32, bottom: u16) {
  number = ratio_of(top, Int(bottom) + 1)
  error = rounded(number, 3).minus(number).abs()
  expect not number.abs().times(ratio_of(5, 1000)).is_below(error)
}
