import ../numbers/samples { ratio_of }

// Gives the number at the start of the text, and then whatever is left.
fn scanned(text: Str) -> Text {
  var cursor = Cursor(text)
  number = cursor.number() else return "no number"
  "{numerals.exact(number)}|{cursor.rest}"
}

expect scanned("1,234,567.5 m") == "1234567.5| m"
expect scanned(each(".5", "1/2", "½", "5e-1", "5 × 10⁻¹", "5x10^-1", "5*10**(-1)")) == "0.5|"
expect scanned(each("2 3/4", "2-3/4", "2¾", "2 ¾")) == "2.75|"
expect scanned("10^3 m") == "1000| m"
expect scanned("5eV") == "5|eV"
expect scanned("1/s") == "1|/s"
expect scanned("3 × 10 m") == "3| × 10 m"
expect scanned("1 000") == "1| 000"
expect scanned(each("", ".", "m")) == "no number"
expect scanned(each("1,5", "0,500", "1234,567", "1,0000")) fails Problem { from: 0, .. }

expect scanned("3/0 m") fails Problem {
  message: "Nothing can be divided by zero.",
  from: 0,
  to: 3,
  ..,
}

expect scanned(each("1e100", "10^99999999999999999999", "10¹⁰⁰", "10^2.5")) fails Problem { .. }

test "a number that's written exactly reads back the same" (top: u32, bottom: u16) {
  text = numerals.exact(ratio_of(top, Int(bottom) + 1))
  var cursor = Cursor(text)
  number = cursor.number()
  expect number == ratio_of(top, Int(bottom) + 1)
}
