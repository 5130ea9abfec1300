// Writes fractions as text. This is the only place where an answer loses digits.
import ./fraction { Fraction, ten_to }

pub type Digits = Int where 1 <= it <= 40

const superscript_digits: List<Char> = "⁰¹²³⁴⁵⁶⁷⁸⁹".char_list()

// Returns the power of ten of a number's first digit, which is 2 for 345 and -1 for 0.5.
pub fn magnitude(number: Fraction) -> Int {
  if number.is_zero() { return 0 }
  estimate = number.numerator.magnitude.decimal().size - number.denominator.decimal().size
  if number.abs().is_below(ten_to(estimate)) { estimate - 1 } else { estimate }
}

// Rounds to that many significant digits. A tie goes away from zero, as it's taught in school.
pub fn rounded(number: Fraction, digits: Digits) -> Fraction {
  last_place = ten_to(magnitude(number) - digits + 1)
  number.over(last_place).to_whole(:half_up).times(last_place)
}

pub fn fits(number: Fraction, digits: Digits) -> Bool { rounded(number, digits) == number }

// A number of any other magnitude is written with a power of ten.
fn is_everyday(exponent: Int) -> Bool { -6 <= exponent < 12 }

// Writes a number for reading, as in "1,609.34" or "1.602 × 10⁻¹⁹". One that had to be rounded
// keeps its trailing zeros, since they're significant.
pub fn display(number: Fraction, digits: Digits) -> Text {
  shown = rounded(number, digits)
  exponent = magnitude(shown)
  shift = if is_everyday(exponent) { 0 } else { exponent }
  padded = fixed(shown.abs().over(ten_to(shift)), max(digits - 1 - exponent + shift, 0))
  figures = if shown == number { padded.without_trailing_zeros() } else { padded }
  sign = if number.is_negative() { "−" } else { "" }
  power = if shift == 0 { "" } else { " × 10{superscript(shift)}" }
  "{sign}{figures.with_commas()}{power}"
}

// Writes a number with nothing lost, as it could be typed: "2.54" if its decimals end, and
// otherwise "50/127".
pub fn exact(number: Fraction) -> Text {
  if not is_decimal(number) { return "{number.numerator}/{number.denominator}" }
  fixed(number, enough_places(number)).without_trailing_zeros()
}

// Whether the number's decimals come to an end.
pub fn is_decimal(number: Fraction) -> Bool {
  number.times(ten_to(enough_places(number))).is_whole()
}

// A denominator that's made of twos and fives divides ten to the power of its length in bits.
fn enough_places(number: Fraction) -> Int { number.denominator.magnitude.bit_length() }

// Writes one of a chain's numbers. It's only cut short, with dots, if it would fill a line.
pub fn faithful(number: Fraction) -> Text {
  if fits(number, 24) { return display(number, 24) }
  if is_cut_short(number) { "{display(number, 12)}…" } else { exact(number) }
}

pub fn is_cut_short(number: Fraction) -> Bool { number.bit_length() > 40 and not fits(number, 24) }

// Writes a number among words. It's exact, unless it's very large or small and has many digits too.
pub fn in_prose(number: Fraction) -> Text {
  if is_everyday(magnitude(number)) { return exact(number) }
  if fits(number, 15) { display(number, 15) } else { "about {display(number, 15)}" }
}

pub fn write(number: Fraction, digits: Digits?) -> Text {
  if digits is some(count) { display(number, count) } else { exact(number) }
}

fn fixed(number: Fraction, places: Int) -> Text {
  digits =
    number.times(ten_to(places)).numerator.magnitude.decimal().pad_start(places + 1, fill: '0')
  point = digits.size - places
  sign = if number.is_negative() { "-" } else { "" }
  if places == 0 { "{sign}{digits}" } else { "{sign}{digits[..point]}.{digits[point..]}" }
}

pub fn superscript(number: Int) -> Text {
  var text = if number < 0 { "⁻" } else { "" }
  for digit in "{number.abs()}".bytes { text.push_char(superscript_digits[digit - '0']) }
  text
}

pub fn superscript_value(character: Char) -> Int? { superscript_digits.find(character) }

// Writes "m²" for a power of 2, and plain "m" for a power of 1.
pub fn with_power(base: Str, power: Int) -> Text {
  if power == 1 { base } else { "{base}{superscript(power)}" }
}
