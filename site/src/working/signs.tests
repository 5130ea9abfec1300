// Generated quantities with minuses in them, beside the same ones without.
import ../numbers/fraction { Fraction }
import ../reading/helpers { rewritten }
import ../reading/samples { Given, pick }
import ../units/standard { standard_catalog }
import ../units/writing
import ./asking { chain_text, conversion_of, converted_back }
import ./attempt { Attempt }
import ./chain { lay_out }
import ./conversion { Conversion }
import ./question { Question }
import ./rulers { span_around, upper_ruler }
import ./samples/signed_factors { Signed }
import ./way_back { way_back }

fn amount_of(quantity: Str, target: Str) -> Fraction {
  conversion_of(quantity, target).outcome.amount() else panic("{quantity} has no answer")
}

// Such a question gets no number, as 5 / 3 s to s doesn't.
fn has_second_reading(quantity: Str, target: Str) -> Bool {
  Attempt(standard_catalog, Question { quantity, target }).verdict is :second_reading(_)
}

test "each minus turns the answer's sign, and changes nothing else, in either field" (
  signed: Signed,
  is_flipped: Bool,
) {
  other = signed.other_side(is_flipped)
  sign = Fraction(if signed.is_negative() { -1 } else { 1 })
  is_offered = has_second_reading(signed.without_minuses(), other)
  expect has_second_reading(signed.text(), other) == is_offered
  if is_offered { return }
  expect amount_of(signed.text(), other) == amount_of(signed.without_minuses(), other).times(sign)
  expect amount_of(other, signed.text()) == amount_of(other, signed.without_minuses()).times(sign)
}

test "a later factor gets the answer that it would get first" (
  rest: Given,
  factor: Given,
  form: u8,
) {
  negative = "-{factor.text()}"
  later = pick(["A × B", "A*B", "A × (B)", "(A)(B)"], form)
    .replace("A", rest.text())
    .replace("B", negative)
  target = "({rest.text()})({factor.text()}) × 7"
  expect amount_of(later, target) == amount_of("{negative} × {rest.text()}", target)
}

test "what converting back and the slider type keeps every sign" (
  signed: Signed,
  is_flipped: Bool,
) {
  other = signed.other_side(is_flipped)
  if has_second_reading(signed.without_minuses(), other) { return }
  for (quantity, target) in [(signed.text(), other), (other, signed.text())] {
    there = conversion_of(quantity, target)
    returned = converted_back(there)
    expect (returned.outcome.amount(), returned.to.size) == (there.quantity.amount, there.from.size)
    expect amount_of(writing.field_text(standard_catalog, there.quantity), target)
      == there.outcome.amount()
  }
}

// A unit's power has ⁻, so these are only the numbers' signs.
fn negative_numbers(text: Str) -> List<Text> {
  text.replace("−", "-").split_text("-")[1..].map(rest => "{rest.cut(' ').0.cut(')').0}").sorted()
}

test "the chain, the words and the upper ruler have each minus on its own number" (
  signed: Signed,
  is_flipped: Bool,
) {
  typed = signed.negative_numbers() else return
  other = signed.other_side(is_flipped)
  if has_second_reading(signed.without_minuses(), other) { return }
  conversion = conversion_of(signed.text(), other)
  links = lay_out(standard_catalog, conversion, :shortcuts, 6)
  for shown in [
    chain_text(links.filter(link => link.caption.starts_with("given"))),
    writing.in_words(standard_catalog, conversion.quantity.measure),
    upper_ruler(standard_catalog, conversion, span_around(standard_catalog, conversion)).title,
  ] {
    expect negative_numbers(shown) == typed
  }
}

test "a later factor of zero gets the answer that it would get first, and converts back" (
  signed: Signed,
  form: u8,
) {
  zero = pick([" × 0 kg", "*-0 kg", " × (0 kg)", " × 0 × 0 kg"], form)
  target = "{signed.other_side(false)} lb"
  there = conversion_of(signed.text() + zero, target)
  first = conversion_of("0 kg × {signed.text()}", target)
  expect there.outcome == :converted(Fraction(0)) and there.from.size == first.from.size
  expect way_back(standard_catalog, there) is not none
}

test rewritten {
  "-2 kg × 0 m/s^2"     => "0 m/s² × -2 kg"
  "5 ft 3 in × 0 kg"    => "0 kg × 63 in"
  "0 kg × 3 s × 0 m"    => "0 kg·m × 3 s"
  "(2 kg)(-9.8 m/s^2)"  => "2 kg × -9.8 m/s²"
  "(-2 kg)(-9.8 m/s^2)" => "-2 kg × -9.8 m/s²"
  "(2 kg)(3)(-4 m) s"   => "6 kg × -4 m·s"
  "12 m / -2 / -3"      => "12 m/(-2) ÷ -3"
  "6 J ÷ (-2 kg × 3 m)" => "6 J ÷ -2 kg ÷ 3 m"
  "2 kg × (-3 m/s)^2"   => "2 kg × 9 m²/s²"
}
