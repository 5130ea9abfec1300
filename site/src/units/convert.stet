// The conversion itself. Every answer on the page, and every mark on its rulers, comes from here.
import ../numbers/algebra { cancel_factor, equal_ratios }
import ../numbers/fraction { Fraction }
import ./dimension { Dimension }

// A unit, however compound, reduced to what converting needs. An amount on this scale is
// `amount × size + zero` in base units. Only a thermometer's zero isn't 0.
pub data Scale { dimension: Dimension, size: Fraction, zero: Fraction } where not size.is_zero()

pub type Outcome =
  | converted(Fraction)
  // The two units are each other upside down, and this is the amount of the quantity's reciprocal.
  | flipped(Fraction)
  | zero_has_no_flip
  // The leftover is what the quantity measures, divided by what the target does.
  | mismatched(leftover: Dimension)

pub fn Outcome.amount(self) -> Fraction? {
  match self {
    :converted(amount) | :flipped(amount) => amount
    :zero_has_no_flip | :mismatched(_) => none
  }
}

spec fn are_alike(a: Scale, b: Scale) -> Bool {
  every kind: Text { a.dimension.power(kind) == b.dimension.power(kind) }
}

spec fn are_upside_down(a: Scale, b: Scale) -> Bool {
  every kind: Text { a.dimension.power(kind) == -b.dimension.power(kind) }
}

// These two are the numerator and the denominator of an amount in base units.
spec fn base_top(amount: Fraction, scale: Scale) -> Int {
  amount.top() * scale.size.top() * scale.zero.bottom()
    + scale.zero.top() * amount.bottom() * scale.size.bottom()
}

spec fn base_bottom(amount: Fraction, scale: Scale) -> Int {
  claim result > 0

  amount.bottom() * scale.size.bottom() * scale.zero.bottom()
}

pub fn Scale.to_base(self, amount: Fraction) -> Fraction {
  claim result.is_worth(base_top(amount, self), base_bottom(amount, self))

  amount.times(@size).plus(@zero)
}

pub fn Scale.from_base(self, base: Fraction) -> Fraction {
  claim base.is_worth(base_top(result, self), base_bottom(result, self))

  shifted = base.minus(@zero)
  amount = shifted.over(@size)
  proof equal_ratios(
    shifted.top(),
    shifted.bottom(),
    base.top() * @zero.bottom() - @zero.top() * base.bottom(),
    base.bottom() * @zero.bottom(),
    amount.top() * @size.top(),
    amount.bottom() * @size.bottom(),
  )
  amount
}

pub fn convert(amount: Fraction, from: Scale, to: Scale) -> Outcome {
  spec top = base_top(amount, from)
  spec bottom = base_bottom(amount, from)

  claim (result is :converted(_)) == are_alike(from, to)
  claim (result is :flipped(_))
    == (not are_alike(from, to) and are_upside_down(from, to) and top != 0)
  claim (result is :mismatched(_)) == not (are_alike(from, to) or are_upside_down(from, to))

  // The answer is exactly as much as the quantity, or the two multiply to exactly one.
  claim if result is :converted(answer) {
    base_top(answer, to) * bottom == top * base_bottom(answer, to)
  }

  claim if result is :flipped(answer) {
    base_top(answer, to) * top == bottom * base_bottom(answer, to)
  }

  claim if result is :mismatched(leftover) {
    every kind: Text {
      to.dimension.power(kind) + leftover.power(kind) == from.dimension.power(kind)
    }
  }

  base = from.to_base(amount)
  prove (base.top() == 0) == (top == 0)
  if from.dimension.matches(to.dimension) { return :converted(to.from_base(base)) }
  if not from.dimension.matches(to.dimension.inverse()) {
    return :mismatched(from.dimension.times(to.dimension, -1))
  }

  if base.is_zero() { :zero_has_no_flip } else { :flipped(to.from_base(base.inverse())) }
}

// Whatever can be converted can be converted back, and comes back exactly as it was.
pub proof fn there_and_back(amount: Fraction, from: Scale, to: Scale) {
  claim if convert(amount, from, to).amount() is some(there) {
    convert(there, to, from).amount() is some(back) and back.is_worth(amount.top(), amount.bottom())
  }

  there = convert(amount, from, to).amount() else return
  back = convert(there, to, from).amount() else return
  (top, bottom) = (base_top(there, to), base_bottom(there, to))
  if are_alike(from, to) {
    one_amount_for_each_value(amount, back, from, top, bottom)
  } else {
    one_amount_for_each_value(amount, back, from, bottom, top)
  }
}

// Two amounts that both come to `top / bottom` in base units are the same amount.
proof fn one_amount_for_each_value(a: Fraction, b: Fraction, scale: Scale, top: Int, bottom: Int) {
  require bottom != 0
  require top * base_bottom(a, scale) == base_top(a, scale) * bottom
  require top * base_bottom(b, scale) == base_top(b, scale) * bottom
  claim b.is_worth(a.top(), a.bottom())

  equal_ratios(
    top,
    bottom,
    base_top(a, scale),
    base_bottom(a, scale),
    base_top(b, scale),
    base_bottom(b, scale),
  )
  common = scale.size.top() * scale.size.bottom() * scale.zero.bottom() * scale.zero.bottom()
  cancel_factor(b.top() * a.bottom(), a.top() * b.bottom(), common)
}
