// The conversion itself. Every answer on the page, and every mark on its rulers, comes from here.
import ../numbers/fraction { Fraction }
import ../numbers/rational { Rational }
import ./dimension { Dimension }

// A unit, however compound, reduced to what converting needs. An amount on this scale is
// `amount × size + zero` in base units. Only a thermometer's zero isn't 0.
//
// Where substances are kept apart, each has its power under its formula, in place of the mass or
// the moles that it would add to the dimension.
pub data Scale {
  dimension: Dimension,
  size: Fraction,
  zero: Fraction,
  substances: Dimension = Dimension.pure_number(),
} where not size.is_zero()

// All that the scale measures, to be named.
pub fn Scale.measures(self) -> Dimension { @dimension.times(@substances, 1) }

fn Scale.matches(self, other: Scale) -> Bool {
  @dimension.matches(other.dimension) and @substances.matches(other.substances)
}

pub type Outcome =
  | converted(Fraction)
  // The two units are each other upside down, and this is the amount of the quantity's reciprocal.
  | flipped(Fraction)
  | zero_has_no_flip
  // The leftover is what the quantity measures, divided by what the target does.
  | mismatched(leftover: Dimension)

pub fn Outcome.amount(self) -> Fraction? {
  match self {
    :converted(amount) | :flipped(amount) => amount
    :zero_has_no_flip | :mismatched(_) => none
  }
}

pub spec fn Scale.is_like(self, other: Scale) -> Bool {
  (every kind: Text { @dimension.power(kind) == other.dimension.power(kind) })
    and every formula: Text {
      @substances.power(formula) == other.substances.power(formula)
    }
}

pub spec fn Scale.is_upside_down(self, other: Scale) -> Bool {
  (every kind: Text { @dimension.power(kind) == -other.dimension.power(kind) })
    and every formula: Text {
      @substances.power(formula) == -other.substances.power(formula)
    }
}

pub spec fn Scale.in_base_units(self, amount: Fraction) -> Rational {
  amount.worth().times(@size.worth()).plus(@zero.worth())
}

pub fn Scale.to_base(self, amount: Fraction) -> Fraction {
  claim result.worth() == @in_base_units(amount)

  amount.times(@size).plus(@zero)
}

pub fn Scale.from_base(self, base: Fraction) -> Fraction {
  claim @in_base_units(result) == base.worth()

  proof rational.dividing_undoes(base.worth().minus(@zero.worth()), @size.worth())
  proof rational.subtracting_undoes(base.worth(), @zero.worth())
  base.minus(@zero).over(@size)
}

pub fn convert(amount: Fraction, from: Scale, to: Scale) -> Outcome {
  spec given = from.in_base_units(amount)

  claim (result is :converted(_)) == from.is_like(to)
  claim (result is :flipped(_))
    == (not from.is_like(to) and from.is_upside_down(to) and given.top != 0)
  claim (result is :mismatched(_)) == not (from.is_like(to) or from.is_upside_down(to))

  // The answer is exactly as much as the quantity, or as its reciprocal.
  claim if result is :converted(answer) { to.in_base_units(answer) == given }
  claim if result is :flipped(answer) { to.in_base_units(answer) == given.inverse() }

  claim if result is :mismatched(leftover) {
    every kind: Text {
      to.dimension.power(kind) + to.substances.power(kind) + leftover.power(kind)
        == from.dimension.power(kind) + from.substances.power(kind)
    }
  }

  base = from.to_base(amount)
  if from.matches(to) { return :converted(to.from_base(base)) }
  is_upside_down = from.dimension.matches(to.dimension.inverse())
    and from.substances.matches(to.substances.inverse())
  if not is_upside_down { return :mismatched(from.measures().times(to.measures(), -1)) }

  if base.is_zero() { :zero_has_no_flip } else { :flipped(to.from_base(base.inverse())) }
}

// Swapping any two scales undoes a conversion. The lower ruler relies on that to place its marks,
// since it swaps a conversion's own scales. `there_and_back` in working/conversion.stet is about
// asking the question the other way, which works both scales out afresh.
pub proof fn swapping_scales_undoes(amount: Fraction, from: Scale, to: Scale) {
  claim if convert(amount, from, to).amount() is some(there) {
    convert(there, to, from).amount() is some(back) and back.worth() == amount.worth()
  }

  there = convert(amount, from, to).amount() else return
  if from.in_base_units(amount).top != 0 { rational.inverse_cancels(from.in_base_units(amount)) }
  back = convert(there, to, from).amount() else return
  rational.steps_can_be_undone(amount.worth(), back.worth(), from.size.worth(), from.zero.worth())
}
