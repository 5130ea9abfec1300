// Why the sizes and zeros that a conversion works out are the ones that meaning.stet asks for.
part of conversion

spec fn reading_at_freezing(catalog: Catalog, unit: UnitId) -> Rational {
  if catalog.origin(unit) is :freezes_at(reading) { return whole(reading) }
  quotient(27_315, 100).over(catalog.unit_worth(unit))
}

// Whether `point` is the right freezing point for `measure`, or is rightly none.
spec fn counts_from(catalog: Catalog, measure: Measure, other: Measure, point: Fraction?) -> Bool {
  if not (is_thermometer(catalog, measure) and is_thermometer(catalog, other)) {
    return point is none
  }

  unit = measure.terms()[0].unit
  reading = point else return catalog.origin(unit) is not :freezes_at(_)
  reading.worth() == reading_at_freezing(catalog, unit)
}

spec fn has_size_and_zero(
  scale: Scale,
  size: Rational,
  point: Fraction?,
  zero_point: Fraction,
) -> Bool {
  zero = if point is some(reading) {
    quotient(27_315, 100).minus(reading.worth().times(size))
  } else {
    whole(-1).times(zero_point.worth().times(size))
  }

  scale.size.worth() == size and scale.zero.worth() == zero
}

proof fn scale_is_right(
  catalog: Catalog,
  amount: Fraction,
  measure: Measure,
  other: Measure,
  point: Fraction?,
  zero_point: Fraction,
  scale: Scale,
) {
  require counts_from(catalog, measure, other, point)
  require has_size_and_zero(scale, meaning.size(catalog, measure), point, zero_point)
  require zero_point.worth() == meaning.zero_of(catalog, measure)
  claim scale.in_base_units(amount) == in_base_units(catalog, amount.worth(), measure, other)

  (size, freezing) = (scale.size.worth(), quotient(27_315, 100))
  rational.zero_and_one(amount.worth().times(size))
  if point is none {
    rational.multiply_out(amount.worth(), whole(-1).times(zero_point.worth()), size)
    rational.regroup_product(whole(-1), zero_point.worth(), size)
  }

  reading = point else return
  rational.zero_and_one(amount.worth())
  unit = measure.terms()[0].unit
  if catalog.origin(unit) is :freezes_at(_) {
    shift_either_way(amount.worth(), reading.worth(), size, freezing)
  } else {
    // On a scale such as the kelvin's, the zero that's worked out from freezing comes to 0.
    catalog.worth_of_lone_unit(measure.terms())
    rational.zero_and_one(catalog.unit_worth(unit))
    rational.dividing_undoes(freezing, size)
    rational.zero_and_one(freezing)
    rational.subtracting_undoes(whole(0), freezing)
  }
}

proof fn shift_either_way(amount: Rational, reading: Rational, size: Rational, freezing: Rational) {
  claim amount.times(size).plus(freezing.minus(reading.times(size)))
    == amount.minus(reading).times(size).plus(freezing)

  below = whole(-1).times(reading.times(size))
  rational.multiply_out(amount, whole(-1).times(reading), size)
  rational.regroup_product(whole(-1), reading, size)
  rational.regroup_sum(amount.times(size), below, freezing)
}

proof fn one_amount_for_each_value(
  catalog: Catalog,
  a: Rational,
  b: Rational,
  measure: Measure,
  other: Measure,
) {
  require meaning.size(catalog, measure).top != 0
  require in_base_units(catalog, a, measure, other) == in_base_units(catalog, b, measure, other)
  claim a == b

  size = meaning.size(catalog, measure)
  zero = meaning.zero_of(catalog, measure)
  rational.steps_can_be_undone(a.minus(zero), b.minus(zero), size, whole(0))
  rational.subtracting_undoes(a, zero)
  rational.subtracting_undoes(b, zero)
  if measure.terms().first() is some(term) and catalog.origin(term.unit) is :freezes_at(reading) {
    rational.steps_can_be_undone(
      a.minus(whole(reading)),
      b.minus(whole(reading)),
      size,
      quotient(27_315, 100),
    )
    rational.subtracting_undoes(a, whole(reading))
    rational.subtracting_undoes(b, whole(reading))
  }
}

// Two readings of one temperature are as far from freezing as each other.
proof fn degrees_from_freezing(
  given: Fraction,
  answer: Fraction,
  points: Points,
  from: Scale,
  to: Scale,
) {
  spec have = given.worth().minus(points.from.worth()).times(from.size.worth())
  spec want = answer.worth().minus(points.to.worth()).times(to.size.worth())

  require has_size_and_zero(from, from.size.worth(), points.from, Fraction(0))
  require has_size_and_zero(to, to.size.worth(), points.to, Fraction(0))
  require from.in_base_units(given) == to.in_base_units(answer)

  claim have.raised_to(1) == want

  freezing = quotient(27_315, 100)
  shift_either_way(given.worth(), points.from.worth(), from.size.worth(), freezing)
  shift_either_way(answer.worth(), points.to.worth(), to.size.worth(), freezing)
  rational.subtracting_undoes(have, freezing)
  rational.subtracting_undoes(want, freezing)
  rational.small_powers(have)
}

// If `multiple` turns one side's units into the other's, it turns its number into the other's too.
proof fn units_drop_out(
  given: Rational,
  answer: Rational,
  catalog: Catalog,
  have: Measure,
  want: Measure,
  exponent: Int,
  multiple: Rational,
) {
  spec from = catalog.terms_worth(have.terms())
  spec to = catalog.terms_worth(want.terms())
  spec start = given.times(have.number()).raised_to(exponent)

  claim if from.raised_to(exponent) == multiple.times(to)
      and given.times(meaning.size(catalog, have)).raised_to(exponent)
        == answer.times(meaning.size(catalog, want)) {
    start.times(multiple) == answer.times(want.number())
  }

  catalog.worth_is_positive(want.terms())
  rational.regroup_product(answer, want.number(), to)
  rational.raise_product(given.times(have.number()), from, exponent)
  rational.regroup_product(start, multiple, to)
  rational.dividing_undoes(start.times(multiple), to)
}

// The molar masses divide how much the quantity is, and shift no zero on either side.
proof fn weighing_divides(
  catalog: Catalog,
  amount: Rational,
  have: Measure,
  weighed: Measure,
  target: Measure,
  masses: [MolarMass],
) {
  spec is_between_thermometers = is_thermometer(catalog, have) and is_thermometer(catalog, target)

  require molar_mass.is_weighed(catalog, weighed, have, masses)
  require meaning.size(catalog, weighed).top != 0
  require if masses.is_empty() {
    identical(weighed, have)
  } else {
    weighed.terms().size >= 2 and not is_between_thermometers
  }

  claim in_base_units(catalog, amount, weighed, target).times(divisor_of(masses))
    == in_base_units(catalog, amount, have, target)
  claim in_base_units(catalog, amount, target, weighed)
    == in_base_units(catalog, amount, target, have)
  claim meaning.size(catalog, have).top != 0 and divisor_of(masses).top > 0
  claim in_grams(catalog, have.terms(), target.terms()).top > 0
  claim (how_much(catalog, amount, have, target).top == 0)
    == (in_base_units(catalog, amount, weighed, target).top == 0)

  (size, divisor) = (meaning.size(catalog, weighed), divisor_of(masses))
  base = in_base_units(catalog, amount, weighed, target)
  molar_mass.divisor_is_positive(masses)
  molar_mass.grams_are_positive(catalog, have.terms(), target.terms())
  rational.zero_and_one(base)
  rational.regroup_product(amount.minus(meaning.zero_of(catalog, have)), size, divisor)
  rational.signs(size, divisor)
  rational.signs(base, divisor)
  rational.signs(base.times(divisor), in_grams(catalog, have.terms(), target.terms()))
}

// `base` is the quantity once it has been divided by its molar masses.
proof fn grams_come_out_even(base: Rational, divisor: Rational, have: Rational, want: Rational) {
  spec given = base.times(divisor).times(have)

  claim if divisor.times(have) == want.raised_to(1) { base.times(want) == given }
  claim if divisor.times(have) == want.raised_to(-1) {
    base.inverse().times(want) == given.inverse()
  }

  rational.small_powers(want)
  rational.regroup_product(base, divisor, have)
  rational.inverse_of_product(base, want.inverse())
  rational.inverse_twice(want)
}

proof fn one_amount_for_each_weight(
  catalog: Catalog,
  a: Rational,
  b: Rational,
  measure: Measure,
  other: Measure,
) {
  require meaning.size(catalog, measure).top != 0
  require how_much(catalog, a, measure, other) == how_much(catalog, b, measure, other)
  claim a == b

  grams = in_grams(catalog, measure.terms(), other.terms())
  molar_mass.grams_are_positive(catalog, measure.terms(), other.terms())
  rational.dividing_undoes(in_base_units(catalog, a, measure, other), grams)
  rational.dividing_undoes(in_base_units(catalog, b, measure, other), grams)
  one_amount_for_each_value(catalog, a, b, measure, other)
}

proof fn factors_keep_their_signs(ratios: [Ratio]) {
  claim number_of_product(ratios).sign() == meaning.sign_of_factors(ratios)

  last = ratios.last() else return
  earlier = ratios[..ratios.size - 1]
  factors_keep_their_signs(earlier)
  rational.signs_multiply(number_of_product(earlier), last.number())
  rational.signs_multiply(last.top.worth(), last.bottom.worth())
  rational.signs_multiply(last.top.worth(), last.bottom.worth().inverse())
}

// Every unit and every molar mass is more than zero.
proof fn only_numbers_have_signs(
  catalog: Catalog,
  amount: Rational,
  measure: Measure,
  other: Measure,
) {
  require not (is_thermometer(catalog, measure) and is_thermometer(catalog, other))
  claim how_much(catalog, amount, measure, other).sign() == sign_of(catalog, amount, measure)

  factors_keep_their_signs(measure.ratios)
  catalog.worth_is_positive(measure.terms())
  molar_mass.grams_are_positive(catalog, measure.terms(), other.terms())
  rational.signs_multiply(measure.number(), catalog.terms_worth(measure.terms()))
  rational.signs_multiply(
    amount.minus(meaning.zero_of(catalog, measure)),
    meaning.size(catalog, measure),
  )
  rational.signs_multiply(
    in_base_units(catalog, amount, measure, other),
    in_grams(catalog, measure.terms(), other.terms()),
  )
}

proof fn thermometers_have_no_moles(catalog: Catalog, measure: Measure) {
  claim if is_thermometer(catalog, measure) { molar_mass.has_no_moles(catalog, measure.terms()) }
}

// What a scale measures. Substances that are kept apart need no molar mass to match.
spec fn is_scale_of(
  catalog: Catalog,
  scale: Scale,
  typed: [Term],
  weighed: [Term],
  is_apart: Bool,
) -> Bool {
  opaque

  (every kind: Text {
    scale.dimension.power(kind)
      == if is_apart {
        matter.other_power(catalog, typed, kind)
      } else {
        catalog.power_of(weighed, kind)
      }
  })
    and every written: Text {
      scale.substances.power(written)
        == if is_apart { substance_power(catalog, typed, written) } else { 0 }
    }
}

proof fn scales_follow_rules(
  catalog: Catalog,
  have: [Term],
  want: [Term],
  weighed: [Term],
  masses: [MolarMass],
  from: Scale,
  to: Scale,
) {
  spec is_apart = has_several(have + want)
  spec is_alike = matter.cancels(catalog, have, want, 1)
  spec is_upside_down = not is_alike and matter.cancels(catalog, have, want, -1)
  spec exponent = if is_alike { 1 } else { -1 }

  require is_scale_of(catalog, from, have, weighed, is_apart)
  require is_scale_of(catalog, to, want, want, is_apart)
  require molar_mass.are_needed(catalog, masses, have, want)
  require is_apart or uses_of(masses).abs() <= 1
  require has_substance(have + want) or uses_of(masses) == 0
  require every kind: Text {
    catalog.power_of(weighed, kind) == matter.weighed_power(catalog, have, uses_of(masses), kind)
  }

  claim from.is_like(to) == is_alike
  claim if not is_alike { from.is_upside_down(to) == is_upside_down }
  claim if is_alike or is_upside_down {
    molar_mass.bridges(catalog, masses, have, want, exponent)
      and (every kind: Text {
        exponent * catalog.power_of(weighed, kind) == catalog.power_of(want, kind)
      })
      and if is_apart { matter.matches_apart(catalog, have, want, exponent) }
  } else {
    every kind: Text {
      from.dimension.power(kind) + from.substances.power(kind)
          == measured_power(catalog, have, have + want, kind)
        and to.dimension.power(kind) + to.substances.power(kind)
          == measured_power(catalog, want, have + want, kind)
    }
  }

  unfold is_scale_of(catalog, from, have, weighed, is_apart)
  unfold is_scale_of(catalog, to, want, want, is_apart)
  if is_apart { return }
  uses = uses_of(masses)
  prove from.is_like(to) == matches_with(catalog, have, want, 1, uses)
  prove from.is_upside_down(to) == matches_with(catalog, have, want, -1, uses)
}

// On the way back, a molar mass goes the other way up, unless the question is flipped.
proof fn cancels_both_ways(catalog: Catalog, a: [Term], b: [Term], exponent: Int) {
  require exponent == 1 or exponent == -1
  claim if matter.cancels(catalog, a, b, exponent) { matter.cancels(catalog, b, a, exponent) }

  prove if matches_with(catalog, a, b, exponent, 1) {
    matches_with(catalog, b, a, exponent, -exponent)
  }

  prove if matches_with(catalog, a, b, exponent, -1) {
    matches_with(catalog, b, a, exponent, exponent)
  }
}
