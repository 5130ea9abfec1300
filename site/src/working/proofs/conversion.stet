// Why the sizes and zeros that a conversion works out are the ones that meaning.stet asks for.
part of conversion

spec fn reading_at_freezing(catalog: Catalog, unit: UnitId) -> Rational {
  if catalog.origin(unit) is :freezes_at(reading) { return whole(reading) }
  quotient(27_315, 100).over(catalog.unit_worth(unit))
}

// Whether `point` is the right freezing point for `measure`, or is rightly none.
spec fn counts_from(catalog: Catalog, measure: Measure, other: Measure, point: Fraction?) -> Bool {
  if not (is_thermometer(catalog, measure) and is_thermometer(catalog, other)) {
    return point is none
  }

  unit = measure.terms()[0].unit
  reading = point else return catalog.origin(unit) is not :freezes_at(_)
  reading.worth() == reading_at_freezing(catalog, unit)
}

spec fn has_size_and_zero(
  scale: Scale,
  size: Rational,
  point: Fraction?,
  zero_point: Fraction,
) -> Bool {
  zero = if point is some(reading) {
    quotient(27_315, 100).minus(reading.worth().times(size))
  } else {
    whole(-1).times(zero_point.worth().times(size))
  }

  scale.size.worth() == size and scale.zero.worth() == zero
}

proof fn scale_is_right(
  catalog: Catalog,
  amount: Fraction,
  measure: Measure,
  other: Measure,
  point: Fraction?,
  zero_point: Fraction,
  scale: Scale,
) {
  require counts_from(catalog, measure, other, point)
  require has_size_and_zero(scale, meaning.size(catalog, measure), point, zero_point)
  require zero_point.worth() == meaning.zero_of(catalog, measure)
  claim scale.in_base_units(amount) == in_base_units(catalog, amount.worth(), measure, other)

  (size, freezing) = (scale.size.worth(), quotient(27_315, 100))
  rational.zero_and_one(amount.worth().times(size))
  if point is none {
    rational.multiply_out(amount.worth(), whole(-1).times(zero_point.worth()), size)
    rational.regroup_product(whole(-1), zero_point.worth(), size)
  }

  reading = point else return
  rational.zero_and_one(amount.worth())
  unit = measure.terms()[0].unit
  if catalog.origin(unit) is :freezes_at(_) {
    shift_either_way(amount.worth(), reading.worth(), size, freezing)
  } else {
    // On a scale such as the kelvin's, the zero that's worked out from freezing comes to 0.
    catalog.worth_of_lone_unit(measure.terms())
    rational.zero_and_one(catalog.unit_worth(unit))
    rational.dividing_undoes(freezing, size)
    rational.zero_and_one(freezing)
    rational.subtracting_undoes(whole(0), freezing)
  }
}

proof fn shift_either_way(amount: Rational, reading: Rational, size: Rational, freezing: Rational) {
  claim amount.times(size).plus(freezing.minus(reading.times(size)))
    == amount.minus(reading).times(size).plus(freezing)

  below = whole(-1).times(reading.times(size))
  rational.multiply_out(amount, whole(-1).times(reading), size)
  rational.regroup_product(whole(-1), reading, size)
  rational.regroup_sum(amount.times(size), below, freezing)
}

proof fn one_amount_for_each_value(
  catalog: Catalog,
  a: Rational,
  b: Rational,
  measure: Measure,
  other: Measure,
) {
  require meaning.size(catalog, measure).top != 0
  require in_base_units(catalog, a, measure, other) == in_base_units(catalog, b, measure, other)
  claim a == b

  size = meaning.size(catalog, measure)
  zero = meaning.zero_of(catalog, measure)
  rational.steps_can_be_undone(a.minus(zero), b.minus(zero), size, whole(0))
  rational.subtracting_undoes(a, zero)
  rational.subtracting_undoes(b, zero)
  if measure.terms().first() is some(term) and catalog.origin(term.unit) is :freezes_at(reading) {
    rational.steps_can_be_undone(
      a.minus(whole(reading)),
      b.minus(whole(reading)),
      size,
      quotient(27_315, 100),
    )
    rational.subtracting_undoes(a, whole(reading))
    rational.subtracting_undoes(b, whole(reading))
  }
}

// Two readings of one temperature are as far from freezing as each other.
proof fn degrees_from_freezing(
  given: Fraction,
  answer: Fraction,
  points: Points,
  from: Scale,
  to: Scale,
) {
  spec have = given.worth().minus(points.from.worth()).times(from.size.worth())
  spec want = answer.worth().minus(points.to.worth()).times(to.size.worth())

  require has_size_and_zero(from, from.size.worth(), points.from, Fraction(0))
  require has_size_and_zero(to, to.size.worth(), points.to, Fraction(0))
  require from.in_base_units(given) == to.in_base_units(answer)

  claim have.raised_to(1) == want

  freezing = quotient(27_315, 100)
  shift_either_way(given.worth(), points.from.worth(), from.size.worth(), freezing)
  shift_either_way(answer.worth(), points.to.worth(), to.size.worth(), freezing)
  rational.subtracting_undoes(have, freezing)
  rational.subtracting_undoes(want, freezing)
  rational.small_powers(have)
}

// If `multiple` turns one side's units into the other's, it turns its number into the other's too.
proof fn units_drop_out(
  given: Rational,
  answer: Rational,
  catalog: Catalog,
  have: Measure,
  want: Measure,
  exponent: Int,
  multiple: Rational,
) {
  spec from = catalog.terms_worth(have.terms())
  spec to = catalog.terms_worth(want.terms())
  spec start = given.times(have.number()).raised_to(exponent)

  claim if from.raised_to(exponent) == multiple.times(to)
      and given.times(meaning.size(catalog, have)).raised_to(exponent)
        == answer.times(meaning.size(catalog, want)) {
    start.times(multiple) == answer.times(want.number())
  }

  catalog.worth_is_positive(want.terms())
  rational.regroup_product(answer, want.number(), to)
  rational.raise_product(given.times(have.number()), from, exponent)
  rational.regroup_product(start, multiple, to)
  rational.dividing_undoes(start.times(multiple), to)
}
