// Why each factor equals one, and why together they leave just the units that are wanted.
part of factors

proof fn ways_to_write(size: Fraction) {
  claim size.worth().over(whole(1)) == size.worth()
  claim whole(1).over(size.worth().inverse()) == size.worth()
  claim whole(size.numerator.value()).over(whole(size.denominator.value())) == size.worth()

  rational.inverse_twice(size.worth())
  rational.zero_and_one(size.worth())
  rational.quotient_of_wholes(size.numerator.value(), size.denominator.value())
}

proof fn ratio_equals_one(catalog: Catalog, unit: UnitId, equivalent: Equivalent, ratio: Ratio) {
  require equivalent.stands_for(catalog, unit) and ratio.number() == equivalent.size.worth()
  require ratio.terms == equivalent.terms + [Term { unit, power: -1 }]
  claim equals_one(catalog, ratio)

  size = catalog.unit_worth(unit)
  catalog.worth_of_lone_unit([Term { unit }])
  catalog.canceling_changes_nothing(ratio.terms, equivalent.terms, [Term { unit }], -1)
  rational.small_powers(size)
  rational.regroup_product(ratio.number(), catalog.terms_worth(equivalent.terms), size.inverse())
  rational.inverse_cancels(size)
}

// A ratio that's needed to a negative power is turned over, and still equals one.
proof fn factor_equals_one(catalog: Catalog, ratio: Ratio, power: Int, factor: Factor) {
  spec sign = if power < 0 { -1 } else { 1 }

  require equals_one(catalog, ratio) and factor.power == power.abs()
  require factor.ratio.number() == ratio.number().raised_to(sign)
  require every unit: UnitId {
    net(factor.ratio.terms, unit) == sign * net(ratio.terms, unit)
  }

  claim equals_one(catalog, factor.ratio)
  claim every unit: UnitId {
    factor.power * net(factor.ratio.terms, unit) == power * net(ratio.terms, unit)
  }

  size = catalog.terms_worth(ratio.terms)
  catalog.canceling_changes_nothing(factor.ratio.terms, [], ratio.terms, sign)
  rational.zero_and_one(size.raised_to(sign))
  rational.raise_product(ratio.number(), size, sign)
  rational.raise_one(sign)
}

// Multiplying `start` by these factors leaves the units `left`, and is just as much.
spec fn turns_into(catalog: Catalog, start: [Term], factors: [Factor], left: [Term]) -> Bool {
  opaque

  catalog.terms_worth(start) == multiplier(factors).times(catalog.terms_worth(left))
    and every unit: UnitId {
      net(start, unit) + net_among(factors, unit) == net(left, unit)
    }
    and every kind: Text {
      catalog.power_of(start, kind) == catalog.power_of(left, kind)
    }
}

proof fn chain_begins(catalog: Catalog, start: [Term]) {
  claim turns_into(catalog, start, [], start)
}

proof fn chain_goes_on(
  catalog: Catalog,
  start: [Term],
  factors: [Factor],
  before: [Term],
  next: Factor,
  after: [Term],
) {
  require turns_into(catalog, start, factors, before) and equals_one(catalog, next.ratio)
  require every unit: UnitId {
    net(after, unit) == net(before, unit) + next.power * net(next.ratio.terms, unit)
  }

  claim turns_into(catalog, start, factors + [next], after)

  unfold turns_into(catalog, start, factors, before)
  unfold equals_one(catalog, next.ratio)
  size = catalog.terms_worth(next.ratio.terms)
  catalog.canceling_changes_nothing(after, before, next.ratio.terms, next.power)
  rational.raise_product(next.ratio.number(), size, next.power)
  rational.raise_one(next.power)
  rational.swap_middle(
    multiplier(factors),
    next.number(),
    catalog.terms_worth(before),
    size.raised_to(next.power),
  )
  rational.zero_and_one(catalog.terms_worth(start))
}

proof fn chain_ends(
  catalog: Catalog,
  from: [Term],
  to: [Term],
  start: [Term],
  factors: [Factor],
  left: [Term],
) {
  spec are_alike = every kind: Text { catalog.power_of(from, kind) == catalog.power_of(to, kind) }

  require every unit: UnitId { net(start, unit) == net(from, unit) - net(to, unit) }
  require turns_into(catalog, start, factors, left)
  require every term in left { catalog.is_base(term.unit) }

  claim if are_alike {
    catalog.terms_worth(from) == multiplier(factors).times(catalog.terms_worth(to))
      and every unit: UnitId { net(from, unit) + net_among(factors, unit) == net(to, unit) }
  }

  if not are_alike { return }
  catalog.canceling_changes_nothing(start, from, to, -1)
  prove every unit: UnitId { net(left, unit) == 0 } by { catalog.base_units_cancel(left, unit) }
  catalog.canceling_changes_nothing(left, [], to, 0)
  size = catalog.terms_worth(to)
  rational.small_powers(size)
  rational.zero_and_one(whole(1))
  rational.zero_and_one(multiplier(factors))
  catalog.worth_is_positive(to)
  rational.dividing_undoes(catalog.terms_worth(from), size)
}

proof fn move_factor(done: Rational, factors: [Factor], at: Int) {
  require 0 <= at < factors.size
  claim done.times(factors[at].number()).times(multiplier(factors[..at] + factors[at + 1..]))
    == done.times(multiplier(factors))

  (moved, last) = (factors[at].number(), factors[factors.size - 1].number())
  earlier = factors[..factors.size - 1]
  if at == earlier.size {
    rational.regroup_product(done, moved, multiplier(earlier))
  } else {
    move_factor(done, earlier, at)
    others = earlier[..at] + earlier[at + 1..]
    rational.regroup_product(done.times(moved), multiplier(others), last)
    rational.regroup_product(done, multiplier(earlier), last)
  }
}
