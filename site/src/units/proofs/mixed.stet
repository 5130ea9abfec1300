// One turn of `split`, in which `next` takes either all that's left or as many whole units as fit.
part of mixed

proof fn take_a_part(catalog: Catalog, parts: [Part], next: Part, left: Rational) {
  spec size = catalog.unit_worth(next.unit)
  spec taken = next.worth(catalog)
  spec rest = left.minus(taken)
  spec done = worth_together(catalog, parts)
  spec takes_all = next.amount.worth() == left.over(size)

  require left.top >= 0 and (takes_all or next.amount.worth().is_floor_of(left.over(size)))

  claim done.plus(taken).plus(rest) == done.plus(left)
  claim if takes_all { rest == whole(0) }
  claim next.amount.worth().top >= 0 and rest.top >= 0 and rest.is_below(size)
  claim if parts.last() is some(last) and left.is_below(catalog.unit_worth(last.unit)) {
    taken.is_below(catalog.unit_worth(last.unit))
  }

  rational.regroup_sum(done, taken, rest)
  rational.either_order(taken, rest)
  rational.signs(left, size)
  rational.signs(left, size.inverse())
  if takes_all {
    rational.dividing_undoes(left, size)
    rational.zero_and_one(left)
    rational.subtracting_undoes(whole(0), left)
  } else {
    rational.remainder_is_small(left, size, next.amount.worth())
  }

  if parts.last() is some(last) and left.is_below(catalog.unit_worth(last.unit)) {
    rational.part_is_below_too(left, taken, catalog.unit_worth(last.unit))
  }
}
