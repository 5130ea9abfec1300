// Mixed forms, such as 5 ft 11 in.
import ../numbers/fraction { Fraction }
import ../numbers/numerals { Digits }
import ../numbers/rational { Rational, whole }
import ./catalog { Catalog }
import ./ratio { UnitId }

part proofs/mixed

pub data Part { amount: Fraction, unit: UnitId }

// The parts go from the largest unit to the smallest, which is the one that the total is in.
pub data Sum { parts: List<Part>, total: Part }

spec fn Part.worth(self, catalog: Catalog) -> Rational {
  @amount.worth().times(catalog.unit_worth(@unit))
}

spec fn worth_together(catalog: Catalog, parts: [Part]) -> Rational {
  last = parts.last() else return whole(0)
  worth_together(catalog, parts[..parts.size - 1]).plus(last.worth(catalog))
}

// Says why these units can't make one mixed form, if they can't.
pub fn objection(catalog: Catalog, units: [UnitId]) -> Text? {
  first = catalog.unit_dimension(units[0])
  for position, unit in units {
    name = catalog.name(unit, is_plural: true)
    if not catalog.unit_dimension(unit).matches(first) {
      others = catalog.name(units[0], is_plural: true)
      return "You can't add {name} to {others}. To multiply them, put × between."
    }

    if units[..position].has(unit) { return "This has {name} twice." }
    if catalog.unit(unit).origin != :true_zero or not catalog.is_exact(unit) {
      return "A mixed form can't have {name} in it."
    }
  }

  none
}

pub fn add_up(catalog: Catalog, take parts: List<Part>) -> Sum {
  claim is_permutation(result.parts, old parts)
  claim result.total.worth(catalog) == worth_together(catalog, result.parts)

  parts.sort_with((a, b) => catalog.unit_size(b.unit).is_below(catalog.unit_size(a.unit)))
  unit = parts[parts.size - 1].unit
  var base = Fraction(0)
  for at, part in parts {
    invariant base.worth() == worth_together(catalog, parts[..at])

    base = base.plus(part.amount.times(catalog.unit_size(part.unit)))
  }

  proof rational.dividing_undoes(base.worth(), catalog.unit_worth(unit))
  Sum { total: Part { amount: base.over(catalog.unit_size(unit)), unit }, parts }
}

// Shares out an amount of the last unit, giving each of the others as many whole ones as fit.
pub fn split(catalog: Catalog, total: Fraction, units: [UnitId]) -> List<Part> {
  spec all = total.worth().times(catalog.unit_worth(units[units.size - 1]))

  require not total.is_negative() and not units.is_empty()
  claim result.size == units.size and every at, part in result { part.unit == units[at] }
  claim worth_together(catalog, result) == all

  // Nobody gets 6 ft −1 in, 5.5 ft 5 in or 4 ft 23 in.
  claim every part in result { part.amount.worth().top >= 0 }
  claim every at in 1..result.size { fits_under(catalog, result[at], result[at - 1]) }

  var left = total.times(catalog.unit_size(units[units.size - 1])), parts = List<Part>()
  proof rational.zero_and_one(all)
  proof rational.signs(total.worth(), catalog.unit_worth(units[units.size - 1]))
  for position, unit in units {
    invariant parts.size == position
    invariant worth_together(catalog, parts).plus(left.worth()) == all and left.worth().top >= 0
    invariant every part in parts { part.amount.worth().top >= 0 }
    invariant if 0 < position < units.size {
      parts[position - 1].amount.worth().bottom == 1
        and left.worth().is_below(catalog.unit_worth(parts[position - 1].unit))
    }

    invariant if position == units.size { left.worth() == whole(0) }

    share = left.over(catalog.unit_size(unit))
    amount = if position == units.size - 1 { share } else { share.to_whole(:floor) }
    proof take_a_part(catalog, parts, Part { amount, unit }, left.worth())
    left = left.minus(amount.times(catalog.unit_size(unit)))
    parts.push(Part { amount, unit })
  }

  proof rational.zero_and_one(worth_together(catalog, parts))
  parts
}

spec fn fits_under(catalog: Catalog, smaller: Part, larger: Part) -> Bool {
  larger.amount.worth().bottom == 1
    and smaller.worth(catalog).is_below(catalog.unit_worth(larger.unit))
}

// Splits an amount that will be shown to that many digits. If rounding would fill the unit above
// the last, it's carried, so that nobody is told they're 5 ft 12 in tall.
pub fn split_for_display(
  catalog: Catalog,
  total: Fraction,
  units: [UnitId],
  digits: Digits,
) -> List<Part> {
  last = units.size - 1
  parts = split(catalog, total, units)
  rounded = numerals.rounded(parts[last].amount, digits)
  var carried = split(catalog, total.minus(parts[last].amount).plus(rounded), units)
  if carried[last].amount == rounded { return parts }
  carried[last].amount = Fraction(0)
  carried
}
