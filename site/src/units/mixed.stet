// Mixed forms, such as 5 ft 11 in.
import ../numbers/fraction { Fraction }
import ../numbers/numerals { Digits }
import ./catalog { Catalog }
import ./ratio { UnitId }

pub data Part { amount: Fraction, unit: UnitId }

// The parts go from the largest unit to the smallest, which is the one that the total is in.
pub data Sum { parts: List<Part>, total: Part }

// Says why these units can't make one mixed form, if they can't.
pub fn objection(catalog: Catalog, units: [UnitId]) -> Text? {
  first = catalog.unit_dimension(units[0])
  for position, unit in units {
    name = catalog.name(unit, is_plural: true)
    if not catalog.unit_dimension(unit).matches(first) {
      others = catalog.name(units[0], is_plural: true)
      return "You can't add {name} to {others}. To multiply them, put × between."
    }

    if units[..position].has(unit) { return "This has {name} twice." }
    if catalog.unit(unit).origin != :true_zero or not catalog.is_exact(unit) {
      return "A mixed form can't have {name} in it."
    }
  }

  none
}

pub fn add_up(catalog: Catalog, take parts: List<Part>) -> Sum {
  parts.sort_with((a, b) => catalog.unit_size(b.unit).is_below(catalog.unit_size(a.unit)))
  unit = parts[parts.size - 1].unit
  var base = Fraction(0)
  for part in parts {
    base = base.plus(part.amount.times(catalog.unit_size(part.unit)))
  }

  Sum { total: Part { amount: base.over(catalog.unit_size(unit)), unit }, parts }
}

// Shares out an amount of the last unit, giving each of the others as many whole ones as fit.
pub fn split(catalog: Catalog, total: Fraction, units: [UnitId]) -> List<Part> {
  require not total.is_negative()

  var left = total.times(catalog.unit_size(units[units.size - 1])), parts = List<Part>()
  for position, unit in units {
    share = left.over(catalog.unit_size(unit))
    amount = if position == units.size - 1 { share } else { share.to_whole(:floor) }
    left = left.minus(amount.times(catalog.unit_size(unit)))
    parts.push(Part { amount, unit })
  }

  parts
}

// Splits an amount that will be shown to that many digits. If rounding would fill the unit above
// the last, it's carried, so that nobody is told they're 5 ft 12 in tall.
pub fn split_for_display(
  catalog: Catalog,
  total: Fraction,
  units: [UnitId],
  digits: Digits,
) -> List<Part> {
  last = units.size - 1
  parts = split(catalog, total, units)
  rounded = numerals.rounded(parts[last].amount, digits)
  var carried = split(catalog, total.minus(parts[last].amount).plus(rounded), units)
  if carried[last].amount == rounded { return parts }
  carried[last].amount = Fraction(0)
  carried
}
