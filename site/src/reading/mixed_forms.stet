// Checks the parts of a mixed form that's typed, such as 5 ft 11 in, and adds them up.
import ../numbers/fraction { Fraction }
import ../units/catalog { Catalog }
import ../units/mixed { Part, Sum }
import ../units/ratio { Ratio, Term, UnitId, multiplied_out }
import ./signs { is_negative_within }
import ./tokens { Token, blame }
import ./unit_names { find_unit }

// Those that a text has. `leading_units` is empty unless the text starts with one.
pub data MixedForms { sums: List<Sum> = [], leading_units: List<UnitId> = [] }

// A minus before the first part covers them all, so it's left out here, and goes on their total.
pub fn to_part(ratios: [Ratio], tokens: [Token]) -> Part {
  ratio = multiplied_out(ratios)
  unit = ratio.lone_unit()
    else fail blame(tokens, "Each part of a mixed form needs one unit, as in 5 ft 11 in.")
  if is_negative_within(ratio, tokens) {
    fail blame(tokens, "There's no subtraction. A minus goes before a whole mixed form.")
  }

  Part { amount: ratio.value().abs(), unit }
}

// Adds up the parts that were read from the token `first` to the last of `tokens`.
pub fn MixedForms.add_up(
  edit self,
  catalog: Catalog,
  typed: [Part],
  tokens: [Token],
  first: Size,
  is_target: Bool,
) -> Ratio {
  (before, own) = (tokens[..first], tokens[first..])

  // A formula belongs to the whole of a mixed form.
  named = typed.filter_map(part => part.unit.substance)
  if named.any(substance => substance != named[0]) {
    fail blame(own, "Different substances can't be added up.")
  }

  parts = typed.map(part => Part { ..part, unit: part.unit.unnamed() })
  if mixed.objection(catalog, parts.map(part => part.unit)) is some(message) {
    fail blame(own, message)
  }

  sum = mixed.add_up(catalog, parts)
  is_leading = before.all(token => token.kind == :minus)

  // A target such as ft + in only lists units, and isn't a foot plus an inch.
  is_list = is_target and is_leading and not own.any(token => token.kind is :number(_))
  if is_list or (is_leading and not is_target) { @leading_units = sum.parts.map(part => part.unit) }
  total = Ratio {
    top: if is_list { Fraction(1) } else { sum.total.amount },
    terms: [Term { unit: UnitId { ..sum.total.unit, substance: named.first() } }],
  }

  @sums.push(sum)
  total
}

// `tokens` are those that follow a number.
pub fn check_not_run_on(catalog: Catalog, tokens: [Token]) {
  if run_on_digits(catalog, tokens) is some(digits) {
    fail blame([digits], "Space out a mixed form, as in 6 ft 1 in, or write a power with ^.")
  }
}

// Finds digits after the first unit that pass for its power, but are more likely the rest of a
// mixed form, as in 6ft1 and 6 ft-2 in. A power that's often meant is left alone, as in 100 ft2 in.
fn run_on_digits(catalog: Catalog, tokens: [Token]) -> Token? {
  (unit, word_count) = try find_unit(catalog, tokens)
  digits = try tokens.get(word_count)
  :power(power) = digits.kind else return none
  if not digits.is_bare_power or power > 1 { return none }
  if power >= 0 { return digits }

  (next, _) = try find_unit(catalog, tokens[word_count + 1..])
  is_smaller_part = catalog.unit_dimension(next).matches(catalog.unit_dimension(unit))
    and catalog.unit_size(next).is_below(catalog.unit_size(unit))
  if is_smaller_part { digits } else { none }
}
