// Finds the fractions, each equal to one, that turn one set of units into another.
//
// It divides the units that there are by the ones that are wanted, and then keeps replacing the
// most derived unit that's left with its definition. Definitions only point to earlier units, so
// the two sides meet as soon as they can, and at worst in the base units.
import ../numbers/fraction { Fraction }
import ../numbers/numerals
import ../numbers/rational { Rational, whole }
import ../units/catalog { Catalog }
import ../units/ratio { Ratio, Term, UnitId, gathered, net, net_power }

part proofs/factors

pub data Factor { ratio: Ratio, power: Int, is_exact: Bool }

// A shortcut goes straight between two units of one kind, such as years and seconds.
pub type Route = every_step | shortcuts

// One of some unit is `size` of these terms.
data Equivalent { size: Fraction, terms: List<Term>, is_exact: Bool }

// What's above the bar is exactly as much as what's below it, and of the same kind.
pub spec fn equals_one(catalog: Catalog, ratio: Ratio) -> Bool {
  opaque

  catalog.worth(ratio) == whole(1) and every kind: Text { catalog.power_of(ratio.terms, kind) == 0 }
}

// A unit's power in all of the factors together.
pub spec fn net_among(factors: [Factor], unit: UnitId) -> Int {
  factors.sum(factor => factor.power * net(factor.ratio.terms, unit))
}

// What the factors' numbers multiply to.
pub spec fn multiplier(factors: [Factor]) -> Rational {
  last = factors.last() else return whole(1)
  multiplier(factors[..factors.size - 1]).times(last.number())
}

spec fn Factor.number(self) -> Rational { @ratio.number().raised_to(@power) }

spec fn Equivalent.stands_for(self, catalog: Catalog, unit: UnitId) -> Bool {
  @size.worth().times(catalog.terms_worth(@terms)) == catalog.unit_worth(unit)
    and every kind: Text {
      catalog.power_of(@terms, kind) == catalog.unit_power(unit, kind)
    }
}

pub fn find_factors(catalog: Catalog, from: Ratio, to: Ratio, route: Route) -> List<Factor> {
  claim every factor in result { equals_one(catalog, factor.ratio) }

  // If the two measure the same thing, just the wanted units are left, with the right number.
  claim if every kind: Text {
    catalog.power_of(from.terms, kind) == catalog.power_of(to.terms, kind)
  } {
    catalog.terms_worth(from.terms) == multiplier(result).times(catalog.terms_worth(to.terms))
      and every unit: UnitId {
        net(from.terms, unit) + net_among(result, unit) == net(to.terms, unit)
      }
  }

  var unwanted = gathered(from.terms + to.raised_to(-1).terms), factors = List<Factor>()
  spec start = unwanted
  proof chain_begins(catalog, start)
  while most_derived(catalog, unwanted) is some(term) {
    // Each factor trades some unwanted units for others, and leaves just as much.
    invariant turns_into(catalog, start, factors, unwanted)

    equivalent = equivalent_of(catalog, term, unwanted, route)
    ratio = as_ratio(term.unit, equivalent)
    factor = Factor {
      ratio: ratio.raised_to(if term.power < 0 { -1 } else { 1 }),
      power: term.power.abs(),
      is_exact: equivalent.is_exact,
    }

    spec before = unwanted
    unwanted = gathered(unwanted + ratio.raised_to(term.power).terms)
    proof {
      ratio_equals_one(catalog, term.unit, equivalent, ratio)
      factor_equals_one(catalog, ratio, term.power, factor)
      chain_goes_on(catalog, start, factors, before, factor, unwanted)
    }

    factors.push(factor)
  }

  proof chain_ends(catalog, from.terms, to.terms, start, factors, unwanted)
  in_reading_order(from.terms, factors)
}

fn most_derived(catalog: Catalog, terms: [Term]) -> Term? {
  claim if result is none {
    every term in terms { catalog.is_base(term.unit) }
  }

  derived = terms.filter(term => is_derived(catalog, term.unit))

  // A substance's grams are only left if they have to meet those inside a unit such as the joule.
  derived.max_by(term => (term.unit.index, term.unit.prefix is not none))
    else terms.first_where(term => term.unit.substance is not none)
}

fn is_derived(catalog: Catalog, unit: UnitId) -> Bool {
  unit.prefix is not none or catalog.unit(unit).meaning is :defined(_)
}

fn equivalent_of(catalog: Catalog, term: Term, unwanted: [Term], route: Route) -> Equivalent {
  claim result.stands_for(catalog, term.unit)

  opposites = unwanted
    .filter(other => other.power * term.power < 0 and other.unit.substance == term.unit.substance)
    .map(other => other.unit)
  partner = opposites.first_where(other => match route {
    :every_step => is_one_step(catalog, term.unit, other)
    :shortcuts => catalog.unit_dimension(other).matches(catalog.unit_dimension(term.unit))
  }) else return named_definition(catalog, term.unit)

  counted_in(catalog, term.unit, partner)
}

fn counted_in(catalog: Catalog, unit: UnitId, partner: UnitId) -> Equivalent {
  proved require every kind: Text {
    catalog.unit_power(partner, kind) == catalog.unit_power(unit, kind)
  }

  claim result.stands_for(catalog, unit)

  proof catalog.worth_of_lone_unit([Term { unit: partner }])
  proof rational.dividing_undoes(catalog.unit_worth(unit), catalog.unit_worth(partner))
  Equivalent {
    size: catalog.unit_size(unit).over(catalog.unit_size(partner)),
    terms: [Term { unit: partner }],
    is_exact: catalog.is_exact_in(unit, partner),
  }
}

// A definition hands the unit's substance on, so M NaOH is mol NaOH per liter. A slug's has no one
// unit to take it, so that goes straight to grams.
fn named_definition(catalog: Catalog, id: UnitId) -> Equivalent {
  claim result.stands_for(catalog, id)

  var found = definition(catalog, id)
  if id.substance is none or not is_derived(catalog, id) { return found }
  if holder_among(catalog, found.terms) is some(at) {
    spec unnamed = found.terms
    found.terms[at].unit.substance = id.substance
    proof catalog.names_change_nothing(unnamed, found.terms)
    return found
  }

  usual = ["g", "mol", "M"]
      .filter_map(symbol => catalog.find(symbol))
      .first_where(other => catalog.unit_dimension(other).matches(catalog.unit_dimension(id)))
    else panic("only a unit of mass, moles or molarity has a substance")
  counted_in(catalog, id, UnitId { ..usual, substance: id.substance })
}

// Finds the term that takes a formula, if the others are only lengths and volumes.
fn holder_among(catalog: Catalog, terms: [Term]) -> Size? {
  others = terms.count(term => catalog.unit_dimension(term.unit).parts() is [("length", _)])
  if others != terms.size - 1 { return none }
  terms.find_where(term => term.power == 1 and catalog.takes_formula(term.unit))
}

// A small change of prefix isn't worth a step of its own, so an inch is 25.4 mm. It does stop at
// 2.54 cm on the way to kilometers, since nobody would recognize 0.0000254.
fn is_one_step(catalog: Catalog, unit: UnitId, other: UnitId) -> Bool {
  [only] = definition(catalog, unit).terms else return false
  magnitude = numerals.magnitude(catalog.unit_size(unit).over(catalog.unit_size(other)))
  only.power == 1
    and only.unit.index == other.index
    and (unit.index == other.index or magnitude.abs() <= 2)
}

fn definition(catalog: Catalog, id: UnitId) -> Equivalent {
  claim result.stands_for(catalog, id)

  proof catalog.unfold_unit(id)
  proof catalog.worth_of_lone_unit([Term { unit: UnitId { index: id.index } }])
  unit = catalog.unit(id)
  if id.prefix is none and unit.meaning is :defined(ratio) {
    return Equivalent { size: ratio.value(), terms: ratio.terms, is_exact: unit.is_exact }
  }

  Equivalent {
    size: id.prefix_factor(),
    terms: [Term { unit: UnitId { index: id.index } }],
    is_exact: true,
  }
}

// Chooses the numbers that a person would write: 231/1, 1/16 or 5/9.
fn as_ratio(unit: UnitId, equivalent: Equivalent) -> Ratio {
  claim result.number() == equivalent.size.worth()
  claim result.terms == equivalent.terms + [Term { unit, power: -1 }]

  size = equivalent.size
  proof ways_to_write(size)
  terms = equivalent.terms + [Term { unit, power: -1 }]
  (top, bottom) = (Fraction.from_integer(size.numerator), Fraction.from_integer(size.denominator))
  if numerals.is_decimal(size) and not top.is_one() { return Ratio { top: size, terms } }
  if numerals.is_decimal(size.inverse()) and Fraction(100).is_below(bottom) {
    return Ratio { bottom: size.inverse(), terms }
  }

  Ratio { top, bottom, terms }
}

// Puts each factor after the unit that it cancels, so that the chain reads from left to right.
pub fn in_reading_order(start: [Term], take factors: List<Factor>) -> List<Factor> {
  claim is_permutation(result, old factors) and multiplier(result) == multiplier(old factors)

  proof rational.zero_and_one(multiplier(factors))
  var written = start.list(), ordered = List<Factor>()
  while not factors.is_empty() {
    invariant is_permutation(ordered + factors, old factors)
    invariant multiplier(ordered).times(multiplier(factors)) == multiplier(old factors)

    position = factors.find_where(factor => cancels(written, main_terms(factor)))
      else factors.find_where(factor => cancels(written, factor.ratio.terms))
    proof move_factor(multiplier(ordered), factors, position else 0)
    next = factors.remove(position else 0)
    written += next.ratio.raised_to(next.power).terms
    ordered.push(next)
  }

  proof rational.zero_and_one(multiplier(ordered))
  ordered
}

// A compound definition is about the unit that it defines, which is its last term. So newtons are
// put together only once the pounds have become kilograms.
fn main_terms(factor: Factor) -> [Term] {
  factor.ratio.terms.last_items(if factor.ratio.terms.size == 2 { 2 } else { 1 })
}

fn cancels(written: [Term], terms: [Term]) -> Bool {
  terms.any(term => net_power(written, term.unit) * term.power < 0)
}
