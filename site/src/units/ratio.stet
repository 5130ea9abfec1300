// A fraction with units in it, such as 231 in³ / 1 gal.
import ../chemistry/formula { Substance }
import ../numbers/fraction { Fraction }
import ../numbers/rational { Rational, whole }
import ./prefix { Prefix }

// `index` is the unit's place in the catalog. A substance doesn't change a unit's size or its
// dimension, but g NaCl and g KCl are different units, which don't cancel.
pub data UnitId { index: Size, prefix: Prefix? = none, substance: Substance? = none }

pub fn UnitId.unnamed(self) -> UnitId { UnitId { index: @index, prefix: @prefix } }

pub spec fn UnitId.prefix_worth(self) -> Rational { @prefix?.worth() else whole(1) }

pub fn UnitId.prefix_factor(self) -> Fraction {
  claim result.worth() == @prefix_worth()

  @prefix?.factor() else Fraction(1)
}

// A term with a negative power is under the bar.
//
// A lone degree, as in × 25 °C, has its 25 as `degree_number`, for the reason that
// temperatures.stet gives. It can't be a change if its minus is where only a reading's may be.
//
// A substance is assumed if the unit only counts as it, and wasn't typed with it.
pub data Term {
  unit: UnitId,
  power: Int = 1,
  degree_number: Fraction? = none,
  is_only_reading: Bool = false,
  is_assumed: Bool = false,
}

// A unit's power among these terms, once all that can cancel has.
pub spec fn net(terms: [Term], unit: UnitId) -> Int {
  terms.sum(term => if term.unit == unit { term.power } else { 0 })
}

// Both numbers and all the terms are kept as they were written, so that they can be drawn that way.
// One that follows × is never written as a division, which would turn it over.
pub data Ratio {
  top: Fraction = Fraction(1),
  bottom: Fraction = Fraction(1),
  terms: List<Term> = [],
  follows_times: Bool = false,
}

// The ratio's number, without its units.
pub spec fn Ratio.number(self) -> Rational { @top.worth().over(@bottom.worth()) }

pub fn Ratio.value(self) -> Fraction {
  claim result.worth() == @number()

  @top.over(@bottom)
}

pub fn Ratio.above(self) -> List<Term> { @terms.filter(term => term.power > 0) }
pub fn Ratio.below(self) -> List<Term> { @terms.filter(term => term.power < 0) }

pub fn Ratio.times(take self, other: Ratio) -> Ratio {
  claim result.number() == (old self).number().times(other.number())
  claim result.terms == old @terms + other.terms

  proof {
    rational.inverse_of_product(@bottom.worth(), other.bottom.worth())
    rational.swap_middle(
      @top.worth(),
      other.top.worth(),
      @bottom.worth().inverse(),
      other.bottom.worth().inverse(),
    )
  }

  Ratio {
    top: @top.times(other.top),
    bottom: @bottom.times(other.bottom),
    terms: @terms + other.terms,
  }
}

// Multiplies, and keeps the number under the bar beside its own unit, as in m/(500 nm·s).
pub fn Ratio.joined(take self, other: Ratio) -> Ratio {
  (some(first), some(counted)) = (
    @terms.find_where(is_plain_divisor),
    other.terms.find_where(is_plain_divisor),
  ) else return @times(other)
  if other.bottom.is_one() or not @bottom.is_one() { return @times(other) }
  place = @terms.size + counted
  var total = @times(other)
  own_unit = total.terms.remove(place)
  total.terms.insert(first, own_unit)
  total
}

// A lone degree gets a fraction to itself, so it's never beside another divisor's number.
fn is_plain_divisor(term: Term) -> Bool { term.power < 0 and term.degree_number is none }

pub fn multiplied_out(ratios: [Ratio]) -> Ratio {
  var total = Ratio {}
  for ratio in ratios { total = total.joined(ratio) }
  total
}

// Whether multiplying the two would move a minus off the number that it was typed on.
pub fn Ratio.would_move_minus(self, other: Ratio) -> Bool {
  [(@top, other.top), (@bottom, other.bottom)].any(((a, b)) => {
    (a.is_negative() or b.is_negative()) and not a.is_one() and not b.is_one()
  })
}

// Multiplies the last fraction, or starts another if that would move a minus.
pub fn multiply_last(edit ratios: List<Ratio>, factor: Ratio) {
  if ratios[ratios.size - 1].would_move_minus(factor) { ratios.push(Ratio {}) }
  last = ratios.pop() else panic("there's always a first fraction")
  ratios.push(last.joined(factor))
}

// Multiplies the last fraction, unless that would put a divisor's number with another's unit. So
// the 500 nm of m/s / 500 nm starts a new one, and so does the -3 of m / 2 / -3.
pub fn attach(edit ratios: List<Ratio>, factor: Ratio) {
  last = ratios.pop() else panic("there's always a first fraction")
  is_crowded = last.terms.any(is_plain_divisor)
    or (not last.bottom.is_one() and factor.terms.any(is_plain_divisor))
  if (is_crowded and factor.top.is_one() and not factor.bottom.is_one())
      or last.would_move_minus(factor) {
    ratios += [last, factor]
  } else {
    ratios.push(Ratio { ..last.joined(factor), follows_times: last.follows_times })
  }
}

// Multiplies out as far as that leaves each minus on its own number.
pub fn in_few_fractions(ratios: [Ratio]) -> List<Ratio> {
  var few: List<Ratio> = [Ratio {}]
  for ratio in ratios { multiply_last(edit few, ratio) }
  few
}

pub fn Ratio.raised_to(self, exponent: Int) -> Ratio {
  claim result.number() == @number().raised_to(exponent)
  claim every unit: UnitId { net(result.terms, unit) == exponent * net(@terms, unit) }

  proof rational.raise_quotient(@top.worth(), @bottom.worth(), exponent.abs())
  (top, bottom) = (@top.raised_to(exponent.abs()), @bottom.raised_to(exponent.abs()))
  terms = if exponent == 0 {
    []
  } else {
    @terms.map(term => Term { ..term, power: term.power * exponent })
  }

  proof if exponent != 0 { net_is_scaled(@terms, terms, exponent) }
  if exponent < 0 {
    Ratio { top: bottom, bottom: top, terms }
  } else {
    Ratio { top, bottom, terms }
  }
}

proof fn net_is_scaled(terms: [Term], raised: [Term], exponent: Int) {
  require raised.size == terms.size
  require every at, term in terms {
    raised[at].unit == term.unit and raised[at].power == term.power * exponent
  }

  claim every unit: UnitId { net(raised, unit) == exponent * net(terms, unit) }

  if terms.size > 0 {
    net_is_scaled(terms[..terms.size - 1], raised[..terms.size - 1], exponent)
  }
}

// Returns the ratio's unit if it has just one, to the first power.
pub fn Ratio.lone_unit(self) -> UnitId? {
  [term] = @terms else return none
  if term.power == 1 { term.unit } else { none }
}

// Returns the ratio's term and its number, if it's a lone degree that isn't a quantity's amount.
pub fn Ratio.lone_degree(self) -> (Term, Fraction)? {
  [term] = @terms else return none
  (term, try term.degree_number)
}

pub spec fn number_of_product(ratios: [Ratio]) -> Rational {
  last = ratios.last() else return whole(1)
  number_of_product(ratios[..ratios.size - 1]).times(last.number())
}

pub fn product(ratios: [Ratio]) -> Ratio {
  claim result.number() == number_of_product(ratios)
  claim result.terms == ratios.flat_map(ratio => ratio.terms)

  proof rational.inverse_cancels(whole(1))
  var total = Ratio {}
  for ratio in ratios { total = total.times(ratio) }
  total
}

pub fn net_power(terms: [Term], unit: UnitId) -> Int {
  terms.sum(term => if term.unit == unit { term.power } else { 0 })
}

// Gathers each unit's powers into one term, and leaves out those that cancel.
pub fn gathered(terms: [Term]) -> List<Term> {
  claim every unit: UnitId { net(result, unit) == net(terms, unit) }

  var powers = Map<UnitId, Int>()
  for at, term in terms {
    invariant every unit: UnitId { (powers.get(unit) else 0) == net(terms[..at], unit) }

    powers.get_or_insert(term.unit, 0) += term.power
  }

  var left = List<Term>()
  for unit, power in powers {
    invariant every other: UnitId {
      net(left, other) == if _rest.has(other) { 0 } else { net(terms, other) }
    }

    if power != 0 { left.push(Term { unit, power }) }
  }

  left
}
