// Finds the molar masses that a question needs, to take it between mass and moles.
import ../chemistry/formula { Substance }
import ../numbers/rational { Rational, whole }
import ../units/catalog { Catalog }
import ../units/dimension { Dimension }
import ../units/quantity { Measure }
import ../units/ratio { Ratio, Term, UnitId, net }
import ./factors { Factor }
import ./matter {
  cancels, each_in_grams, has_several, has_substance, in_grams, matches_apart, matches_with,
  named_power, weighed_power,
}
import ./meaning
import ./substances { apart, named_in }

part proofs/molar_mass

// The quantity is multiplied by one mole of the substance over its grams, to this power.
pub data MolarMass { substance: Substance, power: Int }

// How many times a mole goes over its grams in all.
pub spec fn uses_of(masses: [MolarMass]) -> Int { masses.sum(mass => mass.power) }

// What they divide the quantity by.
pub spec fn divisor_of(masses: [MolarMass]) -> Rational {
  last = masses.last() else return whole(1)
  divisor_of(masses[..masses.size - 1]).times(last.substance.grams().raised_to(last.power))
}

fn MolarMass.ratio(self, catalog: Catalog) -> Ratio {
  claim result.number() == @substance.grams().inverse() and result.terms.size == 2
  claim is_mole_per_gram(catalog, result.terms)

  (mole, gram) = (catalog.base_unit("substance"), catalog.base_unit("mass"))
  terms: List<Term> = [
    Term { unit: UnitId { ..mole, substance: @substance } },
    Term { unit: UnitId { ..gram, substance: @substance }, power: -1 },
  ]
  proof mole_per_gram(catalog, mole, gram, terms)
  proof rational.zero_and_one(@substance.grams().inverse())
  Ratio { bottom: @substance.molar_mass(), terms }
}

// As it stands in a chain whose quantity has this exponent.
pub fn MolarMass.factor(self, catalog: Catalog, exponent: Int) -> Factor {
  Factor {
    ratio: @ratio(catalog).raised_to(if @power * exponent < 0 { -1 } else { 1 }),
    power: @power.abs(),
    is_exact: false,
  }
}

pub fn multiplied(catalog: Catalog, measure: Measure, masses: [MolarMass]) -> Measure {
  claim is_weighed(catalog, result, measure, masses)
  claim if masses.is_empty() { identical(result, measure) }
  claim if masses.first() is some(first) and first.power != 0 { result.terms().size >= 2 }

  var weighed = copy measure
  proof rational.zero_and_one(meaning.size(catalog, measure))
  for at, mass in masses {
    invariant is_weighed(catalog, weighed, measure, masses[..at])
    invariant if at > 0 and masses[0].power != 0 { weighed.terms().size >= 2 }

    ratio = mass.ratio(catalog)
    raised = ratio.raised_to(mass.power)
    spec before = weighed
    spec added = raised
    weighed.ratios.push(raised)
    proof one_more(catalog, before, weighed, ratio, added, mass, divisor_of(masses[..at]))
  }

  weighed
}

pub spec fn is_weighed(
  catalog: Catalog,
  weighed: Measure,
  measure: Measure,
  masses: [MolarMass],
) -> Bool {
  identical(weighed.ratios[0], measure.ratios[0])
    and weighed.sense == measure.sense
    and meaning.size(catalog, weighed).times(divisor_of(masses)) == meaning.size(catalog, measure)
    and every kind: Text {
      catalog.power_of(weighed.terms(), kind)
        == weighed_power(catalog, measure.terms(), uses_of(masses), kind)
    }
}

// These leave the same dimension on both sides, and count each mole as its own grams.
pub spec fn bridges(
  catalog: Catalog,
  masses: [MolarMass],
  have: [Term],
  want: [Term],
  exponent: Int,
) -> Bool {
  matches_with(catalog, have, want, exponent, uses_of(masses))
    and divisor_of(masses).times(in_grams(catalog, have, want))
      == in_grams(catalog, want, have).raised_to(exponent)
}

pub spec fn has_no_moles(catalog: Catalog, terms: [Term]) -> Bool {
  every term in terms { term.power * catalog.unit_power(term.unit, "substance") == 0 }
}

// There are none if the question needs none, or if they wouldn't make it convert or flip.
pub spec fn are_needed(catalog: Catalog, masses: [MolarMass], have: [Term], want: [Term]) -> Bool {
  opaque

  if cancels(catalog, have, want, 1) { return bridges(catalog, masses, have, want, 1) }
  if cancels(catalog, have, want, -1) {
    bridges(catalog, masses, have, want, -1)
  } else {
    masses.is_empty()
  }
}

pub fn needed(catalog: Catalog, have: [Term], want: [Term]) -> List<MolarMass> {
  claim are_needed(catalog, result, have, want)
  claim every mass in result { mass.power != 0 }
  claim if has_no_moles(catalog, have) and has_no_moles(catalog, want) { result.is_empty() }
  claim if not has_substance(have + want) { result.is_empty() }
  claim if not has_several(have + want) { uses_of(result).abs() <= 1 }

  match named_in(have + want) {
    [] => {
      proof no_substance(catalog, have, want)
      []
    }
    [only] => needed_by_one(catalog, have, want, only)
    else => needed_by_each(catalog, have, want)
  }
}

// One substance's molar mass is used once at most, so one of her own that's upside down isn't put
// right behind her back.
fn needed_by_one(
  catalog: Catalog,
  have: [Term],
  want: [Term],
  substance: Substance,
) -> List<MolarMass> {
  proved require matter.names(have + want, substance) and not has_several(have + want)
  claim are_needed(catalog, result, have, want)
  claim result.is_empty() or (result is [only] and only.power.abs() == 1)
  claim if has_no_moles(catalog, have) and has_no_moles(catalog, want) { result.is_empty() }

  proof no_moles_in_all(catalog, have)
  proof no_moles_in_all(catalog, want)
  power = uses_to_match(catalog, have, want, 1) else uses_to_match(catalog, have, want, -1) else 0
  masses: List<MolarMass> = if power == 0 { [] } else { [MolarMass { substance, power }] }
  proof one_substance(catalog, have, want, substance, power)
  masses
}

fn uses_to_match(catalog: Catalog, have: [Term], want: [Term], exponent: Int) -> Int? {
  proved require has_substance(have + want) and not has_several(have + want)
  proved require exponent == 1 or exponent == -1
  claim (result is not none) == cancels(catalog, have, want, exponent)
  claim if result is some(uses) {
    uses.abs() <= 1
      and uses
        == exponent * catalog.power_of(want, "substance") - catalog.power_of(have, "substance")
      and matches_with(catalog, have, want, exponent, uses)
  }

  given = catalog.dimension_of(have)
  wanted = Dimension.pure_number().times(catalog.dimension_of(want), exponent)
  power = wanted.power("substance") - given.power("substance")
  weighed = given.times(Dimension.base("substance"), power).times(Dimension.base("mass"), -power)
  if power.abs() <= 1 and weighed.matches(wanted) { power } else { none }
}

// Once a substance's moles have canceled, as much of its mass has too.
fn needed_by_each(catalog: Catalog, have: [Term], want: [Term]) -> List<MolarMass> {
  proved require has_several(have + want)
  claim every mass in result { mass.power != 0 }
  claim if has_no_moles(catalog, have) and has_no_moles(catalog, want) { result.is_empty() }
  claim are_needed(catalog, result, have, want)

  proof unfold cancels(catalog, have, want, 1)
  proof unfold cancels(catalog, have, want, -1)
  (given, wanted) = (apart(catalog, have), apart(catalog, want))
  if not (given.matches(wanted, 1) or given.matches(wanted, -1)) { return [] }
  exponent = if given.matches(wanted, 1) { 1 } else { -1 }
  var masses = List<MolarMass>()
  count_moles(catalog, have, -1, edit masses)
  count_moles(catalog, want, exponent, edit masses)
  proof leave_out_unused(masses)
  proof several_substances(catalog, have, want, exponent, uses_of(masses), divisor_of(masses))
  masses.filter(mass => mass.power != 0)
}

fn count_moles(catalog: Catalog, terms: [Term], exponent: Int, edit masses: List<MolarMass>) {
  spec is_idle = has_no_moles(catalog, terms) and every mass in old masses { mass.power == 0 }

  claim if is_idle {
    every mass in masses { mass.power == 0 }
  }

  claim uses_of(masses) == uses_of(old masses) + exponent * named_power(catalog, terms, "substance")
  claim divisor_of(masses)
    == divisor_of(old masses).times(each_in_grams(catalog, terms).raised_to(exponent))

  proof rational.raise_one(exponent)
  proof rational.zero_and_one(divisor_of(masses))
  for done, term in terms {
    invariant if is_idle {
      every mass in masses { mass.power == 0 }
    }

    invariant uses_of(masses)
      == uses_of(old masses) + exponent * named_power(catalog, terms[..done], "substance")
    invariant divisor_of(masses)
      == divisor_of(old masses).times(each_in_grams(catalog, terms[..done]).raised_to(exponent))

    substance = term.unit.substance else continue
    moles = term.power * catalog.unit_dimension(term.unit).power("substance")
    proof raise_next(
      divisor_of(old masses),
      each_in_grams(catalog, terms[..done]),
      substance.grams(),
      moles,
      exponent,
    )
    add(edit masses, MolarMass { substance, power: exponent * moles })
  }
}

fn add(edit masses: List<MolarMass>, more: MolarMass) {
  claim uses_of(masses) == uses_of(old masses) + more.power
  claim divisor_of(masses)
    == divisor_of(old masses).times(more.substance.grams().raised_to(more.power))

  at = masses.find_where(mass => mass.substance == more.substance) else return masses.push(more)
  masses[at].power += more.power
  proof one_power_grows(old masses, masses, at, more.power)
}
