// Finds the molar masses that a question needs, to take it between mass and moles.
import ../chemistry/formula { Substance }
import ../units/catalog { Catalog }
import ../units/dimension { Dimension }
import ../units/quantity { Measure }
import ../units/ratio { Ratio, Term, UnitId }
import ./factors { Factor }
import ./substances { apart, named_in }

// The quantity is multiplied by one mole of the substance over its grams, to this power.
pub data MolarMass { substance: Substance, power: Int }

fn MolarMass.ratio(self, catalog: Catalog) -> Ratio {
  Ratio {
    bottom: @substance.molar_mass(),
    terms: [
      Term { unit: UnitId { ..catalog.base_unit("substance"), substance: @substance } },
      Term { unit: UnitId { ..catalog.base_unit("mass"), substance: @substance }, power: -1 },
    ],
  }
}

// As it stands in a chain whose quantity has this exponent.
pub fn MolarMass.factor(self, catalog: Catalog, exponent: Int) -> Factor {
  Factor {
    ratio: @ratio(catalog).raised_to(if @power * exponent < 0 { -1 } else { 1 }),
    power: @power.abs(),
    is_exact: false,
  }
}

pub fn multiplied(catalog: Catalog, take measure: Measure, masses: [MolarMass]) -> Measure {
  for mass in masses {
    measure.ratios.push(mass.ratio(catalog).raised_to(mass.power))
  }

  measure
}

// There are none if the question needs none, or if they wouldn't make it convert or flip.
pub fn needed(catalog: Catalog, have: [Term], want: [Term]) -> List<MolarMass> {
  match named_in(have + want) {
    [] => []
    [only] => {
      power = uses(catalog.dimension_of(have), catalog.dimension_of(want))
      if power == 0 { [] } else { [MolarMass { substance: only, power }] }
    }
    else => needed_by_each(catalog, have, want)
  }
}

// Once a substance's moles have canceled, as much of its mass has too.
fn needed_by_each(catalog: Catalog, have: [Term], want: [Term]) -> List<MolarMass> {
  (given, wanted) = (apart(catalog, have), apart(catalog, want))
  if not (given.matches(wanted, 1) or given.matches(wanted, -1)) { return [] }
  var masses = List<MolarMass>()
  count_moles(catalog, have, -1, edit masses)
  count_moles(catalog, want, if given.matches(wanted, 1) { 1 } else { -1 }, edit masses)
  masses.filter(mass => mass.power != 0)
}

fn count_moles(catalog: Catalog, terms: [Term], exponent: Int, edit masses: List<MolarMass>) {
  for term in terms {
    substance = term.unit.substance else continue
    power = exponent * term.power * catalog.unit_dimension(term.unit).power("substance")
    match masses.find_where(mass => mass.substance == substance) {
      some(at) => masses[at].power += power
      none => masses.push(MolarMass { substance, power })
    }
  }
}

// One substance's molar mass is used once at most, so one of her own that's upside down isn't put
// right behind her back.
fn uses(have: Dimension, want: Dimension) -> Int {
  power_to_match(have, want) else power_to_match(have, want.inverse()) else 0
}

fn power_to_match(have: Dimension, want: Dimension) -> Int? {
  power = want.power("substance") - have.power("substance")
  weighed = have.times(Dimension.base("substance"), power).times(Dimension.base("mass"), -power)
  if power.abs() <= 1 and weighed.matches(want) { power } else { none }
}
