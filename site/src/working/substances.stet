// Settles which substance each unit in a question is of.
import ../chemistry/formula { Substance }
import ../reading/problem { Refusal }
import ../units/catalog { Catalog }
import ../units/dimension { Dimension }
import ../units/quantity { Measure, Quantity }
import ../units/ratio { Ratio, Term, UnitId }
import ./matter { has_several, has_substance, names, only_adds, other_power, substance_power }

pub data Sides { quantity: Quantity, target: Measure }

// Lists each substance that the terms name, once.
pub fn named_in(terms: [Term]) -> List<Substance> {
  claim every substance: Substance { result.has(substance) == names(terms, substance) }
  claim (result.size > 0) == has_substance(terms) and (result.size > 1) == has_several(terms)

  var found = List<Substance>()
  for term in terms {
    if term.unit.substance is some(substance) and not found.has(substance) { found.push(substance) }
  }

  found
}

// Gives every unit of mass, moles or molarity its substance, or says why that can't be done.
pub fn name_all(catalog: Catalog, quantity: Quantity, target: Measure) -> Sides fails Refusal {
  spec typed = quantity.measure.terms() + target.terms()

  // No number or unit changes, and no unit changes its substance.
  claim if succeeds and has_substance(typed) and not has_several(typed) {
    identical(result.quantity.amount, quantity.amount) and every substance: Substance {
      if names(typed, substance) {
        only_adds(result.quantity.measure, quantity.measure, substance)
          and only_adds(result.target, target, substance)
      }
    }
  }

  claim if not has_substance(typed) { succeeds and identical(result, Sides { quantity, target }) }
  claim if succeeds and has_several(typed) {
    identical(result, Sides { quantity, target }) and every term in typed {
      term.unit.substance is not none or not catalog.takes_formula(term.unit)
    }
  }

  terms = quantity.measure.ratio().terms + target.ratio().terms
  match named_in(terms) {
    [] => Sides { quantity, target }
    [only] => {
      for term in terms { check_atoms(catalog, term, only) }
      Sides {
        quantity: Quantity { ..quantity, measure: all_of(catalog, quantity.measure, only) },
        target: all_of(catalog, target, only),
      }
    }
    else => {
      for term in terms { check_is_named(catalog, term) }
      Sides { quantity, target }
    }
  }
}

fn all_of(catalog: Catalog, measure: Measure, substance: Substance) -> Measure {
  claim only_adds(result, measure, substance)

  ratios = measure.ratios.map(ratio => Ratio {
    ..ratio,
    terms: ratio.terms.map(term => with_name(catalog, term, substance)),
  })

  Measure { ..measure, ratios }
}

fn with_name(catalog: Catalog, term: Term, substance: Substance) -> Term {
  if term.unit.substance is not none or not catalog.takes_formula(term.unit) { return term }
  Term { ..term, unit: UnitId { ..term.unit, substance }, is_assumed: true }
}

fn check_is_named(catalog: Catalog, term: Term) {
  if term.unit.substance is some(substance) { return check_atoms(catalog, term, substance) }
  if catalog.takes_formula(term.unit) {
    fail Refusal {
      message: "“{catalog.symbol(term.unit)}” names no substance. With two or more in a question, "
        + "every unit of mass, moles or molarity has to name its own.",
    }
  }
}

// A mole of H₂O has one mole of molecules, and three of atoms.
fn check_atoms(catalog: Catalog, term: Term, substance: Substance) {
  if catalog.counts_atoms(term.unit) and not substance.is_one_atom() {
    fail Refusal {
      message: "{substance.formula} has more than one atom, so count it in molecules or formula units.",
    }
  }
}

// What some terms measure when each substance is a kind of its own, whether in mass or in moles.
pub data Apart { substances: Dimension, rest: Dimension }

pub fn apart(catalog: Catalog, terms: [Term]) -> Apart {
  claim every written: Text {
    result.substances.power(written) == substance_power(catalog, terms, written)
  }

  claim every kind: Text { result.rest.power(kind) == other_power(catalog, terms, kind) }

  var substances = Dimension.pure_number(), mass = 0, moles = 0
  for term in terms {
    substance = term.unit.substance else continue
    dimension = catalog.unit_dimension(term.unit)
    (own_mass, own_moles) =
      (term.power * dimension.power("mass"), term.power * dimension.power("substance"))
    substances = substances.times(Dimension.base(substance.formula), own_mass + own_moles)
    mass += own_mass
    moles += own_moles
  }

  rest = catalog.dimension_of(terms)
    .times(Dimension.base("mass"), -mass)
    .times(Dimension.base("substance"), -moles)
  Apart { substances, rest }
}

// Whether the two are the same, or with an exponent of -1, each other upside down.
pub fn Apart.matches(self, other: Apart, exponent: Int) -> Bool {
  nothing = Dimension.pure_number()
  @substances.matches(nothing.times(other.substances, exponent))
    and @rest.matches(nothing.times(other.rest, exponent))
}
