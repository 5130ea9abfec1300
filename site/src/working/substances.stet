// Settles which substance each unit in a question is of.
import ../chemistry/formula { Substance }
import ../reading/problem { Refusal }
import ../units/catalog { Catalog }
import ../units/dimension { Dimension }
import ../units/quantity { Measure, Quantity }
import ../units/ratio { Term }

pub data Sides { quantity: Quantity, target: Measure }

// Lists each substance that the terms name, once.
pub fn named_in(terms: [Term]) -> List<Substance> {
  var found = List<Substance>()
  for term in terms {
    if term.unit.substance is some(substance) and not found.has(substance) { found.push(substance) }
  }

  found
}

// Gives every unit of mass, moles or molarity its substance, or says why that can't be done.
pub fn name_all(catalog: Catalog, quantity: Quantity, target: Measure) -> Sides fails Refusal {
  terms = quantity.measure.ratio().terms + target.ratio().terms
  match named_in(terms) {
    [] => Sides { quantity, target }
    [only] => {
      for term in terms { check_atoms(catalog, term, only) }
      Sides {
        quantity: Quantity { ..quantity, measure: all_of(catalog, quantity.measure, only) },
        target: all_of(catalog, target, only),
      }
    }
    else => {
      for term in terms { check_is_named(catalog, term) }
      Sides { quantity, target }
    }
  }
}

fn all_of(catalog: Catalog, take measure: Measure, substance: Substance) -> Measure {
  for edit ratio in measure.ratios {
    for edit term in ratio.terms {
      if catalog.takes_formula(term.unit) { term.unit.substance = substance }
    }
  }

  measure
}

fn check_is_named(catalog: Catalog, term: Term) {
  if term.unit.substance is some(substance) { return check_atoms(catalog, term, substance) }
  if catalog.takes_formula(term.unit) {
    fail Refusal {
      message: "“{catalog.symbol(term.unit)}” names no substance. With two or more in a question, "
        + "every unit of mass, moles or molarity has to name its own.",
    }
  }
}

// A mole of H₂O has one mole of molecules, and three of atoms.
fn check_atoms(catalog: Catalog, term: Term, substance: Substance) {
  if catalog.counts_atoms(term.unit) and not substance.is_one_atom() {
    fail Refusal {
      message: "{substance.formula} has more than one atom, so count it in molecules or formula units.",
    }
  }
}

// What some terms measure when each substance is a kind of its own, whether in mass or in moles.
pub data Apart { substances: Dimension, rest: Dimension }

pub fn apart(catalog: Catalog, terms: [Term]) -> Apart {
  var substances = Dimension.pure_number(), rest = Dimension.pure_number()
  for term in terms {
    dimension = catalog.unit_dimension(term.unit)
    rest = rest.times(dimension, term.power)
    substance = term.unit.substance else continue
    substances = substances.times(Dimension.base(substance.formula), term.power)
    rest = rest
      .times(Dimension.base("mass"), -term.power * dimension.power("mass"))
      .times(Dimension.base("substance"), -term.power * dimension.power("substance"))
  }

  Apart { substances, rest }
}

// Whether the two are the same, or with an exponent of -1, each other upside down.
pub fn Apart.matches(self, other: Apart, exponent: Int) -> Bool {
  nothing = Dimension.pure_number()
  @substances.matches(nothing.times(other.substances, exponent))
    and @rest.matches(nothing.times(other.rest, exponent))
}
