// Settles which substance each unit in a question is of.
import ../chemistry/formula { Substance }
import ../reading/problem { Refusal }
import ../units/catalog { Catalog }
import ../units/quantity { Measure, Quantity }
import ../units/ratio { Term }

pub data Sides { quantity: Quantity, target: Measure }

// Lists each substance that the terms name, once.
pub fn named_in(terms: [Term]) -> List<Substance> {
  var found = List<Substance>()
  for term in terms {
    if term.unit.substance is some(substance) and not found.has(substance) { found.push(substance) }
  }

  found
}

// Gives every unit of mass, moles or molarity its substance, or says why that can't be done.
pub fn name_all(catalog: Catalog, quantity: Quantity, target: Measure) -> Sides fails Refusal {
  terms = quantity.measure.ratio().terms + target.ratio().terms
  match named_in(terms) {
    [] => Sides { quantity, target }
    [only] => {
      for term in terms { check_atoms(catalog, term, only) }
      Sides {
        quantity: Quantity { ..quantity, measure: all_of(catalog, quantity.measure, only) },
        target: all_of(catalog, target, only),
      }
    }
    else => fail Refusal { message: "A question can only name one substance." }
  }
}

fn all_of(catalog: Catalog, take measure: Measure, substance: Substance) -> Measure {
  for edit ratio in measure.ratios {
    for edit term in ratio.terms {
      if catalog.takes_formula(term.unit) { term.unit.substance = substance }
    }
  }

  measure
}

// A mole of H₂O has one mole of molecules, and three of atoms.
fn check_atoms(catalog: Catalog, term: Term, substance: Substance) {
  if catalog.counts_atoms(term.unit) and not substance.is_one_atom() {
    fail Refusal {
      message: "{substance.formula} has more than one atom, so count it in molecules or formula units.",
    }
  }
}
