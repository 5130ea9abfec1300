import ../numbers/fraction { Fraction }
import ../numbers/rational { Rational }
import ./mixed { Sum }
import ./ratio { Ratio, Term, UnitId, number_of_product, product }

// What a doubtful °C or °F stands for.
pub type Sense = reading | change

// What an amount is counted in. That's usually one ratio, such as L/100 km, but there's another
// for each factor that's tacked on, as in cup × 0.53 g/mL. The first ratio's top number is 1.
//
// A mixed form lists its units from the largest down, and its amount counts the last of them.
// It only has a sense if its question had a doubtful degree, and that has been settled.
pub data Measure { ratios: List<Ratio>, mixed: List<UnitId> = [], sense: Sense? = none }
  where ratios.size > 0

pub spec fn Measure.number(self) -> Rational { number_of_product(@ratios) }
pub spec fn Measure.terms(self) -> [Term] { @ratios.flat_map(ratio => ratio.terms) }

pub fn Measure.ratio(self) -> Ratio {
  claim result.number() == @number() and result.terms == @terms()

  product(@ratios)
}

// The measure as it's shown. An assumed substance is only named if there's no other unit that has
// one, since the kilograms of a molality count as the solute, and are really the solvent.
pub fn Measure.as_labeled(self) -> Measure {
  // No number or unit changes, and a substance is only left out if it was assumed, among several.
  spec has_several = @terms().count(term => term.unit.substance is not none) > 1
  claim result.ratios.size == @ratios.size and every at, ratio in @ratios {
    shown = result.ratios[at]
    identical(shown, Ratio { ..ratio, terms: shown.terms })
      and shown.terms.size == ratio.terms.size
      and every place, term in ratio.terms {
        shown.terms[place].power == term.power
          and shown.terms[place].unit
            == if has_several and term.is_assumed { term.unit.unnamed() } else { term.unit }
      }
  }

  terms = @ratios.flat_map(ratio => ratio.terms)
  if terms.count(term => term.unit.substance is not none) < 2 { return self }
  Measure {
    ..self,
    ratios: @ratios.map(ratio => Ratio { ..ratio, terms: ratio.terms.map(as_typed) }),
  }
}

fn as_typed(term: Term) -> Term {
  if term.is_assumed {
    Term { ..term, unit: term.unit.unnamed(), is_assumed: false }
  } else {
    term
  }
}

// `sums` has the mixed forms that were added up while it was read, so that they can be shown.
pub data Quantity { amount: Fraction, measure: Measure, sums: List<Sum> = [] }

pub fn Quantity.ratio(self) -> Ratio { Ratio { top: @amount }.times(@measure.ratio()) }

// The quantity's fractions as they're written, with its amount on top of the first.
pub fn Quantity.ratios(self) -> List<Ratio> {
  [Ratio { ..@measure.ratios[0], top: @amount }] + @measure.ratios[1..]
}
