// A °C or °F may be a thermometer's reading or a change in temperature. This finds the questions
// whose text can't say which, and works them out in the sense that the visitor chooses.
import ../numbers/fraction { Fraction }
import ../numbers/numerals
import ../numbers/rational
import ../reading/problem { Refusal }
import ../units/catalog { Catalog }
import ../units/quantity { Measure, Quantity, Sense }
import ../units/ratio { Ratio, Term, UnitId }
import ../units/temperatures { amount_degree, is_bare }
import ./conversion { Conversion, freezing_kelvins }
import ./meaning { is_below_absolute_zero, is_settled, is_settled_ratio, leaves_degree_open }

pub fn is_doubtful(catalog: Catalog, a: Measure, b: Measure) -> Bool {
  claim result == (leaves_degree_open(catalog, a, b) or leaves_degree_open(catalog, b, a))

  (may_have_reading(catalog, a) or may_have_reading(catalog, b))
    and not (is_bare(catalog, a.ratios) and is_bare(catalog, b.ratios))
}

pub fn may_have_reading(catalog: Catalog, measure: Measure) -> Bool {
  amount_degree(catalog, measure) is not none
    or measure.ratios.any(ratio => ratio.lone_degree() is not none)
}

// Converts with every doubtful degree in that sense, or says why there's no answer.
pub fn convert_as(
  catalog: Catalog,
  sense: Sense,
  quantity: Quantity,
  target: Measure,
) -> Conversion {
  claim if succeeds {
    identical(result.quantity.amount, quantity.amount)
      and is_settled(catalog, result.quantity.measure, quantity.measure, sense)
      and is_settled(catalog, result.target, target, sense)
      and identical(result, Conversion(catalog, result.quantity, result.target))
  }

  // No reading that's given or answered is below absolute zero.
  claim if succeeds and result.outcome.amount() is some(answer) {
    not is_below_absolute_zero(catalog, quantity.amount.worth(), result.quantity.measure)
      and not is_below_absolute_zero(catalog, answer.worth(), result.target)
  }

  given = Quantity { ..quantity, measure: settled(catalog, quantity.measure, sense) }
  if is_too_cold(catalog, given) {
    fail too_cold(catalog, given.amount, given.measure.ratios[0].terms[0])
  }

  conversion = Conversion(catalog, given, settled(catalog, target, sense))
  if conversion.answer() is some(answer) and is_too_cold(catalog, answer) {
    fail Refusal { message: "The answer would be below absolute zero, and nothing is that cold." }
  }

  conversion
}

// The amount at which there's none of a measure. That's only other than 0 for a reading.
pub fn zero_of(catalog: Catalog, measure: Measure) -> Fraction {
  claim result.worth() == meaning.zero_of(catalog, measure)

  if measure.sense == :reading and amount_degree(catalog, measure) is some(unit) {
    return absolute_zero(catalog, unit)
  }

  Fraction(0)
}

// What a thermometer reads at absolute zero.
pub fn absolute_zero(catalog: Catalog, unit: UnitId) -> Fraction {
  claim result.worth() == meaning.absolute_zero(catalog, unit)

  :freezes_at(reading) = catalog.unit(unit).origin else return Fraction(0)
  Fraction(reading).minus(freezing_kelvins().over(catalog.unit_size(unit)))
}

fn is_too_cold(catalog: Catalog, quantity: Quantity) -> Bool {
  zero = zero_of(catalog, quantity.measure)
  not zero.is_zero() and quantity.amount.minus(zero).is_negative()
}

// Puts each lone degree's number into its fraction.
fn settled(catalog: Catalog, measure: Measure, sense: Sense) -> Measure {
  claim if succeeds { is_settled(catalog, result, measure, sense) }

  var ratios = List<Ratio>()
  for ratio in measure.ratios { ratios.push(settled_ratio(catalog, ratio, sense)) }
  Measure { ..measure, ratios, sense }
}

fn settled_ratio(catalog: Catalog, ratio: Ratio, sense: Sense) -> Ratio {
  claim if succeeds { is_settled_ratio(catalog, result, ratio, sense) }

  (term, number) = ratio.lone_degree() else return ratio
  count = match sense {
    :reading => number.minus(absolute_zero(catalog, term.unit))
    :change => number
  }

  if count.is_negative() and sense == :reading { fail too_cold(catalog, number, term) }
  needs_brackets = sense == :change and term.is_only_reading
  if needs_brackets or count.is_zero() {
    reason = if needs_brackets {
      "has a minus sign, and needs brackets around it there"
    } else if term.power < 0 {
      "is zero, and nothing can be divided by zero"
    } else {
      "is zero, and multiplying by zero leaves nothing to convert"
    }

    fail Refusal { message: "As a {sense.name}, {degree_text(catalog, number, term)} {reason}." }
  }

  proof rational.inverse_twice(count.worth())
  proof rational.zero_and_one(count.worth())
  Ratio { ..Ratio { top: count }.raised_to(term.power), terms: ratio.terms }
}

fn too_cold(catalog: Catalog, reading: Fraction, term: Term) -> Refusal {
  Refusal {
    message: "{degree_text(catalog, reading, term)} is below absolute zero, and nothing is that cold.",
  }
}

fn degree_text(catalog: Catalog, number: Fraction, term: Term) -> Text {
  "{numerals.faithful(number)} {catalog.symbol(term.unit)}"
}
