// Says what a ratio or a measure is, as a temperature.
//
// A lone degree is a °C or °F that stands alone with a number, and so may be a reading. It has one
// of two shapes, and only `as_amount` and `as_factor` turn one into the other.
//
//     as an amount   25 °C × 2 mol   The number is the quantity's amount, which the rulers vary.
//                                    In a target there's none, since that's the answer.
//     as a factor    2 mol × 25 °C   The number is the term's `degree_number`. It's left out of the
//                                    ratio's numbers, since a reading counts from absolute zero.
//
// The tests for a temperature differ on purpose. Each wants one unit, to the first power.
//
//                     25 °C   300 K   5 Δ°C   25 °C × 2 mol   300 K × 1
//     amount_degree   yes     no      no      yes             no          It may be a reading.
//     is_bare         yes     yes     yes     no              no          Two need no asking.
//     thermometer     yes     yes     no      no              yes         It has a freezing point.
import ../numbers/fraction { Fraction }
import ../working/meaning { is_thermometer }
import ./catalog { Catalog }
import ./dimension { Dimension }
import ./quantity { Measure, Quantity }
import ./ratio { Ratio, Term, UnitId }

// Moves a lone degree's number from its term to the top of its ratio.
pub fn as_amount(factor: Ratio) -> Ratio {
  (term, number) = factor.lone_degree() else panic("it isn't a lone degree")
  Ratio { top: number, terms: [Term { unit: term.unit }] }
}

// Moves the number of a ratio that's only a degree into its term.
pub fn as_factor(amount: Ratio) -> Ratio {
  Ratio { terms: [Term { ..amount.terms[0], degree_number: amount.value() }] }
}

// The term and the number of the lone degree that's this ratio of a quantity, in either shape.
pub fn degree_at(catalog: Catalog, quantity: Quantity, position: Size) -> (Term, Fraction)? {
  if position > 0 { return quantity.measure.ratios[position].lone_degree() }
  (Term { unit: try amount_degree(catalog, quantity.measure) }, quantity.amount)
}

// The °C or °F that an amount of this measure stands alone with.
pub fn amount_degree(catalog: Catalog, measure: Measure) -> UnitId? {
  only_degree(catalog, measure.ratios[0])
}

// The ratio's °C or °F, if that's all it has besides its top number.
pub fn only_degree(catalog: Catalog, ratio: Ratio) -> UnitId? {
  unit = try only_unit(ratio)
  if catalog.has_shifted_zero(unit) { unit } else { none }
}

// Whether a measure's ratios, as they're written, are one unit of temperature and nothing else.
pub fn is_bare(catalog: Catalog, ratios: [Ratio]) -> Bool {
  ratios is [only]
    and only.lone_degree() is none
    and only_unit(only) is some(unit)
    and is_temperature(catalog, unit)
}

// The measure's unit, if an amount of it could be a thermometer's reading. This multiplies the
// measure out, so a unit that's defined as 5 K × 1 is no step. One with a sense has none, since its
// degrees are then changes, or are counted from absolute zero.
pub fn thermometer(catalog: Catalog, measure: Measure) -> UnitId? {
  claim (result is not none) == is_thermometer(catalog, measure)
  claim if result is some(found) { found == measure.terms()[0].unit }

  if measure.sense is not none { return none }
  ratio = measure.ratio()
  unit = try ratio.lone_unit()
  is_step = catalog.unit(unit).origin == :step
  if is_temperature(catalog, unit) and ratio.value().is_one() and not is_step { unit } else { none }
}

fn only_unit(ratio: Ratio) -> UnitId? {
  if ratio.bottom.is_one() { ratio.lone_unit() } else { none }
}

fn is_temperature(catalog: Catalog, unit: UnitId) -> Bool {
  catalog.unit_dimension(unit).matches(Dimension.base("temperature"))
}
