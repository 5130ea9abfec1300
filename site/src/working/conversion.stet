// Puts a quantity and a target together, and gets the answer.
import ../numbers/fraction { Fraction }
import ../units/catalog { Catalog }
import ../units/convert { Outcome, Scale, convert }
import ../units/dimension { Dimension }
import ../units/quantity { Measure, Quantity }
import ../units/ratio { UnitId }
import ../units/writing
import ./attempt { Attempt }
import ./factors { find_factors }

const freezing_kelvins = Fraction(27_315).over(Fraction(100))

// What two thermometers read when water freezes.
pub data FreezingPoints { from: Fraction, to: Fraction }

pub type Conversion {
  pub readonly quantity: Quantity,
  pub readonly target: Measure,
  pub readonly from: Scale,
  pub readonly to: Scale,
  // This is none unless the quantity is a thermometer's reading.
  pub readonly freezing_points: FreezingPoints?,
  pub readonly outcome: Outcome,
  // Whether every factor between the two measures is exactly defined.
  pub readonly is_exact: Bool,
}

pub fn Conversion.new(catalog: Catalog, quantity: Quantity, target: Measure) -> Conversion {
  spec have = catalog.dimension_of(quantity.measure.ratio().terms)
  spec want = catalog.dimension_of(target.ratio().terms)

  // Nobody is given a number for units that measure different things, unless it's marked as
  // flipped.
  claim if result.outcome.amount() is not none {
    every kind: Text {
      have.power(kind) == if result.is_flipped() { -want.power(kind) } else { want.power(kind) }
    }
  }

  freezing_points = find_freezing_points(catalog, quantity.measure, target)
  from = scale_of(catalog, quantity.measure, freezing_points?.from)
  to = scale_of(catalog, target, freezing_points?.to)
  outcome = convert(quantity.amount, from, to)
  start = quantity.measure.ratio().raised_to(if outcome is :flipped(_) { -1 } else { 1 })
  factors = find_factors(catalog, start, target.ratio(), :every_step)
  is_exact = factors.all(factor => factor.is_exact)
  Conversion { quantity, target, from, to, freezing_points, outcome, is_exact }
}

pub fn Conversion.answer(self) -> Quantity? {
  Quantity { amount: try @outcome.amount(), measure: @target }
}

pub fn Conversion.is_flipped(self) -> Bool { @outcome is :flipped(_) }

// What to type in the page's two fields.
pub data Question { quantity: Text, target: Text }

// The question that converts the answer back. It has the exact answer, and not the rounded one.
// It's none if there's no answer, or if that's too long to be read.
pub fn Conversion.way_back(self, catalog: Catalog) -> Question? {
  question = Question {
    quantity: writing.write(catalog, try @answer()).text(),
    target: writing.target_text(catalog, @quantity.measure),
  }

  back = try Attempt(catalog, question).conversion
  if back.outcome.amount() == @quantity.amount { question } else { none }
}

fn scale_of(catalog: Catalog, measure: Measure, freezing_point: Fraction?) -> Scale {
  ratio = measure.ratio()
  size = catalog.size_of(ratio)
  zero = freezing_point.map(reading => freezing_kelvins.minus(reading.times(size))) else Fraction(0)
  Scale { dimension: catalog.dimension_of(ratio.terms), size, zero }
}

// A temperature is a reading only when both sides are bare thermometer scales. In J/(g·°C), or on
// the way to Δ°F, a degree is a step, and where the scale starts doesn't matter.
fn find_freezing_points(catalog: Catalog, from: Measure, to: Measure) -> FreezingPoints? {
  units = [try thermometer(catalog, from), try thermometer(catalog, to)]
  if not units.any(unit => catalog.has_shifted_zero(unit)) { return none }
  FreezingPoints { from: freezing_point(catalog, units[0]), to: freezing_point(catalog, units[1]) }
}

fn thermometer(catalog: Catalog, measure: Measure) -> UnitId? {
  ratio = measure.ratio()
  unit = try ratio.lone_unit()
  is_temperature = catalog.unit_dimension(unit).matches(Dimension.base("temperature"))
  if is_temperature and ratio.value().is_one() and catalog.unit(unit).origin != :step {
    unit
  } else {
    none
  }
}

fn freezing_point(catalog: Catalog, unit: UnitId) -> Fraction {
  if catalog.unit(unit).origin is :freezes_at(reading) { return Fraction(reading) }
  freezing_kelvins.over(catalog.unit_size(unit))
}
