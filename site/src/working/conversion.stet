// Puts a quantity and a target together, and gets the answer.
import ../chemistry/formula { Substance }
import ../numbers/fraction { Fraction }
import ../numbers/rational { Rational, quotient, whole }
import ../units/catalog { Catalog }
import ../units/convert { Outcome, Scale, convert }
import ../units/quantity { Measure, Quantity }
import ../units/ratio { Ratio, Term, UnitId, net, number_of_product }
import ../units/temperatures { thermometer }
import ./degrees
import ./factors { Factor, Route, equals_one, find_factors, multiplier, net_among }
import ./matter {
  has_several, has_substance, in_grams, matches_with, measured_power, substance_power,
}
import ./meaning { are_alike, are_upside_down, how_much, in_base_units, is_thermometer, sign_of }
import ./molar_mass { MolarMass, divisor_of, uses_of }
import ./substances

part proofs/conversion

// An amount on each of the two scales, such as what two thermometers read when water freezes.
pub data Points { from: Fraction, to: Fraction }

pub type Conversion {
  pub readonly quantity: Quantity,
  pub readonly target: Measure,
  pub readonly molar_masses: List<MolarMass>,
  // The quantity's measure times those molar masses, which is what `from` is the scale of.
  pub readonly weighed: Measure,
  pub readonly from: Scale,
  pub readonly to: Scale,
  // This is none unless both sides are bare thermometers.
  pub readonly freezing_points: Points?,
  // Each is 0, unless that side's amount is a doubtful degree that was settled as a reading.
  pub readonly zeros: Points,
  pub readonly outcome: Outcome,
  // Whether every factor between the two measures is exactly defined.
  pub readonly is_exact: Bool,
}

pub fn Conversion.new(catalog: Catalog, quantity: Quantity, target: Measure) -> Conversion {
  spec have = quantity.measure
  spec given = how_much(catalog, quantity.amount.worth(), have, target)
  spec is_alike = are_alike(catalog, have, target)
  spec is_upside_down = not is_alike and are_upside_down(catalog, have, target)
  spec terms = have.terms() + target.terms()

  claim identical(result.quantity, quantity) and identical(result.target, target)
  claim result.is_in_proportion(catalog)
  claim molar_mass.is_weighed(catalog, result.weighed, have, result.molar_masses)
  claim meaning.size(catalog, have).top != 0 and meaning.size(catalog, target).top != 0
  claim match result.outcome {
    :converted(answer) => is_alike and how_much(catalog, answer.worth(), target, have) == given
    :flipped(answer) => is_upside_down
      and given.top != 0
      and how_much(catalog, answer.worth(), target, have) == given.inverse()
    :zero_has_no_flip => is_upside_down and given.top == 0
    :mismatched(leftover) => not is_alike and not is_upside_down and every kind: Text {
      leftover.power(kind)
        == measured_power(catalog, have.terms(), terms, kind)
          - measured_power(catalog, target.terms(), terms, kind)
    }
  }

  // Nobody is given a number for units that measure different things, unless it's marked as
  // flipped. Only a substance's molar mass can stand between mass and moles.
  claim if result.outcome.amount() is not none {
    matches_with(
      catalog,
      have.terms(),
      target.terms(),
      result.exponent(),
      uses_of(result.molar_masses),
    )
  }

  claim if not has_substance(terms) { result.molar_masses.is_empty() }
  claim if not has_several(terms) { uses_of(result.molar_masses).abs() <= 1 }
  claim if result.is_exact {
    result.molar_masses.is_empty() and identical(result.weighed, have)
  }

  // One substance never turns into another, except by a ratio in the question itself.
  claim if result.outcome.amount() is not none and has_several(terms) {
    every written: Text {
      substance_power(catalog, have.terms(), written)
        == result.exponent() * substance_power(catalog, target.terms(), written)
    }
  }

  (given_terms, wanted_terms) = (quantity.measure.ratio().terms, target.ratio().terms)
  molar_masses = molar_mass.needed(catalog, given_terms, wanted_terms)
  weighed = molar_mass.multiplied(catalog, quantity.measure, molar_masses)
  freezing_points = find_freezing_points(catalog, weighed, target)
  zeros = Points { from: degrees.zero_of(catalog, weighed), to: degrees.zero_of(catalog, target) }

  var from = scale_of(catalog, weighed, freezing_points?.from, zeros.from)
  var to = scale_of(catalog, target, freezing_points?.to, zeros.to)
  if substances.named_in(given_terms + wanted_terms).size > 1 {
    keep_apart(catalog, given_terms, edit from)
    keep_apart(catalog, wanted_terms, edit to)
  }

  // Each scale measures what the rules compare, so `convert` decides as they do.
  prove is_scale_of(catalog, from, have.terms(), weighed.terms(), has_several(terms))
  prove is_scale_of(catalog, to, target.terms(), target.terms(), has_several(terms))
  outcome = convert(quantity.amount, from, to)
  proof scales_follow_rules(
    catalog,
    have.terms(),
    target.terms(),
    weighed.terms(),
    molar_masses,
    from,
    to,
  )
  proof thermometers_have_no_moles(catalog, have)
  proof thermometers_have_no_moles(catalog, target)
  prove if freezing_points is not none {
    catalog.power_of(weighed.terms(), "temperature") == 1
      and catalog.power_of(target.terms(), "temperature") == 1
      and outcome is not :flipped(_)
  }

  prove (outcome is :converted(_)) == is_alike
  prove (outcome is :mismatched(_)) == not (is_alike or is_upside_down)
  proof scale_is_right(
    catalog,
    quantity.amount,
    weighed,
    target,
    freezing_points?.from,
    zeros.from,
    from,
  )
  proof weighing_divides(catalog, quantity.amount.worth(), have, weighed, target, molar_masses)
  proof if outcome.amount() is some(answer) {
    scale_is_right(catalog, answer, target, weighed, freezing_points?.to, zeros.to, to)
    if freezing_points is some(points) and outcome is :converted(_) {
      degrees_from_freezing(quantity.amount, answer, points, from, to)
    }

    weighing_divides(catalog, answer.worth(), have, weighed, target, molar_masses)
    grams_come_out_even(
      from.in_base_units(quantity.amount),
      divisor_of(molar_masses),
      in_grams(catalog, have.terms(), target.terms()),
      in_grams(catalog, target.terms(), have.terms()),
    )
    rational.small_powers(from.in_base_units(quantity.amount))
  }

  start = weighed.ratio().raised_to(if outcome is :flipped(_) { -1 } else { 1 })
  factors = find_factors(catalog, start, target.ratio(), :every_step)
  is_exact = molar_masses.is_empty() and factors.all(factor => factor.is_exact)
  Conversion {
    quantity,
    target,
    molar_masses,
    weighed,
    from,
    to,
    freezing_points,
    zeros,
    outcome,
    is_exact,
  }
}

// Whatever the page converts can be converted back, and comes back exactly as it was.
pub proof fn there_and_back(catalog: Catalog, quantity: Quantity, target: Measure) {
  claim if Conversion(catalog, quantity, target) returns forward
      and forward.answer() is some(there)
      and Conversion(catalog, there, quantity.measure) returns backward {
    backward.answer() is some(back) and back.amount.worth() == quantity.amount.worth()
  }

  there = Conversion(catalog, quantity, target).answer() else return
  given = how_much(catalog, quantity.amount.worth(), quantity.measure, target)
  if given.top != 0 { rational.inverse_cancels(given) }
  cancels_both_ways(catalog, quantity.measure.terms(), target.terms(), 1)
  cancels_both_ways(catalog, target.terms(), quantity.measure.terms(), 1)
  cancels_both_ways(catalog, quantity.measure.terms(), target.terms(), -1)
  back = Conversion(catalog, there, quantity.measure).answer() else return
  one_amount_for_each_weight(
    catalog,
    quantity.amount.worth(),
    back.amount.worth(),
    quantity.measure,
    target,
  )
}

// No minus is lost or gained, in either field, by a flip or by a molar mass. This leaves out two
// bare thermometers, since 10 °F is below 0 °C.
pub proof fn the_sign_is_right(catalog: Catalog, quantity: Quantity, target: Measure) {
  require not (is_thermometer(catalog, quantity.measure) and is_thermometer(catalog, target))
  claim if Conversion(catalog, quantity, target) returns shown
      and shown.outcome.amount() is some(answer) {
    sign_of(catalog, answer.worth(), target)
      == sign_of(catalog, quantity.amount.worth(), quantity.measure)
  }

  answer = Conversion(catalog, quantity, target).outcome.amount() else return

  // Each side has the sign of its numbers, and the two are equal or each other's reciprocal.
  only_numbers_have_signs(catalog, quantity.amount.worth(), quantity.measure, target)
  only_numbers_have_signs(catalog, answer.worth(), target, quantity.measure)
  given = how_much(catalog, quantity.amount.worth(), quantity.measure, target)
  rational.signs_multiply(given, given)
}

// With no formula, only the units' sizes and dimensions decide a question.
pub proof fn no_formula_changes_nothing(
  catalog: Catalog,
  amount: Rational,
  a: Measure,
  b: Measure,
) {
  require not has_substance(a.terms() + b.terms())
  claim how_much(catalog, amount, a, b) == in_base_units(catalog, amount, a, b)
  claim are_alike(catalog, a, b) == every kind: Text {
    catalog.power_of(a.terms(), kind) == catalog.power_of(b.terms(), kind)
  }

  claim are_upside_down(catalog, a, b) == every kind: Text {
    catalog.power_of(a.terms(), kind) == -catalog.power_of(b.terms(), kind)
  }

  rational.raise_one(catalog.power_of(a.terms(), "substance"))
  rational.zero_and_one(in_base_units(catalog, amount, a, b))
}

pub fn Conversion.answer(self) -> Quantity? {
  Quantity { amount: try @outcome.amount(), measure: @target }
}

pub fn Conversion.substances(self) -> List<Substance> {
  substances.named_in(@quantity.measure.ratio().terms + @target.ratio().terms)
}

pub fn Conversion.is_flipped(self) -> Bool { @outcome is :flipped(_) }

// The power that the quantity has in the chain.
pub fn Conversion.exponent(self) -> Int {
  if @is_flipped() { -1 } else { 1 }
}

// The fractions that the chain multiplies the quantity by, besides its molar masses.
pub fn Conversion.factors(self, catalog: Catalog, route: Route) -> List<Factor> {
  spec have = @weighed

  claim every factor in result { equals_one(catalog, factor.ratio) }

  // The chain's numbers multiply to the answer, and its units cancel down to the target's.
  claim if @is_in_proportion(catalog) and @counted_amounts() is some((given, answer)) {
    given.times(have.number()).raised_to(@exponent()).times(multiplier(result))
        == answer.times(@target.number())
      and every unit: UnitId {
        @exponent() * net(have.terms(), unit) + net_among(result, unit)
          == net(@target.terms(), unit)
      }
  }

  start = @weighed.ratio().raised_to(@exponent())
  found = find_factors(catalog, start, @target.ratio(), route)
  proof if @counted_amounts() is some((given, answer)) {
    catalog.canceling_changes_nothing(start.terms, [], have.terms(), @exponent())
    rational.zero_and_one(catalog.terms_worth(have.terms()).raised_to(@exponent()))
    units_drop_out(given, answer, catalog, have, @target, @exponent(), multiplier(found))
  }

  found
}

// The quantity's amount and the answer's. A chain counts a thermometer's degrees from freezing,
// or from absolute zero.
spec fn Conversion.counted_amounts(self) -> (Rational, Rational)? {
  (given, answer) = (@quantity.amount.worth(), (try @outcome.amount()).worth())
  points = @freezing_points else @zeros
  (given.minus(points.from.worth()), answer.minus(points.to.worth()))
}

// This holds of the catalog that the conversion was made with.
spec fn Conversion.is_in_proportion(self, catalog: Catalog) -> Bool {
  (given, answer) = @counted_amounts() else return true
  given.times(meaning.size(catalog, @weighed)).raised_to(@exponent())
      == answer.times(meaning.size(catalog, @target))
    and every kind: Text {
      @exponent() * catalog.power_of(@weighed.terms(), kind)
        == catalog.power_of(@target.terms(), kind)
    }
}

fn scale_of(
  catalog: Catalog,
  measure: Measure,
  freezing_point: Fraction?,
  zero_point: Fraction,
) -> Scale {
  claim every kind: Text {
    result.dimension.power(kind) == catalog.power_of(measure.terms(), kind)
  }

  claim every written: Text { result.substances.power(written) == 0 }
  claim has_size_and_zero(result, meaning.size(catalog, measure), freezing_point, zero_point)

  ratio = measure.ratio()
  size = catalog.size_of(ratio)
  zero = match freezing_point {
    some(reading) => freezing_kelvins().minus(reading.times(size))
    none => zero_point.times(size).negated()
  }

  Scale { dimension: catalog.dimension_of(ratio.terms), size, zero }
}

fn keep_apart(catalog: Catalog, terms: [Term], edit scale: Scale) {
  apart = substances.apart(catalog, terms)
  (scale.dimension, scale.substances) = (apart.rest, apart.substances)
}

// Unless the visitor has said so, a temperature is a reading only when both sides are bare
// thermometer scales. In J/(g·°C), or on the way to Δ°F, a degree is a step.
fn find_freezing_points(catalog: Catalog, from: Measure, to: Measure) -> Points? {
  claim counts_from(catalog, from, to, result?.from) and counts_from(catalog, to, from, result?.to)

  units = [try thermometer(catalog, from), try thermometer(catalog, to)]
  if not units.any(unit => catalog.has_shifted_zero(unit)) { return none }
  Points { from: freezing_point(catalog, units[0]), to: freezing_point(catalog, units[1]) }
}

fn freezing_point(catalog: Catalog, unit: UnitId) -> Fraction {
  claim result.worth() == reading_at_freezing(catalog, unit)

  if catalog.unit(unit).origin is :freezes_at(reading) { return Fraction(reading) }
  freezing_kelvins().over(catalog.unit_size(unit))
}

pub fn freezing_kelvins() -> Fraction {
  claim result.worth() == quotient(27_315, 100)

  proof rational.quotient_of_wholes(27_315, 100)
  Fraction(27_315).over(Fraction(100))
}
