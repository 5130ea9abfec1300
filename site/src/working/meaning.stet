// What a conversion has to mean, in words that only claims use. None of this is in the page.
import ../numbers/rational { Rational, quotient, whole }
import ../units/catalog { Catalog, Origin }
import ../units/quantity { Measure, Sense }
import ../units/ratio { Ratio, UnitId }
import ./matter { cancels, in_grams }

pub spec fn are_alike(catalog: Catalog, a: Measure, b: Measure) -> Bool {
  cancels(catalog, a.terms(), b.terms(), 1)
}

pub spec fn are_upside_down(catalog: Catalog, a: Measure, b: Measure) -> Bool {
  cancels(catalog, a.terms(), b.terms(), -1)
}

// One unit of temperature that isn't a step, with no power or number of its own, and not in doubt.
pub spec fn is_thermometer(catalog: Catalog, measure: Measure) -> Bool {
  terms = measure.terms()
  measure.sense is none
    and terms.size == 1
    and terms[0].power == 1
    and measure.number() == whole(1)
    and catalog.origin(terms[0].unit) != :step
    and every kind: Text {
      catalog.power_of(terms, kind) == if kind == "temperature" { 1 } else { 0 }
    }
}

// An amount of the measure stands alone with a °C or °F, perhaps before other factors.
spec fn starts_with_degree(catalog: Catalog, measure: Measure) -> Bool {
  first = measure.ratios[0]
  first.bottom.worth() == whole(1)
    and first.terms is [term]
    and term.power == 1
    and catalog.origin(term.unit) is :freezes_at(_)
}

// The measure is one unit of temperature, which is either a thermometer's or a step.
spec fn is_bare(catalog: Catalog, measure: Measure) -> Bool {
  measure.ratios is [only]
    and only.bottom.worth() == whole(1)
    and only.terms is [term]
    and term.power == 1
    and every kind: Text {
      catalog.unit_power(term.unit, kind) == if kind == "temperature" { 1 } else { 0 }
    }
}

// Nothing in these two measures says whether the first has a reading or a change.
pub spec fn leaves_degree_open(catalog: Catalog, measure: Measure, other: Measure) -> Bool {
  (starts_with_degree(catalog, measure)
      and not (is_bare(catalog, measure) and is_bare(catalog, other)))
    or any ratio in measure.ratios { ratio.terms is [term] and term.degree_number is not none }
}

pub spec fn size(catalog: Catalog, measure: Measure) -> Rational {
  measure.number().times(catalog.terms_worth(measure.terms()))
}

// How much an amount of `measure` is, when it's converted to or from `other`. Between two
// thermometers, °C and °F are counted from where water freezes, which is at 273.15 K. An amount
// that was settled as a reading is counted from absolute zero.
pub spec fn in_base_units(
  catalog: Catalog,
  amount: Rational,
  measure: Measure,
  other: Measure,
) -> Rational {
  if is_thermometer(catalog, measure)
      and is_thermometer(catalog, other)
      and catalog.origin(measure.terms()[0].unit) is :freezes_at(reading) {
    return amount.minus(whole(reading)).times(size(catalog, measure)).plus(quotient(27_315, 100))
  }

  amount.minus(zero_of(catalog, measure)).times(size(catalog, measure))
}

// The same, with each mole of a substance counted as its grams.
pub spec fn how_much(
  catalog: Catalog,
  amount: Rational,
  measure: Measure,
  other: Measure,
) -> Rational {
  in_base_units(catalog, amount, measure, other)
    .times(in_grams(catalog, measure.terms(), other.terms()))
}

// The signs of all the numbers in these fractions, above the bars and below, multiplied together.
pub spec fn sign_of_factors(ratios: [Ratio]) -> Int {
  last = ratios.last() else return 1
  sign_of_factors(ratios[..ratios.size - 1]) * last.top.worth().sign() * last.bottom.worth().sign()
}

// The sign of an amount with its measure's factors. A reading is counted from absolute zero.
pub spec fn sign_of(catalog: Catalog, amount: Rational, measure: Measure) -> Int {
  amount.minus(zero_of(catalog, measure)).sign() * sign_of_factors(measure.ratios)
}

// Absolute zero is 273.15 K below where water freezes.
pub spec fn absolute_zero(catalog: Catalog, unit: UnitId) -> Rational {
  :freezes_at(reading) = catalog.origin(unit) else return whole(0)
  whole(reading).minus(quotient(27_315, 100).over(catalog.unit_worth(unit)))
}

pub spec fn zero_of(catalog: Catalog, measure: Measure) -> Rational {
  first = measure.ratios[0]
  if measure.sense == :reading
      and first.bottom.worth() == whole(1)
      and first.terms is [term]
      and term.power == 1 {
    return absolute_zero(catalog, term.unit)
  }

  whole(0)
}

// What's multiplied, when a number stands alone with a degree.
pub spec fn count_of(catalog: Catalog, number: Rational, unit: UnitId, sense: Sense) -> Rational {
  if sense == :reading { number.minus(absolute_zero(catalog, unit)) } else { number }
}

// A lone degree's fraction has its count, which isn't zero, and is only negative for a change. Any
// other is just as it was.
pub spec fn is_settled_ratio(catalog: Catalog, settled: Ratio, ratio: Ratio, sense: Sense) -> Bool {
  if ratio.terms is [term] and term.degree_number is some(number) {
    count = count_of(catalog, number.worth(), term.unit, sense)
    return identical(settled.terms, ratio.terms)
      and (count.top > 0 or (count.top < 0 and sense == :change))
      and settled.number() == count.raised_to(term.power)
  }

  identical(settled, ratio)
}

pub spec fn is_settled(catalog: Catalog, settled: Measure, measure: Measure, sense: Sense) -> Bool {
  settled.sense == sense
    and settled.ratios.size == measure.ratios.size
    and every at, ratio in measure.ratios {
      is_settled_ratio(catalog, settled.ratios[at], ratio, sense)
    }
}

pub spec fn is_below_absolute_zero(catalog: Catalog, amount: Rational, measure: Measure) -> Bool {
  zero_of(catalog, measure).top != 0 and amount.minus(zero_of(catalog, measure)).top < 0
}
