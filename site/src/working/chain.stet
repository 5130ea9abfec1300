// Lays a conversion out as a chain of fractions, ready to be drawn.
import ../numbers/fraction { Fraction }
import ../numbers/numerals { Digits }
import ../units/catalog { Catalog }
import ../units/quantity { Quantity }
import ../units/ratio { Ratio, Term }
import ../units/temperatures { degree_at }
import ../units/writing
import ./conversion { Conversion }
import ./degrees
import ./factors { Factor, Route, in_reading_order }
import ./strike { Standing, strike }

// A unit as it's drawn. `left` is how much of its power isn't canceled, and units that cancel each
// other have the same `group`.
pub data Mark { symbol: Text, power: Int, left: Int, group: Int, has_formula: Bool }

// What the power is written after. That's in brackets for (g CO)².
pub fn Mark.base(self) -> Text {
  if @has_formula and @power > 1 { "({@symbol})" } else { @symbol }
}

// What's above or below one bar. Either part may be empty.
pub data Side { number: Text, marks: List<Mark> }

pub fn Side.is_empty(self) -> Bool { @number.is_empty() and @marks.is_empty() }

// One fraction of a chain, with the sign that comes before it.
pub data Link { sign: Text, top: Side, bottom: Side, caption: Text }

// A link before anything has been struck.
pub data Draft {
  sign: Text = "×",
  top: Text = "",
  bottom: Text = "",
  units: List<Standing> = [],
  caption: Text = "",
}

pub fn lay_out(
  catalog: Catalog,
  conversion: Conversion,
  route: Route,
  digits: Digits,
) -> List<Link> {
  factors = with_molar_masses(catalog, conversion, conversion.factors(catalog, route))
  drafts = givens(catalog, conversion) + factors.map(factor => draft_factor(catalog, factor))
  ending = shift(catalog, conversion) + results(catalog, conversion, digits)
  struck(drafts) + ending.map(draft => unstruck(draft))
}

fn with_molar_masses(
  catalog: Catalog,
  conversion: Conversion,
  take others: List<Factor>,
) -> List<Factor> {
  if conversion.molar_masses.is_empty() { return others }
  exponent = conversion.exponent()
  masses = conversion.molar_masses.map(mass => mass.factor(catalog, exponent))
  in_reading_order(conversion.quantity.measure.ratio().raised_to(exponent).terms, masses + others)
}

// Crosses out whatever cancels among these fractions.
pub fn struck(drafts: [Draft]) -> List<Link> {
  units = drafts.flat_map(draft => draft.units)
  left = strike(units)
  var groups = List<Text>()
  for at, unit in units {
    if left[at] != unit and not groups.has(unit.symbol) { groups.push(unit.symbol) }
  }

  var links = List<Link>(), done = 0
  for draft in drafts {
    links.push(to_link(draft, left[done..done + draft.units.size], groups))
    done += draft.units.size
  }

  links
}

pub fn unstruck(draft: Draft) -> Link { to_link(draft, draft.units, []) }

fn to_link(draft: Draft, left: [Standing], groups: [Text]) -> Link {
  var top = Side { number: draft.top, marks: [] }, bottom = Side { number: draft.bottom, marks: [] }
  for at, unit in draft.units {
    edit side = if unit.power > 0 { top } else { bottom }
    group = groups.find(unit.symbol) else groups.size
    side.marks.push(Mark {
      symbol: unit.symbol,
      power: unit.power.abs(),
      left: left[at].power.abs(),
      group,
      has_formula: unit.has_formula,
    })
  }

  if top.is_empty() { top.number = "1" }
  Link { sign: draft.sign, top, bottom, caption: draft.caption }
}

// The fractions that were typed, which are upside down if the quantity is flipped.
fn givens(catalog: Catalog, conversion: Conversion) -> List<Draft> {
  caption = if conversion.is_flipped() { "given, flipped" } else { "given" }
  var drafts = draft_quantity(catalog, conversion.quantity, conversion.exponent(), caption)
  drafts[0].sign = ""
  if conversion.freezing_points is some(points) and not points.from.is_zero() {
    drafts[0].top = "({drafts[0].top} − {numerals.faithful(points.from)})"
  }

  drafts
}

fn draft_quantity(
  catalog: Catalog,
  quantity: Quantity,
  exponent: Int,
  caption: Str,
) -> List<Draft> {
  var drafts = List<Draft>()
  for position, ratio in quantity.ratios() {
    if quantity.measure.sense == :reading
        and degree_at(catalog, quantity, position) is some((term, reading)) {
      drafts.push(draft_reading(catalog, reading, Term { ..term, power: term.power * exponent }))
    } else {
      drafts.push(Draft { ..draft_ratio(catalog, ratio.raised_to(exponent)), caption })
    }
  }

  drafts
}

fn draft_reading(catalog: Catalog, reading: Fraction, term: Term) -> Draft {
  offset = numerals.faithful(degrees.absolute_zero(catalog, term.unit).negated())
  counted = numerals.with_power("({numerals.faithful(reading)} + {offset})", term.power.abs())
  draft = Draft {
    units: standings(catalog, Ratio { terms: [term] }),
    caption: "from absolute zero",
  }

  if term.power < 0 { Draft { ..draft, bottom: counted } } else { Draft { ..draft, top: counted } }
}

fn draft_ratio(catalog: Catalog, ratio: Ratio) -> Draft {
  Draft {
    top: numerals.faithful(ratio.top),
    bottom: if ratio.bottom.is_one() { "" } else { numerals.faithful(ratio.bottom) },
    units: standings(catalog, ratio),
  }
}

fn draft_factor(catalog: Catalog, factor: Factor) -> Draft {
  Draft {
    top: raised_number(factor.ratio.top, factor.power),
    bottom: raised_number(factor.ratio.bottom, factor.power),
    units: standings(catalog, factor.ratio.raised_to(factor.power)),
    caption: if factor.is_exact { "" } else { "not exact" },
  }
}

fn raised_number(number: Fraction, power: Int) -> Text {
  text = numerals.faithful(number)
  if number.is_one() or power == 1 { return text }
  numerals.with_power(if text.has(' ') { "({text})" } else { text }, power)
}

// Once the degrees are converted, a thermometer's reading is counted up from where the chain began.
fn shift(catalog: Catalog, conversion: Conversion) -> List<Draft> {
  start = conversion.freezing_points?.to else conversion.zeros.to
  if start.is_zero() or has_reading_inside(conversion) { return [] }
  draft = draft_ratio(catalog, Ratio { top: start.abs(), terms: conversion.target.ratio().terms })
  if conversion.freezing_points is none {
    return [Draft { ..draft, sign: "−", caption: "absolute zero" }]
  }

  [Draft { ..draft, sign: "+", caption: "freezing" }]
}

// The target has a reading among other factors, as in L × 50 °C.
fn has_reading_inside(conversion: Conversion) -> Bool {
  ratios = conversion.target.ratios
  conversion.target.sense == :reading
    and ratios.size > 1
    and (not conversion.zeros.to.is_zero() or ratios.any(ratio => ratio.lone_degree() is not none))
}

// What the chain comes to. If the target is like L/100 km or ft + in, that's then restated. If it
// has a reading inside, it's first split into the target's factors, to show how that's counted.
fn results(catalog: Catalog, conversion: Conversion, digits: Digits) -> List<Draft> {
  answer = conversion.answer() else return []
  target = answer.measure.ratio()
  is_split = has_reading_inside(conversion)
  count = if is_split { answer.amount.minus(conversion.zeros.to) } else { copy answer.amount }
  value = count.times(target.value())
  var drafts: List<Draft> = [
    Draft {
      sign: equals_sign(conversion, numerals.fits(value, digits)),
      top: numerals.display(value, digits),
      units: standings(catalog, target),
    },
  ]

  if is_split {
    drafts += draft_quantity(
      catalog,
      Quantity { ..answer, amount: numerals.rounded(answer.amount, digits) },
      1,
      "",
    )
    drafts[1].sign =
      equals_sign(conversion, numerals.fits(value, digits) and numerals.fits(answer.amount, digits))
  } else if target.value().is_one() and answer.measure.mixed.is_empty() {
    return drafts
  }

  written = writing.write(catalog, answer, digits: digits)
  drafts + [Draft { sign: equals_sign(conversion, not written.is_rounded), top: written.text() }]
}

fn equals_sign(conversion: Conversion, fits: Bool) -> Str {
  if conversion.is_exact and fits { "=" } else { "≈" }
}

fn standings(catalog: Catalog, ratio: Ratio) -> List<Standing> {
  ratio.terms.map(term => Standing {
    symbol: catalog.symbol(term.unit),
    power: term.power,
    has_formula: term.unit.substance is not none,
  })
}
