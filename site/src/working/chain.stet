// Lays a conversion out as a chain of fractions, ready to be drawn.
import ../numbers/fraction { Fraction }
import ../numbers/numerals { Digits }
import ../units/catalog { Catalog }
import ../units/ratio { Ratio }
import ../units/writing
import ./conversion { Conversion }
import ./factors { Factor, Route }
import ./strike { Standing, strike }

// A unit as it's drawn. `left` is how much of its power isn't canceled, and units that cancel each
// other have the same `group`.
pub data Mark { symbol: Text, power: Int, left: Int, group: Int }

// What's above or below one bar. Either part may be empty.
pub data Side { number: Text, marks: List<Mark> }

pub fn Side.is_empty(self) -> Bool { @number.is_empty() and @marks.is_empty() }

// One fraction of a chain, with the sign that comes before it.
pub data Link { sign: Text, top: Side, bottom: Side, caption: Text }

// A link before anything has been struck.
pub data Draft {
  sign: Text = "×",
  top: Text = "",
  bottom: Text = "",
  units: List<Standing> = [],
  caption: Text = "",
}

pub fn lay_out(
  catalog: Catalog,
  conversion: Conversion,
  route: Route,
  digits: Digits,
) -> List<Link> {
  factors = conversion.factors(catalog, route)
  drafts = givens(catalog, conversion, conversion.exponent())
    + factors.map(factor => draft_factor(catalog, factor))
  ending = shift(catalog, conversion) + results(catalog, conversion, digits)
  struck(drafts) + ending.map(draft => unstruck(draft))
}

// Crosses out whatever cancels among these fractions.
pub fn struck(drafts: [Draft]) -> List<Link> {
  units = drafts.flat_map(draft => draft.units)
  left = strike(units)
  var groups = List<Text>()
  for at, unit in units {
    if left[at] != unit and not groups.has(unit.symbol) { groups.push(unit.symbol) }
  }

  var links = List<Link>(), done = 0
  for draft in drafts {
    links.push(to_link(draft, left[done..done + draft.units.size], groups))
    done += draft.units.size
  }

  links
}

pub fn unstruck(draft: Draft) -> Link { to_link(draft, draft.units, []) }

fn to_link(draft: Draft, left: [Standing], groups: [Text]) -> Link {
  var top = Side { number: draft.top, marks: [] }, bottom = Side { number: draft.bottom, marks: [] }
  for at, unit in draft.units {
    edit side = if unit.power > 0 { top } else { bottom }
    group = groups.find(unit.symbol) else groups.size
    side.marks.push(Mark {
      symbol: unit.symbol,
      power: unit.power.abs(),
      left: left[at].power.abs(),
      group,
    })
  }

  if top.is_empty() { top.number = "1" }
  Link { sign: draft.sign, top, bottom, caption: draft.caption }
}

// The fractions that were typed, which are upside down if `exponent` is -1.
fn givens(catalog: Catalog, conversion: Conversion, exponent: Int) -> List<Draft> {
  var ratios = copy conversion.quantity.measure.ratios
  ratios[0].top = conversion.quantity.amount
  caption = if exponent < 0 { "given, flipped" } else { "given" }
  var drafts =
    ratios.map(ratio => Draft { ..draft_ratio(catalog, ratio.raised_to(exponent)), caption })
  drafts[0].sign = ""
  if conversion.freezing_points is some(points) and not points.from.is_zero() {
    drafts[0].top = "({drafts[0].top} − {numerals.faithful(points.from)})"
  }

  drafts
}

fn draft_ratio(catalog: Catalog, ratio: Ratio) -> Draft {
  Draft {
    top: numerals.faithful(ratio.top),
    bottom: if ratio.bottom.is_one() { "" } else { numerals.faithful(ratio.bottom) },
    units: standings(catalog, ratio),
  }
}

fn draft_factor(catalog: Catalog, factor: Factor) -> Draft {
  Draft {
    top: raised_number(factor.ratio.top, factor.power),
    bottom: raised_number(factor.ratio.bottom, factor.power),
    units: standings(catalog, factor.ratio.raised_to(factor.power)),
    caption: if factor.is_exact { "" } else { "not exact" },
  }
}

fn raised_number(number: Fraction, power: Int) -> Text {
  text = numerals.faithful(number)
  if number.is_one() or power == 1 { return text }
  numerals.with_power(if text.has(' ') { "({text})" } else { text }, power)
}

// A thermometer's reading is counted up from the freezing point, once its degrees are converted.
fn shift(catalog: Catalog, conversion: Conversion) -> List<Draft> {
  points = conversion.freezing_points else return []
  if points.to.is_zero() { return [] }
  draft = draft_ratio(catalog, Ratio { top: points.to, terms: conversion.target.ratio().terms })
  [Draft { ..draft, sign: "+", caption: "freezing" }]
}

// What the chain comes to. If the target is like L/100 km or ft + in, that's then restated.
fn results(catalog: Catalog, conversion: Conversion, digits: Digits) -> List<Draft> {
  answer = conversion.answer() else return []
  target = answer.measure.ratio()
  value = answer.amount.times(target.value())
  product = Draft {
    sign: if conversion.is_exact and numerals.fits(value, digits) { "=" } else { "≈" },
    top: numerals.display(value, digits),
    units: standings(catalog, target),
  }

  if target.value().is_one() and answer.measure.mixed.is_empty() { return [product] }
  written = writing.write(catalog, answer, digits: digits)
  [
    product,
    Draft {
      sign: if conversion.is_exact and not written.is_rounded { "=" } else { "≈" },
      top: written.text(),
    },
  ]
}

fn standings(catalog: Catalog, ratio: Ratio) -> List<Standing> {
  ratio.terms.map(term => Standing { symbol: catalog.symbol(term.unit), power: term.power })
}
