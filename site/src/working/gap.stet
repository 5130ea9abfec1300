// What lies between two units that measure different things, and how it can be filled. Filling it
// changes the quantity into one that does match, so the mismatch itself is never converted.
import ../chemistry/formula { Substance }
import ../reading/parser
import ../reading/problem { Problem, Refusal }
import ../units/catalog { Catalog }
import ../units/dimension { Dimension }
import ../units/kinds
import ../units/quantity { Quantity }
import ../units/ratio { Ratio, Term, multiplied_out }
import ../units/temperatures { amount_degree }
import ../units/writing
import ./attempt { converts, is_like_for_like, read_sides }
import ./chain { Draft, Link, struck, unstruck }
import ./conversion { Conversion }
import ./degrees
import ./doubtful_formulas/held_questions { Hold, find_hold }
import ./doubtful_formulas/unreadable_words { explained }
import ./question { Question }
import ./strike { Standing }
import ./substances { named_in }

// The quantity has to be divided or multiplied by something of this kind.
pub data Missing { name: Text, usual_unit: Text?, is_divisor: Bool }

pub table Filler  | label: Str                                     | quantity: Str     | is_material: Bool {
  water           | "Water"                                        | "1 g/mL"          | true
  flour           | "Flour"                                        | "0.53 g/mL"       | true
  sugar           | "Sugar"                                        | "0.85 g/mL"       | true
  steel           | "Steel"                                        | "7.85 g/mL"       | true
  earth           | "Earth's gravity"                              | "9.80665 m/s²"    | false
  moon            | "The Moon's gravity"                           | "1.62 m/s²"       | false
  walking         | "Walking"                                      | "5 km/h"          | false
  sound           | "Sound"                                        | "343 m/s"         | false
  light           | "Light"                                        | "299,792,458 m/s" | false
  battery         | "A phone's battery"                            | "3.85 V"          | false
  water_molecules | "Water"                                        | "18.015 g/mol"    | true
  turn            | "A turn for counting cycles"                   | "1 rev"           | false
  radian          | "A radian for torque, arcs and speed at a rim" | "1 rad"           | false
}

// Flour's density is no use for oxygen, though its units would cancel.
fn Filler.suits(self, named: [Substance]) -> Bool {
  not @is_material or named.all(substance => self == :water and substance.formula == "H₂O")
}

pub fn missing(leftover: Dimension) -> Missing {
  if kinds.either_way_up(leftover) is some(kind) {
    return Missing {
      name: kind.name,
      usual_unit: kind.usual_unit,
      is_divisor: kind.dimension.matches(leftover),
    }
  }

  is_divisor = leftover.parts().any(((_, power)) => power > 0)
  name = if is_divisor { kinds.describe(leftover) } else { kinds.describe(leftover.inverse()) }
  Missing { name, usual_unit: none, is_divisor }
}

// Divides what the quantity measures by what the target does, as a chain.
pub fn dimension_chain(conversion: Conversion, leftover: Dimension) -> List<Link> {
  have = Draft { sign: "", units: standings(conversion.from.measures()), caption: "you have" }
  want = Draft {
    units: standings(conversion.to.measures().inverse()),
    caption: "you want, flipped",
  }

  struck([have, want])
    + [unstruck(Draft { sign: "=", units: standings(leftover), caption: "left over" })]
}

fn standings(dimension: Dimension) -> List<Standing> {
  dimension.parts().map(((symbol, power)) => Standing { symbol, power })
}

// Multiplies or divides the quantity by `supplied`, whichever makes it convert. `named` has the
// question's substances.
pub fn fill(
  catalog: Catalog,
  question: Question,
  leftover: Dimension,
  supplied: Str,
  named: [Substance] = [],
) -> Question {
  claim if succeeds {
    is_like_for_like(catalog, result) and result.target == question.target
  }

  quantity = parser.read_quantity(catalog, supplied) catch problem {
    fail Refusal { message: explained(catalog, supplied, problem).message }
  }

  // A reading may be zero or negative.
  may_be_reading = amount_degree(catalog, quantity.measure) is not none
  counted = if may_be_reading { quantity.measure.ratio() } else { quantity.ratio() }
  if not counted.value().is_positive() { fail Refusal { message: "It has to be more than zero." } }

  terms = quantity.ratio().terms
  dimension = catalog.dimension_of(terms)
  is_other_kind = not dimension.matches(leftover) and not dimension.matches(leftover.inverse())
  has_substance = not named.is_empty() or not named_in(terms).is_empty()
  if is_other_kind and not has_substance { fail other_kind(dimension, leftover) }

  // The factor is about to be written with dots, which would settle its two-way words as units.
  if find_hold(catalog, [question.quantity, question.target, supplied], has_substance)
      is some(hold) {
    fail Refusal { message: hold.reason(catalog) }
  }

  // A molar mass may make up the rest, so the dimension alone doesn't say which sign it takes.
  start = question.quantity.trim()
  factor = factor_text(catalog, quantity)
  divided = Question { quantity: "{start} ÷ {factor}", target: question.target }
  multiplied = Question { ..divided, quantity: "{start} × {factor}" }
  for filled in [divided, multiplied] {
    if converts(catalog, filled) { return filled }
  }

  fail why_unfilled(catalog, multiplied, terms, leftover)
}

fn why_unfilled(
  catalog: Catalog,
  filled: Question,
  supplied: [Term],
  leftover: Dimension,
) -> Refusal {
  too_much = Refusal { message: "With that put in, the quantity would be too much to work with." }
  sides = read_sides(catalog, filled) catch failure {
    return match failure {
      Refusal(refusal) => refusal
      Hold(hold) => Refusal { message: hold.reason(catalog) }
      Problem(_) => too_much
    }
  }

  match named_in(sides.quantity.ratio().terms + sides.target.ratio().terms).size {
    0 => too_much
    1 => other_kind(catalog.dimension_of(supplied), leftover)
    else => {
      apart = substances.apart(catalog, supplied)
      other_kind(apart.rest.times(apart.substances, 1), leftover)
    }
  }
}

fn other_kind(supplied: Dimension, leftover: Dimension) -> Refusal {
  Refusal {
    message: "That's {kinds.describe(supplied)}, and what's missing is {missing(leftover).name}.",
  }
}

// A degree that may be a reading isn't multiplied out, so that the page can ask about it.
fn factor_text(catalog: Catalog, quantity: Quantity) -> Text {
  if quantity.measure.ratios.size > 1 and degrees.may_have_reading(catalog, quantity.measure) {
    return "({writing.field_text(catalog, quantity)})"
  }

  ratios = [Ratio { top: quantity.amount }] + quantity.measure.ratios
  writing.ratio_text(catalog, multiplied_out(ratios))
}

// The familiar quantities that would fill this gap, each with the question that it makes.
pub fn fillers(
  catalog: Catalog,
  question: Question,
  leftover: Dimension,
  named: [Substance] = [],
) -> List<(Filler, Question)> {
  claim every (_, offered) in result { is_like_for_like(catalog, offered) }

  var found = List<(Filler, Question)>()
  for filler in Filler.all {
    if not filler.suits(named) { continue }
    filled = fill(catalog, question, leftover, filler.quantity, named: named) catch _ { continue }
    found.push((filler, filled))
  }

  found
}
