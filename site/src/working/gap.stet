// What lies between two units that measure different things, and how it can be filled. Filling it
// changes the quantity into one that does match, so the mismatch itself is never converted.
import ../reading/parser
import ../reading/problem { Refusal }
import ../units/catalog { Catalog }
import ../units/dimension { Dimension }
import ../units/kinds
import ../units/quantity { Quantity }
import ../units/ratio { Ratio, multiplied_out }
import ../units/writing
import ./attempt { Attempt, is_like_for_like }
import ./chain { Draft, Link, struck, unstruck }
import ./conversion { Conversion, Question }
import ./degrees
import ./strike { Standing }

// The quantity has to be divided or multiplied by something of this kind.
pub data Missing { name: Text, usual_unit: Text?, is_divisor: Bool }

pub table Filler  | label: Str                                     | quantity: Str {
  water           | "Water"                                        | "1 g/mL"
  flour           | "Flour"                                        | "0.53 g/mL"
  sugar           | "Sugar"                                        | "0.85 g/mL"
  steel           | "Steel"                                        | "7.85 g/mL"
  earth           | "Earth's gravity"                              | "9.80665 m/s²"
  moon            | "The Moon's gravity"                           | "1.62 m/s²"
  walking         | "Walking"                                      | "5 km/h"
  sound           | "Sound"                                        | "343 m/s"
  light           | "Light"                                        | "299,792,458 m/s"
  battery         | "A phone's battery"                            | "3.85 V"
  water_molecules | "Water"                                        | "18.015 g/mol"
  turn            | "A turn for counting cycles"                   | "1 rev"
  radian          | "A radian for torque, arcs and speed at a rim" | "1 rad"
}

pub fn missing(leftover: Dimension) -> Missing {
  if kinds.either_way_up(leftover) is some(kind) {
    return Missing {
      name: kind.name,
      usual_unit: kind.usual_unit,
      is_divisor: kind.dimension.matches(leftover),
    }
  }

  is_divisor = leftover.parts().any(((_, power)) => power > 0)
  name = if is_divisor { kinds.describe(leftover) } else { kinds.describe(leftover.inverse()) }
  Missing { name, usual_unit: none, is_divisor }
}

// Divides what the quantity measures by what the target does, as a chain.
pub fn dimension_chain(conversion: Conversion, leftover: Dimension) -> List<Link> {
  have = Draft { sign: "", units: standings(conversion.from.measures()), caption: "you have" }
  want = Draft {
    units: standings(conversion.to.measures().inverse()),
    caption: "you want, flipped",
  }

  struck([have, want])
    + [unstruck(Draft { sign: "=", units: standings(leftover), caption: "left over" })]
}

fn standings(dimension: Dimension) -> List<Standing> {
  dimension.parts().map(((symbol, power)) => Standing { symbol, power })
}

// Multiplies or divides the quantity by `supplied`, whichever cancels the leftover.
pub fn fill(catalog: Catalog, question: Question, leftover: Dimension, supplied: Str) -> Question {
  claim if succeeds {
    is_like_for_like(catalog, result) and result.target == question.target
  }

  quantity = parser.read_quantity(catalog, supplied, is_field: true) catch problem {
    fail Refusal { message: problem.message }
  }

  // A reading may be zero or negative.
  if not quantity.amount.is_positive()
      and degrees.amount_degree(catalog, quantity.measure) is none {
    fail Refusal { message: "It has to be more than zero." }
  }

  dimension = catalog.dimension_of(quantity.ratio().terms)
  is_divisor = dimension.matches(leftover)
  if not is_divisor and not dimension.matches(leftover.inverse()) {
    fail Refusal {
      message: "That's {kinds.describe(dimension)}, and what's missing is {missing(leftover).name}.",
    }
  }

  factor = factor_text(catalog, quantity)
  filled = Question {
    target: question.target,
    quantity: "{question.quantity.trim()} {if is_divisor { "÷" } else { "×" }} {factor}",
  }

  // The longer text may be past a field's limits.
  if not Attempt(catalog, filled).is_like_for_like {
    fail Refusal { message: "With that put in, the quantity would be too much to work with." }
  }

  filled
}

// A degree that may be a reading isn't multiplied out, so that the page can ask about it.
fn factor_text(catalog: Catalog, quantity: Quantity) -> Text {
  if quantity.measure.ratios.size > 1 and degrees.may_have_reading(catalog, quantity.measure) {
    return "({writing.field_text(catalog, quantity)})"
  }

  ratios = [Ratio { top: quantity.amount }] + quantity.measure.ratios
  writing.ratio_text(catalog, multiplied_out(ratios))
}

// The familiar quantities that would fill this gap, each with the question that it makes.
pub fn fillers(
  catalog: Catalog,
  question: Question,
  leftover: Dimension,
) -> List<(Filler, Question)> {
  claim every (_, offered) in result { is_like_for_like(catalog, offered) }

  var found = List<(Filler, Question)>()
  for filler in Filler.all {
    filled = fill(catalog, question, leftover, filler.quantity) catch _ { continue }
    found.push((filler, filled))
  }

  found
}
