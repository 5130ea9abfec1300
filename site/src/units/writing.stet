// Writes quantities and measures as text that the parser can read back.
import ../numbers/fraction { Fraction }
import ../numbers/numerals { Digits }
import ./catalog { Catalog }
import ./mixed { Part }
import ./quantity { Measure, Quantity }
import ./ratio { Ratio, Term }

// A number and its unit. A mixed form has several.
pub data Piece { number: Text, unit: Text }

pub data Written { pieces: List<Piece>, is_rounded: Bool = false }

pub fn Written.text(self) -> Text {
  @pieces.map(piece => spaced(piece.number, piece.unit)).join(" ")
}

// Writes a quantity to that many digits, or with none, exactly.
pub fn write(catalog: Catalog, quantity: Quantity, digits: Digits? = none) -> Written {
  if not quantity.measure.mixed.is_empty() { return write_mixed(catalog, quantity, digits) }
  piece = Piece {
    number: numerals.write(quantity.amount, digits),
    unit: unit_text(catalog, quantity.measure),
  }

  Written {
    pieces: [piece],
    is_rounded: digits is some(count) and not numerals.fits(quantity.amount, count),
  }
}

// Writes the big answer, where a unit that's by itself agrees with its number, as in "8 furlongs".
pub fn write_answer(catalog: Catalog, answer: Quantity, digits: Digits) -> Written {
  var written = write(catalog, answer, digits: digits)
  [term] = answer.measure.as_labeled().ratio().terms else return written
  if answer.measure.mixed.is_empty()
      and term.power.abs() == 1
      and not count_of_unit(answer).is_one() {
    edit piece = written.pieces[0]
    piece.unit = piece.unit.replace(catalog.symbol(term.unit), catalog.plural_symbol(term.unit))
  }

  written
}

// The number that's written before a quantity's only unit, which is 2 in "4 × 2 cups".
fn count_of_unit(quantity: Quantity) -> Fraction {
  ratio =
    quantity.ratios().first_where(ratio => not ratio.terms.is_empty()) else panic("it has a unit")
  if ratio.below().is_empty() { ratio.top } else { ratio.bottom }
}

fn write_mixed(catalog: Catalog, quantity: Quantity, digits: Digits?) -> Written {
  total = quantity.amount.abs()
  units = quantity.measure.mixed
  exact_parts = mixed.split(catalog, total, units)
  parts =
    digits.map(count => mixed.split_for_display(catalog, total, units, count)) else copy exact_parts
  larger = parts[..parts.size - 1]
  is_long = larger.any(part => numerals.is_cut_short(part.amount))
  var pieces = larger.map(part => Piece {
    number: if is_long and digits is none {
      numerals.exact(part.amount)
    } else {
      numerals.faithful(part.amount)
    },
    unit: catalog.symbol(part.unit),
  })

  // Only the last piece is rounded, and it carries the rest of the measure, as in 7 min 30 s/mi.
  pieces.push(Piece {
    number: numerals.write(parts[parts.size - 1].amount, digits),
    unit: unit_text(catalog, quantity.measure),
  })

  if quantity.amount.is_negative() { pieces[0].number = "−{pieces[0].number}" }
  rest = exact_parts[units.size - 1].amount
  Written {
    pieces,
    is_rounded: digits is some(count) and (is_long or not numerals.fits(rest, count)),
  }
}

pub fn write_parts(catalog: Catalog, parts: [Part], digits: Digits?) -> Written {
  Written {
    pieces: parts.map(part => Piece {
      number: numerals.write(part.amount, digits),
      unit: catalog.symbol(part.unit),
    }),
  }
}

// Writes a measure as it follows a number, such as "L/100 km", "per s" or "× 250 mL".
pub fn unit_text(catalog: Catalog, measure: Measure) -> Text {
  ratios = measure.as_labeled().ratios
  var text = ratio_units(catalog, ratios[0])
  for ratio in ratios[1..] {
    factor = if ratio.lone_degree() is some((term, number)) {
      degree = raised("{numerals.exact(number)} {catalog.symbol(term.unit)}", term)
      "{if term.power < 0 { "÷" } else { "×" }} {degree}"
    } else if is_divisor(ratio) {
      "÷ {ratio_text(catalog, ratio.raised_to(-1))}"
    } else {
      "× {ratio_text(catalog, ratio)}"
    }

    text = spaced(text, factor)
  }

  text
}

// The power covers all of the text, such as a lone degree's number.
fn raised(text: Str, term: Term) -> Text {
  if term.power.abs() == 1 { text } else { numerals.with_power("({text})", term.power.abs()) }
}

// A factor whose number is under the bar reads better as a division, unless it was typed after ×.
fn is_divisor(ratio: Ratio) -> Bool {
  not ratio.follows_times and ratio.top.is_one() and not ratio.bottom.is_one()
}

// Writes a measure as it's typed for a target.
pub fn target_text(catalog: Catalog, measure: Measure) -> Text {
  larger = measure.mixed.first_items(max(measure.mixed.size - 1, 0))
  rest = unit_text(catalog, measure)

  // A target can't start with a minus, and without its 1, 1 × 1 °C would be a bare thermometer.
  needs_one = rest.starts_with("÷")
    or rest.starts_with("× -")
    or (rest.starts_with("×") and measure.sense is not none)
  if rest.is_empty() or needs_one { return spaced("1", rest) }
  larger.map(unit => "{catalog.symbol(unit)} + ").join("") + rest.trim_prefix("× ")
}

// Makes a Δ°C of any step that would be written alone with a number, as in 2 °C/100 m, since a
// field would take that for a doubtful degree.
pub fn with_plain_steps(catalog: Catalog, take measure: Measure) -> Measure {
  for position, edit ratio in measure.ratios {
    if ratio.lone_degree() is not none { continue }
    written = if position > 0 and is_divisor(ratio) { ratio.raised_to(-1) } else { copy ratio }
    for at, term in written.terms {
      if catalog.has_shifted_zero(term.unit) and looks_lone(written, term, position == 0) {
        ratio.terms[at].unit = catalog.step_of(term.unit)
      }
    }
  }

  measure
}

// A first ratio that's only a degree is left as it is, since that's how it was typed.
fn looks_lone(ratio: Ratio, term: Term, is_first: Bool) -> Bool {
  has_number_below = not ratio.bottom.is_one()
  match term.power {
    1 => ratio.above().size == 1
      and (has_number_below or (ratio.below().is_empty() and not is_first))
    -1 => ratio.below().size == 1 and has_number_below
    else => false
  }
}

// Writes a quantity exactly, to be typed into a field.
pub fn field_text(catalog: Catalog, quantity: Quantity) -> Text {
  write(catalog, Quantity { ..quantity, measure: with_plain_steps(catalog, quantity.measure) })
    .text()
}

pub fn ratio_text(catalog: Catalog, ratio: Ratio) -> Text {
  spaced(numerals.exact(ratio.top), ratio_units(catalog, ratio))
}

// Writes all of a ratio but its top number.
fn ratio_units(catalog: Catalog, ratio: Ratio) -> Text {
  above = symbols(catalog, ratio.above())
  number = if ratio.bottom.is_one() { "" } else { numerals.exact(ratio.bottom) }
  var below = spaced(number, symbols(catalog, ratio.below()))
  if ratio.below().size > 1 or number.has('/') or ratio.bottom.is_negative() { below = "({below})" }
  if below.is_empty() {
    above
  } else if above.is_empty() {
    "per {below}"
  } else {
    "{above}/{below}"
  }
}

fn symbols(catalog: Catalog, terms: [Term]) -> Text {
  terms.map(term => with_own_power(catalog.symbol(term.unit), term)).join("·")
}

// Without brackets, the power of (g CO)² would seem to be part of the formula.
fn with_own_power(unit: Str, term: Term) -> Text {
  if term.unit.substance is none {
    numerals.with_power(unit, term.power.abs())
  } else {
    raised(unit, term)
  }
}

// Spells a measure out, as in "gallons per minute per square foot", to show how it was understood.
pub fn in_words(catalog: Catalog, measure: Measure) -> Text {
  larger = measure.mixed.first_items(max(measure.mixed.size - 1, 0))
  var words = larger.map(unit => "{catalog.name(unit, is_plural: true)} and ").join("")
  ratios = measure.as_labeled().ratios
  words += ratio_words(catalog, ratios[0])
  for ratio in ratios[1..] {
    if ratio.lone_degree() is some((term, number)) {
      name = catalog.name(term.unit, is_plural: not number.is_one())
      degree = raised("{numerals.in_prose(number)} {name}", term)
      words += " {if term.power < 0 { "divided by" } else { "times" }} {degree}"
      continue
    }

    (verb, exponent) = if is_said_as_division(ratio) { ("divided by", -1) } else { ("times", 1) }
    factor = ratio.raised_to(exponent)
    units = ratio_words(catalog, factor, is_plural: not factor.top.is_one())
    words += spaced(" {verb} {numerals.in_prose(factor.top)}", units)
  }

  words.trim().trim_prefix("times ")
}

// Terms stay in the order that they were typed, so ÷ 1 g/mL and ÷ 8 L/100 km begin under the bar.
fn is_said_as_division(ratio: Ratio) -> Bool {
  if ratio.follows_times { return false }
  begins_below = ratio.terms.first() is some(term) and term.power < 0
  is_divisor(ratio) or (begins_below and (ratio.top.is_one() or not ratio.bottom.is_one()))
}

fn ratio_words(catalog: Catalog, ratio: Ratio, is_plural: Bool = true) -> Text {
  above = ratio.above()
  var words = List<Text>()
  for position, term in above {
    name = term_words(catalog, term, is_plural and position == above.size - 1)
    words.push(if above.size > 1 { kept_together(name) } else { name })
  }

  count = if ratio.bottom.is_one() { "" } else { numerals.in_prose(ratio.bottom) }
  if ratio.below().is_empty() and not count.is_empty() { words.push("per {count}") }
  for position, term in ratio.below() {
    is_counted = position == 0 and not count.is_empty()
    name = term_words(catalog, term, is_counted)
    words.push("per {kept_together(if is_counted { "{count} {name}" } else { name })}")
  }

  words.join(" ")
}

// A name such as "miles per hour" would pass for one more "per" without brackets.
fn kept_together(words: Str) -> Text {
  if words.contains(" per ") { "({words})" } else { words }
}

fn term_words(catalog: Catalog, term: Term, is_plural: Bool) -> Text {
  name = catalog.name(term.unit, is_plural: is_plural)
  is_length = catalog.unit_dimension(term.unit).parts() == [("length", 1)]
  match term.power.abs() {
    1 => name
    2 => if is_length { "square {name}" } else { "{name} squared" }
    3 => if is_length { "cubic {name}" } else { "{name} cubed" }
    else => with_own_power(name, term)
  }
}

// Joins two pieces of text, either of which may be empty. An angle's degree sign takes no space.
fn spaced(left: Str, right: Str) -> Text {
  if left.is_empty() or right.is_empty() or right == "°" { left + right } else { "{left} {right}" }
}
