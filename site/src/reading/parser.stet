// Reads a quantity, a definition or a target. grammar.stet turns the text into fractions, and this
// arranges those into an amount and a measure.
import ../numbers/fraction { Fraction }
import ../units/catalog { Catalog }
import ../units/quantity { Measure, Quantity }
import ../units/ratio { Ratio, multiplied_out }
import ../units/temperatures { as_factor, is_bare, only_degree }
import ./grammar { Parsed, Source, parse }
import ./lone_degrees { with_degrees_apart }
import ./problem { Problem }
import ./tokens { blame }

// Reads "I have", or what's put in the box for what's missing.
pub fn read_quantity(catalog: Catalog, text: Str) -> Quantity fails Problem {
  quantity_in(catalog, text, :quantity)
}

// Reads "I have" with every degree as a step.
pub fn read_quantity_in_steps(catalog: Catalog, text: Str) -> Quantity fails Problem {
  quantity_in(catalog, text, :quantity_in_steps)
}

// Reads the text that defines a unit, whether that's a standard one or the visitor's.
pub fn read_definition(catalog: Catalog, text: Str) -> Quantity fails Problem {
  quantity_in(catalog, text, :definition)
}

// A target may have a number of its own. With "250 mL", the answer is how many of those there are.
pub fn read_target(catalog: Catalog, text: Str) -> Measure fails Problem {
  var parsed = fractions_in(catalog, text, :target)
  if parsed.ratios.any(ratio => ratio.top.is_zero()) {
    fail blame(parsed.tokens, "Nothing can be counted in units of zero.")
  }

  if not parsed.ratios[0].top.is_one() {
    parsed.ratios[0].follows_times = true
    parsed.ratios.insert(0, Ratio {})
  }

  to_measure(catalog, parsed)
}

fn quantity_in(catalog: Catalog, text: Str, source: Source) -> Quantity fails Problem {
  var parsed = fractions_in(catalog, text, source)
  if parsed.ratios[1..].any(ratio => ratio.top.is_zero()) {
    if not source.is_field {
      fail blame(parsed.tokens, "Multiplying by zero leaves nothing to convert.")
    }

    parsed.ratios = with_zero_first(catalog, parsed.ratios, source)
    parsed.mixed_forms.leading_units = []
  }

  amount = replace(edit parsed.ratios[0].top, Fraction(1))
  Quantity { amount, sums: parsed.mixed_forms.sums, measure: to_measure(catalog, parsed) }
}

fn fractions_in(catalog: Catalog, text: Str, source: Source) -> Parsed {
  var parsed = parse(catalog, text, source)
  if source.may_have_readings {
    parsed.ratios = with_degrees_apart(catalog, parsed.ratios, parsed.tokens, source == :target)
  }

  parsed
}

// Nothing could be counted in a measure of zero, so the factors that are zero become the amount.
fn with_zero_first(catalog: Catalog, take ratios: List<Ratio>, source: Source) -> List<Ratio> {
  // A degree that stood alone with the amount may still be a reading, and a step is still a step.
  if source.may_have_readings and only_degree(catalog, ratios[0]) is not none {
    ratios[0] = as_factor(ratios[0])
  }

  var zero = multiplied_out(ratios.filter(ratio => ratio.top.is_zero()))
  if source.may_have_readings and only_degree(catalog, zero) is some(unit) {
    zero.terms[0].unit = catalog.step_of(unit)
  }

  [zero] + ratios.filter(ratio => not ratio.top.is_zero() and ratio != Ratio {})
}

fn to_measure(catalog: Catalog, take parsed: Parsed) -> Measure {
  // Brackets multiply (300 K × 2) out, but it mustn't pass for the bare temperature 600 K.
  was_multiplied_out = parsed.mixed_forms.sums.is_empty()
    and parsed.tokens.count(token => token.kind is :number(_)) > 1
  if was_multiplied_out and is_bare(catalog, parsed.ratios) { parsed.ratios.push(Ratio {}) }

  // Once a mixed form is multiplied by another unit, it can't be written as a mixed form again.
  is_mixed = parsed.ratios[0].above().size == 1
  Measure {
    ratios: parsed.ratios,
    mixed: if is_mixed { parsed.mixed_forms.leading_units } else { [] },
  }
}
