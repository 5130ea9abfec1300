// Finds each number that stands alone with a °C or °F, as one factor or divisor of a field. That
// may be a thermometer's reading, so the parser mustn't multiply its number into any other.
import ../numbers/fraction { Fraction }
import ../units/catalog { Catalog }
import ../units/ratio { Ratio, Term, product }
import ../units/temperatures { as_amount }
import ./tokens { Token }

// Whether `ratios`, which were read from the tokens `first` to `end`, have just become a lone
// degree.
pub fn is_lone_degree(
  catalog: Catalog,
  ratios: [Ratio],
  tokens: [Token],
  first: Size,
  end: Size,
) -> Bool {
  whole_degree(catalog, ratios) is not none
    and tokens[first..end].any(token => token.kind is :number(_))
    and stands_alone(tokens, first, end)
}

// The only unit in all these ratios, if that's a °C or °F with no number of its own yet.
fn whole_degree(catalog: Catalog, ratios: [Ratio]) -> Term? {
  [term] = ratios.flat_map(ratio => ratio.terms) else return none
  is_degree = term.power == 1 and term.degree_number is none and catalog.has_shifted_zero(term.unit)
  if is_degree { term } else { none }
}

// Whether the tokens from `first` to `end` are a whole factor or divisor. They aren't if another
// unit joins them, as in 2 °C/min, unless that has a number of its own, as in 25 °C/1 atm.
pub fn stands_alone(tokens: [Token], first: Size, end: Size) -> Bool {
  next = tokens.get(end) else return true
  match next.kind {
    :word(_) | :leading_power(_) => false
    :open => starts_with_number(tokens[end..])
    :per => starts_with_number(tokens[end + 1..]) or divides_in_turn(tokens[..first].last(), next)
    else => true
  }
}

// The second slash ends the divisor in J/25 °C/mol, but is part of it in K / 2 °C/min.
fn divides_in_turn(before: read Token?, slash: Token) -> Bool {
  before is some(token)
    and token.kind == :per
    and (slash.is_spaced_slash or not token.is_spaced_slash)
}

pub fn starts_with_number(tokens: [Token]) -> Bool {
  tokens.first_where(token => token.kind != :open)?.kind is some(:number(_))
}

// The first unit among these tokens has just one number before it.
pub fn has_one_number_first(tokens: [Token]) -> Bool {
  first_word = tokens.find_where(token => token.kind is :word(_)) else tokens.size
  tokens[..first_word].count(token => token.kind is :number(_)) == 1
}

// Rearranges a field's fractions, which were read from these tokens, around its degrees.
pub fn with_degrees_apart(
  catalog: Catalog,
  ratios: [Ratio],
  tokens: [Token],
  is_target: Bool,
) -> List<Ratio> {
  with_whole_unit_first(catalog, set_apart(ratios, tokens, is_target), is_target)
}

// Gives each lone degree a fraction to itself. One that starts the text becomes the amount, though
// in a target only if its number is 1.
fn set_apart(ratios: [Ratio], tokens: [Token], is_target: Bool) -> List<Ratio> {
  is_first = has_one_number_first(tokens)
  var apart =
    split(ratios[0], is_first) + ratios[1..].flat_map(ratio => split(ratio, ratio.top.is_one()))
  (term, number) = apart[0].lone_degree() else return apart
  if is_first and term.power == 1 and (number.is_one() or not is_target) {
    apart[0] = as_amount(apart[0])
  } else {
    apart.insert(0, Ratio {})
  }

  apart
}

// If a degree may lead, 25 °C/1 atm and 2 L/25 °C both keep their order. In 2 (25 °C) it may not.
pub fn split(ratio: Ratio, may_lead: Bool) -> List<Ratio> {
  var parts =
    ratio.terms.filter(term => term.degree_number is not none).map(term => Ratio { terms: [term] })
  if parts.is_empty() { return [ratio] }
  var rest = Ratio { ..ratio, terms: ratio.terms.filter(term => term.degree_number is none) }

  // What's left of 25 °C × mol/2 L is a factor, but what's left of × 25 °C/2 atm is a divisor.
  first = ratio.terms[0]
  is_factor = ratio.follows_times or (first.degree_number is not none and first.power > 0)
  rest.follows_times = is_factor and not rest.above().is_empty()
  if rest == Ratio {} { return parts }
  leading = ratio.terms.find_where(term => term.degree_number is none) else parts.size
  parts.insert(if may_lead { leading } else { 0 }, rest)
  parts
}

// A degree that's a field's only unit goes with its amount, so 25 × (°C) is 25 °C, and the target
// °C/2 is °C ÷ 2.
fn with_whole_unit_first(
  catalog: Catalog,
  take ratios: List<Ratio>,
  is_target: Bool,
) -> List<Ratio> {
  term = whole_degree(catalog, ratios) else return ratios
  first = Ratio { top: if is_target { Fraction(1) } else { ratios[0].top }, terms: [term] }
  if ratios[0] == first { return ratios }
  if not is_target { ratios[0].top = Fraction(1) }
  numbers = Ratio { ..product(ratios), terms: [] }
  if numbers == Ratio {} { [first] } else { [first, numbers] }
}
