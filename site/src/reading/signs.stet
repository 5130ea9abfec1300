// Finds each minus in a field, and decides which number gets it. That's the number on top of the
// factor that it starts, or a mixed form's total. Only a lone degree makes this harder, since a
// minus on its number is a reading below zero.
import ../numbers/fraction { Fraction }
import ../units/catalog { Catalog }
import ../units/ratio { Ratio }
import ./lone_degrees { has_one_number_first, stands_alone }
import ./problem { Problem }
import ./tokens { Minus, Token }
import ./unit_names { find_unit }

pub const stray_in_definition = "A minus sign can only start a quantity."

pub const stray_in_field =
  "A minus can only start “I have” or a bracket, or follow ×, ÷ or a / with a space on both sides."

// A minus that starts a later factor is taken into the token after it. So the rest of the text is
// read just as it would be without the minus, and only the sign differs.
//
// Any other minus stays a token, which the grammar refuses unless it starts a quantity.
pub fn with_signs(catalog: Catalog, tokens: [Token], is_target: Bool) -> List<Token> {
  var signed = List<Token>()
  for at, token in tokens {
    if minus_before(catalog, tokens, at, is_target) is some(minus) {
      signed[signed.size - 1] = Token { ..token, minus }
    } else {
      signed.push(token)
    }
  }

  signed
}

fn minus_before(catalog: Catalog, tokens: [Token], at: Size, is_target: Bool) -> Minus? {
  sign = try tokens[..at].last()
  can_take_sign = tokens[at].kind is :number(_) | :word(_) | :leading_power(_) | :open
  if sign.kind != :minus or not can_take_sign { return none }
  before = tokens[..at - 1]
  if before.last() is some(token) and starts_factor(token) { return Minus { from: sign.from } }
  suits_reading = if before.last() is some(token) { token.kind == :per } else { is_target }
  if not suits_reading or degree_size(catalog, tokens[at..]) is none { return none }
  Minus { from: sign.from, is_only_for_reading: true }
}

fn starts_factor(token: Token) -> Bool {
  token.is_spaced_slash or token.kind is :times | :divided_by | :open
}

// If these tokens start with a minus, puts it on what was read from them.
pub fn give_minus(edit ratio: Ratio, tokens: [Token]) {
  if tokens[0].minus is not none { negate(edit ratio, tokens) }
}

// Puts the minus that starts a quantity on what was read from the tokens after it.
pub fn give_leading_minus(edit ratios: List<Ratio>, tokens: [Token]) {
  // The power of a lone degree can't be the amount, so -(25 °C)² gets an amount of -1.
  if power_of_first_degree(ratios[0], tokens) is some(power) and power != 1 {
    ratios = [Ratio { top: Fraction(-1) }] + lone_degrees.split(ratios[0], true) + ratios[1..]
  } else {
    negate(edit ratios[0], tokens)
  }
}

fn negate(edit ratio: Ratio, tokens: [Token]) {
  if is_on_degree(ratio, tokens) {
    edit term = ratio.terms[0]
    term.degree_number = term.degree_number?.negated()
  } else {
    ratio.top.negate()
  }
}

// Whether a minus before these tokens belongs to a lone degree's own number. So -(25 °C) is 25
// degrees below zero, but -(25 °C)², -2 (25 °C) and -(25 °C × 2) each have a reading of 25.
fn is_on_degree(ratio: Ratio, tokens: [Token]) -> Bool { power_of_first_degree(ratio, tokens) == 1 }

// This is none unless the tokens start with a lone degree, which shares no bracket with more.
fn power_of_first_degree(ratio: Ratio, tokens: [Token]) -> Int? {
  term = try ratio.terms.first()
  is_first = term.degree_number is not none
    and has_one_number_first(tokens)
    and not starts_with_product(tokens)
  if is_first { term.power } else { none }
}

// Whether the tokens start with a bracket that goes on after its first unit, as (25 °C × 2) does.
fn starts_with_product(tokens: [Token]) -> Bool {
  var depth = 0, has_unit = false
  for at, token in tokens {
    is_same_name = token.kind is :word(_) and at > 0 and tokens[at - 1].kind is :word(_)
    if has_unit and not is_same_name and token.kind is not :close | :power(_) { return true }
    if token.kind is :word(_) { has_unit = true }
    if token.kind == :open { depth += 1 }
    if token.kind == :close { depth -= 1 }
    if depth <= 0 { break }
  }

  false
}

// Whether what was read from these tokens is negative for any reason but a minus before them.
pub fn is_negative_within(ratio: Ratio, tokens: [Token]) -> Bool {
  has_minus_on_top = tokens[0].minus is not none and not is_on_degree(ratio, tokens)
  if has_minus_on_top { ratio.value().is_positive() } else { ratio.value().is_negative() }
}

// If the first token's minus is where only a reading's may be, a lone degree has to have it, and
// can't then be a change.
pub fn keep_for_reading(edit ratio: Ratio, first: Token) {
  minus = first.minus else return
  if not minus.is_only_for_reading { return }
  if ratio.terms.first()?.degree_number is none {
    fail Problem { message: stray_in_field, from: minus.from, to: first.to }
  }

  ratio.terms[0].is_only_reading = true
}

// Whether a later number is negative, and stands alone with a °C or °F.
pub fn has_cold_degree(catalog: Catalog, signed: [Token]) -> Bool {
  for at, token in signed {
    if token.minus is none { continue }
    size = degree_size(catalog, signed[at..]) else continue
    if stands_alone(signed, at, at + size) { return true }
  }

  false
}

// How many tokens a number and its °C or °F take, if that's how these start.
fn degree_size(catalog: Catalog, tokens: [Token]) -> Size? {
  if tokens[0].kind is not :number(_) { return none }
  (unit, word_count) = try find_unit(catalog, tokens[1..])
  if catalog.has_shifted_zero(unit) { word_count + 1 } else { none }
}
