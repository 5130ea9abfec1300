// A minus that starts a later factor is taken into the token after it. So the rest of the text is
// read just as it would be without the minus, and only the sign differs.
import ../units/catalog { Catalog }
import ./lone_degrees { stands_alone }
import ./tokens { Minus, Token }
import ./unit_names { find_unit }

// Any other minus stays a token, which the parser refuses unless it starts a quantity.
pub fn with_signs(catalog: Catalog, tokens: [Token], is_target: Bool) -> List<Token> {
  var signed = List<Token>()
  for at, token in tokens {
    if minus_before(catalog, tokens, at, is_target) is some(minus) {
      signed[signed.size - 1] = Token { ..token, minus }
    } else {
      signed.push(token)
    }
  }

  signed
}

fn minus_before(catalog: Catalog, tokens: [Token], at: Size, is_target: Bool) -> Minus? {
  sign = try tokens[..at].last()
  can_take_sign = tokens[at].kind is :number(_) | :word(_) | :leading_power(_) | :open
  if sign.kind != :minus or not can_take_sign { return none }
  before = tokens[..at - 1]
  if before.last() is some(token) and starts_factor(token) { return Minus { from: sign.from } }
  suits_reading = if before.last() is some(token) { token.kind == :per } else { is_target }
  if not suits_reading or degree_size(catalog, tokens[at..]) is none { return none }
  Minus { from: sign.from, is_only_for_reading: true }
}

fn starts_factor(token: Token) -> Bool {
  token.is_spaced_slash or token.kind is :times | :divided_by | :open
}

// Whether a later number is negative, and stands alone with a °C or °F.
pub fn has_cold_degree(catalog: Catalog, signed: [Token]) -> Bool {
  for at, token in signed {
    if token.minus is none { continue }
    size = degree_size(catalog, signed[at..]) else continue
    if stands_alone(signed, at, at + size) { return true }
  }

  false
}

// How many tokens a number and its °C or °F take, if that's how these start.
fn degree_size(catalog: Catalog, tokens: [Token]) -> Size? {
  if tokens[0].kind is not :number(_) { return none }
  (unit, word_count) = try find_unit(catalog, tokens[1..])
  if catalog.has_shifted_zero(unit) { word_count + 1 } else { none }
}
