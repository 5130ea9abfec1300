// What's left of a field once its numbers are taken out. An edit that keeps this only edits
// numbers.
import ../units/catalog { Catalog }
import ./tokenizer { tokenize }
import ./tokens { Kind, Token }

pub fn wording(catalog: Catalog, text: Str) -> List<Kind> {
  tokens = tokenize(text, catalog: catalog)
  var kinds = List<Kind>()
  for at, token in tokens {
    is_numeric =
      token.kind is :number(_) | :minus or (at > 0 and goes_on(text, tokens[at - 1], token))
    if not is_numeric { kinds.push(token.kind) }
  }

  kinds
}

// The sign may be part of a number that's half typed, as in 2 × °C and 1/ mol.
fn goes_on(text: Str, before: Token, sign: Token) -> Bool {
  is_fraction_bar =
    sign.kind == :per and sign.from == before.to and text[sign.to..].starts_with(" ")
  before.kind is :number(_) and (sign.kind == :times or is_fraction_bar)
}
