// Splits what someone typed into numbers, words and signs.
import ../numbers/fraction { ten_to }
import ../units/catalog { Catalog }
import ./cursor { Cursor, is_currency_sign, is_space, is_word_character }
import ./formulas
import ./limits
import ./problem { Problem }
import ./tokens { Kind, Token }

// Phones turn a typed mark into a curly one.
const single_marks = "'′’"
const double_marks = "\"\u{2033}”"

// A dot, as in kg·m, is as good as a space, and so has no token of its own.
data Dot { from: Size, next_token: Size }

table keyword(word: Str) -> Kind? {
  "/" or "per"                 => :per
  "*" or "×" or "x" or "times" => :times
  "÷"                          => :divided_by
  "+" or "and" or ","          => :plus
  "-" or "−"                   => :minus
  "("                          => :open
  ")"                          => :close
  "square" or "sq"             => :leading_power(2)
  "cubic" or "cu"              => :leading_power(3)
  "squared"                    => :power(2)
  "cubed"                      => :power(3)
  else                         => none
}

table zeros_in(word: Str) -> Int? {
  "hundred"  => 2
  "thousand" => 3
  "million"  => 6
  "billion"  => 9
  "trillion" => 12
  else       => none
}

// Formulas are only found if there's a catalog, to say which units take them.
pub fn tokenize(text: Str, catalog: read Catalog? = none) -> List<Token> {
  limits.check_text(text)
  var cursor = Cursor(text), tokens = List<Token>(), dot: Dot? = none
  loop {
    // Without its dot, 2 m · 30 cm would be a mixed form.
    if dot is some(last) and tokens.get(last.next_token)?.kind is some(:number(_)) {
      fail cursor.problem_since(last.from, "A dot only joins units. Before a number, write ×.")
    }

    follows_space = cursor.is_at(is_space)
    cursor.skip_spaces()
    from = cursor.offset()
    if cursor.rest.is_empty() { return tokens }
    if cursor.eat("·⋅") {
      dot = Dot { from, next_token: tokens.size }
      continue
    }

    if catalog is some(known)
        and follows_space
        and dot?.next_token != tokens.size
        and formulas.read_after(known, tokens, edit cursor) is some(substance) {
      tokens.push(Token { kind: :substance(substance), from, to: cursor.offset() })
      skip_joiner(edit cursor)
      continue
    }

    if add_price(edit tokens, edit cursor) { continue }
    if cursor.is_at(is_word_character) {
      add_word(edit tokens, edit cursor)
      skip_joiner(edit cursor)
    } else {
      kind = number_or_sign(edit cursor, tokens)
      is_spaced_slash = kind == :per and follows_space and cursor.is_at(is_space)
      tokens.push(Token { kind, from, to: cursor.offset(), is_spaced_slash })
    }
  }
}

fn number_or_sign(edit cursor: Cursor, earlier: [Token]) -> Kind {
  from = cursor.offset()

  // In km/60/60 the slashes divide in turn, so 60/60 isn't one number.
  touches_slash = earlier.last() is some(last) and last.kind == :per and last.to == from
  if cursor.number(may_have_slash: not touches_slash) is some(number) { return :number(number) }
  if cursor.power() is some(exponent) { return :power(exponent) }

  // The same marks mean feet and inches in 5' 11", and minutes and seconds in 12° 5' 11".
  is_angle = earlier.any(token => token.kind == :word("°"))
  if cursor.eat(single_marks) {
    return :word(if is_angle { "arcmin" } else { "ft" })
  }

  if cursor.eat(double_marks) {
    return :word(if is_angle { "arcsec" } else { "in" })
  }

  sign = "{cursor.next() else panic("the caller has seen a character")}"
  if sign == ":" {
    fail cursor.problem_since(from, "Write a time with its units, as in 7 min 30 s.")
  }

  keyword(sign) else fail cursor.problem_since(from, "“{sign}” has no meaning here.")
}

// A currency's sign comes before its number, so $3.50 is read as 3.50 $.
fn add_price(edit tokens: List<Token>, edit cursor: Cursor) -> Bool {
  var ahead = copy cursor
  sign = ahead.eat_while(is_currency_sign)
  if sign.is_empty() { return false }
  price = ahead.scientific() else return false
  (from, to) = (cursor.offset(), ahead.offset())
  tokens += [Token { kind: :number(price), from, to }, Token { kind: :word(sign), from, to }]
  cursor = ahead
  true
}

fn add_word(edit tokens: List<Token>, edit cursor: Cursor) {
  from = cursor.offset()
  touches_number = tokens.last() is some(last) and last.kind is :number(_) and last.to == from
  word = cursor.eat_while(is_word_character)
  to = cursor.offset()
  if zeros_in(word.lower_ascii()) is some(zeros) {
    return add_multiple(edit tokens, zeros, from, to)
  }

  if keyword(word.lower_ascii()) is some(kind) { return tokens.push(Token { kind, from, to }) }

  tokens.push(Token { kind: :word(word), from, to })
  check_no_point(cursor)
  if bare_power(edit cursor, touches_number) is some(exponent) {
    tokens.push(Token {
      kind: :power(exponent),
      from: to,
      to: cursor.offset(),
      is_bare_power: true,
    })
  }
}

// In "7lb.6oz", the point could end the word or begin the number.
fn check_no_point(cursor: Cursor) {
  var ahead = copy cursor
  if ahead.eat(".") and not ahead.digits().is_empty() {
    fail ahead.problem_since(cursor.offset(), "Put a space before this point, or after it.")
  }
}

// A hyphen or a period after a word is as good as a space, as in "foot-pounds" or "fl. oz.".
fn skip_joiner(edit cursor: Cursor) {
  var ahead = copy cursor
  is_joiner = if ahead.eat("-") { ahead.is_at(is_word_character) } else { ahead.eat(".") }
  if is_joiner { cursor = ahead }
}

// "Million" is a number by itself, and multiplies any number before it.
fn add_multiple(edit tokens: List<Token>, zeros: Int, from: Size, to: Size) {
  if edit tokens.last() is some(last) and last.kind is :number(count) {
    last = Token { kind: :number(count.times(ten_to(zeros))), from: last.from, to }
  } else {
    tokens.push(Token { kind: :number(ten_to(zeros)), from, to })
  }
}

// Digits that touch a unit are its power, as in "m2" and "s-1", except in a run such as "5ft11in".
fn bare_power(edit cursor: Cursor, touches_number: Bool) -> Int? {
  var ahead = copy cursor
  _ = ahead.eat_while(character => character.is_digit() or character == '.')
  has_unit = ahead.is_at(is_word_character) or ahead.eat(single_marks) or ahead.eat(double_marks)
  if cursor.rest.starts_with("+") or (touches_number and has_unit) { return none }
  cursor.signed_digits()
}
