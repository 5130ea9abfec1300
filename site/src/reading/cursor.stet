// A place in some text, and how to read the numbers and powers that are found there.
import big { Integer }
import unicode
import ../numbers/fraction { Fraction, ten_to }
import ../numbers/numerals
import ./problem { Problem }

// Exact arithmetic slows down as numbers get longer, and it runs at each keystroke.
const max_exponent = 99

pub type Cursor { size: Size, pub readonly rest: Str }

pub fn Cursor.new(text: Str) -> Cursor { Cursor { size: text.size, rest: text } }

pub fn Cursor.offset(self) -> Size { @size - @rest.size }

pub fn Cursor.problem_since(self, from: Size, message: Str) -> Problem {
  Problem { message, from, to: @offset() }
}

pub fn Cursor.next(edit self) -> Char? { @rest.next_char() }

pub fn Cursor.is_at(self, is_wanted: fn(Char) -> Bool) -> Bool {
  var ahead = @rest
  ahead.next_char() is some(character) and is_wanted(character)
}

pub fn Cursor.eat_while(edit self, is_wanted: fn(Char) -> Bool) -> Text {
  (eaten, rest) = unicode.split_prefix_where(@rest, is_wanted)
  @rest = rest
  eaten
}

// Moves past the next character if it's one of `choices`.
pub fn Cursor.eat(edit self, choices: Str) -> Bool {
  @is_at(character => choices.char_list().has(character)) and @next() is not none
}

pub fn is_space(character: Char) -> Bool { unicode.trim("{character}").is_empty() }

pub fn is_word_character(character: Char) -> Bool {
  unicode.is_letter(character)
    or character is '_' | '°' | '∆' | '℃' | '℉' | '%'
    or is_currency_sign(character)
}

pub fn is_currency_sign(character: Char) -> Bool { character is '$' | '€' | '£' | '¥' }

pub fn Cursor.skip_spaces(edit self) { _ = @eat_while(is_space) }

// Reads a number such as 1,500, .5, 2e-3, 6.02 × 10^23, 3/8, 1 1/2 or 2¾ × 10^3.
pub fn Cursor.number(edit self, may_have_slash: Bool = true) -> Fraction? {
  start = copy self
  top = match @mixed_number(may_have_slash) {
    some(mixed) => mixed.times(ten_to(@exponent_after_times() else return mixed))
    none => try @scientific()
  }

  if not may_have_slash { return top }
  bottom = @denominator(start.offset(), may_have_power: true) else return top
  start.check_no_power_after(self)
  top.over(bottom)
}

// Reads a number such as 1 1/2, 2¾ or ½, and leaves any power of ten after it.
fn Cursor.mixed_number(edit self, may_have_slash: Bool) -> Fraction? {
  if @one_sign_fraction() is some(part) { return part }
  var ahead = copy self
  whole = try ahead.scientific()
  if not ahead.eat("-") { ahead.skip_spaces() }
  slashed = if may_have_slash { ahead.slashed_fraction() } else { none }
  part = slashed else try ahead.one_sign_fraction()
  if not whole.is_whole() or not part.is_below(Fraction(1)) { return none }
  self = ahead
  whole.plus(part)
}

table fraction_sign(character: Char) -> (Int, Int)? {
  '½'  => (1, 2)
  '⅓'  => (1, 3)
  '⅔'  => (2, 3)
  '¼'  => (1, 4)
  '¾'  => (3, 4)
  '⅛'  => (1, 8)
  '⅜'  => (3, 8)
  '⅝'  => (5, 8)
  '⅞'  => (7, 8)
  else => none
}

fn Cursor.one_sign_fraction(edit self) -> Fraction? {
  var ahead = copy self
  (above, below) = try fraction_sign(try ahead.next())
  self = ahead
  Fraction(above).over(Fraction(below))
}

fn Cursor.slashed_fraction(edit self) -> Fraction? {
  var ahead = copy self
  top = try ahead.scientific()
  bottom = try ahead.denominator(@offset(), may_have_power: false)
  self = ahead
  top.over(bottom)
}

// Reads the slash and what's under it, in the fraction that began at `from`.
fn Cursor.denominator(edit self, from: Size, may_have_power: Bool) -> Fraction? {
  var ahead = copy self
  if not ahead.eat("/") { return none }
  bottom = try if may_have_power { ahead.unscaled() } else { ahead.decimal() }
  if bottom.is_zero() {
    fail ahead.problem_since(from, "Nothing can be divided by zero.")
  }

  self = ahead
  bottom
}

// The power of ten is above the bar in 3/4 × 10^3, and under it in 1/6.02 × 10^23.
fn Cursor.check_no_power_after(self, fraction_end: Cursor) {
  var ahead = copy fraction_end
  if not ahead.eat_times() { return }
  power_start = copy ahead
  exponent = ahead.exponent_of_ten() else return
  (fraction, power) = (@text_until(fraction_end), power_start.text_until(ahead))
  (top, some(bottom)) = fraction.cut_last('/') else panic("a fraction has a slash")
  is_plain = bottom.bytes.all(byte => byte is '0'..='9' | '.' | ',')
  below = if is_plain { "{fraction}e{exponent}" } else { "({top}/({bottom} × {power}))" }
  fail ahead.problem_since(
    @offset(),
    "Write “({fraction}) × {power}” to multiply the whole fraction, or “{below}” to put the power under the bar.",
  )
}

fn Cursor.text_until(self, end: Cursor) -> Str { @rest[..end.offset() - @offset()] }

// Reads any number but a fraction.
pub fn Cursor.scientific(edit self) -> Fraction? {
  if @exponent_of_ten() is some(exponent) { return ten_to(exponent) }
  figures = try @decimal()
  exponent = @exponent_after_e() else @exponent_after_times() else return figures
  figures.times(ten_to(exponent))
}

// Reads a number that has no sign for times in it, such as 4, 4e3 or 10^3.
fn Cursor.unscaled(edit self) -> Fraction? {
  if @exponent_of_ten() is some(exponent) { return ten_to(exponent) }
  figures = try @decimal()
  exponent = @exponent_after_e() else return figures
  figures.times(ten_to(exponent))
}

// With no digits after it, an e begins a unit, as in 5eV.
fn Cursor.exponent_after_e(edit self) -> Int? {
  var ahead = copy self
  if not ahead.eat("eE") { return none }
  exponent = try ahead.signed_digits()
  self = ahead
  exponent
}

fn Cursor.exponent_after_times(edit self) -> Int? {
  var ahead = copy self
  if not ahead.eat_times() { return none }
  exponent = try ahead.exponent_of_ten()
  self = ahead
  exponent
}

// Moves past any way of writing times, and the spaces around it.
fn Cursor.eat_times(edit self) -> Bool {
  var ahead = copy self
  ahead.skip_spaces()
  is_times = ahead.eat("×xX*·⋅") or ahead.eat_while(unicode.is_letter).lower_ascii() == "times"
  ahead.skip_spaces()
  if is_times { self = ahead }
  is_times
}

fn Cursor.exponent_of_ten(edit self) -> Int? {
  var ahead = copy self
  if ahead.digits() != "10" { return none }
  exponent = try ahead.power()
  self = ahead
  exponent
}

fn Cursor.decimal(edit self) -> Fraction? {
  var ahead = copy self
  whole = ahead.grouped_digits()
  decimals = if ahead.eat(".") { ahead.digits() } else { "" }
  figures = try Integer.parse_decimal(whole + decimals)
  self = ahead
  Fraction.from_integer(figures).over(ten_to(decimals.size))
}

// A comma that can't be separating thousands is refused, since 1,5 probably means 1.5 and not 15.
fn Cursor.grouped_digits(edit self) -> Text {
  from = @offset()
  var figures = @digits()
  may_have_commas = figures.size <= 3 and not figures.starts_with("0")
  while not figures.is_empty() and @eat(",") {
    group = @digits()
    if group.size != 3 or not may_have_commas {
      fail @problem_since(from, "Commas only separate thousands. Use a point for decimals.")
    }

    figures += group
  }

  figures
}

pub fn Cursor.digits(edit self) -> Text { @eat_while(character => character.is_digit()) }

// Reads a power such as ^2, ^(-1), **3 or ⁻².
pub fn Cursor.power(edit self) -> Int? {
  from = @offset()

  // The 1/2 of m^1/2 is a root, though the 2 of v^2/2 divides.
  if @rest.strip_prefix("^1/") is some(below) and Cursor(below).is_at(next => next.is_digit()) {
    @rest = below
    _ = @digits()
    fail @not_whole_since(from)
  }

  if not (@eat("^") or (@rest.starts_with("**") and @eat("*") and @eat("*"))) {
    return @superscript()
  }

  @skip_spaces()
  has_bracket = @eat("(")
  exponent = @signed_digits()
  if exponent is none or (has_bracket and not @eat(")")) { fail @not_whole_since(from) }

  exponent
}

fn Cursor.not_whole_since(self, from: Size) -> Problem {
  @problem_since(from, "A power needs a whole number, as in m^2.")
}

pub fn Cursor.signed_digits(edit self) -> Int? {
  var ahead = copy self
  is_negative = not ahead.eat("+") and ahead.eat("-−")
  figures = try ahead.decimal()
  exponent = ahead.to_exponent(@offset(), figures)
  self = ahead
  if is_negative { -exponent } else { exponent }
}

fn Cursor.superscript(edit self) -> Int? {
  var ahead = copy self
  is_negative = ahead.eat("⁻")
  raised = ahead.eat_while(character => numerals.superscript_value(character) is not none)
  lowered =
    raised.char_list().filter_map(numerals.superscript_value).map(digit => "{digit}").join("")
  exponent = ahead.to_exponent(@offset(), Fraction.from_integer(try Integer.parse_decimal(lowered)))
  self = ahead
  if is_negative { -exponent } else { exponent }
}

fn Cursor.to_exponent(self, from: Size, number: Fraction) -> Int {
  if not number.is_whole() { fail @not_whole_since(from) }

  if number.numerator.to_int() is some(exponent) and exponent <= max_exponent { return exponent }
  fail @problem_since(from, "That power is too large to work with.")
}
