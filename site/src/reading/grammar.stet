// Turns a text into fractions. From the loosest binding to the tightest, the grammar is:
//
//     factors   ratios joined by × or ÷             2 cup × 0.53 g/mL
//     ratio     sums joined by / or "per"           gal/min/ft²
//     sum       one product, or a mixed form        5 ft 11 in
//     product   a number, then units side by side   100 kg m
//     raised    a unit or a bracket, with a power   (m/s)²
//     unit      in a field, perhaps with a formula  g NaCl
//
// So J/kg·K has the kelvin under the bar, as a textbook means it, and L/100 km has the 100 there.
//
// A dividing slash has a space on both sides and a number after it, as in 25 g / 58.44 g/mol. It
// binds as loosely as ÷, and its divisor ends at the next spaced slash, × or ÷. It binds just as
// loosely with its quantity in brackets, so that those never change the answer.
//
// In a field a sum may have a minus, wherever signs.stet finds one. A sum or a bracket comes to one
// fraction, unless it takes more to keep each minus on its own number.
import ../units/catalog { Catalog }
import ../units/mixed { Part }
import ../units/ratio { Ratio, Term, UnitId, attach, in_few_fractions, multiply_last, product }
import ../units/temperatures { as_factor }
import ./limits { Growth }
import ./lone_degrees { is_lone_degree, starts_with_number }
import ./mixed_forms { MixedForms, check_not_run_on, to_part }
import ./problem { Problem }
import ./signs
import ./tokenizer { tokenize }
import ./tokens { Kind, Token, blame }
import ./unit_names { find_unit }

// What the text is. Only a field has formulas, and later factors that are negative or zero. Where
// there are no readings, every degree is a step.
pub table Source    | is_field: Bool | may_have_readings: Bool {
  definition        | false          | false
  quantity          | true           | true
  quantity_in_steps | true           | false
  target            | true           | true
}

// A text's fractions, in the order that they were typed.
pub data Parsed { ratios: List<Ratio>, tokens: List<Token>, mixed_forms: MixedForms }

type Parser {
  catalog: read Catalog,
  tokens: List<Token>,
  source: Source,
  at: Size = 0,
  growth: Growth = Growth {},
  mixed_forms: MixedForms = MixedForms {},
}

pub fn parse(catalog: Catalog, text: Str, source: Source) -> Parsed {
  tokens = if source.is_field {
    signs.with_signs(catalog, tokenize(text, catalog: catalog), source == :target)
  } else {
    tokenize(text)
  }

  var parser = Parser { catalog, tokens, source }
  has_minus = source != :target and parser.eat(:minus)
  var ratios = parser.whole_text()
  if has_minus { signs.give_leading_minus(edit ratios, parser.tokens[1..]) }
  Parsed { ratios, tokens: take parser.tokens, mixed_forms: take parser.mixed_forms }
}

fn Parser.next_kind(self) -> Kind? { @tokens.get(@at)?.kind }

fn Parser.eat(edit self, kind: Kind) -> Bool {
  if @next_kind() != kind { return false }
  @at += 1
  true
}

// The tokens from `first` to the last one that was read.
fn Parser.since(self, first: Size) -> [Token] { @tokens[first..@at] }

// Blames the next token, or the last if there are no more.
fn Parser.problem_here(self, message: Str) -> Problem {
  token = @tokens.get(min(@at, @tokens.size - 1)) else return Problem { message, from: 0, to: 0 }
  Problem { message, from: token.from, to: token.to }
}

fn Parser.whole_text(edit self) -> List<Ratio> {
  ratios = @factors()
  unread = @next_kind() else return ratios
  fail @problem_here(match unread {
    :close => "This bracket was never opened."
    :number(_) => "This number needs a unit or a × before it."
    :minus => if @source.is_field { signs.stray_in_field } else { signs.stray_in_definition }
    else => "This doesn't belong here."
  })
}

fn Parser.factors(edit self) -> List<Ratio> {
  first = @at
  var ratios = @ratio()
  @slashes(edit ratios, may_share_bar: true)
  while @next_kind() is some(:times | :divided_by) {
    follows_times = @next_kind() == :times
    exponent = if follows_times { 1 } else { -1 }
    @at += 1

    // In kg*m the two make one unit, but a factor that has a number gets a fraction to itself.
    // So does one after a divisor, since that's shown the other way up.
    is_after_divisor = ratios.size > 1 and not ratios[ratios.size - 1].follows_times
    if @next_kind() is some(:number(_) | :open) or (follows_times and is_after_divisor) {
      ratios.push(Ratio { follows_times })
    }

    start = @at
    typed = @ratio()
    factors: List<Ratio> = if exponent < 0 { in_few_fractions(typed) } else { typed }
    for position, factor in factors {
      if position > 0 { ratios.push(Ratio {}) }
      raised = @raise(start, factor, exponent)
      attach(edit ratios, Ratio { ..raised, follows_times: follows_times and position == 0 })
    }

    @slashes(edit ratios, may_share_bar: follows_times)
  }

  limits.check_size(product(ratios), @since(first))
  ratios
}

// Reads on from a loose slash, as far as the next × or ÷. L / 100 km stays one fraction, but a
// divisor with a bar of its own gets a fraction to itself, and so does each one after it.
fn Parser.slashes(edit self, edit ratios: List<Ratio>, may_share_bar: Bool) {
  var shares_bar = may_share_bar
  while @next_kind() == :per {
    factors: List<Ratio> = if @is_at_dividing_slash() { @inverted_divisor() } else { @ratio() }
    for factor in factors {
      shares_bar = shares_bar and factor.top.is_one() and factor.above().is_empty()
      if not shares_bar { ratios.push(Ratio {}) }
      attach(edit ratios, factor)
    }
  }
}

fn Parser.is_at_spaced_slash(self) -> Bool { @tokens.get(@at)?.is_spaced_slash == true }

fn Parser.is_at_dividing_slash(self) -> Bool {
  @is_at_spaced_slash() and @tokens.get(@at + 1)?.kind is some(:number(_))
}

// This is a dividing slash, or would be without the brackets around its quantity.
fn Parser.is_at_loose_slash(self) -> Bool {
  @is_at_spaced_slash() and starts_with_number(@tokens[@at + 1..])
}

fn Parser.inverted_divisor(edit self) -> List<Ratio> {
  @at += 1
  start = @at
  var ratios = @sum()
  while not @is_at_spaced_slash() and @eat(:per) { @divide_by_sum(edit ratios) }
  @raise_all(start, in_few_fractions(ratios), -1)
}

// A slash that has nothing before it is just "per", however it's spaced.
fn Parser.ratio(edit self) -> List<Ratio> {
  var ratios = if @eat(:per) { @inverted_sum() } else { @sum() }
  while not @is_at_loose_slash() and @eat(:per) { @divide_by_sum(edit ratios) }
  ratios
}

fn Parser.divide_by_sum(edit self, edit ratios: List<Ratio>) {
  for divisor in @inverted_sum() { attach(edit ratios, divisor) }
}

fn Parser.inverted_sum(edit self) -> List<Ratio> {
  start = @at
  sum = @sum()
  @raise_all(start, sum, -1)
}

fn Parser.sum(edit self) -> List<Ratio> {
  first = @at
  typed = @product()
  if typed.all(ratio => ratio.terms.is_empty()) or not @is_at_part() { return typed }
  var parts: List<Part> = [to_part(typed, @since(first))]
  while @is_at_part() {
    _ = @eat(:plus)
    start = @at
    next = @product()
    parts.push(to_part(next, @since(start)))
  }

  var total = @mixed_forms.add_up(@catalog, parts, @tokens[..@at], first, @source == :target)
  signs.give_minus(edit total, @since(first))
  [total]
}

fn Parser.is_at_part(self) -> Bool { @next_kind() is some(:plus | :number(_)) }

fn Parser.product(edit self) -> List<Ratio> {
  first = @at
  var ratios: List<Ratio> = [Ratio {}]
  if @next_kind() is some(:number(number)) {
    ratios[0].top = number
    @at += 1
    signs.give_minus(edit ratios[0], @since(first))
    check_not_run_on(@catalog, @tokens[@at..])
  }

  while @next_kind() is some(:word(_) | :leading_power(_) | :open) {
    is_first = @at == first
    var raised = @raised()
    if is_first { signs.give_minus(edit raised[0], @since(first)) }
    for factor in raised { multiply_last(edit ratios, factor) }
    if @source.may_have_readings and is_lone_degree(@catalog, ratios, @tokens, first, @at) {
      ratios = [as_factor(product(ratios))]
    }
  }

  if @at == first {
    is_minus = @source.is_field and @next_kind() == :minus
    fail @problem_here(
      if is_minus { signs.stray_in_field } else { "A unit or a number is missing here." }
    )
  }

  signs.keep_for_reading(edit ratios[0], @tokens[first])
  ratios
}

fn Parser.raised(edit self) -> List<Ratio> {
  first = @at
  var exponent = 1
  if @next_kind() is some(:leading_power(power)) {
    exponent = power
    @at += 1
  }

  var base: List<Ratio> = if @next_kind() == :open { @bracketed() } else { [@unit()] }
  exponent *= @power()
  if @next_kind() is some(:substance(substance)) and base[0].lone_unit() is some(unit) {
    @at += 1
    base[0].terms[0].unit = UnitId { ..unit, substance }
    exponent *= @power()
  }

  @raise_all(first, base, exponent)
}

fn Parser.power(edit self) -> Int {
  some(:power(power)) = @next_kind() else return 1
  @at += 1
  power
}

fn Parser.bracketed(edit self) -> List<Ratio> {
  first = @at
  limits.check_bracket(@tokens, first)
  @at += 1
  inside = in_few_fractions(@factors())
  if not @eat(:close) { fail blame(@since(first), "This bracket isn't closed.") }
  inside
}

fn Parser.unit(edit self) -> Ratio {
  some(:word(word)) = @next_kind() else fail @problem_here("A unit is missing here.")
  found = find_unit(@catalog, @tokens[@at..])
  if found is none and @eat_parts() { return Ratio {} }
  (unit, word_count) = found
    else fail Problem { ..@problem_here("“{word}” isn't a known unit."), unknown_word: word }
  @at += word_count
  Ratio { terms: [Term { unit }] }
}

// In "parts per million" or "parts per thousand", a part is just the number one.
fn Parser.eat_parts(edit self) -> Bool {
  [:word(word), :per, :number(_)] =
    @tokens[@at..].first_items(3).map(token => token.kind) else return false
  word.lower_ascii() is "part" | "parts" and @eat(:word(word))
}

fn Parser.raise_all(edit self, first: Size, bases: [Ratio], exponent: Int) -> List<Ratio> {
  var raised = List<Ratio>()
  for base in bases { raised.push(@raise(first, base, exponent)) }
  raised
}

// Raises what has been read since the token `first`, if that's possible.
fn Parser.raise(edit self, first: Size, base: Ratio, exponent: Int) -> Ratio {
  if exponent < 0 and base.top.is_zero() {
    fail blame(@since(first), "Nothing can be divided by zero.")
  }

  @growth.raise(base, exponent, @tokens[first..@at])
}
