// Chemical formulas, such as Ca(OH)₂, and what a mole of each weighs.
import ../numbers/fraction { Fraction }
import ../numbers/rational { Rational, whole }
import ../reading/cursor { Cursor }
import ./elements { Weight }

const max_count = 999
const subscript_digits: List<Char> = "₀₁₂₃₄₅₆₇₈₉".char_list()

pub const bare_dot = "A hydrate's dot needs a number after it, as in ·1H₂O."
const oxidation_state = "A Roman numeral in brackets is an oxidation state, so leave it out."

const oxidation_states: List<Str> = [
  "(I)", "(II)", "(III)", "(IV)", "(V)", "(VI)", "(VII)", "(VIII)",
]

// A substance is only its formula, written with subscripts. So H2O is H₂O, but OH₂ is another.
pub type Substance { pub readonly formula: Text }

// Why some text isn't a formula. It may have been meant as something else, such as units, unless
// it's surely a formula. Only an oxidation state shows that, as nobody means cubic volts by Cu(V).
pub data Fault { message: Text, is_surely_formula: Bool = false }

// How many atoms of one element a formula has. Brackets can make that too large for an Int.
pub data Share { symbol: Text, weight: Weight, count: Fraction }

// The whole formula, or a bracket that's still open. After a hydrate's dot, all that's added to it
// counts `multiple` times.
data Group { closer: Str = "", shares: List<Share> = [], multiple: Int = 1 }

type Reader { cursor: Cursor, written: Text = "", groups: List<Group> = [Group {}] }

pub fn Substance.new(text: Str) -> Substance fails Fault {
  Substance { formula: read_formula(text).0 }
}

// Lists each element once, in the order that the formula first has them.
pub fn Substance.shares(self) -> List<Share> {
  read_formula(@formula).1 catch _ { panic("a substance's formula has been read before") }
}

// In grams per mole.
pub fn Substance.molar_mass(self) -> Fraction {
  claim result.worth() == @grams()

  shares = @shares()
  var total = Fraction(0)
  for at, share in shares {
    invariant total.worth() == weight_together(shares[..at])

    total = total.plus(share.count.times(share.weight.grams))
  }

  if not total.is_positive() { panic("every formula has an atom, and every atom a weight") }
  total
}

// What a mole weighs. A claim can rely on that being more than zero, as it's checked before use.
pub spec fn Substance.grams(self) -> Rational {
  opaque

  claim result.top > 0

  total = weight_together(@shares())
  if total.top > 0 { total } else { whole(1) }
}

spec fn weight_together(shares: [Share]) -> Rational {
  last = shares.last() else return whole(0)
  weight_together(shares[..shares.size - 1])
    .plus(last.count.worth().times(last.weight.grams.worth()))
}

pub fn Substance.is_one_atom(self) -> Bool { @shares() is [only] and only.count.is_one() }

pub fn is_count_digit(character: Char) -> Bool {
  character.is_digit() or subscript_digits.has(character)
}

// This is none if the text is a good formula.
pub fn fault_in(text: Str) -> Fault? {
  _ = read_formula(text) catch fault { return fault }
  none
}

pub fn is_formula(text: Str) -> Bool { fault_in(text) is none }

fn read_formula(text: Str) -> (Text, List<Share>) fails Fault {
  var reader = Reader { cursor: Cursor(text) }
  loop {
    reader.open_brackets()
    reader.element()
    reader.close_brackets()
    if reader.cursor.rest.is_empty() { break }
    if reader.cursor.eat("·⋅") { reader.hydrate() }
  }

  [outermost] = reader.groups else fail Fault { message: "A bracket in the formula isn't closed." }
  (reader.written, outermost.shares)
}

fn Reader.open_brackets(edit self) {
  loop {
    (opener, closer) = if @cursor.eat("(") {
      ("(", ")")
    } else if @cursor.eat("[") {
      ("[", "]")
    } else {
      return
    }

    @written += opener
    @groups.push(Group { closer })
  }
}

fn Reader.close_brackets(edit self) {
  while @cursor.is_at(character => character is ')' | ']') {
    group = @groups.pop() else panic("the whole formula's group is never closed")
    if not @cursor.eat(group.closer) {
      fail Fault { message: "The brackets in the formula don't match." }
    }

    @written += group.closer
    @add_counted(group.shares)
  }
}

fn Reader.element(edit self) {
  first = @cursor.next()
  if first is not some('A'..='Z') { fail Fault { message: why_no_element(first) } }
  symbol = "{first else ' '}{@cursor.eat_while(character => character is 'a'..='z')}"
  element = elements.find(symbol) else fail Fault { message: "“{symbol}” isn't an element." }

  // These would pass for groups of iodine and vanadium.
  if oxidation_states.any(state => @cursor.rest.starts_with(state)) {
    fail Fault { message: oxidation_state, is_surely_formula: true }
  }

  weight = element.weight
    else fail Fault { message: "There's no standard atomic weight for {element.name}, {symbol}." }

  @written += symbol
  @add_counted([Share { symbol, weight, count: Fraction(1) }])
}

fn why_no_element(found: Char?) -> Text {
  character = found else return "An element is missing at the end of the formula."
  match character {
    'a'..='z' => "Each element starts with a capital letter, as in NaCl."
    '.' => "A count is a whole number, and a hydrate takes a raised dot, as in CuSO₄·5H₂O."
    else => "The formula needs an element where it has “{character}”."
  }
}

// Adds the atoms that were just read, as many times as the count after them says.
fn Reader.add_counted(edit self, shares: [Share]) {
  count = @count()
  if count is some(number) {
    for digit in "{number}".bytes { @written.push_char(subscript_digits[digit - '0']) }
  }

  edit group = @groups[@groups.size - 1]
  for share in shares {
    added = share.count.times(Fraction((count else 1) * group.multiple))
    match group.shares.find_where(other => other.symbol == share.symbol) {
      some(at) => group.shares[at].count = group.shares[at].count.plus(added)
      none => group.shares.push(Share { ..share, count: added })
    }
  }
}

fn Reader.hydrate(edit self) {
  multiple = @count() else fail Fault { message: bare_dot }
  @written += "·{multiple}"
  @groups[@groups.size - 1].multiple = multiple
}

fn Reader.count(edit self) -> Int? {
  typed = @cursor.eat_while(is_count_digit)
  if typed.is_empty() { return none }
  digits =
    typed.char_list().map(digit => subscript_digits.find(digit).map(at => "{at}") else "{digit}")
  if digits[0] == "0" {
    fail Fault { message: "A count can't start with a zero. Oxygen is the letter O." }
  }

  if digits.join("").to_int() is some(count) and count <= max_count { return count }
  fail Fault { message: "A count goes up to {max_count}." }
}
