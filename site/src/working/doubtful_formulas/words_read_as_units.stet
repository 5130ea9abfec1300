// Finds the words in a field that stand where a formula could, and were read as units. One of those
// may hold a question up, as held_questions.stet says, and otherwise cautions.stet may warn of it.
import ../../chemistry/elements
import ../../chemistry/formula { fault_in, is_formula }
import ../../reading/cursor { Cursor }
import ../../reading/formulas { eat_formula, is_after_space, last_holder }
import ../../reading/splice { Splice, spliced }
import ../../reading/tokenizer { tokenize }
import ../../reading/tokens { Token }
import ../../units/catalog { Catalog }
import ../question { Question }

// `text` is all that a formula would take in, from the byte `from`, and `holder` is the unit before
// it, as that was typed. If the word is two-way, `two_way` has it without any brackets. If it
// looks like a mistyped formula, `slip` says why it isn't one.
pub data UnitWord {
  text: Text,
  from: Size,
  holder: Text,
  holder_end: Size,
  two_way: Text?,
  slip: Text?,
}

pub fn words_read_as_units(catalog: Catalog, text: Str) -> List<UnitWord> {
  tokens = tokenize(text, catalog: catalog) catch _ { return [] }
  var words = List<UnitWord>()
  for at in 1..tokens.size {
    (before, token) = (tokens[at - 1], tokens[at])
    may_start = token.kind == :open or (token.kind is :word(_) and text[token.from] is 'A'..='Z')
    if not may_start or not is_only_spaced(text[before.to..token.from]) { continue }
    start = last_holder(catalog, tokens[..at]) else continue
    var cursor = Cursor(text[token.from..])
    found = eat_formula(edit cursor)
    word = unit_and_formula(catalog, found)
    is_kelvin = word == "K" and is_under_slash(tokens[..start]) and not has_number(tokens[..start])
    words.push(UnitWord {
      text: found,
      from: token.from,
      holder: text[tokens[start].from..before.to],
      holder_end: before.to,
      two_way: if is_kelvin { none } else { word },
      slip: why_not_formula(catalog, found),
    })
  }

  words
}

// A word, and which of a question's fields it's in.
pub data Placed { word: UnitWord, is_in_target: Bool }

pub fn words_in(catalog: Catalog, question: Question) -> List<Placed> {
  words_read_as_units(catalog, question.quantity).map(word => Placed { word, is_in_target: false })
    + words_read_as_units(catalog, question.target).map(word => Placed { word, is_in_target: true })
}

// Puts "of" before the chosen ones among all of a question's words. Any other two-way word gets a
// dot, or it would hold up a question with a substance.
pub fn with_of(question: Question, all: [Placed], chosen: [Placed]) -> Question {
  var in_quantity = List<Splice>(), in_target = List<Splice>()
  for placed in all {
    is_chosen = chosen.has(placed)
    if not is_chosen and placed.word.two_way is none { continue }
    edit splices = if placed.is_in_target { in_target } else { in_quantity }
    joint = if is_chosen { " of " } else { "·" }
    splices.push(Splice { from: placed.word.holder_end, to: placed.word.from, text: joint })
  }

  Question {
    quantity: spliced(question.quantity, in_quantity),
    target: spliced(question.target, in_target),
  }
}

// No formula can follow a dot, even a spaced one, as in g · Mg.
fn is_only_spaced(gap: Str) -> Bool {
  is_after_space(gap, gap.size) and not gap.contains("·") and not gap.contains("⋅")
}

// Gives the word if it's both a unit and a good formula. That takes in (Mg), and the Mg of Mg(s),
// whose state passes for seconds.
fn unit_and_formula(catalog: Catalog, text: Str) -> Text? {
  if not catalog.has_every_word(text) { return none }
  word = if is_formula(text) { text } else { text.cut('(').0 }
  if not is_formula(word) { return none }
  bare = word.trim_chars(ascii_set("()"))
  if catalog.find(bare) is none { word } else { bare }
}

// C02 can be read as a coulomb squared, and V(V) as two volts, but each is more likely a slip.
fn why_not_formula(catalog: Catalog, word: Str) -> Text? {
  fault = try fault_in(word)
  letters = word.bytes.find_where(byte => byte is not 'A'..='Z' | 'a'..='z') else word.size
  is_slip = elements.find(word[..letters]) is not none and not catalog.has_every_word(word)
  if not is_slip and not fault.is_surely_formula { return none }
  "“{word}” was read as units, since it isn't a formula. {fault.message}"
}

// Whether a slash or a "per" takes in what follows these tokens, or the brackets that it's in.
fn is_under_slash(tokens: [Token]) -> Bool {
  var depth = 0, is_same_factor = true
  for token in reverse tokens {
    match token.kind {
      :close => depth += 1
      :open if depth > 0 => depth -= 1
      :open => is_same_factor = true
      :times | :divided_by if depth == 0 => is_same_factor = false
      :per if depth == 0 and is_same_factor => return true
      else => continue
    }
  }

  false
}

// Whether the unit that follows these tokens has a number of its own.
fn has_number(tokens: [Token]) -> Bool {
  tokens.last_where(token => token.kind is not :open | :leading_power(_))?.kind is some(:number(_))
}
