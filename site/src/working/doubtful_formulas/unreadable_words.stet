// Says more about text that can't be read, when the part at fault looks like a formula.
import unicode
import ../../chemistry/formula { Fault, bare_dot, fault_in, is_formula }
import ../../reading/cursor { Cursor }
import ../../reading/formulas { eat_formula, eat_of, ends_in_holder, is_after_space }
import ../../reading/parser
import ../../reading/problem { Problem }
import ../../reading/suggest { suggest }
import ../../reading/tokenizer { tokenize }
import ../../units/catalog { Catalog }

// Some of a field's text, and the byte that it starts at.
data Word { text: Text, from: Size }

pub fn explained(catalog: Catalog, text: Str, take problem: Problem) -> Problem {
  word = word_at(text, problem.from) else return problem
  message = hint(catalog, text, word, problem.unknown_word) else {
    // The bracket of (NaOH/L) makes a bad formula of a good one.
    inner = misplaced(problem.unknown_word else return problem) else return problem
    return Problem { ..problem, message: inner }
  }

  // A word that may be an unfinished unit still gets its suggestions.
  if problem.unknown_word == word.text { return Problem { ..problem, message } }
  Problem { message, from: word.from, to: word.from + word.text.size }
}

// Finds the run of letters, counts and brackets that has this byte in it.
fn word_at(text: Str, at: Size) -> Word? {
  var cursor = Cursor(text)
  while cursor.offset() <= at {
    from = cursor.offset()
    may_start = cursor.is_at(character => unicode.is_letter(character) or character is '(' | '[')
    found = if may_start { eat_formula(edit cursor) } else { "" }
    if at < cursor.offset() { return Word { text: found, from } }
    if found.is_empty() { _ = try cursor.next() }
  }

  none
}

fn hint(catalog: Catalog, text: Str, word: Word, unknown_word: Text?) -> Text? {
  start = text[..word.from]
  before = tokenize(start, catalog: catalog) catch _ { return none }
  if is_units(catalog, word.text) { return none }
  is_in_place = ends_in_holder(catalog, before) and is_after_space(text, word.from)
  fault = fault_in(word.text)
  if is_in_place or fault?.is_surely_formula == true {
    return why_bad(catalog, word.text, try fault, unknown_word)
  }

  var cursor = Cursor(text[word.from..])
  _ = eat_of(edit cursor)
  message = try misplaced(eat_formula(edit cursor))
  if before.last()?.kind is some(:substance(_)) and (start.ends_with("·") or start.ends_with("⋅")) {
    return bare_dot
  }

  message
}

fn is_units(catalog: Catalog, word: Str) -> Bool {
  _ = parser.read_definition(catalog, word) catch _ { return false }
  true
}

fn misplaced(word: Str) -> Text? {
  if not is_formula(word) { return none }
  "“{word}” isn't a known unit. A formula goes right after a unit of mass, moles or molarity, as in g {word} or M {word}."
}

// Where a formula could stand, a word in small letters is more likely a unit, if any is like it.
fn why_bad(catalog: Catalog, word: Str, fault: Fault, unknown_word: Text?) -> Text? {
  is_capital = word.trim_chars(ascii_set("([")).first_chars(1).bytes is ['A'..='Z']
  is_unlike_units =
    unknown_word is some(unknown) and (unknown != word or suggest(catalog, unknown).is_empty())
  if word is "of" | "Of" or not (is_capital or is_unlike_units) { return none }
  "“{word}” isn't a known unit or a formula. {fault.message}"
}
