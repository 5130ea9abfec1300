// Finds the formulas in a field. Text is only taken for one where it follows a unit that can have
// one, so everything else is read as units.
import ../chemistry/formula { Substance, is_count_digit }
import ../units/catalog { Catalog }
import ./cursor { Cursor, is_space, is_word_character }
import ./tokens { Token }
import ./unit_names { find_unit, max_words_in_name }

// Reads the formula that comes after these tokens, with any "of", if there is one.
pub fn read_after(catalog: Catalog, tokens: [Token], edit cursor: Cursor) -> Substance? {
  may_start = cursor.is_at(character => character is 'A'..='Z' | '(' | '[' | 'o')
  if not may_start or not ends_in_holder(catalog, tokens) { return none }
  var ahead = copy cursor
  has_of = eat_of(edit ahead)
  start = copy ahead
  text = eat_formula(edit ahead)
  if not has_of and (catalog.has_every_word(text) or starts_longer_name(catalog, start)) {
    return none
  }

  substance = Substance(text) catch fault {
    // Without "of", it may be units, as the M2 of kg M2 is. So may someone's own unit "of".
    if not has_of and not fault.is_surely_formula { return none }
    if has_of and catalog.find(cursor.rest[..2]) is not none { return none }
    if text.is_empty() {
      fail ahead.problem_since(cursor.offset(), "A formula is missing here.")
    }

    fail ahead.problem_since(start.offset(), fault.message)
  }

  cursor = ahead
  substance
}

pub fn ends_in_holder(catalog: Catalog, tokens: [Token]) -> Bool {
  last_holder(catalog, tokens) is not none
}

// Finds where the last unit starts, if the tokens end in one that takes a formula, perhaps with a
// power. The longest name wins, so a "fluid ounce" doesn't.
pub fn last_holder(catalog: Catalog, tokens: [Token]) -> Size? {
  end = if tokens.last()?.kind is some(:power(_)) { tokens.size - 1 } else { tokens.size }
  for start in max(end - max_words_in_name, 0)..end {
    (unit, word_count) = find_unit(catalog, tokens[start..end]) else continue
    if start + word_count == end {
      return if catalog.takes_formula(unit) { start } else { none }
    }
  }

  none
}

pub fn eat_of(edit cursor: Cursor) -> Bool {
  var ahead = copy cursor
  if ahead.eat_while(is_word_character) is not "of" | "Of" { return false }
  ahead.skip_spaces()
  cursor = ahead
  true
}

// The US of "lb US gallon" isn't uranium sulfide.
fn starts_longer_name(catalog: Catalog, cursor: Cursor) -> Bool {
  var ahead = copy cursor
  first = ahead.eat_while(is_word_character)
  _ = ahead.eat_while(character => is_space(character) or character is '-' | '.' | '·' | '⋅')
  catalog.find("{first} {ahead.eat_while(is_word_character)}") is not none
}

// Moves past all that would belong to a formula here, good or bad. That stops before a bracket that
// it didn't open, or that has a quantity in it, as in (8 g O2) and 8 g O2(22.4 L/mol).
pub fn eat_formula(edit cursor: Cursor) -> Text {
  var text = "", depth = 0
  loop {
    var ahead = copy cursor
    character = ahead.next() else return text
    is_before_digit = ahead.is_at(is_count_digit)
    belongs = match character {
      '(' | '[' => not is_before_digit and not ahead.is_at(next => next is '-' | '−' | '.')
      ')' | ']' => depth > 0
      '·' | '⋅' | '.' => is_before_digit
      else => is_word_character(character) or is_count_digit(character)
    }

    if not belongs { return text }
    if character is '(' | '[' { depth += 1 }
    if character is ')' | ']' { depth -= 1 }
    text.push_char(character)
    cursor = ahead
  }
}

pub fn is_after_space(text: Str, at: Size) -> Bool {
  text[..at].char_list().last() is some(last) and is_space(last)
}
