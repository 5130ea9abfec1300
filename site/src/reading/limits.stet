// How much a field or a definition may hold. A check blames the tokens that it's given.
import ../units/ratio { Ratio, Term }
import ./cursor { Cursor, is_word_character }
import ./problem { Problem }
import ./tokens { Token, blame }

// This leaves room for a long exact fraction to be converted back.
const max_characters = 1000

// The text may be read again for each slash, in search of a second reading.
const max_slashes = 30

// These keep the exact arithmetic quick enough to redo at each keystroke.
const max_total_power = 24
const max_bits = 3400
const max_added_bits = 2 * max_bits

// Each bracket is read by recursion, and the stack has only so much room.
const max_brackets = 50

const too_long = "These numbers are too long to work with."

pub fn check_text(text: Str) {
  limit = text.first_chars(max_characters).size
  check_slashes(text, limit)
  if limit < text.size {
    fail Problem { message: "That's too long to work with.", from: limit, to: text.size }
  }
}

// This looks at the text and not its tokens, since a fraction's slash counts too.
fn check_slashes(text: Str, limit: Size) {
  var cursor = Cursor(text[..limit]), count = 0
  while not cursor.rest.is_empty() {
    from = cursor.offset()
    word = cursor.eat_while(is_word_character)
    is_slash = if word.is_empty() {
      cursor.next() is some('/' | '÷')
    } else {
      word.lower_ascii() == "per"
    }

    if is_slash { count += 1 }
    if count > max_slashes {
      fail Problem {
        message: "There are too many slashes. The most is {max_slashes}, counting ÷ and “per”.",
        from,
        to: text.size,
      }
    }
  }
}

// `at` is where a bracket opens, and only that is blamed.
pub fn check_bracket(tokens: [Token], at: Size) {
  if tokens[..at].count(token => token.kind == :open) >= max_brackets {
    fail blame(tokens[at..at + 1], "There are too many brackets.")
  }
}

pub fn check_size(ratio: Ratio, tokens: [Token]) {
  if ratio.terms.sum(term => term.power.abs()) > max_total_power {
    fail blame(tokens, "These powers are too large to work with.")
  }

  if bit_length(ratio) > max_bits { fail blame(tokens, too_long) }
}

// How much longer all of a text's powers so far have made their numbers.
pub data Growth { added_bits: Int = 0 }

// A short power can make a long number, so they're all counted, and before they're worked out.
pub fn Growth.raise(edit self, base: Ratio, exponent: Int, tokens: [Token]) -> Ratio {
  @added_bits += max(bit_length(base) - 1, 0) * max(exponent.abs() - 1, 0)
  if @added_bits > max_added_bits { fail blame(tokens, too_long) }

  raised = base.raised_to(exponent)
  check_size(raised, tokens)
  raised
}

fn bit_length(ratio: Ratio) -> Int {
  max(ratio.top.bit_length(), ratio.bottom.bit_length())
    + ratio.terms.sum(term => own_bit_length(term) * term.power.abs())
}

// A formula's counts are among a field's numbers too.
fn own_bit_length(term: Term) -> Int {
  (term.degree_number?.bit_length() else 0)
    + (term.unit.substance?.molar_mass().bit_length() else 0)
}
