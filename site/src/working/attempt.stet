// What the page makes of its two fields, which it works out again at each keystroke.
import ../reading/parser
import ../reading/problem { Problem }
import ../reading/two_ways
import ../units/catalog { Catalog }
import ../units/quantity { Measure, Quantity }
import ../units/writing
import ./conversion { Conversion, Question }

pub type Status = blank | unreadable(Problem) | understood(words: Text)

// There's a conversion once both fields are understood, unless it would only be flipped because of
// how a slash was read. Then there's the second reading, to offer in its place.
pub data Attempt {
  quantity: Status,
  target: Status,
  conversion: Conversion? = none,
  second_reading: Question? = none,
}

pub fn Attempt.new(catalog: Catalog, question: Question) -> Attempt {
  claim result.conversion is none or result.second_reading is none

  (quantity, quantity_status) = try_quantity(catalog, question.quantity)
  (target, target_status) = try_target(catalog, question.target)
  var attempt = Attempt { quantity: quantity_status, target: target_status }
  (some(from), some(to)) = (quantity, target) else return attempt
  conversion = Conversion(catalog, from, to)
  if conversion.outcome is :flipped(_) | :zero_has_no_flip {
    attempt.second_reading = unflipped_reading(catalog, question, conversion.target)
  }

  if attempt.second_reading is none { attempt.conversion = conversion }
  attempt
}

fn unflipped_reading(catalog: Catalog, question: Question, target: Measure) -> Question? {
  for text in two_ways.second_readings(question.quantity) {
    quantity = parser.read_quantity(catalog, text) catch _ { continue }
    if Conversion(catalog, quantity, target).outcome is :converted(_) {
      return Question { ..question, quantity: text }
    }
  }

  none
}

fn try_quantity(catalog: Catalog, text: Str) -> (Quantity?, Status) {
  if text.is_blank() { return (none, :blank) }
  quantity = parser.read_quantity(catalog, text) catch problem {
    return (none, :unreadable(problem))
  }

  (quantity, understood(catalog, quantity.measure))
}

fn try_target(catalog: Catalog, text: Str) -> (Measure?, Status) {
  if text.is_blank() { return (none, :blank) }
  target = parser.read_target(catalog, text) catch problem { return (none, :unreadable(problem)) }
  (target, understood(catalog, target))
}

fn understood(catalog: Catalog, measure: Measure) -> Status {
  words = writing.in_words(catalog, measure)
  :understood(if words.is_empty() { "a plain number" } else { words })
}
