// What the page makes of its two fields, which it works out again at each keystroke.
import ../reading/parser
import ../reading/problem { Problem }
import ../units/catalog { Catalog }
import ../units/quantity { Measure, Quantity }
import ../units/writing
import ./conversion { Conversion, Question }

pub type Status = blank | unreadable(Problem) | understood(words: Text)

// There's a conversion once both fields are understood.
pub data Attempt { quantity: Status, target: Status, conversion: Conversion? }

pub fn Attempt.new(catalog: Catalog, question: Question) -> Attempt {
  (quantity, quantity_status) = try_quantity(catalog, question.quantity)
  (target, target_status) = try_target(catalog, question.target)
  conversion = if quantity is some(from) and target is some(to) {
    Conversion(catalog, from, to)
  } else {
    none
  }

  Attempt { quantity: quantity_status, target: target_status, conversion }
}

fn try_quantity(catalog: Catalog, text: Str) -> (Quantity?, Status) {
  if text.is_blank() { return (none, :blank) }
  quantity = parser.read_quantity(catalog, text) catch problem {
    return (none, :unreadable(problem))
  }

  (quantity, understood(catalog, quantity.measure))
}

fn try_target(catalog: Catalog, text: Str) -> (Measure?, Status) {
  if text.is_blank() { return (none, :blank) }
  target = parser.read_target(catalog, text) catch problem { return (none, :unreadable(problem)) }
  (target, understood(catalog, target))
}

fn understood(catalog: Catalog, measure: Measure) -> Status {
  words = writing.in_words(catalog, measure)
  :understood(if words.is_empty() { "a plain number" } else { words })
}
