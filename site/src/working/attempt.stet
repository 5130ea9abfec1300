// What the page makes of its two fields, which it works out again at each keystroke.
import ../reading/parser
import ../reading/problem { Problem, Refusal }
import ../reading/second_readings { second_readings }
import ../reading/tokens { Kind }
import ../reading/wording { wording }
import ../units/catalog { Catalog }
import ../units/quantity { Measure, Quantity }
import ../units/writing
import ./conversion { Conversion }
import ./degrees
import ./doubtful_formulas/held_questions { Hold, find_hold, holds_up }
import ./doubtful_formulas/unreadable_words { explained }
import ./doubtful_formulas/words_read_as_units { words_read_as_units }
import ./matter { has_substance }
import ./meaning { are_alike, are_upside_down, leaves_degree_open }
import ./question { Question }
import ./substances { Sides }

pub type Status = blank | unreadable(Problem) | understood(words: Text)

// What comes of a question. One with a doubtful degree is only refused or worked out once it has a
// sense.
pub type Verdict =
  // One of the fields is blank, or can't be read.
  | unread
  | held_up(Hold)
  // It would only be flipped because of how a slash was read, so this is offered in its place.
  | second_reading(Question)
  | needs_sense
  // Either its substances can't be settled, or the sense that was chosen has no answer.
  | refused(Refusal, is_doubtful: Bool)
  // This may still be a mismatch.
  | worked_out(Conversion, is_doubtful: Bool)

pub data Attempt {
  quantity: Status,
  target: Status,
  is_like_for_like: Bool = false,
  verdict: Verdict = :unread,
}

pub fn Attempt.conversion(self) -> read Conversion? {
  if @verdict is :worked_out(conversion, _) { conversion } else { none }
}

// Whether the page asks about a degree, as it goes on doing once a sense is chosen.
pub fn Attempt.is_doubtful(self) -> Bool {
  @verdict is :needs_sense | :refused(_, true) | :worked_out(_, true)
}

// Both fields can be read, no word holds them up, and they measure the same thing.
pub spec fn is_like_for_like(catalog: Catalog, question: Question) -> Bool {
  target = parser.read_target(catalog, question.target) catch _ { return false }
  converts_to(catalog, question, target)
}

spec fn is_held_up(catalog: Catalog, question: Question) -> Bool {
  quantity = parser.read_quantity(catalog, question.quantity) catch _ { return false }
  target = parser.read_target(catalog, question.target) catch _ { return false }
  is_held_up_as(catalog, question, quantity, target)
}

spec fn is_held_up_as(
  catalog: Catalog,
  question: Question,
  quantity: Quantity,
  target: Measure,
) -> Bool {
  opaque

  holds_up(
    words_read_as_units(catalog, question.quantity) + words_read_as_units(catalog, question.target),
    has_substance(quantity.measure.terms() + target.terms()),
  )
}

pub fn converts(catalog: Catalog, question: Question) -> Bool {
  claim result == is_like_for_like(catalog, question)

  sides = read_sides(catalog, question) catch _ { return false }
  Conversion(catalog, sides.quantity, sides.target).outcome is :converted(_)
}

pub fn read_sides(catalog: Catalog, question: Question) -> Sides {
  to_sides(
    catalog,
    question,
    parser.read_quantity(catalog, question.quantity),
    parser.read_target(catalog, question.target),
  )
}

// Every question comes through here once its fields are read, whether it's asked or only offered.
fn to_sides(catalog: Catalog, question: Question, quantity: Quantity, target: Measure) -> Sides
    fails Hold | Refusal {
  claim (fails Hold(_)) == is_held_up_as(catalog, question, quantity, target)

  // No substance is in the working beside a unit that may have been meant as another.
  claim if succeeds and has_substance(result.quantity.measure.terms() + result.target.terms()) {
    every word in words_read_as_units(catalog, question.quantity)
        + words_read_as_units(catalog, question.target) {
      word.two_way is none and word.slip is none
    }
  }

  named = substances.named_in(quantity.measure.ratio().terms + target.ratio().terms)
  if find_hold(catalog, [question.quantity, question.target], not named.is_empty()) is some(hold) {
    fail hold
  }

  substances.name_all(catalog, quantity, target)
}

pub fn Attempt.new(catalog: Catalog, question: Question) -> Attempt {
  claim result.is_like_for_like == is_like_for_like(catalog, question)
  claim if not result.is_doubtful() { result.converts_unflipped() == result.is_like_for_like }
  claim if result.verdict is :second_reading(reading) {
    is_like_for_like(catalog, reading) and reading.target == question.target
  }

  // A question is held up just when its words call for that.
  claim (result.verdict is :held_up(_)) == is_held_up(catalog, question)

  // Nobody gets a number that rests on a guess between a reading and a change.
  claim if question.sense is none
      and result.verdict is :worked_out(shown, _)
      and shown.outcome.amount() is not none {
    not leaves_degree_open(catalog, shown.quantity.measure, shown.target)
      and not leaves_degree_open(catalog, shown.target, shown.quantity.measure)
  }

  // She's only asked about a doubtful degree, and in units that would otherwise convert or flip.
  claim if result.is_doubtful() {
    have = read_sides(catalog, question).quantity.measure
    want = read_sides(catalog, question).target
    (leaves_degree_open(catalog, have, want) or leaves_degree_open(catalog, want, have))
      and (are_alike(catalog, have, want) or are_upside_down(catalog, have, want))
  }

  // The conversion is the one for what was typed, in the sense that was chosen. That leaves out a
  // change whose amount is zero, which may have been read again.
  claim if result.verdict is :worked_out(shown, true) {
    question.sense is some(sense)
      and ((sense == :change and shown.quantity.amount.is_zero())
        or identical(
          shown,
          degrees.convert_as(
            catalog,
            sense,
            read_sides(catalog, question).quantity,
            read_sides(catalog, question).target,
          ),
        ))
  }

  claim if result.verdict is :worked_out(shown, false) {
    identical(
      shown,
      Conversion(
        catalog,
        read_sides(catalog, question).quantity,
        read_sides(catalog, question).target,
      ),
    )
  }

  (quantity, quantity_status) = try_quantity(catalog, question.quantity)
  (target, target_status) = try_target(catalog, question.target)
  var attempt = Attempt { quantity: quantity_status, target: target_status }
  (some(have), some(want)) = (quantity, target) else return attempt
  sides = to_sides(catalog, question, have, want) catch failure {
    attempt.verdict = match failure {
      Hold(hold) => :held_up(hold)
      Refusal(refusal) => :refused(refusal, false)
    }

    return attempt
  }

  // Whether the units match doesn't depend on what a degree stands for.
  unsettled = Conversion(catalog, sides.quantity, sides.target)
  attempt.is_like_for_like = unsettled.outcome is :converted(_)
  if unsettled.outcome is :flipped(_) | :zero_has_no_flip
      and unflipped_reading(catalog, question, want) is some(reading) {
    attempt.verdict = :second_reading(reading)
  } else if unsettled.outcome is :mismatched(_)
      or not degrees.is_doubtful(catalog, sides.quantity.measure, sides.target) {
    attempt.verdict = :worked_out(unsettled, false)
  } else {
    attempt.verdict = in_chosen_sense(catalog, question, sides)
  }

  attempt
}

fn in_chosen_sense(catalog: Catalog, question: Question, sides: Sides) -> Verdict {
  sense = question.sense else return :needs_sense
  conversion = {
    given = if sense == :change {
      with_changes(catalog, question.quantity, sides)
    } else {
      sides.quantity
    }

    degrees.convert_as(catalog, sense, given, sides.target)
  } catch refusal {
    return :refused(refusal, true)
  }

  :worked_out(conversion, true)
}

// A factor of zero has to be the amount, and 0 °C is only such a factor once it's a change.
fn with_changes(catalog: Catalog, text: Str, sides: Sides) -> Quantity fails Refusal {
  quantity = sides.quantity
  lone = quantity.measure.ratios.filter_map(ratio => ratio.lone_degree())
  if not lone.any(((term, count)) => term.power > 0 and count.is_zero()) { return quantity }
  in_steps = parser.read_quantity_in_steps(catalog, text) catch problem {
    fail Refusal { message: problem.message }
  }

  plain = substances.name_all(catalog, in_steps, sides.target).quantity
  if plain.amount.is_zero() { plain } else { quantity }
}

spec fn Attempt.converts_unflipped(self) -> Bool {
  @verdict is :worked_out(shown, _) and shown.outcome is :converted(_)
}

// Nobody presses the button for a second reading and gets a flip, a mismatch or another such
// button. They get the answer, unless there's a degree to ask about first.
pub proof fn a_second_reading_gets_an_answer(catalog: Catalog, question: Question) {
  claim if Attempt(catalog, question) returns first
      and first.verdict is :second_reading(reading)
      and Attempt(catalog, reading) returns pressed {
    pressed.is_like_for_like
      and (pressed.converts_unflipped() or pressed.is_doubtful())
      and pressed.verdict is not :second_reading(_)
  }
}

spec fn converts_to(catalog: Catalog, question: Question, target: Measure) -> Bool {
  opaque

  quantity = parser.read_quantity(catalog, question.quantity) catch _ { return false }
  sides = to_sides(catalog, question, quantity, target) catch _ { return false }
  are_alike(catalog, sides.quantity.measure, sides.target)
}

fn unflipped_reading(catalog: Catalog, question: Question, target: Measure) -> Question? {
  claim if result is some(reading) {
    reading.target == question.target and converts_to(catalog, reading, target)
  }

  for text in second_readings(catalog, question.quantity, question.sense != :change) {
    reading = Question { quantity: text, target: question.target }
    quantity = parser.read_quantity(catalog, text) catch _ { continue }
    sides = to_sides(catalog, reading, quantity, target) catch _ { continue }
    if Conversion(catalog, sides.quantity, sides.target).outcome is :converted(_) { return reading }
  }

  none
}

fn try_quantity(catalog: Catalog, text: Str) -> (Quantity?, Status) {
  quantity = parser.read_quantity(catalog, text) catch problem {
    return (none, not_understood(catalog, text, problem))
  }

  (quantity, understood(catalog, quantity.measure))
}

fn try_target(catalog: Catalog, text: Str) -> (Measure?, Status) {
  target = parser.read_target(catalog, text) catch problem {
    return (none, not_understood(catalog, text, problem))
  }

  (target, understood(catalog, target))
}

fn not_understood(catalog: Catalog, text: Str, problem: Problem) -> Status {
  if text.is_blank() { :blank } else { :unreadable(explained(catalog, text, problem)) }
}

fn understood(catalog: Catalog, measure: Measure) -> Status {
  words = writing.in_words(catalog, measure)
  :understood(if words.is_empty() { "a plain number" } else { words })
}

// A question without its numbers. A sense lasts for as long as this stays the same.
pub data Wording { quantity: List<Kind>, target: List<Kind> }

// This is none while either field can't be read, as happens halfway through typing a number.
pub fn wording_of(catalog: Catalog, question: Question) -> Wording? {
  _ = try try_quantity(catalog, question.quantity).0
  _ = try try_target(catalog, question.target).0
  Wording {
    quantity: wording(catalog, question.quantity),
    target: wording(catalog, question.target),
  } catch _ {
    none
  }
}
