// A word that was meant as a formula may have been read as a unit, as Mg is a megagram. The page
// never guesses, but it says so.
import ../reading/passed_over { Passed, is_formula, passed_over }
import ../units/catalog { Catalog }
import ./attempt { Attempt, converts, is_like_for_like }
import ./hold { as_unit }
import ./look_alikes { Guess }
import ./question { Question }

pub type Caution = needs_of(Guess) | bad_formula(reason: Text)

data Missed { word: Passed, is_in_target: Bool }

// This is for a question that isn't held up. An answer may need a caution too, since two kelvins
// cancel unnoticed between g H2/g K and mol H2/mol K. With no substance in it that takes two
// different words, so that J/mol K is left in peace.
pub fn caution(catalog: Catalog, question: Question, attempt: Attempt) -> Caution? {
  claim if result is some(:needs_of(offered)) { is_like_for_like(catalog, offered.question) }

  if attempt.verdict is not :worked_out(_, _) | :refused(_, _) { return none }
  is_plain_answer = attempt.conversion() is some(conversion)
    and conversion.outcome is not :mismatched(_)
    and conversion.substances().is_empty()
  missed = passed_over(catalog, question.quantity).map(word => Missed { word, is_in_target: false })
    + passed_over(catalog, question.target).map(word => Missed { word, is_in_target: true })
  good = missed.filter(found => is_formula(found.word.text))
  for choice in choices(good) {
    if is_plain_answer and choice.all(found => found.word.text == choice[0].word.text) { continue }
    mended = with_of(question, missed, choice)
    if converts(catalog, mended) {
      return :needs_of(Guess { reason: reason(catalog, choice[0].word.text), question: mended })
    }
  }

  if is_plain_answer { return none }
  :bad_formula(try missed.filter_map(found => found.word.slip).first())
}

// The K of g K may be potassium while that of J/mol K isn't. So this tries each word by itself,
// then all that are spelled alike, and then all of them.
fn choices(missed: [Missed]) -> List<List<Missed>> {
  var found: List<List<Missed>> = missed.map(one => [one])
  groups = missed.map(one => missed.filter(other => other.word.text == one.word.text))
  for group in groups + [missed.list()] {
    if not group.is_empty() and not found.has(group) { found.push(group) }
  }

  found
}

// Any two-way word that isn't chosen gets a dot, or it would hold up a question with a substance.
fn with_of(question: Question, all: [Missed], choice: [Missed]) -> Question {
  var mended = Question { quantity: question.quantity, target: question.target }
  for missed in all.reversed() {
    is_chosen = choice.has(missed)
    if not is_chosen and missed.word.two_way is none { continue }
    edit text = if missed.is_in_target { mended.target } else { mended.quantity }
    text = missed.word.joined_by(text, if is_chosen { " of " } else { "·" })
  }

  mended
}

fn reason(catalog: Catalog, word: Str) -> Text {
  "Without “of”, {word} is {as_unit(catalog, word)}."
}
