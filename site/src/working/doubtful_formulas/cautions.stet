// A word that was meant as a formula may have been read as a unit, as Mg is a megagram. Where that
// doesn't hold the question up, this finds the line to show above the working.
import ../../chemistry/formula { is_formula }
import ../../units/catalog { Catalog }
import ../attempt { Attempt, converts, is_like_for_like }
import ../look_alikes { Guess }
import ../question { Question }
import ./held_questions { as_unit }
import ./words_read_as_units { Placed, with_of, words_in }

pub type Caution = needs_of(Guess) | bad_formula(reason: Text)

// This is for a question that isn't held up. An answer may need a caution too, since two kelvins
// cancel unnoticed between g H2/g K and mol H2/mol K. With no substance in it that takes two
// different words, so that J/mol K is left in peace.
pub fn caution(catalog: Catalog, question: Question, attempt: Attempt) -> Caution? {
  claim if result is some(:needs_of(offered)) { is_like_for_like(catalog, offered.question) }

  if attempt.verdict is not :worked_out(_, _) | :refused(_, _) { return none }
  is_plain_answer = attempt.conversion() is some(conversion)
    and conversion.outcome is not :mismatched(_)
    and conversion.substances().is_empty()
  words = words_in(catalog, question)
  good = words.filter(found => is_formula(found.word.text))
  for choice in choices(good) {
    if is_plain_answer and choice.all(found => found.word.text == choice[0].word.text) { continue }
    mended = with_of(question, words, choice)
    if converts(catalog, mended) {
      return :needs_of(Guess { reason: reason(catalog, choice[0].word.text), question: mended })
    }
  }

  if is_plain_answer { return none }
  :bad_formula(try words.filter_map(found => found.word.slip).first())
}

// The K of g K may be potassium while that of J/mol K isn't. So this tries each word by itself,
// then all that are spelled alike, and then all of them.
fn choices(words: [Placed]) -> List<List<Placed>> {
  var found: List<List<Placed>> = words.map(one => [one])
  groups = words.map(one => words.filter(other => other.word.text == one.word.text))
  for group in groups + [words.list()] {
    if not group.is_empty() and not found.has(group) { found.push(group) }
  }

  found
}

fn reason(catalog: Catalog, word: Str) -> Text {
  "Without “of”, {word} is {as_unit(catalog, word)}."
}
