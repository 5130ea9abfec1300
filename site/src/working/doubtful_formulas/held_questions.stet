// The text can't settle whether the Mg of g Mg is magnesium or a megagram. Where the wrong one
// could turn one substance into another, the question is held up, and nothing is worked out.
import ../../chemistry/elements
import ../../units/catalog { Catalog }
import ../question { Question }
import ./words_read_as_units { UnitWord, with_of, words_in, words_read_as_units }

pub type Hold = two_way(List<UnitWord>) | mistyped(reason: Text)

// Whether the words that were read as units in a question hold it up.
pub spec fn holds_up(words: [UnitWord], has_substance: Bool) -> Bool {
  if has_substance {
    return any word in words { word.two_way is not none or word.slip is not none }
  }

  any a in words {
    any b in words {
      a.two_way is some(one) and b.two_way is some(other) and one != other
    }
  }
}

// `texts` are the parts of one question.
pub fn find_hold(catalog: Catalog, texts: [Text], has_substance: Bool) -> Hold? {
  claim (result is not none)
    == holds_up(texts.flat_map(text => words_read_as_units(catalog, text)), has_substance)

  found = texts.flat_map(text => words_read_as_units(catalog, text))
  words = found.filter(word => word.two_way is not none)
  if words.any(word => has_substance or word.two_way != words[0].two_way) {
    // No "of" would mend V(V).
    reason = words.filter_map(word => word.slip).first() else return :two_way(words)
    return :mistyped(reason)
  }

  if not has_substance { return none }
  :mistyped(try found.first_where(word => word.slip is not none)?.slip)
}

pub fn Hold.reason(self, catalog: Catalog) -> Text {
  match self {
    :two_way(words) => both_meanings(catalog, words)
    :mistyped(reason) => reason
  }
}

fn both_meanings(catalog: Catalog, words: [UnitWord]) -> Text {
  var sentences = Map<Text, Text>()
  for found in words {
    word = found.two_way else continue
    if sentences.has(word) { continue }
    substance = elements.find(word)?.name else "a substance"
    sentences[word] = "{word} may be {substance} or {as_unit(catalog, word)}. "
      + "Write “{found.holder} of {found.text}” for the substance, or “{found.holder}·{found.text}” for the unit."
  }

  sentences.values().join(" ")
}

pub fn as_unit(catalog: Catalog, word: Str) -> Text {
  catalog.find(word).map(unit => "the {catalog.name(unit)}") else "a unit"
}

// Puts "of" before every two-way word, in both fields.
pub fn as_formulas(catalog: Catalog, question: Question) -> Question {
  words = words_in(catalog, question)
  with_of(question, words, words.filter(placed => placed.word.two_way is not none))
}
