// Many mismatches come from a symbol that doesn't mean what it seems to, as in "68 F" to "C". The
// page never guesses, but it offers the question that was probably meant.
import ../reading/splice { Splice, spliced }
import ../reading/tokenizer { tokenize }
import ../reading/unit_names { find_unit }
import ../units/catalog { Catalog }
import ../units/quantity { Measure, Quantity }
import ../units/writing
import ./attempt { Attempt, is_like_for_like }
import ./conversion { Conversion }
import ./question { Question }

table MixUp | typed: Str | meant: Str | reason: Str {
  ounces    | "oz"       | "fl oz"    | "An ounce is a mass, and a fluid ounce is a volume."
  pounds    | "lb"       | "lbf"      | "A pound is a mass, and lbf is the force of its weight."
  minutes   | "m"        | "min"      | "An m is a meter, and a minute is min."
}

pub data Guess { reason: Text, question: Question }

pub fn guess(catalog: Catalog, question: Question, conversion: Conversion) -> Guess? {
  claim if result is some(offered) { is_like_for_like(catalog, offered.question) }

  var guesses: List<Guess> = [as_degrees(catalog, question)]
    + MixUp.all.map(mix_up => corrected(catalog, conversion, mix_up))
  target = conversion.target.ratio()
  if target.terms.all(term => term.power == 1) {
    guesses.push(Guess {
      reason: "Units side by side are multiplied, and a mixed form needs a +.",
      question: Question {
        quantity: question.quantity,
        target: target.terms.map(term => catalog.symbol(term.unit)).join(" + "),
      },
    })
  }

  guesses.first_where(found => Attempt(catalog, found.question).is_like_for_like)
}

// This edits the text, and not what was read from it. There a coulomb's number may have been
// multiplied into the others, and a reading's can't be.
fn as_degrees(catalog: Catalog, question: Question) -> Guess {
  Guess {
    reason: "By themselves, F is the farad and C is the coulomb.",
    question: Question {
      quantity: with_degree_signs(catalog, question.quantity),
      target: with_degree_signs(catalog, question.target),
    },
  }
}

// The C of "deg C" is part of a longer name, and that of "g of C" is a formula, so neither gets
// one.
fn with_degree_signs(catalog: Catalog, text: Str) -> Text {
  tokens = tokenize(text, catalog: catalog) catch _ { panic("a mismatch's fields have been read") }
  var signs = List<Splice>(), at = 0
  while tokens.get(at) is some(token) {
    if token.kind is :word("C" | "F") {
      signs.push(Splice { from: token.from, to: token.from, text: "°" })
    }

    at += find_unit(catalog, tokens[at..])?.1 else 1
  }

  spliced(text, signs)
}

fn corrected(catalog: Catalog, conversion: Conversion, mix_up: MixUp) -> Guess {
  quantity = Quantity {
    ..conversion.quantity,
    measure: swapped(catalog, conversion.quantity.measure, mix_up),
  }

  target = writing.with_plain_steps(catalog, swapped(catalog, conversion.target, mix_up))
  Guess {
    reason: mix_up.reason,
    question: Question {
      quantity: writing.field_text(catalog, quantity),
      target: writing.target_text(catalog, target),
    },
  }
}

fn swapped(catalog: Catalog, take measure: Measure, mix_up: MixUp) -> Measure {
  for edit ratio in measure.ratios {
    for edit term in ratio.terms {
      if catalog.symbol(term.unit) != mix_up.typed { continue }
      term.unit = catalog.find(mix_up.meant) else panic("a standard unit is missing")
    }
  }

  measure
}
