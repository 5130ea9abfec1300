// Many mismatches come from a symbol that doesn't mean what it seems to, as in "68 F" to "C". The
// page never guesses, but it offers the question that was probably meant.
import ../units/catalog { Catalog }
import ../units/quantity { Measure, Quantity }
import ../units/writing
import ./attempt { Attempt, is_like_for_like }
import ./conversion { Conversion, Question }

table MixUp | swaps: List<(Str, Str)>    | reason: Str {
  degrees   | [("F", "°F"), ("C", "°C")] | "By themselves, F is the farad and C is the coulomb."
  ounces    | [("oz", "fl oz")]          | "An ounce is a mass, and a fluid ounce is a volume."
  pounds    | [("lb", "lbf")]            | "A pound is a mass, and lbf is the force of its weight."
  minutes   | [("m", "min")]             | "An m is a meter, and a minute is min."
}

pub data Guess { reason: Text, question: Question }

pub fn guess(catalog: Catalog, question: Question, conversion: Conversion) -> Guess? {
  claim if result is some(offered) { is_like_for_like(catalog, offered.question) }

  var guesses = MixUp.all.map(mix_up => corrected(catalog, conversion, mix_up))
  target = conversion.target.ratio()
  if target.terms.all(term => term.power == 1) {
    guesses.push(Guess {
      reason: "Units side by side are multiplied, and a mixed form needs a +.",
      question: Question {
        quantity: question.quantity,
        target: target.terms.map(term => catalog.symbol(term.unit)).join(" + "),
      },
    })
  }

  guesses.first_where(found => Attempt(catalog, found.question).is_like_for_like)
}

fn corrected(catalog: Catalog, conversion: Conversion, mix_up: MixUp) -> Guess {
  quantity = Quantity {
    ..conversion.quantity,
    measure: swapped(catalog, conversion.quantity.measure, mix_up),
  }

  target = writing.target_text(catalog, swapped(catalog, conversion.target, mix_up))
  Guess {
    reason: mix_up.reason,
    question: Question { quantity: writing.write(catalog, quantity).text(), target },
  }
}

fn swapped(catalog: Catalog, take measure: Measure, mix_up: MixUp) -> Measure {
  for edit ratio in measure.ratios {
    for edit term in ratio.terms {
      (_, meant) =
        mix_up.swaps.first_where(((typed, _)) => typed == catalog.symbol(term.unit)) else continue
      term.unit = catalog.find(meant) else panic("a standard unit is missing")
    }
  }

  measure
}
