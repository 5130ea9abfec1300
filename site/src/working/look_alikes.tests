import ../units/quantity { Sense }
import ../units/standard { standard_catalog }
import ./attempt { converts }
import ./samples/degree_problems { DegreeProblem }

// What's offered, if the question is a mismatch and the one that was meant converts.
fn offer_for(typed: Question, meant: Question) -> Question? {
  conversion = try Attempt(standard_catalog, typed).conversion()
  if conversion.outcome is not :mismatched(_) or not converts(standard_catalog, meant) {
    return none
  }

  guess(standard_catalog, typed, conversion)?.question else panic("nothing is offered")
}

fn without_signs(text: Str) -> Text { text.replace("°C", "C").replace("°F", "F") }

test "the offer of degrees is what was typed, with its signs put back, and asks" (
  problem: DegreeProblem,
) {
  meant = problem.as_typed()
  typed = Question { quantity: without_signs(meant.quantity), target: without_signs(meant.target) }
  offered = offer_for(typed, meant) else return
  expect offered == meant and Attempt(standard_catalog, offered).is_doubtful()
}

// Each has a slip in "I have", what was meant by it, and what that adds to the target.
const slips: List<(Str, Str, Str)> = [
  ("8 oz", "8 fl oz", "mL"), ("3 lb", "3 lbf", "N"), ("2 J/F", "2 J/°F", "J/K"),
]

test "no offer settles a doubtful degree, or changes the answer to either choice" (
  problem: DegreeProblem,
  slip: u8,
) {
  (mistaken, mended, unit) = slips[slip % slips.size]
  start = problem.as_typed()
  meant = Question { quantity: "{start.quantity} × {mended}", target: "{start.target} × 1 {unit}" }

  typed = Question { ..meant, quantity: "{start.quantity} × {mistaken}" }
  offered = offer_for(typed, meant) else return
  expect Attempt(standard_catalog, offered).conversion() is none
  for sense in [Sense.reading, :change] {
    right = Attempt(standard_catalog, Question { ..meant, sense }).conversion() else continue
    expect Attempt(standard_catalog, Question { ..offered, sense }).conversion()?.outcome
      == right.outcome
  }
}

fn signed(text: Str) -> Text { with_degree_signs(standard_catalog, text) }

test signed {
  " 1,500 µJ/(g·C)  x 77F" => " 1,500 µJ/(g·°C)  x 77°F"
  "20 deg C ÷ 4° F × 2 C"  => "20 deg C ÷ 4° F × 2 °C"
  "12 g of C × 2 mF/C^2"   => "12 g of C × 2 mF/°C^2"
  "3 coulombs"             => "3 coulombs"
}
