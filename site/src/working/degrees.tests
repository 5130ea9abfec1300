import ../units/standard { standard_catalog }
import ../units/writing
import ./attempt { Attempt }
import ./conversion { Question }
import ./samples { Homework }

fn amount_of(question: Question) -> Fraction? {
  Attempt(standard_catalog, question).conversion?.outcome.amount()
}

test "a number that's given without asking is the same for a reading as for a change" (
  homework: Homework,
) {
  amount = amount_of(homework.as_typed())
  expect amount is none
    or (amount == amount_of(homework.in_absolutes()) and amount == amount_of(homework.in_steps()))
}

test "a reading gets the answer that kelvins would, and a change the one that Δ°C would" (
  homework: Homework,
) {
  typed = homework.as_typed()
  expect Attempt(standard_catalog, typed).is_doubtful
  expect amount_of(Question { ..typed, sense: :change }) == amount_of(homework.in_steps())
  reading = amount_of(Question { ..typed, sense: :reading })
  if homework.is_possible() {
    expect reading is not none and reading == amount_of(homework.in_absolutes())
  } else {
    expect reading is none
  }
}

// The exact answer, or why there's none.
fn result_of(quantity: Str, target: Str, sense: Sense?) -> Text {
  attempt = Attempt(standard_catalog, Question { quantity, target, sense })
  if attempt.refusal is some(refusal) { return refusal.message }
  conversion = attempt.conversion else return if attempt.is_doubtful { "asks" } else { "unread" }
  if conversion.outcome is :mismatched(_) { return "mismatched" }
  writing.write(standard_catalog, conversion.answer() else return "1 ÷ 0").text()
}

fn meanings(quantity: Str, target: Str) -> Text {
  unasked = result_of(quantity, target, none)
  (reading, change) = (result_of(quantity, target, :reading), result_of(quantity, target, :change))
  if unasked == "asks" { return "{reading} | {change}" }
  if reading == unasked and change == unasked { unasked } else { "the choice mattered" }
}

test meanings {
  "1 mol × 8.314 J/mol K × 25 °C ÷ 1 atm", "L" => "24788191/1013250 L | 8314/4053 L"
  "100 g × 4.184 J/g °C × 25 °C", "kJ"         => "124.74596 kJ | 10.46 kJ"
  "2 L × 50 °C ÷ 25 °C", "L"                   => "12926/5963 L | 4 L"
  "300 K × 2", "°C"                            => "326.85 °C | 600 °C"
  "(300 K × 2)", "°C"                          => "326.85 °C | 600 °C"
  "300 K × 1", "°C"                            => "26.85 °C | 300 °C"
  "5 °C/min × 2 min", "°F"                     => "-441.67 °F | 18 °F"
  "25 °C", "1/K"                               => "20/5963 per K | 0.04 per K"
  "0 °C", "1/K"                                => "20/5463 per K | 1 ÷ 0"
  "-273.15 °C", "1/K"                          => "1 ÷ 0 | -20/5463 per K"
  "0.01 /K", "°C"                              => "-173.15 °C | 100 °C"
  "596.3 K", "25 °C"                           => "2 × 25 °C | 23.852 × 25 °C"
  "596.3 J", "°C × 2 J/K"                      => "25 °C × 2 J/K | 298.15 °C × 2 J/K"
  "(2 mol)(0 °C)", "mol K"                     => "546.3 mol·K | 0 mol·K"
  "-40 °F × 2", "°R"                           => "839.34 °R | -80 °R"
  "100 g × 4.184 J/g °C × 25 Δ°C", "kJ"        => "10.46 kJ"
  "350 °F", "°C"                               => "530/3 °C"
  "(25 °C)", "(°F)"                            => "77 °F"
  "-300 °C", "K"                               => "-26.85 K"
  "20 deltaC", "°F"                            => "36 °F"
  "20 °C", "deltaF"                            => "36 Δ°F"
  "2 °C/min", "°F/h"                           => "216 °F/h"
  "6.5 K/km", "°C / 100 m"                     => "0.65 °C/100 m"
  "300 K × 2", "K"                             => "600 K"
  "2 L × -300 °C", "kg"                        => "mismatched"
  "2 L ÷ 0 °C", "kg"                           => "mismatched"
  "25 °C", "kg"                                => "mismatched"
}

test "a meaning that has no answer says why" {
  for (quantity, target, sense, reason) in [
    ("2 × -300 °C", "K", Sense.reading, "−300 °C is below absolute zero"),
    ("-460 °F × 2", "K", :reading, "−460 °F is below absolute zero"),
    ("2 K", "-300 °C", :reading, "−300 °C is below absolute zero"),
    ("-1 K × 2", "°C", :reading, "The answer would be below absolute zero"),
    (
      "2 ÷ -273.15 °C",
      "1/K",
      :reading,
      "As a reading, −273.15 °C is zero, and nothing can be divided",
    ),
    ("2 × 0 °C", "K", :change, "As a change, 0 °C is zero, and multiplying by zero"),
    ("2 × -40 °C", "K", :change, "As a change, −40 °C has a minus sign"),
  ] {
    expect result_of(quantity, target, sense).starts_with(reason)
  }
}
