import ../reading/parser { read_definition, read_quantity, read_target }
import ../reading/samples { pick }
import ../units/standard { standard_catalog }
import ../units/writing
import ./asking { conversion_of, converted_back, result_of }
import ./attempt { Attempt }
import ./question { Question }
import ./samples/degree_problems { DegreeProblem }
import ./way_back { way_back }

fn amount_of(question: Question) -> Fraction? {
  Attempt(standard_catalog, question).conversion()?.outcome.amount()
}

test "a number that's given without asking is the same for a reading as for a change" (
  problem: DegreeProblem,
) {
  amount = amount_of(problem.as_typed())
  expect amount is none
    or (amount == amount_of(problem.in_absolutes()) and amount == amount_of(problem.in_steps()))
}

test "a reading gets the answer that kelvins would, and a change the one that Δ°C would" (
  problem: DegreeProblem,
) {
  typed = problem.as_typed()
  expect Attempt(standard_catalog, typed).is_doubtful()
  expect amount_of(Question { ..typed, sense: :change }) == amount_of(problem.in_steps())
  reading = amount_of(Question { ..typed, sense: :reading })
  if problem.is_possible() {
    expect reading is not none and reading == amount_of(problem.in_absolutes())
  } else {
    expect reading is none
  }
}

fn meanings(quantity: Str, target: Str) -> Text {
  unasked = result_of(quantity, target)
  (reading, change) =
    (result_of(quantity, target, sense: :reading), result_of(quantity, target, sense: :change))
  if unasked == "asks" { return "{reading} | {change}" }
  if reading == unasked and change == unasked { unasked } else { "the choice mattered" }
}

test meanings {
  "1 mol × 8.314 J/mol K × 25 °C ÷ 1 atm", "L" => "24788191/1013250 L | 8314/4053 L"
  "100 g × 4.184 J/g °C × 25 °C", "kJ"         => "124.74596 kJ | 10.46 kJ"
  "2 L × 50 °C ÷ 25 °C", "L"                   => "12926/5963 L | 4 L"
  "300 K × 2", "°C"                            => "326.85 °C | 600 °C"
  "(300 K × 2)", "°C"                          => "326.85 °C | 600 °C"
  "300 K × 1", "°C"                            => "26.85 °C | 300 °C"
  "5 °C/min × 2 min", "°F"                     => "-441.67 °F | 18 °F"
  "25 °C", "1/K"                               => "flipped 20/5963 per K | flipped 0.04 per K"
  "0 °C", "1/K"                                => "flipped 20/5463 per K | 1 ÷ 0"
  "-273.15 °C", "1/K"                          => "1 ÷ 0 | flipped -20/5463 per K"
  "0.01 /K", "°C"                              => "flipped -173.15 °C | flipped 100 °C"
  "596.3 K", "25 °C"                           => "2 × 25 °C | 23.852 × 25 °C"
  "596.3 J", "°C × 2 J/K"                      => "25 °C × 2 J/K | 298.15 °C × 2 J/K"
  "(2 mol)(0 °C)", "mol K"                     => "546.3 mol·K | 0 mol·K"
  "25 × (°C)", "1/K"                           => "flipped 20/5963 per K | flipped 0.04 per K"
  "0 °C (0 °C)", "K^2"                         => "74610.9225 K² | 0 K²"
  "-40 °F × 2", "°R"                           => "839.34 °R | -80 °R"
  "2 × -40 °C", "K"                            => "466.3 K | -80 K"
  "2 × -(40 °C)", "K"                          => "466.3 K | -80 K"
  "-80 J", "J/K × -40 °C"                      => "-1600/4663 J/K × -40 °C | 2 J/K × -40 °C"
  "2 × 0 °C", "K"                              => "546.3 K | 0 K"
  "25 °C × 0", "K"                             => "0 K | 0 K"
  "0 °C × 2 × 0", "K"                          => "0 K | 0 K"
  "300 K × 0", "°C"                            => "-273.15 °C | 0 °C"
  "2 mol × 0 × °C", "mol K"                    => "0 mol·K"
  "25 °C × -2", "K"                            => "-596.3 K | -50 K"
  "(-40 K)", "°C"                              => "-313.15 °C"
  "100 g × 4.184 J/g °C × 25 Δ°C", "kJ"        => "10.46 kJ"
  "350 °F", "°C"                               => "530/3 °C"
  "(25 °C)", "(°F)"                            => "77 °F"
  "-300 °C", "K"                               => "-26.85 K"
  "20 deltaC", "°F"                            => "36 °F"
  "20 °C", "deltaF"                            => "36 Δ°F"
  "2 °C/min", "°F/h"                           => "216 °F/h"
  "6.5 K/km", "°C / 100 m"                     => "0.65 °C/100 m"
  "300 K × 2", "K"                             => "600 K"
  "2 L × -300 °C", "kg"                        => "mismatch"
  "2 L ÷ 0 °C", "kg"                           => "mismatch"
  "25 °C", "kg"                                => "mismatch"
}

test "a meaning that has no answer says why" {
  for (quantity, target, sense, reason) in [
    ("2 × -300 °C", "K", Sense.reading, "−300 °C is below absolute zero"),
    ("-460 °F × 2", "K", :reading, "−460 °F is below absolute zero"),
    ("2 K", "-300 °C", :reading, "−300 °C is below absolute zero"),
    ("-1 K × 2", "°C", :reading, "The answer would be below absolute zero"),
    (
      "2 ÷ -273.15 °C",
      "1/K",
      :reading,
      "As a reading, −273.15 °C is zero, and nothing can be divided",
    ),
    ("2 K", "2 × 0 °C", :change, "As a change, 0 °C is zero, and multiplying by zero"),
    ("2 ÷ 0 °C", "1/K", :change, "As a change, 0 °C is zero, and nothing can be divided"),
    ("2 × 0 °C ÷ 0 °C", "1", :change, "Nothing can be divided by zero."),
    ("2 × -273.15 °C", "K", :reading, "As a reading, −273.15 °C is zero, and multiplying by zero"),
    ("2/-40 °C", "1/K", :change, "As a change, −40 °C has a minus sign, and needs brackets"),
    ("2 K", "-40 °C", :change, "As a change, −40 °C has a minus sign, and needs brackets"),
  ] {
    expect result_of(quantity, target, sense: sense).starts_with(reason)
  }
}

fn check_way_back(there: Conversion) {
  returned = converted_back(there)
  expect (returned.outcome.amount(), returned.to.size, returned.to.zero)
    == (there.quantity.amount, there.from.size, there.from.zero)
  expect way_back(standard_catalog, there)?.sense == there.target.sense
}

test "whichever sense is chosen, converting back returns the original" (
  problem: DegreeProblem,
  sense: Sense,
) {
  there = Attempt(standard_catalog, Question { ..problem.as_typed(), sense }).conversion()
  if there?.answer() is not none and there is some(shown) { check_way_back(shown) }
}

const factors: List<Str> = "°C|°F|K|deltaC|1|3|1 °C|20 °C|0 °C|0 s|-4 °F|2 K|-3 K|-1|-2 °C/min|5 min|s|°C/min|2 °C/min|1/°F|(°C)|(7 °C)^2".split_text(
  "|"
)

const signs: List<Str> = [" × ", " ÷ ", "/", " / ", " "]

data Factor { sign: u8, choice: u8, has_brackets: Bool }

fn jumble(first: u8, rest: [Factor]) -> Text {
  pick(factors, first)
    + rest.first_items(3)
      .map(factor => {
        text = pick(factors, factor.choice)
        pick(signs, factor.sign) + if factor.has_brackets { "({text})" } else { text }
      })
      .join("")
}

test "any jumble of degrees that gets an answer converts back, and can be typed again" (
  first: u8,
  rest: List<Factor>,
  sense: Sense,
) {
  typed = jumble(first, rest)
  units = (read_target(standard_catalog, typed) catch _ { return }).ratio().terms
  dimension = standard_catalog.dimension_of(units)
  for degree in ["K", "°F"] {
    other = "{degree}^{dimension.power("temperature")} h^{dimension.power("time")}"
    for (quantity, target) in [(typed, other), ("900 {other}", typed), (typed, typed)] {
      question = Question { quantity, target, sense }
      there = Attempt(standard_catalog, question).conversion() else continue
      if there.answer() is none { continue }
      check_way_back(there)

      // The slider does this.
      retyped = writing.field_text(standard_catalog, there.quantity)
      expect amount_of(Question { quantity: retyped, target, sense: there.target.sense })
        == there.outcome.amount()
    }
  }
}

test "a change, or a degree that isn't in doubt, is worth what it is in a definition" (
  is_negative: Bool,
  first: u8,
  rest: List<Factor>,
) {
  typed = "{if is_negative { "-" } else { "" }}{jumble(first, rest)}"
  defined = (read_definition(standard_catalog, typed) catch _ { return }).ratio()
  dimension = standard_catalog.dimension_of(defined.terms)
  steps = "deltaC^{dimension.power("temperature")} s^{dimension.power("time")}"
  expect amount_of(Question { quantity: typed, target: steps, sense: :change })
    == standard_catalog.size_of(defined)
}

test "in any jumble, with minuses and zeros, a change gets just the number that Δ°C would" (
  first: u8,
  rest: List<Factor>,
) {
  typed = jumble(first, rest)
  units = (read_quantity(standard_catalog, typed) catch _ { return }).ratio().terms
  dimension = standard_catalog.dimension_of(units)
  target = "deltaC^{dimension.power("temperature")} s^{dimension.power("time")}"
  expect amount_of(Question { quantity: typed, target, sense: :change })
    == amount_of(Question { quantity: typed.replace("°", "Δ°"), target })
}

fn typed_back(quantity: Str, target: Str, sense: Sense) -> Text {
  back =
    way_back(standard_catalog, conversion_of(quantity, target, sense: sense)) else return "none"
  "{back.quantity} → {back.target}, {back.sense?.name else "no sense"}"
}

test typed_back {
  "2 L × 50 °C ÷ 25 °C", "L", :reading => "12926/5963 L → L × 50 °C ÷ 25 °C, reading"
  "2 L × 50 °C ÷ 25 °C", "L", :change  => "4 L → L × 50 °C ÷ 25 °C, change"
  "25 °C", "1/K", :reading             => "20/5963 per K → °C, reading"
  "3 (0 °C)", "K", :change             => "0 K → °C × 1, change"
  "5 × 1 K", "°C", :change             => "5 °C → 1 × 1 K, change"
  "6.5 K/km", "°C/100 m", :reading     => "0.65 Δ°C/100 m → K/km, no sense"
}

// Each has more in it than the reading at @.
const products: List<Str> = [
  "@ × 0.1 kJ/K", "0.1 kJ/K × @", "@ × 1", "@ × mol", "@/2 atm", "@ ÷ -4 s", "(@) mol", "@ (2 mol)",
  "(@ × 3) × 2 s", "@ / 50 °C", "@ × 0", "(@)^2 × 3", "-(@) × 2",
]

const bracket_places: List<Str> = [
  "#", "# × 7 g", "#(7 g)", "#^1", "7 g × #", "7 g ÷ #", "7 g / #", "7 g (#)", "(#)",
]

test "a minus before a bracket with more than a reading turns the sign, and nothing else" (
  product: u8,
  place: u8,
  tenths: i16,
  spelling: u8,
  sense: Sense,
) {
  reading = pick(["# °C", "#°F", "# degrees Celsius", "# (°C)"], spelling)
  bracket = "({pick(products, product).replace("@", reading.replace("#", "{tenths}e-1"))})"
  plain = pick(bracket_places, place).replace("#", bracket)
  signed = pick(bracket_places, place).replace("#", "-{bracket}")
  units = (read_quantity(standard_catalog, plain) catch _ { return }).ratio().terms
  other = writing.ratio_text(standard_catalog, Ratio { terms: units }).replace("°", "Δ°")
  check_opposite(
    Question { quantity: signed, target: other, sense },
    Question { quantity: plain, target: other, sense },
  )
  check_opposite(
    Question { quantity: other, target: "1 × {signed}", sense },
    Question { quantity: other, target: "1 × {plain}", sense },
  )
}

fn check_opposite(signed: Question, plain: Question) {
  expect (signed, amount_of(signed)) == (signed, amount_of(plain)?.negated())
  there = Attempt(standard_catalog, signed).conversion() else return
  if there.answer() is not none { check_way_back(there) }
}
