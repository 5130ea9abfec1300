import ../reading/samples { Given, pick }
import ../units/standard { standard_catalog }
import ./asking { attempt_at, converted_back, result_of }

fn offered(quantity: Str, target: Str) -> Text {
  attempt = attempt_at(quantity, target)
  if attempt.verdict is :second_reading(reading) { return reading.quantity }
  if attempt.conversion()?.is_flipped() == true { "flipped" } else { "nothing" }
}

test offered {
  "120 miles/60 miles per hour", "h"  => "120 miles ÷ 60 miles per hour"
  "2 × (25 µg /58.44 µg/ mol)", "mol" => "2 × (25 µg ÷ 58.44 µg/mol)"
  "9 J/4 (N m/s) s/kg", "kg"          => "9 J ÷ 4 (N m/s) s/kg"
  "1 h/7 min 30 s/mi", "mi"           => "1 h ÷ 7 min 30 s/mi"
  "25 g/2/58.44 g/mol", "mol"         => "25 g/2 ÷ 58.44 g/mol"
  "25 g / 58.44 g / mol / 2", "mol"   => "25 g ÷ 58.44 g/mol / 2"
  "40 L / 8 L / 100 km", "km"         => "40 L ÷ 8 L/100 km"
  "40 L ÷ 8 L / 100 km", "km"         => "40 L ÷ 8 L/100 km"
  "40 L ÷ 8 L / (100 km)", "km"       => "40 L ÷ 8 L/(100 km)"
  "40 L / 8 L^1 / 100 km", "km"       => "40 L ÷ 8 L^1 per 100 km"
  "10^1 / 2 cup", "mL"                => "(10^1 / 2) cup"
  "0 g/58.44 g/mol", "mol"            => "0 g ÷ 58.44 g/mol"
  "-3 /4 in", "mm"                    => "-3/4 in"
  "1 / 2 cup/min", "mL/s"             => "1/2 cup/min"
  "1 / 2 per 5 s", "Hz"               => "1/2 per 5 s"
  "1 / 2 million gal", "L"            => "1/2 million gal"
  "2 million / 4 gal", "L"            => "(2 million / 4) gal"
  "1/2 / 2 cup", "mL"                 => "(1/2 / 2) cup"
  "1 / 2 in × 3 / 4 in", "mm^2"       => "1/2 in × 3/4 in"
  "1 / 2 cup × 6 s × 1 / 3 s", "mL"   => "1/2 cup × 6 s × 1 / 3 s"
  "1 / -2 cup", "mL"                  => "(1 / -2) cup"
  "3 × -1 / 2 cup", "mL"              => "3 × -1/2 cup"
  "-445 kJ / -890 kJ / mol", "mol"    => "-445 kJ ÷ -890 kJ/mol"
  "40 L ÷ 8 L / -100 km × 2", "km"    => "40 L ÷ 8 L/(-100 km) × 2"
  "4 m ÷ 2 m / -1 h 30 min", "h"      => "4 m ÷ 2 m/(-1 h 30 min)"
  "1 / -2 °C/min", "K/s"              => "(1 / -2) °C/min"
  "30 mi / 2 gal", "L/100 km"         => "flipped"
  "40 L / 8 L/100 km", "1/km"         => "flipped"
  "25 g/(58.44 g)/mol", "mol"         => "flipped"
  "1 per 2 s", "s"                    => "flipped"
  "1 ÷ 2 s", "s"                      => "flipped"
  "1 cup", "1 / 2 cup"                => "flipped"
  "1 / 2 cup", "g"                    => "nothing"
}

test "a negative reading is flipped as it's written, and a change gets its second reading" {
  question = Question { quantity: "-30 K / -2 °C / min", target: "min" }
  reading = Attempt(standard_catalog, Question { ..question, sense: :reading })
  change = Attempt(standard_catalog, Question { ..question, sense: :change })
  expect reading.conversion()?.is_flipped() == true
  further_on = Question { quantity: "1 / 2 per -5 °C", target: "1/K", sense: :reading }
  expect Attempt(standard_catalog, further_on).conversion()?.is_flipped() == true
  expect change.verdict is :second_reading(offer) and offer.quantity == "-30 K ÷ -2 °C/min"
}

const numbers: List<Str> = ["1", "3", "58.44", "2e3", "½", "million"]
const units: List<Str> = ["g", "mi", "cup", "kg m", "(m/s)"]
const rates: List<Str> = ["mol", "100 h", "(mol K)", "s^2", "mol/K"]
const loose_slashes: List<Str> = [" / ", "/ ", " /"]
const slashes: List<Str> = ["/", " / ", "/ ", " /"]
const inner_slashes: List<Str> = ["/", " / ", "/ ", " /", " per "]

type Form = fraction | division(rate: u8, inner_slash: u8)

// A fraction of a unit or a division by a rate, spaced in any way.
data SlashProblem { top: u8, slash: u8, bottom: u8, unit: u8, form: Form }

// Gives what a student types, and what she means by it.
fn SlashProblem.texts(self) -> (Text, Text) {
  (top, bottom, unit) = (pick(numbers, @top), pick(numbers, @bottom), pick(units, @unit))
  match @form {
    :fraction =>
      ("{top}{pick(loose_slashes, @slash)}{bottom} {unit}", "({top} {unit}) ÷ ({bottom})")
    :division(rate, inner) => (
      "{top} {unit}{pick(slashes, @slash)}{bottom} {unit}{pick(inner_slashes, inner)}{pick(rates, rate)}",
      "({top} {unit}) ÷ ({bottom} {unit}) × ({pick(rates, rate).replace("/", " ")})",
    )
  }
}

test "homework gets the number that was meant, at once or by the button" (
  problem: SlashProblem,
  is_twice: Bool,
) {
  var (typed, plain) = problem.texts()
  if is_twice { (typed, plain) = ("{typed} * {typed}", "({plain})^2") }
  meant = parser.read_definition(standard_catalog, plain)
  attempt = attempt_at(typed, writing.target_text(standard_catalog, meant.measure))
  answered = if attempt.verdict is :second_reading(reading) {
    Attempt(standard_catalog, reading)
  } else {
    attempt
  }

  expect answered.conversion()?.outcome == :converted(meant.amount)
}

test "any reading that's offered converts without a flip" (first: Given, rest: List<(u8, Given)>) {
  signs = ["/", " / ", "/ ", " /", " ÷ ", " × "]
  typed = first.text()
    + rest.first_items(2).map(((sign, given)) => pick(signs, sign) + given.text()).join("")
  attempt = attempt_at(typed, "({typed})^-1")
  if attempt.verdict is :second_reading(reading) {
    expect Attempt(standard_catalog, reading).conversion()?.outcome is some(:converted(_))
  } else if attempt.quantity is :understood(_) {
    expect attempt.conversion()?.answer() is not none
  }
}

test "whatever is divided by a slash converts back to the original, flipped or not" (
  first: Given,
  slash: u8,
  divisor: Given,
  is_flipped: Bool,
) {
  divided = "{first.text()}{pick(slashes, slash)}{divisor.text()}"
  other = "({divided})^{if is_flipped { -1 } else { 1 }} × 7"
  for (quantity, target) in [(divided, other), (other, divided)] {
    there = attempt_at(quantity, target).conversion() else continue
    returned = converted_back(there)
    expect (returned.outcome.amount(), returned.to.size) == (there.quantity.amount, there.from.size)
    expect returned.to.dimension.matches(there.from.dimension)
  }
}

test "a blank field is waited for, and isn't a mistake" {
  attempt = attempt_at(each("", " \t"), each("", "  "))
  expect attempt.quantity == :blank and attempt.target == :blank and attempt.conversion() is none
}

expect result_of(each("6ft-0in", "6 ft-2 in", "6ft1", "5ft1½in"), "in") == "unread"
expect result_of("7lbs.6oz.", "oz") == "unread"

test "however a mixed form is spaced, it gets its own number or none" {
  (large, small, size) = each(("ft", "in", 12), ("long ton", "lb", 2240))
  (half, decimals) = each(("", ""), ("½", ".5"), (" 1/2", ".5"))
  for space in ["", " "] {
    for joint in ["", " ", "-", ".", ". ", ", ", "+"] {
      for count in 0..12 {
        typed = "6{space}{large}{joint}{count}{half}{space}{small}"
        found = result_of(typed, small)
        if found is "unread" | "mismatch" and joint is "" | "-" | "." { continue }
        expect (typed, found) == (typed, "{6 * size + count}{decimals} {small}")
      }
    }
  }
}

expect result_of("2 m · 30 cm", "cm") == "unread"
expect result_of("60 mi/h · 30 min", "mph") == "unread"

expect result_of("2 1/2 × 10^3 m", "m") == "2500 m"
expect result_of("60 g/½ cup", "g/cup") == "120 g/cup"

expect result_of(each("3/4 × 10^3 m", "3/4*10^3 m", "1/6.02 × 10^23 m"), "m") == "unread"
expect result_of("(3/4) × 10^3 m", "m") == "750 m"
expect result_of("3/4e3 m", "m") == "0.00075 m"
expect result_of("12 g/6.02 × 10^23", "g") == result_of("12 g ÷ 6.02e23", "g")
expect result_of("3 / 4 × 10^3 s", "Hz") == "0.00075 Hz"

test "a field holds thirty slashes, and no more" {
  expect result_of("1 m" + "/1".repeat(30), "m") == "1 m"
  expect attempt_at("1 m" + "/1".repeat(31), "m").quantity is :unreadable(problem)
    and problem.message == "There are too many slashes. The most is 30, counting ÷ and “per”."
}

expect result_of("1 mol × 8.314 J/mol K × 25 °C ÷ 1 atm", "L") == "asks"
expect result_of("25 °C", "1/K") == "asks"
expect result_of("300 K × 2", "°C") == "asks"

test "a power of ten stays with its number after a capital X or the word “times”" {
  quantity = each("18 g/6.02 X 10^23", "18 g/6.02X10^23", "18 g ÷ 6.02 times 10^23")
  expect result_of(quantity, "g") == result_of("18 g ÷ 6.02e23", "g")
}

expect result_of("2.5 X 10^2 °C", "°F") == "482 °F"
expect result_of("1 m / 2 1/2 × 10^3", "m") == "0.0004 m"
expect result_of("3/4 X 10^3 m", "m") == "unread"
