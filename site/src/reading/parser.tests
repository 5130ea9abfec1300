import ../numbers/numerals
import ../units/standard { standard_catalog }
import ./helpers { blamed }
import ./samples { Given, pick }

// Spells out what was read, as the number and then each unit with its power.
fn spelled(text: Str) -> Text {
  ratio = read_definition(standard_catalog, text).ratio()
  terms = ratio.terms.map(
    term => " {numerals.with_power(standard_catalog.symbol(term.unit), term.power)}"
  )
  numerals.exact(ratio.value()) + terms.join("")
}

expect spelled(each("3 gal/min/ft^2", "3 gallons per minute per square foot", "3 gal/(min·ft²)"))
  == "3 gal min⁻¹ ft⁻²"

expect spelled(each("J/kg·K", "J/kg K", "J/kg-K", "J kg-1 K-1")) == "1 J kg⁻¹ K⁻¹"
expect spelled("J/kg*K") == "1 J kg⁻¹ K"
expect spelled(each("8 L/100 km", "8 liters per hundred kilometers")) == "0.08 L km⁻¹"
expect spelled("(3 m/s)^2 × 2 kg ÷ 4 m/s") == "4.5 m² s⁻² kg m⁻¹ s"
expect spelled("-40 degrees Fahrenheit") == "-40 °F"
expect spelled("2 kilowatt-hours") == "2 kWh"
expect spelled("12 fl. oz.") == "12 fl oz"
expect spelled(each("per second", "1/s", "/s")) == "1 s⁻¹"
expect spelled("3 m/2/3") == "0.5 m"
expect spelled("3 g per 2/3 cup") == "4.5 g cup⁻¹"
expect spelled(each("6 g / 2 g/mol", "6 g\u{a0}/\t2 g per mol", "6 g / 2 g /mol")) == "3 g g⁻¹ mol"

expect spelled(
  each(
    "6 g/ 2 g/mol",
    "6 g /2 g/mol",
    "6 g per 2 g/mol",
    "6 g./ 2 g/mol",
    "6 g / 2 g / mol",
    "3 g / g/mol",
  )
) == "3 g g⁻¹ mol⁻¹"

expect spelled(" / 2 m/s") == "0.5 m⁻¹ s⁻¹"
expect spelled("12 m ÷ 2 m / s") == "6 m m⁻¹ s"
expect spelled(each("12 m ÷ 2 s / 3 s", "12 m ÷ 2 s / (3 s)")) == "2 m s⁻¹ s⁻¹"
expect spelled("35 parts per thousand") == "0.035"
expect spelled("0 m") == "0 m"
expect spelled(each("5 ft 11 in", "5 ft, 11 in", "5'11\"", "11 inches and 5 feet")) == "71 in"
expect spelled("-1 lb 2 1/2 oz") == "-18.5 oz"
expect spelled("21 mi / 3 h 30 min") == "0.1 mi min⁻¹"

expect blamed(read_definition, "6 ft-2 in") == "-2" and blamed(read_definition, "7lbs.6oz.") == ".6"

expect blamed(read_definition, each("6 ft^-2 in", "100 ft2 in", "5 M-1 cm-1", "3 m-3 m3", "kg1 m2"))
  == "nothing"

expect blamed(read_definition, "2 kg·m · 30 cm·s") == "· 30"
expect blamed(read_definition, each("3 parts", "3 parts per hour")) == "parts"
expect blamed(read_definition, "3 gal/mnt") == "mnt"
expect blamed(read_definition, "5 ft 11") == "11"
expect blamed(read_definition, "1 s × 5 ft 3 kg") == "5 ft 3 kg"
expect blamed(read_definition, "2 m 3 m") == "2 m 3 m"
expect blamed(read_definition, "20 °C + 5 °F") == "20 °C + 5 °F"
expect blamed(read_definition, "3 gal/") == "/"
expect blamed(read_definition, "3 gal/(min") == "(min"
expect blamed(read_definition, "(".repeat(1000)) == "("
expect blamed(read_definition, "3 gal)") == ")"
expect blamed(read_definition, "1 000 m") == "000"
expect blamed(read_definition, each("3 m/0 s", "3 m / 0 s", "3 m ÷ 0 s")) == "0 s"
expect blamed(read_definition, "3 m × (0 s)^-1") == "(0 s)^-1"
expect blamed(read_definition, "3 m × 0") == "3 m × 0"
expect blamed(read_definition, "2 s m^25") == "m^25"
expect blamed(read_definition, "((9e99)^99)^99") == "(9e99)^99"
expect blamed(read_definition, "(1.234567891)^99".repeat(49)) == "(1.234567891)^99"
expect read_target(standard_catalog, each("", "·", "0 m", "-m")) fails Problem { .. }

test "a spaced slash divides as ÷ and brackets do" (
  opening: u8,
  first: Given,
  divisors: List<Given>,
  ending: u8,
) {
  rest = pick(["", " / s", " / kg/s", " × 3 m/s", " * kg", " ÷ 3 m/s"], ending)
  start = pick(["", "3 m × ", "3 m ÷ "], opening) + first.text()
  var slashed = copy start, bracketed = copy start, signed = copy start
  for divisor in divisors.first_items(2) {
    slashed += " / {divisor.text()}"
    bracketed += " / ({divisor.text()})"
    signed += " ÷ {divisor.text()}"
  }

  expect spelled(slashed + rest) == spelled(bracketed + rest)
  expect spelled("({slashed}){rest}") == spelled("({signed}){rest}")
  expect read_target(standard_catalog, slashed + rest).ratio()
    == read_target(standard_catalog, bracketed + rest).ratio()
}

const pieces: List<Str> =
  "0|2|1/3|m|ft|in|°C|s| |/| / |×|÷|+|-|(|)|^|²|⁻|sq |'|.|,|e".split_text("|")

test "any jumble is either read or refused, with a part of it to blame" (choices: List<u8>) {
  _ = blamed(read_definition, choices.map(choice => "{pieces[choice % pieces.size]}").join(""))
}

test "every sign for multiplying multiplies, unless it's refused" {
  (sign, left) = (each("×", "*", " x ", " times ", "·", "⋅"), each("2 m", "m", "(2 m)", "3 s/m"))
  for right in ["30 cm", "½ ft", "hundred cm", "10^3 mm", "5 ft 3 in"] {
    for space in ["", " "] {
      typed = [left, sign, right].join(space)
      found = spelled(typed) catch _ {
        expect sign is "·" | "⋅"
        continue
      }

      expect found == spelled("({left}) × ({right})")
    }
  }
}

test "a number means the same however it's spelled, wherever it stands" {
  (spelling, plain) =
    each(("½", "0.5"), ("2½", "2.5"), ("2 ¾", "2.75"), ("2 1/2", "2.5"), ("2-3/4", "2.75"))
  for before in ["", "-", "3 g × ", "3 g ÷ ", "3 g / ", "3 g per ", "3 g/", "5 ft "] {
    // Slashes that touch divide in turn, so there a fraction can't have one of its own.
    if before.ends_with("/") and spelling.has('/') { continue }
    for after in [" in", "in/s", " thousand in", " in × 10^3"] {
      expect spelled(before + spelling + after) == spelled(before + plain + after)
    }
  }

  expect spelled("{spelling} × 10^3 in") == spelled("{plain}e3 in")
}

test "powers that are too long together are refused before the rest are worked out" {
  sign = each(" ", " × ", " ÷ ", "/", " / ", " / 2 ", " m + ", " m × 2 ")
  power =
    each("(1.234567891)^99", "(7777777793)^-99", "((1.234567891)^9)^11", "cubic (1.234567891)^33")
  expect read_definition(standard_catalog, (power + sign).repeat(8) + power) fails problem
    and problem.message == "These numbers are too long to work with."
    and problem.to <= 3 * (power + sign).size
}

expect spelled("3/4 × 10^3 m") fails Problem {
  message: "Write “(3/4) × 10^3” to multiply the whole fraction, or “3/4e3” to put the power under the bar.",
  ..,
}

expect spelled(each("3/4 × 1000 m", "3/4 × 1e3 m", "¾ × 10^3 m", "3 × 10^3/4 m")) == "750 m"

const fractions: List<(Str, Str)> = [
  ("3", "4"), ("1", "6.02"), ("1,500", "1,000"), ("2e3", ".5"), ("3", "4e2"), ("10^2", "10^4"),
]

const times_signs: List<Str> = " × |×|*| * |x| x | X | times |·| ⋅ ".split_text("|")
const powers: List<Str> = ["10^3", "10³", "10**23", "10^-2", "10^(-1)", "10⁻⁹"]

test "a fraction before a power of ten is refused, with a way to write each meaning" (
  fraction: u8,
  sign: u8,
  power: u8,
  place: u8,
) {
  (top, bottom) = fractions[fraction % fractions.size]
  number = "{top}/{bottom}{pick(times_signs, sign)}{pick(powers, power)}"
  before = pick(["", "-", "2 g × ", "2 g ÷ ", "2 g / ", "2 g per ", "5 ft "], place)
  typed = "{before}{number} in"
  expect blamed(read_definition, typed) == number
  expect read_target(standard_catalog, typed) fails Problem { .. }

  hint = { spelled(typed) } catch problem { problem.message }
  [_, above, _, below, _] = hint.replace("”", "“").split_text("“") else panic("{hint}")
  expect spelled("{above} in") == spelled("({top}) ÷ ({bottom}) × ({pick(powers, power)}) × in")
  expect spelled("{below} in") == spelled("({top}) ÷ ({bottom}) ÷ ({pick(powers, power)}) × in")
}

const divisions: List<Str> = "/1| / 2| ÷ 2| per 2| PER 2| × 1/2| × 1 1/2| × 1/(2)".split_text("|")

test "a text is refused for its slashes just when it has over thirty, however they're written" (
  choices: List<u8>,
  count: u8,
) {
  slashes = List.filled_by(count % 60, at => pick(divisions, choices.get(at) else u8(at)))
  typed = "1 percent" + slashes.join("")
  expect (blamed(read_definition, typed) == "nothing") == (slashes.size <= 30)
  is_refused = {
    read_target(standard_catalog, typed).ratios.is_empty()
  } catch problem {
    problem.message.starts_with("There are too many slashes.")
  }

  expect is_refused == (slashes.size > 30)
}

const figures: List<(Str, Str)> = [
  ("6.02", "6.02"), ("1,500", "1500"), (".5", "0.5"), ("2 1/2", "2.5"), ("2-3/4", "2.75"),
  ("2½", "2.5"), ("2 ¾", "2.75"), ("½", "0.5"),
]

// How the text is read as a quantity, a definition and a target, each of which may refuse it.
fn readings(text: Str) -> (Quantity?, Quantity?, Measure?) {
  (
    some(read_quantity(standard_catalog, text)) catch _ { none },
    some(read_definition(standard_catalog, text)) catch _ { none },
    some(read_target(standard_catalog, text)) catch _ { none },
  )
}

test "a number and its power of ten are one number, with any sign for times, wherever it stands" (
  number: u8,
  sign: u8,
  power: u8,
  place: u8,
  unit: u8,
) {
  (spelling, plain) = figures[number % figures.size]
  before = pick(["", "-", "2 g × -", "2 g ÷ ", "2 g / ", "2 g per ", "2 g/", "5 ft "], place)
  after = pick([" in", " °C", " g/mol", " × 3 s", "/4 in", " thousand"], unit)

  // Slashes that touch divide in turn, so there a fraction can't have one of its own.
  if before.ends_with("/") and spelling.has('/') { return }
  times = pick(times_signs + ["X", "times", " Times ", "⋅"], sign)
  exponent = pick(["3", "3", "23", "-2", "-1", "-9"], power)
  expect readings("{before}{spelling}{times}{pick(powers, power)}{after}")
    == readings("{before}{plain}e{exponent}{after}")
}

test "a slash and a digit after a power divide, unless it's ^1, which is refused as a root is" (
  place: u8,
  base: u8,
  divisor: u16,
) {
  start = pick(["", "4 ", "-4 g/", "4 g × ", "4 g ÷ 2 "], place)
    + pick(["m", "Hz", "(3 m/s)", "square ft", "(10)"], base)
  expect readings("{start}^1/{divisor}") == readings("{start}^(1/{divisor})")
  for power in ["^2", "^-1", "^11", "^(1)", "**1", "¹", "^1 "] {
    expect readings("{start}{power}/{divisor}") == readings("{start}{power} per {divisor}")
  }
}

expect spelled(each("10^1/2 m", "3 × 10^1/2 m")) fails Problem { .. }
expect spelled(each("3 m^1/s", "6 m^1/ 2 s", "6 m^1/(2 s)")) == "3 m s⁻¹"
