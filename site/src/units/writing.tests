import ../numbers/fraction { ten_to }
import ../numbers/samples { ratio_of }
import ../reading/parser { read_definition, read_quantity, read_target }
import ../reading/samples as typing { Given, pick }
import ./standard { standard_catalog }

fn quantity_of(top: Int, bottom: Int, target: Str) -> Quantity {
  Quantity { amount: ratio_of(top, bottom), measure: read_target(standard_catalog, target) }
}

fn shown(top: Int, bottom: Int, target: Str) -> (Text, Bool) {
  written = write(standard_catalog, quantity_of(top, bottom, target), digits: 4)
  (written.text(), written.is_rounded)
}

expect shown(5, 2, "gallons per minute per square foot") == ("2.5 gal/(min·ft²)", false)
expect shown(2, 3, "L/100km") == ("0.6667 L/100 km", true)
expect shown(4, 1, "250 mL") == ("4 × 250 mL", false)
expect shown(4, 1, "1/s") == ("4 per s", false)
expect shown(143, 2, "inches and feet") == ("5 ft 11.5 in", false)
expect shown(-3, 1, "ft + in") == ("−0 ft 3 in", false)
expect shown(719_999, 10_000, "ft + in") == ("6 ft 0 in", true)
expect shown(71_999_999, 10_000, "h + min + s") == ("2 h 0 min 0 s", true)
expect shown(740_705, 1, "h + min") == ("12,345 h 5 min", false)
expect shown(450, 1, "min + s per mi") == ("7 min 30 s/mi", false)
expect shown(50, 1, "m + in") == ("1 m 10.63 in", true)

// 3.2806 ft rounds to 3.281, which is a little more than a meter, and that little isn't real.
expect shown(32_806, 10_000, "m + ft") == ("1 m 0 ft", true)

test "a part that's too long to show is only cut short in an answer that's marked as rounded" {
  quantity = Quantity { amount: ten_to(30), measure: read_target(standard_catalog, "ft + in") }
  rounded = write(standard_catalog, quantity, digits: 4)
  expect (rounded.text(), rounded.is_rounded) == ("8.33333333333 × 10²⁸… ft 4 in", true)
  expect write(standard_catalog, quantity).text() == "83333333333333333333333333333 ft 4 in"
}

fn answered(top: Int, bottom: Int, target: Str) -> Text {
  write_answer(standard_catalog, quantity_of(top, bottom, target), 4).text()
}

test answered {
  1, 1, "days"              => "1 day"
  0, 1, "day"               => "0 days"
  -1, 1, "day"              => "−1 days"
  1, 2, "cup"               => "0.5 cups"
  100_001, 100_000, "day"   => "1.000 days"
  2, 1, "century"           => "2 centuries"
  2, 1, "short ton"         => "2 tons"
  2, 1, "formula unit NaCl" => "2 formula units NaCl"
  2, 1, "atom of Mg"        => "2 atoms of Mg"
  2, 1, "gauss"             => "2 gauss"
  2, 1, "feet"              => "2 ft"
  2, 1, "btu"               => "2 Btu"
  2, 1, "kilobits"          => "2 kbit"
  2, 1, "furlong^2"         => "2 furlong²"
  2, 1, "furlong/day"       => "2 furlong/day"
  15, 1, "fortnight + day"  => "1 fortnight 1 day"
  30, 1, "fortnight + day"  => "2 fortnight 2 day"
  3, 1, "1/day"             => "3 per day"
  3, 1, "1/(100 day)"       => "3 per 100 days"
  4, 1, "2 cup"             => "4 × 2 cups"
}

test "any standard unit's answer can be typed back in" {
  for unit in standard_catalog.units_in_use() {
    measure = Measure { ratios: [Ratio { terms: [Term { unit }] }] }
    text = write_answer(standard_catalog, Quantity { amount: Fraction(2), measure }, 4).text()
    expect read_definition(standard_catalog, text).measure == measure
  }
}

const mixed_targets: List<Str> = ["ft + in", "h + min + s", "m + ft + in", "mi + ft", "mL + cc"]

test "a mixed answer's written parts add up to it, or nearly if it's marked as rounded" (
  top: i32,
  bottom: u8,
  exponent: i8,
  target: u8,
  digits: Digits?,
) {
  amount = ratio_of(top, Int(bottom) + 1).times(ten_to(exponent % 40))
  measure = read_target(standard_catalog, pick(mixed_targets, target))
  written = write(standard_catalog, Quantity { amount, measure }, digits: digits)
  total = read_definition(standard_catalog, written.text().replace("…", "")).amount
  expect written.is_rounded == (total != amount)

  // A part that's cut short keeps 12 digits, and the last part keeps the chosen number.
  share =
    digits.map(count => ratio_of(5, 1).times(ten_to(-count).plus(ten_to(-12)))) else ratio_of(0, 1)
  expect not amount.abs().times(share).is_below(total.minus(amount).abs())
}

fn words(target: Str) -> Text {
  in_words(standard_catalog, read_target(standard_catalog, target))
}

expect words("gal/min/ft^2") == "gallons per minute per square foot"
expect words("L/100 km") == "liters per 100 kilometers"
expect words("kg m/s^2") == "kilogram meters per second squared"
expect words("GB ÷ 40 Mbps") == "gigabytes divided by 40 megabits per second"
expect words("cup × 1 g/mL") == "cups times 1 gram per milliliter"
expect words("m × 2 s^-1") == "meters times 2 per second"
expect words("kg mph") == "kilogram (miles per hour)"
expect words("g per 1/3 cup") == "grams per 1/3 cups"
expect words("m × 1/3e20 kg") == "meters times about 3.33333333333333 × 10⁻²¹ kilograms"
expect words("250 mL") == "250 milliliters"
expect words("ft + in") == "feet and inches"

test "the words mean what was typed, so two different readings never share them" (
  rest: List<(u8, Given)>,
) {
  signs = [" / ", "/ ", " ÷ ", " * ", " / s / "]
  typed =
    "g" + rest.first_items(2).map(((sign, given)) => pick(signs, sign) + given.text()).join("")
  said = words(typed)
  meant = read_target(standard_catalog, typed).ratio()
  heard =
    read_target(standard_catalog, said.replace("divided by", "÷").replace("about ", "")).ratio()
  expect standard_catalog.dimension_of(heard.terms)
    .matches(standard_catalog.dimension_of(meant.terms))
  share = standard_catalog.size_of(heard).over(standard_catalog.size_of(meant))
  expect if said.contains("about") { numerals.rounded(share, 9).is_one() } else { share.is_one() }
}

test "the words have a power of ten just where an answer does" {
  for exponent in -99..=99 {
    number = read_definition(standard_catalog, "5.97e{exponent}").amount
    answer = numerals.display(number, 6)
    written = if answer.contains("×") { answer } else { numerals.exact(number) }
    for (sign, word) in [("*", "times"), ("÷", "divided by"), ("/", "per")] {
      expect words("m {sign} 5.97e{exponent} kg") == "meters {word} {written} kilograms"
    }
  }
}

test "what's written exactly reads back as the same quantity" (top: i32, bottom: u8) {
  targets = [
    "ft + in",
    "° + arcmin + arcsec",
    "min + s/mi",
    "1/(100 km)",
    "cup × 0.53 g/mL",
    "1/3 L",
    "g per 1/3 cup",
    "g ÷ 0.53 g/mL",
    "1 ÷ 4 s",
    "1",
    "J/kg K",
  ]
  for target in targets {
    quantity = quantity_of(top, Int(bottom) + 1, target)
    read_back = read_definition(standard_catalog, write(standard_catalog, quantity).text())
    expect (read_back.amount, read_back.measure) == (quantity.amount, quantity.measure)
    expect read_target(standard_catalog, target_text(standard_catalog, quantity.measure))
      == quantity.measure
  }
}

expect words("mL/min/100 g") == "milliliters per minute divided by 100 grams"
expect words("J/2 s/3 m") == "joules per 2 seconds divided by 3 meters"
expect words("m/s / 2") == "meters per second divided by 2"
expect words("m s^-1 (500 nm)^-1") == "meters per 500 nanometers per second"
expect words("(m/s / 500 nm)") == "meters per 500 nanometers per second"

test "however it's divided by, a number is written beside its own unit" {
  before = each("m/s", "m s^-1", "per s", "kg × 3 m/s", "kg ÷ 3 m/s", "kg / 3 m/s", "kg/s * m")
  divisor = each("/500 nm", " / 500 nm", " per 500 nm", " ÷ 500 nm", "/(500 nm)")
  for after in ["", "/K", " / K"] {
    typed = before + divisor + after
    expect words(typed).contains("500 nanometer")
    expect target_text(standard_catalog, read_target(standard_catalog, typed)).contains("500 nm")
  }
}

const openings: List<Str> = ["g", "g/s", "g / 4 s", "g ÷ 4 s", "g ÷ 4 g/s", "g × 3 m/s", "25 °C"]
const tops: List<Str> = ["1 mol", "3 mol", "1.0 mol", "mol", "1 mol s"]
const bottoms: List<Str> = ["L", "1 L", "2 L", "(2 L)", "0.5 L h", "2 L^2"]

// Whether the mole comes before the liter, and isn't part of a divisor.
fn is_upright(shown: Str) -> Bool {
  text = shown.replace("divided by", "÷").replace("times", "×").replace("liter", "L")
  (before, some(after)) = text.cut_text("mol") else return false
  after.has('L') and before.split_text("×").last()?.contains("÷") == false
}

test "a ratio after × is shown the way up that it was typed" {
  start = openings[each(0..openings.size)] + each(" × ", "*")
  ratios = tops.flat_map(top => bottoms.flat_map(bottom => {
    ["{top}/{bottom}", "{top} / {bottom}", "{top} per {bottom}", "({top} / {bottom})"].list()
  }))

  for ratio in ratios {
    measure = read_quantity(standard_catalog, start + ratio).measure
    shown = [unit_text(standard_catalog, measure), in_words(standard_catalog, measure)]
    expect shown.filter(text => not is_upright(text)) == []
  }
}

expect words("m × 1/(4 s)") == "meters times 1 per 4 seconds"
expect words("m × 3 s^-1/2 g") == "meters times 3 per second divided by 2 grams"
expect words("g ÷ 2 s^-1") == "grams divided by 2 per second"
expect words("g ÷ 2 s × mol/L") == "grams divided by 2 seconds times 1 mole per liter"
expect words("L × 25 °C/2 atm") == "liters times 25 degrees Celsius divided by 2 atmospheres"
expect words("L ÷ 2 s^-1/25 °C") == "liters divided by 2 per second times 25 degrees Celsius"
