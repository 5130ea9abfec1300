import unicode
import ../reading/parser { read_definition, read_target }
import ../reading/samples { pick }
import ../units/quantity { Sense }
import ../units/ratio { Term, gathered, product }
import ../units/standard { standard_catalog }
import ./asking { chain_text, conversion_of, drawn }
import ./attempt { Attempt }
import ./question { Question }
import ./samples/compound_units { Pair, sample_conversion }
import ./samples/degree_problems { DegreeProblem }
import ./samples/signed_factors { Signed }
import ./samples/substance_problems { Chemistry }

expect drawn("2 gal/min/ft^2", "mm/h")
  == "2 [gal] / [min] [ft²] × 231 [in³] / 1 [gal] × 1 [ft²] / 12² [in²] × 25.4 mm / 1 [in] "
    + "× 60 [min] / 1 h ≈ 4,890 mm / h"

expect drawn("6 m^3 ÷ 2 m", "m^2") == "6 [m³]→m² × 1 / 2 [m] = 3 m²"
expect drawn("6 m^3 / 2 m", "m^2") == "6 [m³]→m² / 2 [m] = 3 m²"

expect drawn("25 g / 58.44 g/mol / 2 L", "mol/L")
  == "25 [g] × 1 mol / 58.44 [g] × 1 / 2 L ≈ 0.2139 mol / L"

expect drawn("20 km/L", "L/100 km") == "1 L / 20 km = 0.05 L / km = 5 L/100 km"
expect drawn("5 ft 11 in", "cm") == "71 [in] × 2.54 cm / 1 [in] ≈ 180.3 cm"
expect drawn("1/3 yd", "ft + in") == "1/3 [yd] × 36 in / 1 [yd] = 12 in = 1 ft 0 in"
expect drawn("50 °F", "K") == "(50 − 32) [°F] × 5 K / 9 [°F] + 273.15 K ≈ 283.2 K"
expect drawn("20 °C", "°F") == "20 [°C] × 9 °F / 5 [°C] + 32 °F = 68 °F"
expect drawn("20 °C", "2 °F/2") == "20 [°C] × 9 °F / 5 [°C] = 36 °F"
expect drawn("5 %", "1") == "5 [%] × 1 / 100 [%] = 0.05"

expect drawn("2 L × 50 °C ÷ 25 °C", "L", sense: :reading)
  == "2 L × (50 + 273.15) [°C] × 1 / (25 + 273.15) [°C] ≈ 2.168 L"

expect drawn("2 L × 50 °C ÷ 25 °C", "L") == "2 L × 50 [°C] × 1 / 25 [°C] = 4 L"

expect drawn("300 K × 2", "°C", sense: :reading)
  == "300 [K] × 2 × 1 °C / 1 [K] − 273.15 °C ≈ 326.9 °C"

expect drawn("-40 °F", "1/°R", sense: :reading)
  == "1 / (−40 + 459.67) [°F] × 1 [°F] / 1 °R ≈ 0.002383 / °R"

expect drawn("596.3 °C mol", "°C × 2 mol", sense: :reading)
  == "596.3 °C mol = 596.3 °C mol = (25 + 273.15) °C × 2 mol = 25 °C × 2 mol"

// Reads a number as it's drawn, such as 12², (50 − 32) or (1.6 × 10⁻¹⁹)⁶. A field would refuse its
// larger powers.
fn read_number(text: Str) -> Fraction {
  if text.cut_text(" − ") is (reading, some(point)) {
    return read_number(reading.trim_prefix("(")).minus(read_number(point.trim_suffix(")")))
  }

  if text.cut_text(" + ") is (reading, some(offset)) and not text.has('(') {
    return read_number(reading).plus(read_number(offset))
  }

  if text.cut(')') is (inside, some(power)) {
    return read_number(inside[1..]).raised_to(read_power(power))
  }

  if text.cut_text(" × ") is (figures, some(scale)) {
    return read_number(figures).times(read_number(scale))
  }

  (base, power) = unicode.split_prefix_where(
    text,
    character => character != '⁻' and numerals.superscript_value(character) is none,
  )
  if base.is_empty() { return Fraction(1) }
  read_definition(standard_catalog, base).amount.raised_to(read_power(power))
}

fn read_power(text: Str) -> Int {
  if text.strip_prefix("⁻") is some(rest) { return -read_power(rest) }
  text.char_list().filter_map(numerals.superscript_value).map(digit => "{digit}").join("").to_int()
    else 1
}

// Reads a side as a student would, with just the units that aren't struck.
fn read_side(side: Side) -> Ratio {
  Ratio {
    top: read_number(side.number.replace("…", "")),
    terms: side.marks.map(mark => Term {
      unit: read_target(standard_catalog, mark.symbol).ratio().lone_unit()
        else panic("{mark.symbol} isn't a unit"),
      power: mark.left,
    }),
  }
}

fn read_link(link: Link) -> Ratio {
  read_side(link.top).times(read_side(link.bottom).raised_to(-1))
}

test "the fractions that are drawn multiply to the answer, and leave the units drawn after the =" (
  amount: i16,
  pairs: List<Pair>,
  is_flipped: Bool,
  route: Route,
) {
  conversion = sample_conversion(amount, pairs, is_flipped and amount != 0)

  // A thermometer's chain isn't just a product, and has the next test.
  if conversion.freezing_points is not none { return }
  links = lay_out(standard_catalog, conversion, route, 6)
  total = product(links[..links.size - 1].map(link => read_link(link)))
  ending = read_link(links[links.size - 1])
  answer = conversion.outcome.amount() else panic("there's no answer")
  expect gathered(total.terms + ending.raised_to(-1).terms).is_empty()
  expect ending.value() == numerals.rounded(answer, 6)
  expect (links[links.size - 1].sign == "=") == (conversion.is_exact and ending.value() == answer)
  if chain_text(links).contains("…") and amount != 0 {
    expect numerals.rounded(total.value().over(answer), 9).is_one()
  } else {
    expect total.value() == answer
  }
}

const thermometers: List<Str> = ["°C", "°F", "K", "mK", "°R"]
const ones: List<Str> = ["", " × 2/2", " × 2 ÷ 2", "/4 × 4"]

test "a thermometer's chain, worked as it's drawn, comes to the answer" (
  reading: i16,
  from: (u8, u8),
  to: (u8, u8),
  route: Route,
  sense: Sense,
) {
  question = Question {
    quantity: "{reading} {pick(thermometers, from.0)}{pick(ones, from.1)}",
    target: pick(thermometers, to.0) + pick(ones, to.1),
    sense,
  }

  attempt = Attempt(standard_catalog, question)
  conversion = attempt.conversion() else {
    expect sense == :reading
      and attempt.verdict is :refused(refusal, _)
      and refusal.message.contains("below absolute zero")
    return
  }

  check_chain(conversion, route)
}

test "whichever sense is chosen, the chain as it's drawn comes to the answer" (
  problem: DegreeProblem,
  sense: Sense,
  route: Route,
) {
  conversion = Attempt(standard_catalog, Question { ..problem.as_typed(), sense }).conversion()
  if conversion?.answer() is not none and conversion is some(shown) { check_chain(shown, route) }
}

test "with negative factors in either field, the chain as it's drawn comes to the answer" (
  signed: Signed,
  is_flipped: Bool,
  route: Route,
) {
  other = signed.other_side(is_flipped)
  for (quantity, target) in [(signed.text(), other), (other, signed.text())] {
    conversion = Attempt(standard_catalog, Question { quantity, target }).conversion() else continue
    check_chain(conversion, route)
  }
}

test "through molar masses too, the chain as it's drawn comes to the answer" (
  chemistry: Chemistry,
  route: Route,
) {
  conversion = Attempt(standard_catalog, chemistry.question()).conversion() else return
  if conversion.answer() is none { return }
  check_chain(conversion, route)

  // Only a fraction that she typed has two substances in it, or one and none.
  links = lay_out(standard_catalog, conversion, route, 6)
  for link in links.filter(link => link.sign == "×" and not link.caption.starts_with("given")) {
    units = (link.top.marks + link.bottom.marks)
      .map(mark => read_target(standard_catalog, mark.symbol).ratio().terms[0].unit)
      .filter(unit => standard_catalog.takes_formula(unit))
    expect units.all(unit => unit.substance == units[0].substance)
  }
}

// Works out what's between each = and the next, as a student would.
fn worked_out(links: [Link]) -> List<Ratio> {
  var totals = List<Ratio>()
  for link in links {
    ratio = read_link(link)
    total = if link.sign is "" | "=" | "≈" { none } else { totals.pop() }
    totals.push(match (total, link.sign) {
      (none, _) => ratio
      (some(sum), "+") => Ratio { top: sum.value().plus(ratio.value()), terms: sum.terms }
      (some(sum), "−") => Ratio { top: sum.value().minus(ratio.value()), terms: sum.terms }
      (some(factors), _) => factors.times(ratio)
    })
  }

  totals
}

fn check_chain(conversion: Conversion, route: Route) {
  answer = conversion.answer() else panic("there's no answer")
  var links = lay_out(standard_catalog, conversion, route, 20)

  // An answer that's restated is written as it is above the chain.
  if links.count(link => link.sign is "=" | "≈") > 1 {
    expect links.pop()?.top.number == writing.write(standard_catalog, answer, digits: 20).text()
  }

  // It's the count of the target that's drawn, unless the target's own reading is drawn after it.
  totals = worked_out(links)
  count = if totals.size > 2 { answer.amount.minus(conversion.zeros.to) } else { answer.amount }
  value = count.times(answer.measure.ratio().value())
  expect totals[0].value() == value or chain_text(links).contains("…")
  for total in totals {
    expect gathered(total.terms + answer.measure.ratio().raised_to(-1).terms).is_empty()
    expect total.value() == value or numerals.rounded(total.value().over(value), 9).is_one()
  }
}
