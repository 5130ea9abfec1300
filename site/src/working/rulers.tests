import ../units/standard { standard_catalog }
import ./asking { conversion_of }
import ./attempt { Attempt }
import ./question { Question }
import ./samples/compound_units { Pair, sample_conversion }
import ./samples/degree_problems { DegreeProblem }
import ./samples/signed_factors { Signed }

fn both(conversion: Conversion) -> List<Ruler> {
  span = span_around(standard_catalog, conversion)
  [upper_ruler(standard_catalog, conversion, span), lower_ruler(standard_catalog, conversion, span)]
}

// Each ruler's title, and its first three labels with how far along they are.
fn starts(quantity: Str, target: Str) -> List<Text> {
  both(conversion_of(quantity, target)).map(ruler => {
    labels = ruler.legible_ticks(0.0)
      .first_items(3)
      .map(tick => "{tick.label} at {tick.percent.to_fixed(1)}")
    "{ruler.title}: {labels.join(", ")}"
  })
}

expect starts("5 in", "cm")
  == ["in: 0 at 0.0, 1 at 12.5, 2 at 25.0", "cm: 0 at 0.0, 2 at 9.8, 4 at 19.7"]

expect starts("-5 in", "cm")[0] == "in: −8 at 0.0, −7 at 12.5, −6 at 25.0"

expect starts("20 °C", "°F")
  == ["°C: −10 at 0.0, 0 at 12.5, 10 at 25.0", "°F: 20 at 4.2, 40 at 18.1, 60 at 31.9"]

expect starts("10 km/L", "L/100 km")
  == ["km/L: 7 at 0.0, 8 at 12.5, 9 at 25.0", "L/100 km: 14 at 1.8, 13 at 8.7, 12 at 16.7"]

expect starts("1 m", "ft + in")[1] == "ft + in: 0 at 0.0, 6 in at 9.5, 1 ft at 19.1"
expect starts("5 km", "nm")[1] == "× 10¹² nm: 0 at 0.0, 1 at 12.5, 2 at 25.0"

expect both(conversion_of("30 min 0 s/mi", "m + in per s"))[1].ticks.size >= 40

test "labels that would overlap are left out" {
  ruler = both(conversion_of("500 m", "m"))[0]
  expect ruler.legible_ticks(5.0).map(tick => tick.label) == ["0", "200", "400", "600", "800"]
}

test "the amount is on the rulers, and their marks run in order from end to end" (
  amount: i16,
  pair: Pair,
  is_flipped: Bool,
) {
  conversion = sample_conversion(amount, [pair], is_flipped and amount != 0)
  expect 0.0
    <= span_around(standard_catalog, conversion).percent_at(conversion.quantity.amount)
    <= 100.0
  for ruler in both(conversion) {
    places = ruler.ticks.map(tick => tick.percent)
    expect 40 <= places.size <= 121 and places[0] >= 0.0 and places[places.size - 1] <= 100.0
    for at in 1..places.size { expect places[at - 1] < places[at] }
  }
}

test "mixed forms of any size get rulers, whichever way up" (amount: i16, exponent: i8) {
  if amount == 0 { return }
  quantity = "{amount}e{exponent % 20} min 0 s/mi"
  for target in ["h + min + s per km", "mi + ft per h", "m + in per s"] {
    for ruler in both(conversion_of(quantity, target)) { expect 8 <= ruler.ticks.size <= 145 }
  }
}

expect starts("2 wk 3 day", "per yr").size == 2
expect both(conversion_of("5 min", "day + h + s"))[1].legible_ticks(0.0).size >= 4

const ladders: List<Str> = ["yr wk day h s ms", "mi m yd ft in thou", "t st kg lb oz g"]

test "any mixed form gets rulers that have the amount and numbered marks, whichever way up" (
  ladder: u8,
  rungs: u8,
  figures: u8,
  zeros: u8,
  is_flipped: Bool,
) {
  all = ladders[ladder % ladders.size].split_text(" ")
  units =
    List.filled_by(all.size, at => at).filter(at => ((rungs >> at) & 1) == 1).map(at => "{all[at]}")
  smallest = units.last() else return
  amount = "{1 + figures % 99}e{zeros % 7} {smallest}"
  in_parts = units[..units.size - 1].map(unit => "0 {unit} ").join("") + amount
  power = if is_flipped { -1 } else { 1 }
  for (quantity, target) in [
    (in_parts, "{smallest}^{power}"),
    ("({amount})^{power}", units.join(" + ")),
  ] {
    conversion = conversion_of(quantity, target)
    expect 0.0
      < span_around(standard_catalog, conversion).percent_at(conversion.quantity.amount)
      < 100.0
    for ruler in both(conversion) { expect 4 <= ruler.legible_ticks(0.0).size <= 13 }
  }
}

fn check_rulers(conversion: Conversion) {
  span = span_around(standard_catalog, conversion)
  expect span.suits(conversion)
  for ruler in both(conversion) {
    places = ruler.ticks.map(tick => tick.percent)
    expect places[0] >= 0.0 and places[places.size - 1] <= 100.0
    expect 4 <= ruler.legible_ticks(0.0).size <= 13
  }
}

test "a question with a reading in it gets rulers" (problem: DegreeProblem) {
  attempt = Attempt(standard_catalog, Question { ..problem.as_typed(), sense: :reading })
  if attempt.conversion() is some(conversion) { check_rulers(conversion) }
}

test "a question with negative factors gets rulers, whichever way up" (
  signed: Signed,
  is_flipped: Bool,
) {
  other = signed.other_side(is_flipped)
  for (quantity, target) in [(signed.text(), other), (other, signed.text())] {
    check_rulers(
      Attempt(standard_catalog, Question { quantity, target }).conversion() else continue
    )
  }
}

test "a reading's rulers stop short of absolute zero, whichever way up" {
  for reading in ["-273.149", "-272", "-196", "-40", "0", "25", "1e9"] {
    for target in ["K", "1/K"] {
      conversion = conversion_of("{reading} °C × 2", target, sense: :reading)
      check_rulers(conversion)
      first = span_around(standard_catalog, conversion).amount_at(0)
      expect conversion.zeros.from.is_below(first) == ((reading, target) != ("-273.149", "K"))
    }
  }
}
