// Two rulers edge to edge, on which amounts that convert to each other line up.
import ../numbers/fraction { Fraction, ten_to }
import ../numbers/numerals
import ../units/catalog { Catalog }
import ../units/convert { Scale, convert }
import ../units/mixed
import ../units/quantity { Measure }
import ../units/writing
import ./conversion { Conversion }
import ./spacing { Spacing, round_spacing }

const major_count = 8

// The stretch of the quantity's unit that the rulers cover, counted in its small marks from zero.
pub data Span { spacing: Spacing, first: Fraction }

pub fn Span.mark_count(self) -> Int { major_count * @spacing.divisions }

pub fn Span.amount_at(self, mark: Int) -> Fraction {
  @first.plus(Fraction(mark)).times(@spacing.minor())
}

// How far along an amount is, from 0 at the left end to 100 at the right.
pub fn Span.percent_at(self, amount: Fraction) -> F64 {
  marks =
    amount.over(@spacing.minor()).minus(@first).to_float() else panic("the amount is off the ruler")
  marks * 100.0 / F64(@mark_count())
}

pub fn Span.nearest_mark(self, amount: Fraction) -> Int {
  (@percent_at(amount) * F64(@mark_count()) / 100.0).round().to_int_clamped(0, @mark_count())
}

// Whether the span has the conversion's amount in it, and can all be converted.
pub fn Span.suits(self, conversion: Conversion) -> Bool {
  @has(conversion.quantity.amount) and not (conversion.is_flipped() and @has(conversion.zeros.from))
}

fn Span.has(self, amount: Fraction) -> Bool {
  not amount.is_below(@amount_at(0)) and not @amount_at(@mark_count()).is_below(amount)
}

pub type Weight = small | middle | large

// Only a large mark has a label.
pub data Tick { percent: F64, weight: Weight, label: Text }

pub data Ruler { title: Text, ticks: List<Tick> }

// Most rulers start at zero. A thermometer's zero is nothing special, and a flipped ruler's would
// be infinite, so those show the neighborhood of the amount instead.
pub fn span_around(catalog: Catalog, conversion: Conversion) -> Span {
  amount = conversion.quantity.amount
  spacing = round_spacing(catalog, least_major(conversion), conversion.quantity.measure.mixed)
  if not conversion.zeros.from.is_zero() {
    return span_of_reading(amount, conversion.zeros.from, spacing)
  }

  is_centered = conversion.is_flipped() or conversion.freezing_points is not none
  near_end = if is_centered { centered_start(amount.abs(), spacing) } else { Fraction(0) }
  left_end = if amount.is_negative() {
    near_end.plus(Fraction(major_count)).negated()
  } else {
    near_end
  }

  Span { first: left_end.times(Fraction(spacing.divisions)), spacing }
}

fn centered_start(amount: Fraction, spacing: Spacing) -> Fraction {
  amount.over(spacing.major).to_whole(:half_up).minus(Fraction(3))
}

// The slider stops short of absolute zero, unless the reading is below the first mark above that.
fn span_of_reading(reading: Fraction, zero: Fraction, spacing: Spacing) -> Span {
  var first = centered_start(reading, spacing).times(Fraction(spacing.divisions))
  coldest = zero.over(spacing.minor()).to_whole(:ceiling)
  if first.is_below(coldest) { first = coldest }
  own_mark = reading.over(spacing.minor()).to_whole(:floor)
  Span { first: if own_mark.is_below(first) { own_mark } else { first }, spacing }
}

fn least_major(conversion: Conversion) -> Fraction {
  size = conversion.quantity.amount.minus(conversion.zeros.from).abs()
  if conversion.is_flipped() { return size.over(Fraction(15)) }
  if conversion.freezing_points is not none or not conversion.zeros.from.is_zero() {
    return size.over(Fraction(50)).plus(Fraction(6))
  }

  if size.is_zero() { Fraction(1) } else { size.over(Fraction(6)) }
}

pub fn upper_ruler(catalog: Catalog, conversion: Conversion, span: Span) -> Ruler {
  amounts = List.filled_by(span.mark_count() + 1, mark => span.amount_at(mark))
  ruler(
    catalog,
    conversion.quantity.measure,
    span.spacing,
    amounts,
    amount => span.percent_at(amount),
  )
}

// Each mark is placed by converting it back.
pub fn lower_ruler(catalog: Catalog, conversion: Conversion, span: Span) -> Ruler {
  if not span.suits(conversion) { panic("the span was made for another conversion") }
  left = converted(span.amount_at(0), conversion.from, conversion.to)
  right = converted(span.amount_at(span.mark_count()), conversion.from, conversion.to)
  spacing =
    round_spacing(catalog, right.minus(left).abs().over(Fraction(12)), conversion.target.mixed)
  amounts = if left.is_below(right) {
    multiples(spacing.minor(), left, right)
  } else {
    multiples(spacing.minor(), right, left).reversed()
  }

  ruler(catalog, conversion.target, spacing, amounts, amount => {
    span.percent_at(converted(amount, conversion.to, conversion.from))
  })
}

fn converted(amount: Fraction, from: Scale, to: Scale) -> Fraction {
  convert(amount, from, to).amount() else panic("every amount on the rulers converts")
}

fn multiples(step: Fraction, low: Fraction, high: Fraction) -> List<Fraction> {
  var next = low.over(step).to_whole(:ceiling).times(step), found = List<Fraction>()
  while not high.is_below(next) {
    following = next.plus(step)
    found.push(replace(edit next, following))
  }

  found
}

fn ruler(
  catalog: Catalog,
  measure: Measure,
  spacing: Spacing,
  amounts: [Fraction],
  place: fn(Fraction) -> F64,
) -> Ruler {
  // Labels with many zeros would run together, so their power of ten moves to the title.
  magnitude = numerals.magnitude(spacing.major)
  shift = if -4 <= magnitude <= 4 { 0 } else { magnitude }
  ticks = amounts.map(amount => {
    weight = weight_of(amount, spacing)
    Tick {
      percent: place(amount),
      weight,
      label: if weight == :large { label(catalog, measure, amount, shift) } else { "" },
    }
  })

  power = if shift == 0 { "" } else { "× 10{numerals.superscript(shift)} " }
  unit = if shift == 0 and not measure.mixed.is_empty() {
    writing.target_text(catalog, measure)
  } else {
    writing.unit_text(catalog, measure)
  }

  Ruler { title: power + unit, ticks }
}

fn weight_of(amount: Fraction, spacing: Spacing) -> Weight {
  majors = amount.over(spacing.major)
  if majors.is_whole() {
    :large
  } else if majors.times(Fraction(2)).is_whole() {
    :middle
  } else {
    :small
  }
}

fn label(catalog: Catalog, measure: Measure, amount: Fraction, shift: Int) -> Text {
  if shift != 0 or measure.mixed.is_empty() or amount.is_zero() {
    return numerals.display(amount.over(ten_to(shift)), 12)
  }

  parts =
    mixed.split(catalog, amount.abs(), measure.mixed).filter(part => not part.amount.is_zero())
  "{if amount.is_negative() { "−" } else { "" }}{writing.write_parts(catalog, parts, 4).text()}"
}

// The marks whose labels have room, when a character is this many percent of the ruler wide.
pub fn Ruler.legible_ticks(self, character_width: F64) -> List<Tick> {
  var taken_until = -F64.infinity(), legible = List<Tick>()
  for tick in @ticks {
    reach = F64(tick.label.char_count() + 1) * character_width / 2.0
    if tick.label.is_empty() or tick.percent - reach < taken_until { continue }
    taken_until = tick.percent + reach
    legible.push(tick)
  }

  legible
}
