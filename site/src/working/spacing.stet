// Chooses round numbers for a ruler's marks.
import ../numbers/fraction { Fraction, ten_to }
import ../numbers/numerals
import ../units/catalog { Catalog }
import ../units/ratio { UnitId }

// The gap between numbered marks, and how many parts the small marks cut it into.
pub data Spacing { major: Fraction, divisions: Int = 10 }

pub fn Spacing.minor(self) -> Fraction { @major.over(Fraction(@divisions)) }

// The smallest round spacing that's at least `least`, and at most three times that. In a mixed form
// it divides the larger units evenly if it can, so that feet and inches go by 6 or 12 and not
// by 10.
pub fn round_spacing(catalog: Catalog, least: Fraction, mixed: [UnitId]) -> Spacing {
  if mixed.is_empty() or not Fraction(1).is_below(least) {
    return Spacing { major: round_up(least) }
  }

  major = mixed_major(catalog, least, mixed)
  divisions =
    [12, 10, 8, 7, 6, 5, 4, 3].first_where(count => major.over(Fraction(count)).is_whole())
  Spacing { major, divisions: divisions else 10 }
}

fn mixed_major(catalog: Catalog, least: Fraction, mixed: [UnitId]) -> Fraction {
  smallest = catalog.unit_size(mixed[mixed.size - 1])
  sizes = mixed.map(unit => catalog.unit_size(unit).over(smallest))
  for position in reverse 1..sizes.size {
    for count in [1, 2, 3, 4, 5, 6, 7, 8, 10, 15, 20, 30] {
      major = sizes[position].times(Fraction(count))
      is_in_range = not major.is_below(least) and not least.times(Fraction(3)).is_below(major)
      if is_in_range and sizes[position - 1].over(major).is_whole() { return major }
    }
  }

  // Nothing divides evenly, and a whole one of the largest unit would leave the ruler bare.
  if least.times(Fraction(2)).is_below(sizes[0]) { return round_up(least) }
  round_up(least.over(sizes[0]).to_whole(:ceiling)).times(sizes[0])
}

// Rounds up to 1, 2 or 5 times a power of ten.
fn round_up(least: Fraction) -> Fraction {
  power = ten_to(numerals.magnitude(least))
  choices = [1, 2, 5].map(digit => power.times(Fraction(digit)))
  choices.first_where(choice => not choice.is_below(least)) else power.times(Fraction(10))
}
