import ../numbers/fraction { Fraction }
import ./ratio { Ratio, product }

// What an amount is counted in. That's usually one ratio, such as L/100 km, but there's another
// for each factor that's tacked on, as in cup × 0.53 g/mL. The first ratio's top number is 1.
pub data Measure { ratios: List<Ratio> } where ratios.size > 0

pub fn Measure.ratio(self) -> Ratio { product(@ratios) }

pub data Quantity { amount: Fraction, measure: Measure }

pub fn Quantity.ratio(self) -> Ratio { Ratio { top: @amount }.times(@measure.ratio()) }
