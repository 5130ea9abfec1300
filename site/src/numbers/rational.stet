// The numbers that claims are written in. Each value has just one form, so `==` compares values,
// and a proof can put equals for equals. None of this is in the page.
import big

part proofs/rational
part proofs/powers
part proofs/order

// The fields are private, so that every Rational comes from `quotient`.
pub spec type Rational { pub readonly top: Int, pub readonly bottom: Int }
  claim @bottom > 0 and lowest_terms(@top, @bottom) == (@top, @bottom)

pub spec fn quotient(top: Int, bottom: Int) -> Rational {
  opaque

  require bottom > 0
  claim result.top * bottom == top * result.bottom

  lowest = lowest_terms(top, bottom)
  proof same_lowest_terms(lowest.0, lowest.1, top, bottom)
  Rational { top: lowest.0, bottom: lowest.1 }
}

// This is Euclid's algorithm, which takes off the whole part and turns the rest over.
spec fn lowest_terms(top: Int, bottom: Int) -> (Int, Int) {
  opaque

  require bottom > 0
  decreases bottom
  claim result.1 > 0 and result.0 * bottom == top * result.1

  (count, rest) = (top.floor_div(bottom), top.floor_mod(bottom))
  if rest == 0 { return (count, 1) }
  turned = lowest_terms(bottom, rest)
  (count * turned.0 + turned.1, turned.0)
}

pub spec fn whole(number: Int) -> Rational {
  opaque

  claim result.top == number and result.bottom == 1

  proof unfold lowest_terms(number, 1)

  Rational { top: number, bottom: 1 }
}

pub spec fn Rational.plus(self, other: Rational) -> Rational {
  opaque

  quotient(@top * other.bottom + other.top * @bottom, @bottom * other.bottom)
}

pub spec fn Rational.times(self, other: Rational) -> Rational {
  opaque

  quotient(@top * other.top, @bottom * other.bottom)
}

pub spec fn Rational.minus(self, other: Rational) -> Rational { @plus(whole(-1).times(other)) }

// Zero is left as it is, though the code never turns it over.
pub spec fn Rational.inverse(self) -> Rational {
  opaque

  if @top == 0 { return self }
  if @top > 0 { quotient(@bottom, @top) } else { quotient(-@bottom, -@top) }
}

pub spec fn Rational.over(self, other: Rational) -> Rational { @times(other.inverse()) }

pub spec fn Rational.raised_to(self, exponent: Int) -> Rational {
  opaque

  decreases exponent.abs()

  if exponent == 0 { return whole(1) }
  if exponent > 0 {
    @raised_to(exponent - 1).times(self)
  } else {
    @raised_to(exponent + 1).over(self)
  }
}

pub spec fn Rational.sign(self) -> Int {
  if @top < 0 { -1 } else if @top > 0 { 1 } else { 0 }
}

pub spec fn Rational.is_below(self, other: Rational) -> Bool {
  @top * other.bottom < other.top * @bottom
}

pub spec fn Rational.is_floor_of(self, other: Rational) -> Bool {
  @bottom == 1 and 0 <= other.top - @top * other.bottom < other.bottom
}
