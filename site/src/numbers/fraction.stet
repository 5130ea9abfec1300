// Exact fractions of any size. Every amount and factor is one of these until it's displayed.
import big { Integer }

// A fraction is kept in its lowest terms, so `==` compares values. No proof relies on that.
pub type Fraction { pub readonly numerator: Integer, pub readonly denominator: Integer }
  claim @denominator.value() > 0

pub spec fn Fraction.top(self) -> Int { @numerator.value() }
pub spec fn Fraction.bottom(self) -> Int { @denominator.value() }

// Says that the fraction is worth exactly `top / bottom`.
pub spec fn Fraction.is_worth(self, top: Int, bottom: Int) -> Bool {
  @top() * bottom == top * @bottom()
}

pub fn Fraction.new(whole: Int) -> Fraction {
  claim result.top() == whole and result.bottom() == 1

  Fraction.from_integer(Integer.from_int(whole))
}

pub fn Fraction.from_integer(whole: Integer) -> Fraction {
  claim result.top() == whole.value() and result.bottom() == 1

  Fraction { numerator: whole, denominator: Integer.from_int(1) }
}

pub fn ten_to(exponent: Int) -> Fraction { Fraction(10).raised_to(exponent) }

// The library's gcd isn't proved, so it's used only once both divisions have come out even.
fn reduced(numerator: Integer, denominator: Integer) -> Fraction {
  proved require denominator.value() > 0
  claim result.is_worth(numerator.value(), denominator.value())

  common = numerator.magnitude.gcd(denominator.magnitude).to_integer()
  top = divide_evenly(numerator, common) else return Fraction { numerator, denominator }
  bottom = divide_evenly(denominator, common) else return Fraction { numerator, denominator }
  Fraction { numerator: top, denominator: bottom }
}

fn divide_evenly(number: Integer, divisor: Integer) -> Integer? {
  claim if result is some(quotient) { quotient.value() * divisor.value() == number.value() }

  division = try number.div_rem_floor(divisor)
  if division.remainder.is_zero() { division.quotient } else { none }
}

pub fn Fraction.is_zero(self) -> Bool {
  claim result == (@top() == 0)

  @numerator.is_zero()
}

pub fn Fraction.is_negative(self) -> Bool {
  claim result == (@top() < 0)

  @numerator.compare(Integer.from_int(0)) < 0
}

pub fn Fraction.is_positive(self) -> Bool { @numerator.sign() > 0 }
pub fn Fraction.is_one(self) -> Bool { @numerator == @denominator }
pub fn Fraction.is_whole(self) -> Bool { @denominator.to_int() == 1 }

pub fn Fraction.is_below(self, other: Fraction) -> Bool {
  claim result == (@top() * other.bottom() < other.top() * @bottom())

  @numerator.mul(other.denominator).compare(other.numerator.mul(@denominator)) < 0
}

pub fn Fraction.negated(self) -> Fraction {
  claim result.top() == -@top() and result.bottom() == @bottom()

  Fraction { numerator: @numerator.neg(), denominator: @denominator }
}

pub fn Fraction.abs(self) -> Fraction {
  Fraction { numerator: @numerator.abs(), denominator: @denominator }
}

pub fn Fraction.plus(self, other: Fraction) -> Fraction {
  claim result.is_worth(
    @top() * other.bottom() + other.top() * @bottom(),
    @bottom() * other.bottom(),
  )

  sum = @numerator.mul(other.denominator).add(other.numerator.mul(@denominator))
  reduced(sum, @denominator.mul(other.denominator))
}

pub fn Fraction.minus(self, other: Fraction) -> Fraction {
  claim result.is_worth(
    @top() * other.bottom() - other.top() * @bottom(),
    @bottom() * other.bottom(),
  )

  @plus(other.negated())
}

pub fn Fraction.times(self, other: Fraction) -> Fraction {
  claim result.is_worth(@top() * other.top(), @bottom() * other.bottom())

  reduced(@numerator.mul(other.numerator), @denominator.mul(other.denominator))
}

pub fn Fraction.inverse(self) -> Fraction {
  require not @is_zero()
  claim result.is_worth(@bottom(), @top())

  if @is_negative() {
    return Fraction { numerator: @denominator.neg(), denominator: @numerator.neg() }
  }

  Fraction { numerator: @denominator, denominator: @numerator }
}

pub fn Fraction.over(self, other: Fraction) -> Fraction {
  require not other.is_zero()
  claim result.is_worth(@top() * other.bottom(), @bottom() * other.top())

  @times(other.inverse())
}

pub fn Fraction.raised_to(self, exponent: Int) -> Fraction {
  base = if exponent < 0 { @inverse() } else { self }
  count = Size(exponent.abs())
  Fraction { numerator: base.numerator.pow(count), denominator: base.denominator.pow(count) }
}

pub fn Fraction.to_whole(self, rounding: Round) -> Fraction {
  whole = @numerator.div_rounded(@denominator, rounding) else panic("a denominator is never zero")
  Fraction.from_integer(whole)
}

// This is for placing things on the screen. It's none if the value is too large for a float.
pub fn Fraction.to_float(self) -> F64? { @numerator.divide_to_float(@denominator) }

// The length of the longer of its two numbers, which is what makes arithmetic slow.
pub fn Fraction.bit_length(self) -> Int {
  max(@numerator.magnitude.bit_length(), @denominator.magnitude.bit_length())
}
