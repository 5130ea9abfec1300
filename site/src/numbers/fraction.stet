// Exact fractions of any size. Every amount and factor is one of these until it's displayed.
import big { Integer }
import ./rational { Rational, quotient, whole }

// A fraction is kept in its lowest terms, so `==` compares values. No proof relies on that.
pub type Fraction { pub readonly numerator: Integer, pub readonly denominator: Integer }
  claim @denominator.value() > 0

spec fn Fraction.top(self) -> Int { @numerator.value() }
spec fn Fraction.bottom(self) -> Int { @denominator.value() }

// The number that the fraction stands for.
pub spec fn Fraction.worth(self) -> Rational {
  opaque

  claim (result.top > 0) == (@top() > 0) and (result.top < 0) == (@top() < 0)

  quotient(@top(), @bottom())
}

pub fn Fraction.new(number: Int) -> Fraction {
  claim result.worth() == whole(number)

  Fraction.from_integer(Integer.from_int(number))
}

pub fn Fraction.from_integer(number: Integer) -> Fraction {
  claim result.worth() == whole(number.value())

  proof rational.is_quotient(whole(number.value()), number.value(), 1)
  Fraction { numerator: number, denominator: Integer.from_int(1) }
}

pub fn ten_to(exponent: Int) -> Fraction {
  claim result.worth() == whole(10).raised_to(exponent)

  Fraction(10).raised_to(exponent)
}

// The library's gcd isn't proved, so it's used only once both divisions have come out even.
fn reduced(numerator: Integer, denominator: Integer) -> Fraction {
  proved require denominator.value() > 0
  claim result.worth() == quotient(numerator.value(), denominator.value())

  common = numerator.magnitude.gcd(denominator.magnitude).to_integer()
  top = divide_evenly(numerator, common) else return Fraction { numerator, denominator }
  bottom = divide_evenly(denominator, common) else return Fraction { numerator, denominator }
  proof rational.equal_quotients(
    top.value(),
    bottom.value(),
    numerator.value(),
    denominator.value(),
  )
  Fraction { numerator: top, denominator: bottom }
}

fn divide_evenly(number: Integer, divisor: Integer) -> Integer? {
  claim if result is some(share) { share.value() * divisor.value() == number.value() }

  division = try number.div_rem_floor(divisor)
  if division.remainder.is_zero() { division.quotient } else { none }
}

pub fn Fraction.is_zero(self) -> Bool {
  claim result == (@worth().top == 0)

  @numerator.is_zero()
}

pub fn Fraction.is_negative(self) -> Bool {
  claim result == (@worth().top < 0)

  @numerator.compare(Integer.from_int(0)) < 0
}

pub fn Fraction.is_positive(self) -> Bool {
  claim result == (@worth().top > 0)

  @numerator.sign() > 0
}

pub fn Fraction.is_one(self) -> Bool {
  claim result == (@worth() == whole(1))

  proof if @top() == @bottom() { rational.is_quotient(whole(1), @top(), @bottom()) }
  @numerator.compare(@denominator) == 0
}

pub fn Fraction.is_whole(self) -> Bool { @denominator.to_int() == 1 }

pub fn Fraction.is_below(self, other: Fraction) -> Bool {
  claim result == (@top() * other.bottom() < other.top() * @bottom())

  @numerator.mul(other.denominator).compare(other.numerator.mul(@denominator)) < 0
}

pub fn Fraction.negated(self) -> Fraction {
  claim result.worth() == whole(-1).times(@worth())

  proof rational.product_of_quotients(-1, 1, @top(), @bottom())
  Fraction { numerator: @numerator.neg(), denominator: @denominator }
}

pub fn Fraction.negate(edit self) { @numerator = @numerator.neg() }

pub fn Fraction.abs(self) -> Fraction {
  Fraction { numerator: @numerator.abs(), denominator: @denominator }
}

pub fn Fraction.plus(self, other: Fraction) -> Fraction {
  claim result.worth() == @worth().plus(other.worth())

  proof rational.sum_of_quotients(@top(), @bottom(), other.top(), other.bottom())
  sum = @numerator.mul(other.denominator).add(other.numerator.mul(@denominator))
  reduced(sum, @denominator.mul(other.denominator))
}

pub fn Fraction.minus(self, other: Fraction) -> Fraction {
  claim result.worth() == @worth().minus(other.worth())

  @plus(other.negated())
}

pub fn Fraction.times(self, other: Fraction) -> Fraction {
  claim result.worth() == @worth().times(other.worth())

  proof rational.product_of_quotients(@top(), @bottom(), other.top(), other.bottom())
  reduced(@numerator.mul(other.numerator), @denominator.mul(other.denominator))
}

pub fn Fraction.inverse(self) -> Fraction {
  require not @is_zero()
  claim result.worth() == @worth().inverse()

  proof rational.inverse_of_quotient(@top(), @bottom())
  if @is_negative() {
    return Fraction { numerator: @denominator.neg(), denominator: @numerator.neg() }
  }

  Fraction { numerator: @denominator, denominator: @numerator }
}

pub fn Fraction.over(self, other: Fraction) -> Fraction {
  require not other.is_zero()
  claim result.worth() == @worth().over(other.worth())

  @times(other.inverse())
}

pub fn Fraction.raised_to(self, exponent: Int) -> Fraction {
  claim result.worth() == @worth().raised_to(exponent)

  base = if exponent < 0 { @inverse() } else { self }
  count = Size(exponent.abs())
  proof rational.power_of_inverse(@worth(), count)
  proof rational.power_of_quotient(base.top(), base.bottom(), count)
  Fraction { numerator: base.numerator.pow(count), denominator: base.denominator.pow(count) }
}

pub fn Fraction.to_whole(self, rounding: Round) -> Fraction {
  claim result.worth().bottom == 1
  claim if rounding == :floor { result.worth().is_floor_of(@worth()) }

  count = @numerator.div_rounded(@denominator, rounding) else panic("a denominator is never zero")
  proof if rounding == :floor { rational.floor_of_quotient(count.value(), @top(), @bottom()) }
  Fraction.from_integer(count)
}

// This is for placing things on the screen. It's none if the value is too large for a float.
pub fn Fraction.to_float(self) -> F64? { @numerator.divide_to_float(@denominator) }

// The length of the longer of its two numbers, which is what makes arithmetic slow.
pub fn Fraction.bit_length(self) -> Int {
  max(@numerator.magnitude.bit_length(), @denominator.magnitude.bit_length())
}
