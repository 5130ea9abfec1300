// The laws of whole powers.
part of rational

pub proof fn power_of_quotient(top: Int, bottom: Int, count: Int) {
  require bottom > 0, count >= 0
  claim quotient(top, bottom).raised_to(count)
    == quotient(big.power(top, count), big.power(bottom, count))

  unfold quotient(top, bottom).raised_to(count)
  is_quotient(whole(1), 1, 1)
  if count > 0 {
    power_of_quotient(top, bottom, count - 1)
    product_of_quotients(big.power(top, count - 1), big.power(bottom, count - 1), top, bottom)
  }
}

pub proof fn power_of_inverse(base: Rational, count: Int) {
  require count >= 0
  claim base.inverse().raised_to(count) == base.raised_to(-count)

  unfold base.inverse().raised_to(count)
  unfold base.raised_to(-count)
  if count > 0 { power_of_inverse(base, count - 1) }
}

pub proof fn power_is_positive(base: Rational, exponent: Int) {
  require base.top > 0
  decreases exponent.abs()
  claim base.raised_to(exponent).top > 0

  unfold base.raised_to(exponent)
  if exponent == 0 { return }
  nearer = if exponent > 0 { exponent - 1 } else { exponent + 1 }
  power_is_positive(base, nearer)
  signs(base.raised_to(nearer), base)
}

pub proof fn small_powers(base: Rational) {
  claim base.raised_to(0) == whole(1)
    and base.raised_to(1) == base
    and base.raised_to(-1) == base.inverse()

  unfold base.raised_to(1) 2
  unfold base.raised_to(-1) 2
  zero_and_one(base)
  zero_and_one(base.inverse())
}
