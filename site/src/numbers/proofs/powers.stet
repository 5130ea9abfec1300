// The laws of whole powers.
part of rational

pub proof fn power_of_quotient(top: Int, bottom: Int, count: Int) {
  require bottom > 0, count >= 0
  claim quotient(top, bottom).raised_to(count)
    == quotient(big.power(top, count), big.power(bottom, count))

  if count > 0 {
    power_of_quotient(top, bottom, count - 1)
    product_of_quotients(big.power(top, count - 1), big.power(bottom, count - 1), top, bottom)
  }
}

pub proof fn power_of_inverse(base: Rational, count: Int) {
  require count >= 0
  claim base.inverse().raised_to(count) == base.raised_to(-count)

  if count > 0 { power_of_inverse(base, count - 1) }
}

pub proof fn power_is_positive(base: Rational, exponent: Int) {
  require base.top > 0
  decreases exponent.abs()
  claim base.raised_to(exponent).top > 0

  if exponent == 0 { return }
  nearer = if exponent > 0 { exponent - 1 } else { exponent + 1 }
  power_is_positive(base, nearer)
  signs(base.raised_to(nearer), base)
}

pub proof fn small_powers(base: Rational) {
  claim base.raised_to(0) == whole(1)
    and base.raised_to(1) == base
    and base.raised_to(-1) == base.inverse()

  zero_and_one(base)
  zero_and_one(base.inverse())
}

proof fn next_power(base: Rational, exponent: Int) {
  require base.top != 0
  claim base.raised_to(exponent + 1) == base.raised_to(exponent).times(base)
  claim base.raised_to(exponent) == base.raised_to(exponent + 1).over(base)

  dividing_undoes(base.raised_to(exponent), base)
}

pub proof fn add_exponents(base: Rational, m: Int, n: Int) {
  require base.top != 0
  decreases n.abs()
  claim base.raised_to(m + n) == base.raised_to(m).times(base.raised_to(n))

  zero_and_one(base.raised_to(m))
  if n == 0 { return }
  (nearer, factor) = if n > 0 { (n - 1, base) } else { (n + 1, base.inverse()) }
  add_exponents(base, m, nearer)
  next_power(base, m + min(n, nearer))
  regroup_product(base.raised_to(m), base.raised_to(nearer), factor)
}

pub proof fn raise_product(a: Rational, b: Rational, n: Int) {
  decreases n.abs()
  claim a.times(b).raised_to(n) == a.raised_to(n).times(b.raised_to(n))

  if n > 0 {
    raise_product(a, b, n - 1)
    swap_middle(a.raised_to(n - 1), b.raised_to(n - 1), a, b)
  }

  if n < 0 {
    raise_product(a, b, n + 1)
    inverse_of_product(a, b)
    swap_middle(a.raised_to(n + 1), b.raised_to(n + 1), a.inverse(), b.inverse())
  }
}

pub proof fn raise_inverse(base: Rational, n: Int) {
  decreases n.abs()
  claim base.raised_to(n).inverse() == base.raised_to(-n)

  inverse_twice(base)
  if n == 0 { return }
  (nearer, factor) = if n > 0 { (n - 1, base) } else { (n + 1, base.inverse()) }
  raise_inverse(base, nearer)
  inverse_of_product(base.raised_to(nearer), factor)
}

pub proof fn multiply_exponents(base: Rational, m: Int, n: Int) {
  require base.top != 0
  decreases n.abs()
  claim base.raised_to(m).raised_to(n) == base.raised_to(n * m)

  if n > 0 {
    multiply_exponents(base, m, n - 1)
    add_exponents(base, (n - 1) * m, m)
  }

  if n < 0 {
    multiply_exponents(base, m, n + 1)
    raise_inverse(base, m)
    add_exponents(base, (n + 1) * m, -m)
  }
}

pub proof fn raise_one(n: Int) {
  claim whole(1).raised_to(n) == whole(1)

  small_powers(whole(1))
}

// A negative power of a quotient is a positive power of it upside down.
pub proof fn raise_quotient(top: Rational, bottom: Rational, count: Int) {
  require count >= 0
  claim top.over(bottom).raised_to(count) == top.raised_to(count).over(bottom.raised_to(count))
  claim top.over(bottom).raised_to(-count) == bottom.raised_to(count).over(top.raised_to(count))

  raise_product(top, bottom.inverse(), count)
  power_of_inverse(bottom, count)
  raise_inverse(bottom, count)
  inverse_of_product(top.raised_to(count), bottom.raised_to(count).inverse())
  inverse_twice(bottom.raised_to(count))
}
