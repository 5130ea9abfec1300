// The laws of arithmetic. Other proofs cite these, and don't have to cross-multiply.
part of rational

proof fn same_lowest_terms(a: Int, b: Int, c: Int, d: Int) {
  require b > 0, d > 0, a * d == c * b
  decreases b
  claim lowest_terms(a, b) == lowest_terms(c, d)

  same_floor(a, b, c, d, a.floor_div(b), c.floor_div(d))
  same_floor(c, d, a, b, c.floor_div(d), a.floor_div(b))
  prove a.floor_mod(b) * d == c.floor_mod(d) * b
  if a.floor_mod(b) != 0 { same_lowest_terms(b, a.floor_mod(b), d, c.floor_mod(d)) }
}

proof fn same_floor(a: Int, b: Int, c: Int, d: Int, low: Int, high: Int) {
  require b > 0, d > 0, a * d == c * b, low * b <= a, c < (high + 1) * d
  claim low <= high
}

pub proof fn is_quotient(number: Rational, top: Int, bottom: Int) {
  require bottom > 0, number.top * bottom == top * number.bottom
  claim number == quotient(top, bottom)

  same_lowest_terms(number.top, number.bottom, top, bottom)
}

pub proof fn equal_quotients(a: Int, b: Int, c: Int, d: Int) {
  require b > 0, d > 0, a * d == c * b
  claim quotient(a, b) == quotient(c, d)

  same_lowest_terms(a, b, c, d)
}

pub proof fn product_of_quotients(a: Int, b: Int, c: Int, d: Int) {
  require b > 0, d > 0
  claim quotient(a, b).times(quotient(c, d)) == quotient(a * c, b * d)

  (x, y) = (quotient(a, b), quotient(c, d))
  equal_quotients(x.top * y.top, x.bottom * y.bottom, a * c, b * d)
}

pub proof fn sum_of_quotients(a: Int, b: Int, c: Int, d: Int) {
  require b > 0, d > 0
  claim quotient(a, b).plus(quotient(c, d)) == quotient(a * d + c * b, b * d)

  (x, y) = (quotient(a, b), quotient(c, d))
  equal_quotients(x.top * y.bottom + y.top * x.bottom, x.bottom * y.bottom, a * d + c * b, b * d)
}

pub proof fn inverse_of_quotient(a: Int, b: Int) {
  require a != 0, b > 0
  claim quotient(a, b).inverse() == if a > 0 { quotient(b, a) } else { quotient(-b, -a) }

  x = quotient(a, b)
  if a > 0 {
    equal_quotients(x.bottom, x.top, b, a)
  } else {
    equal_quotients(-x.bottom, -x.top, -b, -a)
  }
}

pub proof fn either_order(a: Rational, b: Rational) {
  claim a.times(b) == b.times(a) and a.plus(b) == b.plus(a)
}

pub proof fn zero_and_one(a: Rational) {
  claim a.times(whole(1)) == a and whole(1).times(a) == a
  claim a.plus(whole(0)) == a and whole(0).plus(a) == a
  claim a.times(whole(0)) == whole(0) and whole(0).times(a) == whole(0)
  claim (a.top == 0) == (a == whole(0))

  is_quotient(a, a.top, a.bottom)
  is_quotient(whole(0), 0, a.bottom)
}

pub proof fn regroup_product(a: Rational, b: Rational, c: Rational) {
  claim a.times(b).times(c) == a.times(b.times(c))

  is_quotient(a, a.top, a.bottom)
  is_quotient(c, c.top, c.bottom)
  unfold a.times(b)
  product_of_quotients(a.top * b.top, a.bottom * b.bottom, c.top, c.bottom)
}

pub proof fn regroup_sum(a: Rational, b: Rational, c: Rational) {
  claim a.plus(b).plus(c) == a.plus(b.plus(c))

  is_quotient(a, a.top, a.bottom)
  is_quotient(c, c.top, c.bottom)
  sum_of_quotients(a.top * b.bottom + b.top * a.bottom, a.bottom * b.bottom, c.top, c.bottom)
  sum_of_quotients(a.top, a.bottom, b.top * c.bottom + c.top * b.bottom, b.bottom * c.bottom)
}

pub proof fn signs(a: Rational, b: Rational) {
  claim (a.times(b).top == 0) == (a.top == 0 or b.top == 0)
  claim if a.top > 0 and b.top > 0 { a.times(b).top > 0 and a.over(b).top > 0 }
}

pub proof fn inverse_cancels(a: Rational) {
  require a.top != 0
  claim a.times(a.inverse()) == whole(1) and a.inverse().times(a) == whole(1)
  claim a.inverse().top != 0 and a.inverse().inverse() == a

  is_quotient(a, a.top, a.bottom)
  inverse_of_quotient(a.top, a.bottom)
  either_order(a, a.inverse())
  if a.top > 0 {
    product_of_quotients(a.top, a.bottom, a.bottom, a.top)
    is_quotient(whole(1), a.top * a.bottom, a.bottom * a.top)
  } else {
    product_of_quotients(a.top, a.bottom, -a.bottom, -a.top)
    is_quotient(whole(1), a.top * -a.bottom, a.bottom * -a.top)
  }
}

pub proof fn inverse_twice(a: Rational) {
  claim a.inverse().inverse() == a and whole(1).inverse() == whole(1)

  if a.top != 0 { inverse_cancels(a) }
}

pub proof fn dividing_undoes(a: Rational, b: Rational) {
  require b.top != 0
  claim a.over(b).times(b) == a and a.times(b).over(b) == a

  regroup_product(a, b.inverse(), b)
  inverse_cancels(b)
  zero_and_one(a)
}

pub proof fn subtracting_undoes(a: Rational, b: Rational) {
  claim a.minus(b).plus(b) == a and a.plus(b).minus(b) == a

  opposite = whole(-1).times(b)
  prove opposite.plus(b) == whole(0) by {
    unfold whole(-1).times(b)
    is_quotient(b, b.top, b.bottom)
    sum_of_quotients(-b.top, b.bottom, b.top, b.bottom)
    is_quotient(whole(0), 0, b.bottom * b.bottom)
  }

  either_order(opposite, b)
  regroup_sum(a, opposite, b)
  zero_and_one(a)
}

pub proof fn multiply_out(a: Rational, b: Rational, c: Rational) {
  claim a.plus(b).times(c) == a.times(c).plus(b.times(c))

  is_quotient(c, c.top, c.bottom)
  (top, bottom) = (a.top * b.bottom + b.top * a.bottom, a.bottom * b.bottom)
  product_of_quotients(top, bottom, c.top, c.bottom)
  (p, q, r, s) = (a.top * c.top, a.bottom * c.bottom, b.top * c.top, b.bottom * c.bottom)
  sum_of_quotients(p, q, r, s)
  equal_quotients(top * c.top, bottom * c.bottom, p * s + r * q, q * s)
}

pub proof fn swap_middle(a: Rational, b: Rational, c: Rational, d: Rational) {
  claim a.times(b).times(c.times(d)) == a.times(c).times(b.times(d))

  // Bring b and c together, swap them, and part them again.
  regroup_product(b, c, d)
  either_order(b, c)
  regroup_product(c, b, d)
}

pub proof fn inverse_of_product(a: Rational, b: Rational) {
  claim a.times(b).inverse() == a.inverse().times(b.inverse())

  (product, turned) = (a.times(b), a.inverse().times(b.inverse()))
  signs(a, b)
  zero_and_one(turned)
  zero_and_one(product.inverse())
  if product.top == 0 {
    signs(a.inverse(), b.inverse())
    return
  }

  swap_middle(a.inverse(), b.inverse(), a, b)
  inverse_cancels(a)
  inverse_cancels(b)
  zero_and_one(whole(1))
  dividing_undoes(turned, product)
}

pub proof fn steps_can_be_undone(a: Rational, b: Rational, factor: Rational, shift: Rational) {
  require factor.top != 0
  claim if a.times(factor).plus(shift) == b.times(factor).plus(shift) { a == b }

  subtracting_undoes(a.times(factor), shift)
  dividing_undoes(a, factor)
}

pub proof fn quotient_of_wholes(top: Int, bottom: Int) {
  require bottom > 0
  claim whole(top).over(whole(bottom)) == quotient(top, bottom)

  product_of_quotients(top, 1, 1, bottom)
}
