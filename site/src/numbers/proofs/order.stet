// Facts about which of two numbers is larger.
part of rational

proof fn order_of_quotients(a: Int, b: Int, c: Int, d: Int) {
  require b > 0, d > 0
  claim quotient(a, b).is_below(quotient(c, d)) == (a * d < c * b)
}

proof fn same_sign(a: Int, b: Int, c: Int, d: Int) {
  require b > 0, d > 0, a * b == c * d
  claim (a < 0) == (c < 0)
}

pub proof fn signs_multiply(a: Rational, b: Rational) {
  claim a.times(b).sign() == a.sign() * b.sign() and b.inverse().sign() == b.sign()
}

pub proof fn floor_of_quotient(count: Int, top: Int, bottom: Int) {
  require 0 <= top - count * bottom < bottom
  claim whole(count).is_floor_of(quotient(top, bottom))

  x = quotient(top, bottom)
  same_sign(x.top - (count + 1) * x.bottom, bottom, top - (count + 1) * bottom, x.bottom)
}

// Taking away as many whole pieces as fit leaves less than one piece.
pub proof fn remainder_is_small(amount: Rational, piece: Rational, count: Rational) {
  spec rest = amount.minus(count.times(piece))

  require piece.top > 0 and count.is_floor_of(amount.over(piece))

  claim rest.top >= 0 and rest.is_below(piece)

  share = amount.over(piece)
  over = share.top - count.top * share.bottom
  prove rest == share.minus(count).times(piece) by {
    dividing_undoes(amount, piece)
    multiply_out(share, whole(-1).times(count), piece)
    regroup_product(whole(-1), count, piece)
  }

  difference(share, count)
  is_quotient(piece, piece.top, piece.bottom)
  product_of_quotients(over, share.bottom, piece.top, piece.bottom)
  order_of_quotients(over * piece.top, share.bottom * piece.bottom, piece.top, piece.bottom)
}

proof fn difference(a: Rational, b: Rational) {
  claim a.minus(b) == quotient(a.top * b.bottom - b.top * a.bottom, a.bottom * b.bottom)

  is_quotient(a, a.top, a.bottom)
  sum_of_quotients(a.top, a.bottom, -b.top, b.bottom)
}

pub proof fn part_is_below_too(amount: Rational, portion: Rational, limit: Rational) {
  require amount.minus(portion).top >= 0 and amount.is_below(limit)
  claim portion.is_below(limit)

  difference(amount, portion)
  prove portion.top * amount.bottom <= amount.top * portion.bottom
}
