// Two facts about cross-multiplying, which the proofs about conversions need.

pub proof fn cancel_factor(a: Int, b: Int, factor: Int) {
  require factor != 0 and a * factor == b * factor
  claim a == b
}

// If a/b equals both c/d and e/f, those two equal each other.
pub proof fn equal_ratios(a: Int, b: Int, c: Int, d: Int, e: Int, f: Int) {
  require b != 0 and a * d == c * b and a * f == e * b
  claim c * f == e * d
}
