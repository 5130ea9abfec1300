// Decides which units in a chain are crossed out.

// A unit where it stands in a chain. Its power is negative if it's under the bar.
pub data Standing { symbol: Text, power: Int, has_formula: Bool = false }

spec fn net_power(units: [Standing], symbol: Str) -> Int {
  units.sum(unit => if unit.symbol == symbol { unit.power } else { 0 })
}

spec fn could_cancel(a: Standing, b: Standing) -> Bool {
  a.symbol == b.symbol and (a.power < 0 < b.power or b.power < 0 < a.power)
}

// No two of the first `count` units could cancel.
spec fn is_settled(units: [Standing], count: Int) -> Bool {
  every later in 0..min(count, units.size) {
    every earlier in 0..later { not could_cancel(units[earlier], units[later]) }
  }
}

spec fn is_part_of(left: Standing, whole: Standing) -> Bool {
  left.symbol == whole.symbol and (0 <= left.power <= whole.power or whole.power <= left.power <= 0)
}

// Cancels each unit against those before it, and returns what's left of each.
pub fn strike(units: [Standing]) -> List<Standing> {
  claim result.size == units.size
    and every at in 0..units.size { is_part_of(result[at], units[at]) }

  // As much of each unit is struck above the bar as below it, and nothing that cancels is missed.
  claim every symbol: Text { net_power(result, symbol) == net_power(units, symbol) }
  claim is_settled(result, result.size)

  var left = units.list()
  for later in 0..units.size {
    invariant is_settled(left, later)

    for earlier in 0..later {
      invariant is_settled(left, later)

      // The later unit has already canceled all that it can with the ones that it has passed.
      invariant every at in 0..earlier { not could_cancel(left[at], left[later]) }

      if left[earlier].symbol != left[later].symbol { continue }
      shared = overlap(left[earlier].power, left[later].power)
      left[earlier].power -= shared
      left[later].power += shared
    }
  }

  left
}

// How much of the power `a` is canceled by `b`, with the sign of `a`.
fn overlap(a: Int, b: Int) -> Int {
  if b < 0 < a { min(a, -b) } else if a < 0 < b { max(a, -b) } else { 0 }
}
