// What a unit measures, as powers of base kinds. A speed is length to the 1 and time to the -1.
// The kinds are open-ended, since people can add their own, such as slices or dollars.
pub type Dimension { powers: Map<Text, Int> }

pub fn Dimension.pure_number() -> Dimension {
  claim every kind: Text { result.power(kind) == 0 }

  Dimension { powers: Map() }
}

pub fn Dimension.base(name: Str) -> Dimension {
  claim every kind: Text {
    result.power(kind) == if kind == name { 1 } else { 0 }
  }

  var powers = Map<Text, Int>()
  powers[name] = 1
  Dimension { powers }
}

pub fn Dimension.power(self, kind: Str) -> Int { @powers.get(kind) else 0 }

// Multiplies by `other` to the given power, so -1 divides by it.
pub fn Dimension.times(self, other: Dimension, exponent: Int) -> Dimension {
  claim every kind: Text {
    result.power(kind) == @power(kind) + exponent * other.power(kind)
  }

  var powers = copy @powers
  for kind, power in other.powers { powers[kind] = @power(kind) + exponent * power }
  Dimension { powers }
}

pub fn Dimension.inverse(self) -> Dimension {
  claim every kind: Text { result.power(kind) == -@power(kind) }

  Dimension.pure_number().times(self, -1)
}

// Use this and not `==`, which tells a kind that has canceled out from one that was never there.
pub fn Dimension.matches(self, other: Dimension) -> Bool {
  claim result == every kind: Text { @power(kind) == other.power(kind) }

  @powers.all((kind, power) => other.power(kind) == power)
    and other.powers.all((kind, power) => @power(kind) == power)
}

// Lists the kinds that haven't canceled out, in alphabetical order.
pub fn Dimension.parts(self) -> List<(Text, Int)> {
  @powers.keys().sorted().filter(kind => @power(kind) != 0).map(kind => (kind, @power(kind)))
}
