import ../numbers/fraction { Fraction }
import ../numbers/rational { Rational, whole }

pub table Prefix | symbol: Str | radix: Int | exponent: Int {
  kilo           | "k"         | 10         | 3
  milli          | "m"         | 10         | -3
  centi          | "c"         | 10         | -2
  mega           | "M"         | 10         | 6
  micro          | "µ"         | 10         | -6
  giga           | "G"         | 10         | 9
  nano           | "n"         | 10         | -9
  tera           | "T"         | 10         | 12
  pico           | "p"         | 10         | -12
  deci           | "d"         | 10         | -1
  deca           | "da"        | 10         | 1
  hecto          | "h"         | 10         | 2
  peta           | "P"         | 10         | 15
  femto          | "f"         | 10         | -15
  exa            | "E"         | 10         | 18
  atto           | "a"         | 10         | -18
  zetta          | "Z"         | 10         | 21
  zepto          | "z"         | 10         | -21
  yotta          | "Y"         | 10         | 24
  yocto          | "y"         | 10         | -24
  kibi           | "Ki"        | 2          | 10
  mebi           | "Mi"        | 2          | 20
  gibi           | "Gi"        | 2          | 30
  tebi           | "Ti"        | 2          | 40
}

// What the SI and the IEC say that each prefix means. This doesn't read the table above.
pub spec fn Prefix.worth(self) -> Rational {
  opaque

  claim result.top > 0

  (base, exponent) = @as_power()
  proof rational.power_is_positive(whole(base), exponent)
  whole(base).raised_to(exponent)
}

spec fn Prefix.as_power(self) -> (Int, Int) {
  large = [Prefix.kilo, :mega, :giga, :tera, :peta, :exa, :zetta, :yotta]
  small = [Prefix.milli, :micro, :nano, :pico, :femto, :atto, :zepto, :yocto]
  if large.find(self) is some(rung) { return (10, 3 * (rung + 1)) }
  if small.find(self) is some(rung) { return (10, -3 * (rung + 1)) }
  if [Prefix.kibi, :mebi, :gibi, :tebi].find(self) is some(rung) { return (2, 10 * (rung + 1)) }
  (10, (if self is :deca | :deci { 1 } else { 2 }) * (if self is :deca | :hecto { 1 } else { -1 }))
}

pub fn Prefix.factor(self) -> Fraction {
  claim result.worth() == @worth()

  prove @as_power() == (@radix, @exponent)
  Fraction(@radix).raised_to(@exponent)
}

// Most keyboards have no µ, and a Greek one has a different character that looks the same.
pub fn Prefix.typed_symbols(self) -> List<Text> {
  if self == :micro { ["µ", "μ", "u", "mc"] } else { [@symbol] }
}

// Which prefixes a unit takes. Tonnes and bits take only large ones, since someone who types "mt"
// or "mb" doesn't mean a thousandth of one.
pub type PrefixSet = plain | metric | large | digital

pub fn PrefixSet.has(self, prefix: Prefix) -> Bool {
  match self {
    :plain => false
    :metric => prefix.radix == 10
    :large => prefix.radix == 10 and prefix.exponent >= 3
    :digital => prefix.exponent >= 3
  }
}
