import ../numbers/fraction { Fraction }

pub table Prefix | symbol: Str | radix: Int | exponent: Int {
  kilo           | "k"         | 10         | 3
  milli          | "m"         | 10         | -3
  centi          | "c"         | 10         | -2
  mega           | "M"         | 10         | 6
  micro          | "µ"         | 10         | -6
  giga           | "G"         | 10         | 9
  nano           | "n"         | 10         | -9
  tera           | "T"         | 10         | 12
  pico           | "p"         | 10         | -12
  deci           | "d"         | 10         | -1
  deca           | "da"        | 10         | 1
  hecto          | "h"         | 10         | 2
  peta           | "P"         | 10         | 15
  femto          | "f"         | 10         | -15
  exa            | "E"         | 10         | 18
  atto           | "a"         | 10         | -18
  zetta          | "Z"         | 10         | 21
  zepto          | "z"         | 10         | -21
  yotta          | "Y"         | 10         | 24
  yocto          | "y"         | 10         | -24
  kibi           | "Ki"        | 2          | 10
  mebi           | "Mi"        | 2          | 20
  gibi           | "Gi"        | 2          | 30
  tebi           | "Ti"        | 2          | 40
}

pub fn Prefix.factor(self) -> Fraction { Fraction(@radix).raised_to(@exponent) }

// Most keyboards have no µ, and a Greek one has a different character that looks the same.
pub fn Prefix.typed_symbols(self) -> List<Text> {
  if self == :micro { ["µ", "μ", "u", "mc"] } else { [@symbol] }
}

// Which prefixes a unit takes. Tonnes and bits take only large ones, since someone who types "mt"
// or "mb" doesn't mean a thousandth of one.
pub type PrefixSet = plain | metric | large | digital

pub fn PrefixSet.has(self, prefix: Prefix) -> Bool {
  match self {
    :plain => false
    :metric => prefix.radix == 10
    :large => prefix.radix == 10 and prefix.exponent >= 3
    :digital => prefix.exponent >= 3
  }
}
