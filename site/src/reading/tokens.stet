// The numbers, words and signs that some text is made of.
import ../chemistry/formula { Substance }
import ../numbers/fraction { Fraction }
import ./problem { Problem }

pub type Kind =
  | number(Fraction)
  | word(Text)
  // This is a formula, with any "of" before it.
  | substance(Substance)
  // This follows what it raises, as "^2" and "squared" do.
  | power(Int)
  // This comes first, as "square" does.
  | leading_power(Int)
  | per
  | times
  | divided_by
  | plus
  | minus
  | open
  | close

pub data Token {
  kind: Kind,
  from: Size,
  to: Size,
  // This is a / with a space on both sides.
  is_spaced_slash: Bool = false,
  // This is a power that's only digits, as in "m2".
  is_bare_power: Bool = false,
  // This is the sign of the factor that the token starts, once signs.stet has found it.
  minus: Minus? = none,
}

pub fn Token.start(self) -> Size { @minus?.from else @from }

// A thermometer's reading may have its minus where no other number can, as in J/-40 °C.
pub data Minus { from: Size, is_only_for_reading: Bool = false }

// Blames all of these tokens, of which there's at least one.
pub fn blame(tokens: [Token], message: Str) -> Problem {
  Problem { message, from: tokens[0].from, to: tokens[tokens.size - 1].to }
}
