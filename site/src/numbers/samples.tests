import ./fraction { Fraction }

pub fn ratio_of(top: Int, bottom: Int) -> Fraction { Fraction(top).over(Fraction(bottom)) }
