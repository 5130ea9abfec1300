import ../numbers/numerals

fn weighed(text: Str) -> Text {
  numerals.exact(Substance(text).molar_mass()) catch fault { fault.message }
}

test weighed {
  "NaCl"        => "58.44"
  "Ca(OH)2"     => "74.092"
  "(NH4)2SO4"   => "132.134"
  "CuSO₄·5H₂O"  => "249.677"
  "C2H6"        => "30.07"
  "CO"          => "28.01"
  "Co"          => "58.933"
  "K4[Fe(CN)6]" => "368.345"
  "H999"        => "1006.992"
  "C·2H·3O"     => "62.024"
  "(C·2H)3O"    => "58.08"
  "C(IIII)"     => "519.611"
  "Fe2(III)"    => "492.39"
  "FeII"        => "309.645"
  "Tc(VII)"     => "A Roman numeral in brackets is an oxidation state, so leave it out."
  "C02"         => "A count can't start with a zero. Oxygen is the letter O."
  "H₀"          => "A count can't start with a zero. Oxygen is the letter O."
  "H1000"       => "A count goes up to 999."
  "nacl"        => "Each element starts with a capital letter, as in NaCl."
  "NaCL"        => "“L” isn't an element."
  "Nacl"        => "“Nacl” isn't an element."
  "Tc"          => "There's no standard atomic weight for technetium, Tc."
  "Ca(OH"       => "A bracket in the formula isn't closed."
  "Ca(OH]2"     => "The brackets in the formula don't match."
  "CaOH)2"      => "The brackets in the formula don't match."
  "Ca()"        => "The formula needs an element where it has “)”."
  "2H2O"        => "The formula needs an element where it has “2”."
  "CaSO4·H2O"   => "A hydrate's dot needs a number after it, as in ·1H₂O."
  "CuSO4·5"     => "An element is missing at the end of the formula."
  "CuSO4.5H2O"  => "A count is a whole number, and a hydrate takes a raised dot, as in CuSO₄·5H₂O."
}

expect weighed("H" + "9".repeat(30)) == "A count goes up to 999."

expect Substance(each("CuSO4·5H2O", "CuSO₄⋅5H2O")).formula == "CuSO₄·5H₂O"
expect Substance("H2O") != Substance(each("OH2", "HOH", "H2O1", "(H2O)"))
expect Substance(each("Cu", "(Cu)", "Cu1")).is_one_atom()
expect not Substance(each("H2", "CO", "HH", "(Cu)2")).is_one_atom()

expect Substance("CH3COOH").shares().map(share => "{share.symbol} {numerals.exact(share.count)}")
  == ["C 2", "H 4", "O 2"]

// Each weight is in thousandths, and is typed here apart from elements.txt.
const sample_elements: List<(Str, Int)> = [
  ("H", 1008), ("C", 12_011), ("N", 14_007), ("O", 15_999), ("Na", 22_990), ("Mg", 24_305),
  ("S", 32_060), ("Cl", 35_450), ("Ca", 40_078), ("Co", 58_933), ("Cu", 63_546),
]

// Each step adds to a formula, or puts brackets around all of it so far.
type Step = add(element: u8, count: u16?) | bracket(is_square: Bool, count: u16?)

fn counted(count: u16?) -> (Text, Int) {
  number = Int(count else return ("", 1)) % 999 + 1
  ("{number}", number)
}

test "a formula weighs what its parts add up to, and reads back as itself" (
  steps: List<Step>,
  water: u16?,
) {
  var text = "H", thousandths = Fraction(1008)
  for step in steps.first_items(40) {
    match step {
      :add(element, count) => {
        (symbol, weight) = sample_elements[element % sample_elements.size]
        text += symbol + counted(count).0
        thousandths = thousandths.plus(Fraction(weight * counted(count).1))
      }
      :bracket(is_square, count) => {
        text = (if is_square { "[{text}]" } else { "({text})" }) + counted(count).0
        thousandths = thousandths.times(Fraction(counted(count).1))
      }
    }
  }

  if water is not none {
    text += "·{counted(water).0}H2O"
    thousandths = thousandths.plus(Fraction(18_015 * counted(water).1))
  }

  substance = Substance(text)
  expect substance.molar_mass().times(Fraction(1000)) == thousandths
  expect Substance(substance.formula) == substance
}

const pieces: List<Str> = "H|Co|C|o|2|0|₃|(|)|[|]|·|.|é".split_text("|")

test "any jumble is either refused, or weighs something" (choices: List<u8>) {
  text = choices.map(choice => "{pieces[choice % pieces.size]}").join("")
  substance = Substance(text) catch _ { return }
  expect substance.molar_mass().is_positive()
}
