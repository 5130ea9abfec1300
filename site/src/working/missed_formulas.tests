import ../units/standard { standard_catalog }
import ./samples { Reaction }

fn said(quantity: Str, target: Str) -> Text {
  question = Question { quantity, target }
  match caution(standard_catalog, question, Attempt(standard_catalog, question)) {
    some(:needs_of(guess)) => "{guess.question.quantity} → {guess.question.target}"
    some(:bad_formula(why)) => why
    none => ""
  }
}

test said {
  "2.4 g Mg", "mol"                                => "2.4 g of Mg → mol"
  "2.4 g", "mol Mg"                                => "2.4 g → mol of Mg"
  "2.4 g Mg", "mol Mg"                             => "2.4 g of Mg → mol of Mg"
  "39 g K × 8 J/mol K × 300 K", "J"                => "39 g of K × 8 J/mol K × 300 K → J"
  "12 g C × 1 mol S / 1 mol C", "g S"              => "12 g of C × 1 mol of S / 1 mol of C → g of S"
  "12 g C × 1 mol CO2 / 1 mol C", "g CO2"          => "12 g of C × 1 mol CO2 / 1 mol of C → g CO2"
  "2 mol H2 × 1 mol C / 2 mol H2", "mol CH4"       => ""
  "1 g H2 × 1 mol O2/1 mol H2 × 1 g C/g O2", "g C" => "1 g H2 × 1 mol O2/1 mol H2 × 1 g of C/g O2 → g of C"
  "2.4 g Mg", "L"                                  => ""
  "2.4 g·Mg", "mol"                                => ""
  "8.314 J/mol K", "cal/mol K"                     => ""
  "8 g O2 × 8.314 J/mol K", "J/K"                  => ""
  "1 kg M2", "g"                                   => ""
  "1 mol C02", "mol C^2"                           => ""
  "1 mol C02", "g"                                 => "“C02” was read as units, since it isn't a formula. A count can't start with a zero. Oxygen is the letter O."
}

test "a reaction gets the number that was meant or none, wherever “of” is left out" (
  reaction: Reaction,
) {
  if reaction.has_one_substance() { return }
  shown = Attempt(standard_catalog, reaction.as_typed()).conversion
  meant = Attempt(standard_catalog, reaction.as_meant()).conversion
  expect shown?.outcome.amount() is none or shown?.outcome == meant?.outcome
}
