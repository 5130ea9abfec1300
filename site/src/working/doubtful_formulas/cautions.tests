import ../../chemistry/elements
import ../../reading/samples { pick }
import ../../units/standard { standard_catalog }
import ../samples/reactions { Reaction }
import ./held_questions { as_formulas }

fn said(quantity: Str, target: Str) -> Text {
  question = Question { quantity, target }
  attempt = Attempt(standard_catalog, question)
  if attempt.verdict is :held_up(_) {
    mended = as_formulas(standard_catalog, question)
    return "held: {mended.quantity} → {mended.target}"
  }

  match caution(standard_catalog, question, attempt) {
    some(:needs_of(guess)) => "{guess.question.quantity} → {guess.question.target}"
    some(:bad_formula(why)) => why
    none => ""
  }
}

test said {
  "2.4 g Mg", "mol"                                => "2.4 g of Mg → mol"
  "2.4 g", "mol Mg"                                => "2.4 g → mol of Mg"
  "2.4 g Mg", "mol Mg"                             => "2.4 g of Mg → mol of Mg"
  "39 g K × 8 J/mol K × 300 K", "J"                => "39 g of K × 8 J/mol K × 300 K → J"
  "12 g C × 1 mol S / 1 mol C", "g S"              => "held: 12 g of C × 1 mol of S / 1 mol of C → g of S"
  "12 g C × 1 mol CO2 / 1 mol C", "g CO2"          => "held: 12 g of C × 1 mol CO2 / 1 mol of C → g CO2"
  "2 mol H2 × 1 mol C / 2 mol H2", "mol CH4"       => "held: 2 mol H2 × 1 mol of C / 2 mol H2 → mol CH4"
  "1 g H2 × 1 mol O2/1 mol H2 × 1 g C/g O2", "g C" => "held: 1 g H2 × 1 mol O2/1 mol H2 × 1 g of C/g O2 → g of C"
  "39 g K × 8 J mol-1 K-1 × 300 K", "J"            => "39 g of K × 8 J mol-1·K-1 × 300 K → J"
  "39 g K × 1 mol H2/mol K", "g H2"                => "held: 39 g of K × 1 mol H2/mol K → g H2"
  "39 g of K × 1 mol H2/mol K", "g H2"             => "39 g of K × 1 mol H2/mol of K → g H2"
  "3 g H2/g K", "mol H2/mol K"                     => "3 g H2/g of K → mol H2/mol of K"
  "12 g C(s) × 1 mol CO2 / 1 mol C(s)", "g CO2"    => "held: 12 g of C(s) × 1 mol CO2 / 1 mol of C(s) → g CO2"
  "12 g (C)", "kg C"                               => ""
  "2.4 g Mg", "L"                                  => ""
  "2.4 g·Mg", "mol"                                => ""
  "8.314 J/mol K", "cal/mol K"                     => ""
  "8 g O2 × 8.314 J/mol K", "J/K"                  => ""
  "1 kg M2", "g"                                   => ""
  "1 mol C02", "mol C^2"                           => ""
  "1 mol C02", "g"                                 => "“C02” was read as units, since it isn't a formula. A count can't start with a zero. Oxygen is the letter O."
}

// Each of these can be read as units.
const slips: List<Str> = ["C02", "N02", "S04", "H0", "H2(g)", "N2(g)", "Pm2"]

test "no number stands beside the reason that a word is no formula" (reaction: Reaction, slip: u8) {
  question = reaction.mistyped(pick(slips, slip))
  attempt = Attempt(standard_catalog, question)
  if caution(standard_catalog, question, attempt) is some(:bad_formula(_)) {
    expect attempt.conversion()?.answer() is none
  }

  // Nor does the mistyped substance pass for one that's named.
  if attempt.conversion() is some(shown) {
    expect shown.answer() is none or shown.substances().is_empty()
  }
}

// Whatever the page says in place of an answer.
fn objection(question: Question) -> Text {
  attempt = Attempt(standard_catalog, question)
  if attempt.conversion()?.answer() is not none { return "a number" }
  for status in [attempt.quantity, attempt.target] {
    if status is :unreadable(problem) { return problem.message }
  }

  if attempt.verdict is :held_up(hold) { return hold.reason(standard_catalog) }
  said(question.quantity, question.target)
}

// Each @ is an element with its oxidation state.
const oxidized: List<(Str, Str)> = [
  ("1 mol @", "g"),
  ("52 mg @/L", "mM"),
  ("1 mol", "g of @"),
  ("1 mol @SO4", "g"),
  ("1 mol K3[@(CN)6]", "g"),
  ("2 g @ × 1 mol H2/mol @", "g H2"),
  ("2 g @ × 1 mol Pb(V)/1 mol @", "g Pb(V)"),
]

test "no element's oxidation state gets a number, and each gets its reason" {
  numeral = each("I", "II", "III", "IV", "V", "VI", "VII", "VIII")
  for element in elements.all.filter(element => element.weight is not none) {
    state = "{element.symbol}({numeral})"
    for (quantity, target) in oxidized {
      // With one two-way word and no substance, the word stays a unit, as in g C to kg C.
      if target == "g {state}" { continue }
      question = Question {
        quantity: quantity.replace("@", state),
        target: target.replace("@", state),
      }

      expect (question, objection(question).contains("is an oxidation state")) == (question, true)
    }
  }
}
