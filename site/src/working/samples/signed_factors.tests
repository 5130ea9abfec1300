// Generated quantities whose later factors may be negative.
import ../../reading/parser { read_definition }
import ../../reading/samples { pick }
import ../../units/ratio { gathered }
import ../../units/standard { standard_catalog }

// Each # is a factor. Only a square takes its minus away.
const factor_forms: List<Str> = [
  " × #", "*#", " ÷ #", " / #", " × (#)", " ÷ (#)", " / (#)", "/(#)", " (#)", " × (#)^2", " (#)^-1",
  " × (# × 7)", " ÷ (7 / #)",
]

const quantities: List<Str> = [
  "3", "9.8 m/s^2", "2/3 kg", "1 s", "890 kJ/mol", "(5 ft 3 in)", "8 L/100 km", "15 Δ°C", "4e-3/s",
]

pub data Later { form: u8, quantity: u8, has_minus: Bool }

// A number and up to three later factors, any of which may be negative.
pub data Signed { first: u8, next: Later, rest: List<Later> }

pub fn Signed.factors(self) -> List<Later> { [@next] + @rest.first_items(2) }

fn Signed.with_minus(self, minus: Str) -> Text {
  factors = @factors().map(later => {
    sign = if later.has_minus { minus } else { "" }
    pick(factor_forms, later.form).replace("#", sign + pick(quantities, later.quantity))
  })

  pick(["2 kg", "5", "6 m/s"], @first) + factors.join("")
}

pub fn Signed.text(self) -> Text { @with_minus("-") }
pub fn Signed.without_minuses(self) -> Text { @with_minus("") }

pub fn Signed.is_negative(self) -> Bool {
  @factors().count(later => later.has_minus and not pick(factor_forms, later.form).ends_with("^2"))
      % 2
    == 1
}

// The numbers that have a minus, in order of their text. It's none if a power changes one of them.
pub fn Signed.negative_numbers(self) -> List<Text>? {
  negative = @factors().filter(later => later.has_minus)
  if negative.any(later => pick(factor_forms, later.form).has('^')) { return none }
  numbers: List<Str> = ["3", "9.8", "2/3", "1", "890", "63", "8", "15", "0.004"]
  negative.map(later => pick(numbers, later.quantity)).sorted()
}

// Something positive that it converts to, or is flipped to.
pub fn Signed.other_side(self, is_flipped: Bool) -> Text {
  terms = (read_definition(standard_catalog, @without_minuses()) catch _ {
    panic("it can be read")
  }).ratio().terms

  units = gathered(terms).map(
    term => " {standard_catalog.symbol(term.unit)}^{if is_flipped { -term.power } else { term.power }}"
  )
  "7{units.join("")}"
}
