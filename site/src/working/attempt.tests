import ../reading/samples { Given, pick }
import ../units/standard { standard_catalog }

fn attempt_at(quantity: Str, target: Str) -> Attempt {
  Attempt(standard_catalog, Question { quantity, target })
}

const numbers: List<Str> = ["1", "3", "58.44", "2e3", "½", "2 million"]
const units: List<Str> = ["g", "mi", "cup", "kg m", "(m/s)"]
const rates: List<Str> = ["mol", "100 h", "(mol K)", "s^2", "mol/K"]
const loose_slashes: List<Str> = [" / ", "/ ", " /"]
const slashes: List<Str> = ["/", " / ", "/ ", " /"]
const inner_slashes: List<Str> = ["/", " / ", "/ ", " /", " per "]

type Form = fraction | division(rate: u8, inner_slash: u8)

// A fraction of a unit or a division by a rate, spaced in any way.
data Homework { top: u8, slash: u8, bottom: u8, unit: u8, form: Form }

// Gives what a student types, and what she means by it.
fn Homework.texts(self) -> (Text, Text) {
  (top, bottom, unit) = (pick(numbers, @top), pick(numbers, @bottom), pick(units, @unit))
  match @form {
    :fraction =>
      ("{top}{pick(loose_slashes, @slash)}{bottom} {unit}", "({top} {unit}) ÷ ({bottom})")
    :division(rate, inner) => (
      "{top} {unit}{pick(slashes, @slash)}{bottom} {unit}{pick(inner_slashes, inner)}{pick(rates, rate)}",
      "({top} {unit}) ÷ ({bottom} {unit}) × ({pick(rates, rate).replace("/", " ")})",
    )
  }
}

test "homework gets no number but the one that was meant" (homework: Homework, is_twice: Bool) {
  var (typed, plain) = homework.texts()
  if is_twice { (typed, plain) = ("{typed} * {typed}", "({plain})^2") }
  meant = parser.read_quantity(standard_catalog, plain)
  attempt = attempt_at(typed, writing.target_text(standard_catalog, meant.measure))
  conversion = attempt.conversion else return
  expect conversion.outcome == :converted(meant.amount)
}

test "whatever is divided by a slash converts back to the original, flipped or not" (
  first: Given,
  slash: u8,
  divisor: Given,
  is_flipped: Bool,
) {
  divided = "{first.text()}{pick(slashes, slash)}{divisor.text()}"
  other = "({divided})^{if is_flipped { -1 } else { 1 }} × 7"
  for (quantity, target) in [(divided, other), (other, divided)] {
    there = attempt_at(quantity, target).conversion else continue
    back = there.way_back(standard_catalog) else panic("there's no way back")
    returned = Attempt(standard_catalog, back).conversion else panic("the way back is refused")
    expect (returned.outcome.amount(), returned.to.size) == (there.quantity.amount, there.from.size)
    expect returned.to.dimension.matches(there.from.dimension)
  }
}
