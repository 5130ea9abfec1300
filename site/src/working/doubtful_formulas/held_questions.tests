import ../../units/standard { standard_catalog }
import ../../units/writing
import ../asking { converted_back }
import ../attempt { Attempt }
import ../samples/reactions { Reaction }

test "a reaction gets the number that was meant or none, wherever “of” is left out" (
  reaction: Reaction,
) {
  if reaction.has_one_substance() { return }
  shown = Attempt(standard_catalog, reaction.as_typed()).conversion()
  meant = Attempt(standard_catalog, reaction.as_meant()).conversion()
  expect shown?.outcome.amount() is none or shown?.outcome == meant?.outcome
}

test "after the button, a reaction is what was meant, apart from a K under a slash" (
  reaction: Reaction,
) {
  typed = reaction.as_typed()
  if Attempt(standard_catalog, typed).verdict is not :held_up(_) { return }
  mended = as_formulas(standard_catalog, typed)
  pressed = Attempt(standard_catalog, mended)
  meant = Attempt(standard_catalog, reaction.as_meant())
  expect pressed.verdict is not :held_up(_)
  if mended.quantity.cut_text(" per ").1 is some(below)
      and below.ends_with(" K")
      and not below.contains(" of ") {
    expect pressed.conversion()?.answer() is none
  } else {
    expect pressed.conversion()?.outcome == meant.conversion()?.outcome
  }
}

test "what the slider and converting back type is never held up, and comes back exactly" (
  reaction: Reaction,
  other_factor: u8,
) {
  factors = ["", " × 2 J/mol K × 3 K mol/J", " × 2 g·V/g·V", " × 2 mol V ÷ 1 mol V"]
  typed = reaction.as_typed()
  asked = Question { ..typed, quantity: typed.quantity + factors[other_factor % factors.size] }
  dotted = Question { ..asked, quantity: asked.quantity.replace(" V", "·V") }
  for question in [
    asked,
    as_formulas(standard_catalog, asked),
    as_formulas(standard_catalog, dotted),
  ] {
    there = Attempt(standard_catalog, question).conversion() else continue
    if there.answer() is none { continue }
    slid = Question { ..question, quantity: writing.field_text(standard_catalog, there.quantity) }
    expect Attempt(standard_catalog, slid).conversion()?.outcome == there.outcome
    returned = converted_back(there).answer() else panic("there's no answer")
    expect writing.write(standard_catalog, returned)
      == writing.write(standard_catalog, there.quantity)
  }
}
