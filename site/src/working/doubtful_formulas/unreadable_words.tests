import ../../units/standard { standard_catalog }

fn said(text: Str) -> Text {
  _ = parser.read_quantity(standard_catalog, text) catch first {
    problem = explained(standard_catalog, text, first)
    return "[{text[problem.from..problem.to]}] {problem.message}"
  }

  "nothing"
}

test "a formula in the wrong place gets a hint on where it goes" {
  word = each("NaOH", "H2O", "CO₂", "Ca(OH)2", "(NH4)2SO4", "CuSO4·5H2O", "Cu")
  for before in ["25 mL ", "25 ", "2 fl oz ", "2 mol/L ", "25 g·", "25 g KCl "] {
    expect said(before + word)
      == "[{word}] “{word}” isn't a known unit. A formula goes right after a unit of mass, moles or "
        + "molarity, as in g {word} or M {word}."
  }
}

expect said(each("25 mL of NaOH", "2 (NaOH/L)")).contains("as in g NaOH or M NaOH")
expect said("1 g CaSO4·H2O") == "[H2O] A hydrate's dot needs a number after it, as in ·1H₂O."

test "a bad formula gets its reason without “of” too" {
  (word, reason) = each(
    ("NaCL", "“L” isn't an element."),
    ("H2o", "Each element starts with a capital letter, as in NaCl."),
    ("nacl", "Each element starts with a capital letter, as in NaCl."),
    ("h2o", "Each element starts with a capital letter, as in NaCl."),
    ("Ca(OH", "A bracket in the formula isn't closed."),
    ("H1000", "A count goes up to 999."),
    ("Tc", "There's no standard atomic weight for technetium, Tc."),
  )
  expect said("1 mol {word}") == "[{word}] “{word}” isn't a known unit or a formula. {reason}"
  expect said("1 mol of {word}") == "[{word}] {reason}"
}

// Otherwise the hint would be to write g II, and that's iodine.
expect said("25 mL Cu(II)SO4").ends_with("is an oxidation state, so leave it out.")

expect said("3 kg metr") == "[metr] “metr” isn't a known unit."
expect said("3 m Blink") == "[Blink] “Blink” isn't a known unit."
expect said("3 kg (m") == "[(m] This bracket isn't closed."
expect said("3 kg K^25") == "[K^25] These powers are too large to work with."
expect said("3 g of") == "[of] A formula is missing here."

const pieces: List<Str> = "2|g|mol| |of |H|O|Cu|₂|0|(|)|[|·|.|/|^|é|+".split_text("|")

test "any jumble is either read or refused, with a part of it to blame" (choices: List<u8>) {
  _ = said("1 g " + choices.map(choice => "{pieces[choice % pieces.size]}").join(""))
}
