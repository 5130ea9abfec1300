// The sentences that explain a conversion.
import ../chemistry/formula { Substance }
import ../numbers/numerals { Digits }
import ../units/catalog { Catalog }
import ../units/mixed { Sum }
import ../units/writing
import ./conversion { Conversion }

const max_exact_characters = 70

pub data Note { title: Text, text: Text }

// Says how the answer that's shown differs from the true one.
pub fn exactness(catalog: Catalog, conversion: Conversion, digits: Digits) -> Text {
  answer = conversion.answer() else return ""
  if not conversion.molar_masses.is_empty() {
    return "Not exact, since a molar mass comes from measured atomic weights."
  }

  if not conversion.is_exact {
    return "Not exact, since a factor was measured or has π in it."
  }

  if not writing.write(catalog, answer, digits: digits).is_rounded {
    return "Exact, with nothing rounded."
  }

  exact = writing.write(catalog, answer).text()
  if exact.char_count() <= max_exact_characters {
    "Exactly {exact}"
  } else {
    "Rounded from an exact fraction that's too long to show."
  }
}

pub fn explain(catalog: Catalog, conversion: Conversion) -> List<Note> {
  var notes = conversion.quantity.sums.map(sum => about_sum(catalog, sum))
  if conversion.is_flipped() { notes.push(about_flip(catalog, conversion)) }
  notes += conversion.molar_masses.map(mass => about_molar_mass(mass.substance))
  if about_temperature(catalog, conversion) is some(note) { notes.push(note) }
  notes
}

fn about_sum(catalog: Catalog, sum: Sum) -> Note {
  parts = writing.write_parts(catalog, sum.parts, none).text()
  total = writing.write_parts(catalog, [sum.total], none).text()
  Note { title: "Added up first", text: "{parts} is {total}." }
}

fn about_molar_mass(substance: Substance) -> Note {
  shares = substance.shares().map(share => {
    count = if share.count.is_one() { "" } else { "{numerals.faithful(share.count)} × " }
    "{count}{share.weight.figures} for {share.symbol}"
  })

  Note {
    title: "Molar mass of {substance.formula}",
    text: "{shares.join(" + ")} = {numerals.faithful(substance.molar_mass())} g/mol.",
  }
}

fn about_flip(catalog: Catalog, conversion: Conversion) -> Note {
  from = writing.in_words(catalog, conversion.quantity.measure)
  to = writing.in_words(catalog, conversion.target)
  is_shifted = not (conversion.zeros.from.is_zero() and conversion.zeros.to.is_zero())
  counted = if is_shifted { ", counting from absolute zero" } else { "" }
  Note {
    title: "Upside down",
    text: "More {from} means fewer {to}: double one, and the other halves{counted}. No factor can "
      + "do that, so the chain starts by turning your quantity over.",
  }
}

fn about_temperature(catalog: Catalog, conversion: Conversion) -> Note? {
  if conversion.target.sense == :reading {
    return Note {
      title: "Counted from absolute zero",
      text: "A reading can only be multiplied or divided once it's counted from absolute zero, which "
        + "is −273.15 °C or −459.67 °F. A degree that's part of another unit is still a step.",
    }
  }

  if conversion.freezing_points is none {
    terms = conversion.quantity.ratio().terms + conversion.target.ratio().terms
    if not terms.any(term => catalog.has_shifted_zero(term.unit)) { return none }
    return Note {
      title: "A change in temperature",
      text: "A degree here is a step, and not a thermometer's reading, so no 32 or 273.15 is added.",
    }
  }

  if conversion.from.to_base(conversion.quantity.amount).is_negative() {
    return Note {
      title: "Below absolute zero",
      text: "The arithmetic works, but nothing can be this cold.",
    }
  }

  Note {
    title: "A thermometer's reading",
    text: "Celsius and Fahrenheit don't start at absolute zero, so the degrees are counted from "
      + "where water freezes. For a change in temperature, write deltaC or deltaF.",
  }
}
