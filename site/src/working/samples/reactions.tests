// Generated reactions, most of whose formulas are units as well.
import ../../reading/samples { pick }
import ../question { Question }

// The last three formulas aren't units as well.
const species: List<Str> = "Mg C N S H K Pt Pb PS (Mg) MgO CO2 H2".split_text(" ")
const matter_units: List<Str> = ["g", "mol", "kg", "moles", "troy ounces"]

// A is the given amount, C over B is the mole ratio, and D is the target.
const reactions: List<Str> = [
  "24 A × 1 C / 2 B", "24 A * 3 C/1 B", "24 A × 1 C per B", "(24 A)(1 C/(2 B))", "24 A ÷ B × 1 C",
  "24 A/(2 B) × C", "24 A",
]

pub data Mention { unit: u8, has_of: Bool }

// One substance and another that it's to be turned into, with "of" left out here and there.
pub data Reaction { form: u8, from: u8, to: u8, mentions: (Mention, Mention, Mention, Mention) }

fn Reaction.with_each(self, write: fn(Mention, Str, Str) -> Text) -> Question {
  (from, to) = (pick(species, @from), pick(species, @to))
  (a, b, c, d) = @mentions
  written = (pick(reactions, @form) + "→D").char_list().map(character => match character {
    'A' => write(a, pick(matter_units, a.unit), from)
    'B' => write(b, pick(matter_units, b.unit), from)
    'C' => write(c, pick(matter_units, c.unit), to)
    'D' => write(d, pick(matter_units, d.unit), to)
    else => "{character}"
  })

  (quantity, some(target)) = written.join("").cut_text("→") else panic("there's a target")
  Question { quantity, target }
}

pub fn Reaction.as_typed(self) -> Question {
  @with_each(
    (mention, unit, formula) => "{unit}{if mention.has_of { " of" } else { "" }} {formula}"
  )
}

pub fn Reaction.as_meant(self) -> Question {
  @with_each((_, unit, formula) => "{unit} of {formula}")
}

// The same question, with this in place of the first substance.
pub fn Reaction.mistyped(self, slip: Str) -> Question {
  @with_each((_, unit, formula) => if formula == pick(species, @from) {
    "{unit} {slip}"
  } else {
    "{unit} of {formula}"
  })
}

pub fn Reaction.has_one_substance(self) -> Bool { pick(species, @from) == pick(species, @to) }
