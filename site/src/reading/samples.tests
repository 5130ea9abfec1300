// Generated quantities, as someone might type them.
const numbers: List<Str> = "2|1|58.44|2/3|1 1/2|3 million|5.97e24|4 × 10^-9".split_text("|")
const units: List<Str> = "g|mol|mi|h|mph|s^2|kg m|(mL/min)".split_text("|")
const inner_slashes: List<Str> = ["/", " per ", " /", "/ "]

// A unit that's under a quantity's bar, perhaps with a number, as in /100 km.
pub data Under { slash: u8, unit: u8, is_counted: Bool }

pub data Given { number: u8, unit: u8?, unders: List<Under> }

pub fn pick(choices: [Str], choice: u8) -> Text { choices[choice % choices.size] }

// The text has no ×, no ÷, and no slash with a space on both sides.
pub fn Given.text(self) -> Text {
  above = @unit.map(unit => " {pick(units, unit)}") else ""
  below = @unders.first_items(2).map(under => {
    count = if under.is_counted { "100 " } else { "" }
    "{pick(inner_slashes, under.slash)}{count}{pick(units, under.unit)}"
  })

  "{pick(numbers, @number)}{above}{below.join("")}"
}
