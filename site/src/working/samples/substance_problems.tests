// Generated questions in units of mass, moles and molarity, which may name substances.
import ../question { Question }

// Each unit is this many grams, moles or moles per liter.
pub table Measured | symbol: Str | top: Int   | bottom: Int | is_mass: Bool | is_per_liter: Bool {
  gram             | "g"         | 1          | 1           | true          | false
  milligram        | "mg"        | 1          | 1000        | true          | false
  pound            | "lb"        | 45_359_237 | 100_000     | true          | false
  mole             | "mol"       | 1          | 1           | false         | false
  kilomole         | "kmol"      | 1000       | 1           | false         | false
  molar            | "M"         | 1          | 1           | false         | true
}

pub table Named | text: Str | thousandths: Int {
  hydrogen      | " H2"     | 2016
  water         | " H₂O"    | 18_015
  magnesium     | " of Mg"  | 24_305
}

// A unit in the quantity, and one in the target. `slip` may leave out a formula, or change one.
pub data Reagent { from: Measured, to: Measured, substance: Named, slip: u8, is_below: Bool }

pub data Chemistry {
  amount: u8,
  first: Reagent,
  rest: List<Reagent>,
  are_all_named: Bool,
  is_flipped: Bool,
}

pub data Typed { unit: Measured, substance: Named?, power: Int }

// The units of the quantity and of the target. Each molarity is times a liter, so volumes cancel.
pub fn Chemistry.units(self) -> (List<Typed>, List<Typed>) {
  var have = List<Typed>(), want = List<Typed>()
  for reagent in [@first] + @rest.first_items(2) {
    power = if reagent.is_below { -1 } else { 1 }
    other = if reagent.slip % 8 == 7 { Named.all[reagent.slip % 3] } else { reagent.substance }
    have.push(Typed {
      unit: reagent.from,
      substance: if @are_all_named or reagent.slip % 2 == 0 { reagent.substance } else { none },
      power,
    })

    want.push(Typed {
      unit: reagent.to,
      substance: if @are_all_named or reagent.slip % 3 == 0 { other } else { none },
      power: if @is_flipped { -power } else { power },
    })
  }

  (have, want)
}

fn units_text(units: [Typed]) -> Text {
  units
    .map(typed => {
      liter = if typed.unit.is_per_liter { " L" } else { "" }
      " ({typed.unit.symbol}{typed.substance?.text else ""}{liter})^{typed.power}"
    })
    .join("")
}

pub fn Chemistry.question(self) -> Question {
  (have, want) = @units()
  Question { quantity: "{Int(@amount) + 1}{units_text(have)}", target: "1{units_text(want)}" }
}
