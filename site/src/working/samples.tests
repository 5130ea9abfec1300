import ../numbers/numerals { with_power }
import ../reading/parser { read_quantity }
import ../reading/samples as typing { pick }
import ../units/quantity { Sense }
import ../units/ratio { gathered }
import ../units/standard { standard_catalog }
import ./attempt { Attempt }
import ./chain { Link, Side }
import ./conversion { Conversion, Question }

// The sense only matters if a degree is doubtful.
pub fn conversion_of(quantity: Str, target: Str, sense: Sense = :change) -> Conversion {
  Attempt(standard_catalog, Question { quantity, target, sense }).conversion
    else panic("{quantity} to {target} isn't converted")
}

const families = [
  "m mm km in ft mi nmi pc", "g kg mg lb oz t slug", "s ms min h yr", "L mL gal tsp cc",
  "J kWh Btu cal eV", "Pa psi kPa atm", "mph kn", "rad mrad ° rev", "K °C °F Δ°F °R", "% ppm",
]

// One unit of a quantity, and a unit of the same kind for its target.
pub data Pair { family: u8, from: u8, to: u8, is_squared: Bool, is_below: Bool }

fn term_text(pair: Pair, choice: u8, is_flipped: Bool) -> Text {
  units = families[pair.family % families.size].split_text(" ")
  sign = if pair.is_below != is_flipped { "-" } else { "" }
  " ({units[choice % units.size]})^{sign}{if pair.is_squared { 2 } else { 1 }}"
}

// Builds a conversion between compound units that measure the same thing, or its reciprocal.
pub fn sample_conversion(amount: Int, pairs: [Pair], is_flipped: Bool) -> Conversion {
  from = pairs.first_items(3).map(pair => term_text(pair, pair.from, false)).join("")
  to = pairs.first_items(3).map(pair => term_text(pair, pair.to, is_flipped)).join("")
  conversion_of("{amount}/7{from}", "1{to}")
}

// Writes a chain on one line, with what's struck in square brackets.
pub fn chain_text(links: [Link]) -> Text {
  texts = links.map(link => {
    below = if link.bottom.is_empty() { "" } else { " / {side_text(link.bottom)}" }
    "{link.sign} {side_text(link.top)}{below}"
  })

  texts.join(" ").trim()
}

fn side_text(side: Side) -> Text {
  marks = side.marks.map(mark => {
    (whole, left) = (with_power(mark.base(), mark.power), with_power(mark.base(), mark.left))
    if mark.left == mark.power {
      whole
    } else if mark.left == 0 {
      "[{whole}]"
    } else {
      "[{whole}]→{left}"
    }
  })

  "{side.number} {marks.join(" ")}".trim()
}

// Each @ is a number and a degree alone, as one factor or divisor among others.
const worked_problems: List<(Str, Str)> = [
  ("1 mol × 8.314 J/mol K × @ ÷ 1 atm", "L"),
  ("2 mol * 8.314 J/mol K * @/1 atm", "L"),
  ("(2 mol)(8.314 J/mol K)(@)/(1 atm)", "L"),
  ("(2 mol × @) ÷ 4 s", "mol K/min"),
  ("100 g × 4.184 J/g °C × @", "kJ"),
  ("10 m × 1.2e-5/°F × @", "mm"),
  ("@ × 2 J/K", "J"),
  ("@ times mol", "mol K"),
  ("@ (2 mol)", "mol K"),
  ("-3 (@)", "K"),
  ("2 L × @ ÷ @", "L"),
  ("2 L × (@/@)", "mL"),
  ("@ / @", "%"),
  ("6 J/@", "J/K"),
  ("6 J per @/mol", "J/mol K"),
  ("6 J / @ / mol", "J/mol K"),
  ("1/(@)", "1/K"),
  ("1 ÷ @", "K"),
  ("@ ÷ 2 °C/min", "s"),
  ("@ / 2 min", "°F/100 h"),
  ("5.67e-8 W/m^2 K^4 × (@)^4", "W/m^2"),
  ("(@)^-2", "K^2"),
  ("5 ft 3 in × @ ÷ 3 K", "ft + in"),
  ("3 m × 2 × °C × @", "m K^2"),
  ("900 J", "J/K × @"),
  ("5 L/K", "L ÷ @"),
  ("5 L/K", "mL/@"),
  ("600 K", "2 × @"),
  ("7 ft K", "ft + in * @"),
  ("@ × -2 J/K ÷ @", "J/K"),
]

const celsius: List<Str> = [" °C", "°C", " degC", " ℃", "° C", " degrees Celsius", " deg C"]
const fahrenheit: List<Str> = [" °F", "°F", " degF", " ℉", " Fahrenheit", " degrees F"]

pub data Temperature { tenths: i16, is_fahrenheit: Bool, spelling: u8, has_brackets: Bool }

fn Temperature.written(self, number: Str, unit: Str) -> Text {
  if @has_brackets { "({number}{unit})" } else { number + unit }
}

pub data Homework { problem: u8, first: Temperature, second: Temperature }

fn Homework.with_each(self, write: fn(Temperature) -> Text) -> Question {
  (quantity, target) = worked_problems[@problem % worked_problems.size]
  Question {
    quantity: if quantity.cut('@') is (before, some(after)) {
      before + write(@first) + after.replace("@", write(@second))
    } else {
      quantity
    },
    target: target.replace("@", write(@second)),
  }
}

pub fn Homework.as_typed(self) -> Question {
  @with_each(given => {
    unit = pick(if given.is_fahrenheit { fahrenheit } else { celsius }, given.spelling)
    given.written("{given.tenths}e-1", unit)
  })
}

// The same question with each reading counted from absolute zero by hand.
pub fn Homework.in_absolutes(self) -> Question {
  @with_each(given => {
    (hundredths, unit) = if given.is_fahrenheit { (45_967, " °R") } else { (27_315, " K") }
    given.written("{Int(given.tenths) * 10 + hundredths}e-2", unit)
  })
}

// Whether every reading is above absolute zero. None is just at it, since they go by tenths.
pub fn Homework.is_possible(self) -> Bool {
  question = @with_each(given => if given.tenths < if given.is_fahrenheit { -4596 } else { -2731 } {
    "!"
  } else {
    ""
  })

  not (question.quantity + question.target).has('!')
}

pub fn Homework.in_steps(self) -> Question {
  @with_each(
    given => given.written("{given.tenths}e-1", if given.is_fahrenheit { " Δ°F" } else { " Δ°C" })
  )
}

// Each unit is this many grams, moles or moles per liter.
pub table Measured | symbol: Str | top: Int   | bottom: Int | is_mass: Bool | is_per_liter: Bool {
  gram             | "g"         | 1          | 1           | true          | false
  milligram        | "mg"        | 1          | 1000        | true          | false
  pound            | "lb"        | 45_359_237 | 100_000     | true          | false
  mole             | "mol"       | 1          | 1           | false         | false
  kilomole         | "kmol"      | 1000       | 1           | false         | false
  molar            | "M"         | 1          | 1           | false         | true
}

pub table Named | text: Str | thousandths: Int {
  hydrogen      | " H2"     | 2016
  water         | " H₂O"    | 18_015
  magnesium     | " of Mg"  | 24_305
}

// A unit in the quantity, and one in the target. `slip` may leave out a formula, or change one.
pub data Reagent { from: Measured, to: Measured, substance: Named, slip: u8, is_below: Bool }

pub data Chemistry {
  amount: u8,
  first: Reagent,
  rest: List<Reagent>,
  are_all_named: Bool,
  is_flipped: Bool,
}

pub data Typed { unit: Measured, substance: Named?, power: Int }

// The units of the quantity and of the target. Each molarity is times a liter, so volumes cancel.
pub fn Chemistry.units(self) -> (List<Typed>, List<Typed>) {
  var have = List<Typed>(), want = List<Typed>()
  for reagent in [@first] + @rest.first_items(2) {
    power = if reagent.is_below { -1 } else { 1 }
    other = if reagent.slip % 8 == 7 { Named.all[reagent.slip % 3] } else { reagent.substance }
    have.push(Typed {
      unit: reagent.from,
      substance: if @are_all_named or reagent.slip % 2 == 0 { reagent.substance } else { none },
      power,
    })

    want.push(Typed {
      unit: reagent.to,
      substance: if @are_all_named or reagent.slip % 3 == 0 { other } else { none },
      power: if @is_flipped { -power } else { power },
    })
  }

  (have, want)
}

fn units_text(units: [Typed]) -> Text {
  units
    .map(typed => {
      liter = if typed.unit.is_per_liter { " L" } else { "" }
      " ({typed.unit.symbol}{typed.substance?.text else ""}{liter})^{typed.power}"
    })
    .join("")
}

pub fn Chemistry.question(self) -> Question {
  (have, want) = @units()
  Question { quantity: "{Int(@amount) + 1}{units_text(have)}", target: "1{units_text(want)}" }
}

// The last three formulas aren't units as well.
const species: List<Str> = "Mg C N S H K Pt Pb PS (Mg) MgO CO2 H2".split_text(" ")
const matter_units: List<Str> = ["g", "mol", "kg", "moles", "troy ounces"]

// A is the given amount, C over B is the mole ratio, and D is the target.
const reactions: List<Str> = [
  "24 A × 1 C / 2 B", "24 A * 3 C/1 B", "24 A × 1 C per B", "(24 A)(1 C/(2 B))", "24 A ÷ B × 1 C",
  "24 A/(2 B) × C", "24 A",
]

pub data Mention { unit: u8, has_of: Bool }

// One substance and another that it's to be turned into, with "of" left out here and there.
pub data Reaction { form: u8, from: u8, to: u8, mentions: (Mention, Mention, Mention, Mention) }

fn Reaction.with_each(self, write: fn(Mention, Str, Str) -> Text) -> Question {
  (from, to) = (pick(species, @from), pick(species, @to))
  (a, b, c, d) = @mentions
  written = (pick(reactions, @form) + "→D").char_list().map(character => match character {
    'A' => write(a, pick(matter_units, a.unit), from)
    'B' => write(b, pick(matter_units, b.unit), from)
    'C' => write(c, pick(matter_units, c.unit), to)
    'D' => write(d, pick(matter_units, d.unit), to)
    else => "{character}"
  })

  (quantity, some(target)) = written.join("").cut_text("→") else panic("there's a target")
  Question { quantity, target }
}

pub fn Reaction.as_typed(self) -> Question {
  @with_each(
    (mention, unit, formula) => "{unit}{if mention.has_of { " of" } else { "" }} {formula}"
  )
}

pub fn Reaction.as_meant(self) -> Question {
  @with_each((_, unit, formula) => "{unit} of {formula}")
}

// The same question, with this in place of the first substance.
pub fn Reaction.mistyped(self, slip: Str) -> Question {
  @with_each((_, unit, formula) => if formula == pick(species, @from) {
    "{unit} {slip}"
  } else {
    "{unit} of {formula}"
  })
}

pub fn Reaction.has_one_substance(self) -> Bool { pick(species, @from) == pick(species, @to) }

// Each # is a factor. Only a square takes its minus away.
const factor_forms: List<Str> = [
  " × #", "*#", " ÷ #", " / #", " × (#)", " ÷ (#)", " / (#)", "/(#)", " (#)", " × (#)^2", " (#)^-1",
  " × (# × 7)", " ÷ (7 / #)",
]

const quantities: List<Str> = [
  "3", "9.8 m/s^2", "2/3 kg", "1 s", "890 kJ/mol", "(5 ft 3 in)", "8 L/100 km", "15 Δ°C", "4e-3/s",
]

pub data Later { form: u8, quantity: u8, has_minus: Bool }

// A number and up to three later factors, any of which may be negative.
pub data Signed { first: u8, next: Later, rest: List<Later> }

pub fn Signed.factors(self) -> List<Later> { [@next] + @rest.first_items(2) }

fn Signed.with_minus(self, minus: Str) -> Text {
  factors = @factors().map(later => {
    sign = if later.has_minus { minus } else { "" }
    pick(factor_forms, later.form).replace("#", sign + pick(quantities, later.quantity))
  })

  pick(["2 kg", "5", "6 m/s"], @first) + factors.join("")
}

pub fn Signed.text(self) -> Text { @with_minus("-") }
pub fn Signed.without_minuses(self) -> Text { @with_minus("") }

pub fn Signed.is_negative(self) -> Bool {
  @factors().count(later => later.has_minus and not pick(factor_forms, later.form).ends_with("^2"))
      % 2
    == 1
}

// The numbers that have a minus, in order of their text. It's none if a power changes one of them.
pub fn Signed.negative_numbers(self) -> List<Text>? {
  negative = @factors().filter(later => later.has_minus)
  if negative.any(later => pick(factor_forms, later.form).has('^')) { return none }
  numbers: List<Str> = ["3", "9.8", "2/3", "1", "890", "63", "8", "15", "0.004"]
  negative.map(later => pick(numbers, later.quantity)).sorted()
}

// Something positive that it converts to, or is flipped to.
pub fn Signed.other_side(self, is_flipped: Bool) -> Text {
  terms = (read_quantity(standard_catalog, @without_minuses()) catch _ {
    panic("it can be read")
  }).ratio().terms

  units = gathered(terms).map(
    term => " {standard_catalog.symbol(term.unit)}^{if is_flipped { -term.power } else { term.power }}"
  )
  "7{units.join("")}"
}
