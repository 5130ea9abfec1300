// How to write quantities. Each sample can be pressed, to see it worked out.
import ../working/question { Question }

table Topic | title: Str                    | text: Str | quantity: Str | target: Str {
  words     | "Words or symbols"            | "Names can be plural, and take prefixes. In a symbol case matters, since mW isn't MW." | "3 kilowatt-hours" | "MJ"
  powers    | "Powers"                      | "Write m^2, m2, m² or square meters. A power can be negative, or follow a bracket." | "9.8 m s^-2" | "ft/s²"
  dividing  | "Under the bar"               | "A / or “per” usually takes all that follows, up to the next /, ×, * or ÷. So J/kg K is J/(kg·K)." | "1 cal/g degC" | "J/kg K"
  quotients | "Dividing by a quantity"      | "A / with a space on both sides and a number after it divides by the whole quantity that follows, as ÷ does. That ends at the next / with a space on both sides, or the next ×, * or ÷." | "25 g / 58.44 g/mol" | "mol"
  fractions | "Fractions"                   | "A fraction with no spaces is one number, so 1/4 s is a quarter of a second, and is flipped to 4 Hz. For one every four seconds, write 1/(4 s). Before a power of ten it needs brackets, as in (3/4) × 10^3." | "1/(4 s)" | "Hz"
  rereading | "A slash that reads two ways" | "1 / 2 cup may be a fraction, and 25 g/58.44 g/mol may be a division. If the answer would be flipped, and wouldn't be when read that way, you're offered that reading in place of a number." | "1/2 cup" | "mL"
  numbers   | "Numbers"                     | "1,500 and 2.5e-3 work, and so do 6 × 10^23, 3/8, 1½ and 2 million." | "1 3/8 in" | "mm"
  mixed     | "Mixed forms"                 | "Write the parts one after another. To get one back, join its units with + or “and”." | "7 lb 6 oz" | "kg + g"
  factors   | "Factors of your own"         | "Multiply or divide by another quantity with ×, * or ÷, and it joins the chain." | "20 min * 2.5 gal/min" | "L"
  signs     | "Negative factors"            | "A minus can start “I have”. In either field it can also start a bracket, or follow ×, *, ÷ or a / with a space on both sides, as in a heat of reaction, gravity or cooling. Signs multiply as in arithmetic, so (-3 m/s)^2 is positive. A minus before a mixed form covers all of it, and there's no subtraction. A factor in “I have” can be zero too, and then goes first in the chain." | "16 g CH4 × -890 kJ/mol" | "kJ"
  degrees   | "Temperatures"                | "Among other factors, 25 °C may be a thermometer's reading or a change, so you're asked which. K and Δ°C, or deltaC, need no asking, and a degree in a unit such as J/g °C is always a change." | "100 g × 4.184 J/g °C × 25 deltaC" | "kJ"
  formulas  | "Naming a substance"          | "A formula can follow a unit of mass, moles or molarity, or a whole mixed form. Write elements in their proper case, with counts up to 999, brackets, and a hydrate's dot before a number, as in CuSO₄·5H₂O. Two formulas are one substance only if they're written alike." | "0.1 M NaOH × 25 mL" | "mmol"
  with_of   | "When it needs “of”"          | "“Of” is optional, unless the formula is also a unit. Mg is a megagram and K is a kelvin, so write g of Mg and mol of K. Definitions take no formulas." | "2.4 g of Mg" | "mol"
  two_way   | "A substance or a unit"       | "A word such as Mg, C or N after a unit of mass, moles or molarity may be either. If the question also names a substance, or has a different such word, you get no number until you write g of Mg for the substance or g·Mg for the unit. One button adds every “of”. A K stays the kelvin after a unit that's under a slash or “per” with no number of its own, as in J/mol K, so there potassium needs its “of”. A mistyped formula, such as C02 with a zero, gets no number beside a substance either." | "24 g of Mg × 1 mol MgO / 1 mol of Mg" | "g MgO"
  weighing  | "Molar mass"                  | "With one substance, units that name none count as it. If they don't match as they are, its molar mass is used once. That's added up from the weights under Elements, so the answer isn't exact. To use your own, multiply or divide by it. The kilograms of a molality count as the solute too, unless you name the solvent, as in mol NaCl/kg H2O." | "25 g NaCl" | "mol"
  reactions | "Reactions"                   | "With two or more substances, every unit of mass, moles or molarity has to name its own, and each cancels only against itself. The page never guesses a reaction, so type the mole ratio from the balanced equation." | "8 g CH4 × 2 mol O2 / 1 mol CH4" | "g O2"
  particles | "Particles"                   | "A mole is exactly 6.02214076 × 10²³ molecules, atoms or formula units. Atoms are only for a formula with one atom, such as Cu." | "9 g H2O" | "molecules"
}

pub view Guide(on.ask: Question) {
  <dl>
    for topic in Topic.all {
      <div>
        <dt>{topic.title}</dt>
        <dd>{topic.text}</dd>
        <dd>
          <button
            class="link"
            on.click={on.ask(Question { quantity: topic.quantity, target: topic.target })}
          >
            "{topic.quantity} → {topic.target}"
          </button>
        </dd>
      </div>
    }
  </dl>
}
