import ../working/question { Question }

pub table Example | title: Str                           | quantity: Str                    | target: Str {
  sprinkler       | "A fire sprinkler, as rainfall"      | "0.15 gal/min/ft^2"              | "mm/h"
  fuel            | "Fuel economy, upside down"          | "30 miles per gallon"            | "L/100 km"
  height          | "A height, in a mixed form"          | "1.8 m"                          | "feet and inches"
  flour           | "A recipe, with something missing"   | "2 1/4 cups"                     | "g"
  oven            | "An oven, whose zero moves"          | "350 °F"                         | "°C"
  marathon        | "A marathon's pace"                  | "42.195 km / 3 h 30 min"         | "min + s per mile"
  reaction        | "A reaction, 2 H₂ + O₂ → 2 H₂O"      | "10 g H2 × 2 mol H2O / 2 mol H2" | "g H2O"
  tire            | "A tire, from first principles"      | "32 psi"                         | "kPa"
  download        | "A long download"                    | "50 GiB ÷ 40 Mbps"               | "h + min"
  snail           | "A snail's pace"                     | "1 furlong per fortnight"        | "cm/min"
  heat            | "A heat of reaction, with its minus" | "16 g CH4 × -890 kJ/mol"         | "kJ"
}

pub fn Example.question(self) -> Question { Question { quantity: @quantity, target: @target } }

pub view Examples(on.ask: Question) {
  <ul>
    for example in Example.all {
      <li>
        <button class="plain" on.click={on.ask(example.question())}>
          <small>{example.title}</small>
          <span>{example.quantity} " → " <b>{example.target}</b></span>
        </button>
      </li>
    }
  </ul>
}
