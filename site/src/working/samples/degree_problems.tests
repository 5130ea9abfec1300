// Generated questions that have a doubtful degree.
import ../../reading/samples { pick }
import ../question { Question }

// Each @ is a number and a degree alone, as one factor or divisor among others.
const worked_problems: List<(Str, Str)> = [
  ("1 mol × 8.314 J/mol K × @ ÷ 1 atm", "L"),
  ("2 mol * 8.314 J/mol K * @/1 atm", "L"),
  ("(2 mol)(8.314 J/mol K)(@)/(1 atm)", "L"),
  ("(2 mol × @) ÷ 4 s", "mol K/min"),
  ("100 g × 4.184 J/g °C × @", "kJ"),
  ("10 m × 1.2e-5/°F × @", "mm"),
  ("@ × 2 J/K", "J"),
  ("@ times mol", "mol K"),
  ("@ (2 mol)", "mol K"),
  ("-3 (@)", "K"),
  ("2 L × @ ÷ @", "L"),
  ("2 L × (@/@)", "mL"),
  ("@ / @", "%"),
  ("6 J/@", "J/K"),
  ("6 J per @/mol", "J/mol K"),
  ("6 J / @ / mol", "J/mol K"),
  ("1/(@)", "1/K"),
  ("1 ÷ @", "K"),
  ("@ ÷ 2 °C/min", "s"),
  ("@ / 2 min", "°F/100 h"),
  ("5.67e-8 W/m^2 K^4 × (@)^4", "W/m^2"),
  ("(@)^-2", "K^2"),
  ("5 ft 3 in × @ ÷ 3 K", "ft + in"),
  ("3 m × 2 × °C × @", "m K^2"),
  ("900 J", "J/K × @"),
  ("5 L/K", "L ÷ @"),
  ("5 L/K", "mL/@"),
  ("600 K", "2 × @"),
  ("7 ft K", "ft + in * @"),
  ("@ × -2 J/K ÷ @", "J/K"),
]

const celsius: List<Str> = [" °C", "°C", " degC", " ℃", "° C", " degrees Celsius", " deg C"]
const fahrenheit: List<Str> = [" °F", "°F", " degF", " ℉", " Fahrenheit", " degrees F"]

pub data Temperature { tenths: i16, is_fahrenheit: Bool, spelling: u8, has_brackets: Bool }

fn Temperature.written(self, number: Str, unit: Str) -> Text {
  if @has_brackets { "({number}{unit})" } else { number + unit }
}

pub data DegreeProblem { form: u8, first: Temperature, second: Temperature }

fn DegreeProblem.with_each(self, write: fn(Temperature) -> Text) -> Question {
  (quantity, target) = worked_problems[@form % worked_problems.size]
  Question {
    quantity: if quantity.cut('@') is (before, some(after)) {
      before + write(@first) + after.replace("@", write(@second))
    } else {
      quantity
    },
    target: target.replace("@", write(@second)),
  }
}

pub fn DegreeProblem.as_typed(self) -> Question {
  @with_each(given => {
    unit = pick(if given.is_fahrenheit { fahrenheit } else { celsius }, given.spelling)
    given.written("{given.tenths}e-1", unit)
  })
}

// The same question with each reading counted from absolute zero by hand.
pub fn DegreeProblem.in_absolutes(self) -> Question {
  @with_each(given => {
    (hundredths, unit) = if given.is_fahrenheit { (45_967, " °R") } else { (27_315, " K") }
    given.written("{Int(given.tenths) * 10 + hundredths}e-2", unit)
  })
}

// Whether every reading is above absolute zero. None is just at it, since they go by tenths.
pub fn DegreeProblem.is_possible(self) -> Bool {
  question = @with_each(given => if given.tenths < if given.is_fahrenheit { -4596 } else { -2731 } {
    "!"
  } else {
    ""
  })

  not (question.quantity + question.target).has('!')
}

pub fn DegreeProblem.in_steps(self) -> Question {
  @with_each(
    given => given.written("{given.tenths}e-1", if given.is_fahrenheit { " Δ°F" } else { " Δ°C" })
  )
}
