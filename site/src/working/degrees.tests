// A degree that may be a reading or a change, checked against the same question without the doubt.
import ../numbers/fraction { Fraction }
import ../units/standard { standard_catalog }
import ./attempt { Attempt }
import ./conversion { Question }
import ./samples { Homework }

fn amount_of(question: Question) -> Fraction? {
  Attempt(standard_catalog, question).conversion?.outcome.amount()
}

test "a number that's given without asking is the same for a reading as for a change" (
  homework: Homework,
) {
  amount = amount_of(homework.as_typed()) else return
  expect amount == amount_of(homework.in_absolutes()) and amount == amount_of(homework.in_steps())
}
