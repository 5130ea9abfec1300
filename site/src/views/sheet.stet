// The sheet of paper under the fields, which has the working or says why there's none.
import ../numbers/numerals { Digits }
import ../reading/problem { Problem }
import ../units/catalog { Catalog }
import ../working/attempt { Attempt }
import ../working/conversion { Conversion, Question }
import ./answer { Answer }

pub view Sheet(catalog: Catalog, question: Question, attempt: Attempt) {
  var digits: Digits = 6

  <section class="paper" aria-label="Working">
    if attempt.conversion is some(conversion) {
      <Worked catalog={catalog} conversion={conversion} digits={edit @digits}/>
    } else if attempt.quantity is :unreadable(problem) {
      <Unreadable text={question.quantity} problem={problem}/>
    } else if attempt.target is :unreadable(problem) {
      <Unreadable text={question.target} problem={problem}/>
    } else {
      <div class="waiting"><p>"Type a quantity and the units that you want it in."</p></div>
    }
  </section>
}

view Worked(catalog: Catalog, conversion: Conversion, edit digits: Digits) {
  if conversion.answer() is some(answer) {
    <Answer
      catalog={catalog}
      answer={answer}
      is_flipped={conversion.is_flipped()}
      digits={edit @digits}
    />
  } else if conversion.outcome is :mismatched(_) {
    <div class="waiting" role="status"><p>"These measure different things."</p></div>
  } else {
    <div class="waiting" role="status">
      <p class="quoted">"1 ÷ 0"</p>
      <p>"These units are each other upside down, and zero can't be turned over."</p>
    </div>
  }
}

view Unreadable(text: Str, problem: Problem) {
  <div class="waiting">
    <p class="quoted">
      {text[..problem.from]}<mark>{text[problem.from..problem.to]}</mark>{text[problem.to..]}
    </p>
    <p>"The working will appear once the marked part can be read."</p>
  </div>
}
