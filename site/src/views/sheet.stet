// The sheet of paper under the fields, which has the working or says why there's none.
import ../numbers/numerals { Digits }
import ../reading/problem { Problem }
import ../units/catalog { Catalog }
import ../working/attempt { Attempt, Status }
import ../working/chain { lay_out }
import ../working/conversion { Conversion }
import ../working/doubtful_formulas/cautions { Caution, caution }
import ../working/doubtful_formulas/held_questions { Hold, as_formulas }
import ../working/factors { Route }
import ../working/notes
import ../working/question { Question }
import ./answer { Answer }
import ./chain_view { Chain }
import ./choice { Choice }
import ./mismatch { Mismatch }
import ./offer { Offer }
import ./rulers_view { Rulers }

var digits: Digits = 6
var route = Route.every_step

pub view Sheet(catalog: Catalog, question: Question, attempt: Attempt, on.ask: Question) {
  <section class="paper" aria-label="Working">
    if caution(catalog, question, attempt) is some(found) {
      <CautionLine found={found} on.ask={on.ask(value)}/>
    }
    if attempt.is_doubtful() {
      <Choice chosen={question.sense} on.choose={on.ask(Question { ..question, sense: value })}/>
    }
    match attempt.verdict {
      :unread => <Unread question={question} quantity={attempt.quantity} target={attempt.target}/>
      :held_up(hold) => <HeldUp
        catalog={catalog}
        question={question}
        hold={hold}
        on.ask={on.ask(value)}
      />
      :second_reading(reading) => <SecondReading reading={reading} on.ask={on.ask(value)}/>
      :needs_sense => <NeedsSense/>
      :refused(refusal, _) => <div class="waiting" role="status">
        <p id="no-answer">{refusal.message}</p>
      </div>
      :worked_out(conversion, _) => <Worked
        catalog={catalog}
        question={question}
        conversion={conversion}
        on.ask={on.ask(value)}
      />
    }
  </section>
}

view CautionLine(found: Caution, on.ask: Question) {
  <div id="caution" role="status">
    match found {
      :needs_of(guess) => <Offer
        reason={guess.reason}
        question={guess.question}
        on.ask={on.ask(value)}
      />
      :bad_formula(reason) => <p class="note">{reason}</p>
    }
  </div>
}

view Worked(catalog: Catalog, question: Question, conversion: Conversion, on.ask: Question) {
  if conversion.answer() is some(answer) {
    <Answer catalog={catalog} conversion={conversion} answer={answer} digits={edit @digits}/>
    <Working catalog={catalog} conversion={conversion}/>
    <Rulers
      catalog={catalog}
      question={question}
      conversion={conversion}
      answer={answer}
      digits={@digits}
      on.ask={on.ask(value)}
    />
  } else if conversion.outcome is :mismatched(leftover) {
    <Mismatch
      catalog={catalog}
      question={question}
      conversion={conversion}
      leftover={leftover}
      on.ask={on.ask(value)}
    />
  } else {
    <div class="waiting" role="status">
      <p class="quoted">"1 ÷ 0"</p>
      <p>"These units are each other upside down, and zero can't be turned over."</p>
    </div>
  }
}

view Working(catalog: Catalog, conversion: Conversion) {
  <div class="working">
    <div class="routes">
      <div class="segmented" role="group" aria-label="Length of the chain">
        <RouteButton choice={:every_step} label="Every step"/>
        <RouteButton choice={:shortcuts} label="Shortcuts"/>
      </div>
    </div>
    <Chain links={lay_out(catalog, conversion, @route, @digits)}/>
    for position, note in notes.explain(catalog, conversion) key position {
      <p class="note"><strong>"{note.title}."</strong>" {note.text}"</p>
    }
  </div>
}

view RouteButton(choice: Route, label: Str) {
  <button class="small" aria-pressed={@route == choice} on.click={@route = choice}>{label}</button>
}

view HeldUp(catalog: Catalog, question: Question, hold: Hold, on.ask: Question) {
  <div id="held" class="waiting" role="status">
    if hold is :two_way(_) {
      <p class="quoted">"Is it a substance or a unit?"</p>
      <Offer
        reason={hold.reason(catalog)}
        question={as_formulas(catalog, question)}
        on.ask={on.ask(value)}
      />
    } else {
      <p class="quoted">"Is a formula mistyped?"</p>
      <p class="note">{hold.reason(catalog)}</p>
    }
  </div>
}

view SecondReading(reading: Question, on.ask: Question) {
  <div class="waiting" role="status">
    <p class="quoted">"The slash can be read two ways."</p>
    <Offer
      reason="As it's written, the answer would be upside down."
      question={reading}
      on.ask={on.ask(value)}
    />
  </div>
}

view NeedsSense() {
  <div class="waiting">
    <p>"The working will appear once you've chosen."</p>
    <p>
      "One choice covers each °C or °F that could be either. For one that differs, type Δ°C, deltaC or K."
    </p>
  </div>
}

view Unread(question: Question, quantity: Status, target: Status) {
  if quantity is :unreadable(problem) {
    <Unreadable text={question.quantity} problem={problem}/>
  } else if target is :unreadable(problem) {
    <Unreadable text={question.target} problem={problem}/>
  } else {
    <div class="waiting"><p>"Type a quantity and the units that you want it in."</p></div>
  }
}

view Unreadable(text: Str, problem: Problem) {
  <div class="waiting">
    <p class="quoted">
      {text[..problem.from]}<mark>{text[problem.from..problem.to]}</mark>{text[problem.to..]}
    </p>
    <p>"The working will appear once the marked part can be read."</p>
  </div>
}
