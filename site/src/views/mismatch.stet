import ../chemistry/formula { Substance }
import ../units/catalog { Catalog }
import ../units/dimension { Dimension }
import ../units/kinds { describe }
import ../working/conversion { Conversion }
import ../working/gap
import ../working/look_alikes
import ../working/question { Question }
import ./chain_view { Chain }
import ./offer { Offer }

pub view Mismatch(
  catalog: Catalog,
  question: Question,
  conversion: Conversion,
  leftover: Dimension,
  on.ask: Question,
) {
  <header role="status">
    <p id="leftover">"Left over: " <strong>{describe(leftover)}</strong></p>
    <p id="reason" class="muted">
      "You have {describe(conversion.from.measures())} and want {describe(conversion.to.measures())}. "
      "Those are different things, so there's no conversion."
      if conversion.substances().size > 1 {
        " The page never guesses a reaction, so take any mole ratio from its balanced equation."
      }
    </p>
    if look_alikes.guess(catalog, question, conversion) is some(guess) {
      <Offer reason={guess.reason} question={guess.question} on.ask={on.ask(value)}/>
    }
  </header>
  <div class="working"><Chain links={gap.dimension_chain(conversion, leftover)}/></div>
  <Supply
    key={describe(leftover)}
    catalog={catalog}
    question={question}
    leftover={leftover}
    named={conversion.substances()}
    on.ask={on.ask(value)}
  />
}

view Supply(
  catalog: Catalog,
  question: Question,
  leftover: Dimension,
  named: [Substance],
  on.ask: Question,
) {
  var supplied = ""
  var refusal = ""
  live missing = gap.missing(leftover)

  fn submit() {
    filled = gap.fill(catalog, question, leftover, @supplied, named: named) catch refused {
      @refusal = refused.message
      return
    }

    on.ask(filled)
  }

  <form on.submit={submit()}>
    <label for="supplied">
      "What's missing is {@missing.name}. "
      if @missing.is_divisor { "Divide" } else { "Multiply" }
      " by it, and the rest will cancel."
    </label>
    <div class="row">
      <input
        id="supplied"
        value={edit @supplied}
        placeholder={@missing.usual_unit.map(unit => "such as 2 {unit}")}
        autocomplete="off"
        autocapitalize="off"
        spellcheck="false"
        on.input={@refusal = ""}
      />
      <button class="primary" disabled={@supplied.is_blank()}>"Put it in the chain"</button>
    </div>
    if not @refusal.is_empty() { <p class="danger" role="alert">{@refusal}</p> }
    <div class="row">
      for (filler, filled) in gap.fillers(catalog, question, leftover, named: named) key filler {
        <button type="button" on.click={on.ask(filled)}>"{filler.label}, {filler.quantity}"</button>
      }
    </div>
  </form>
}
