import ../units/quantity { Sense }

table Option | sense: Sense | label: Str  | hint: Str {
  reading    | :reading     | "A reading" | "What a thermometer shows, as in a gas law. It's counted from absolute zero."
  change     | :change      | "A change"  | "How much warmer or cooler something gets, as in a heat sum."
}

// Asks what a question's doubtful degrees stand for, and stays in view once that's chosen.
pub view Choice(chosen: Sense?, on.choose: Sense) {
  <div id="choice" role="group" aria-labelledby="choice-title">
    <p id="choice-title" role="status">"Is the temperature a reading or a change?"</p>
    for option in Option.all {
      <div>
        <button
          class.primary={chosen == option.sense}
          aria-pressed={chosen == option.sense}
          aria-describedby="hint-{option.name}"
          on.click={on.choose(option.sense)}
        >
          {option.label}
        </button>
        <small id="hint-{option.name}">{option.hint}</small>
      </div>
    }
  </div>
}
