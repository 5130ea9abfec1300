import ../working/question { Question }

// Offers the question that was probably meant, which is only asked if it's pressed.
pub view Offer(reason: Str, question: Question, on.ask: Question) {
  <p id="guess">
    "{reason} Did you mean "
    <button class="link" on.click={on.ask(question)}>
      "{question.quantity} → {question.target}"
    </button>
    "?"
  </p>
}
