import ../working/attempt { Status }

// One of the two fields, with a line under it that says how it was read.
pub view Field(id: HtmlName, label: Str, example: Str, edit text: Text, status: Status) {
  <div class="field">
    <label for={id}>{label}</label>
    <input
      id={id}
      value={edit @text}
      placeholder={example}
      autocomplete="off"
      autocapitalize="off"
      spellcheck="false"
      aria-describedby="{id}-status"
      aria-invalid={status is :unreadable(_)}
    />
    <p id="{id}-status" class.danger={status is :unreadable(_)}>
      match status {
        :blank => ""
        :unreadable(problem) => "{problem.message}"
        :understood(words) => "{words}"
      }
    </p>
  </div>
}
