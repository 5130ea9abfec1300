import widgets/combobox
import ../reading/suggest { Suggestion, suggest }
import ../units/catalog { Catalog }
import ../working/attempt { Status }

// One of the two fields, with a line under it that says how it was read. Units are only
// suggested for a word that isn't known, so the list never covers an answer.
pub view Field(
  catalog: Catalog,
  id: HtmlName,
  label: Str,
  example: Str,
  text: Str,
  status: Status,
  on.rewrite: Text,
) {
  live fault = if status is :unreadable(problem) { some(problem) } else { none }
  live offered = if @fault?.unknown_word is some(word) { suggest(catalog, word) } else { [] }
  live list = combobox.choices(@offered, mode: :suggest, on.pick: insert(value))

  fn insert(suggestion: Suggestion) {
    word = copy (@fault else return)
    start = "{text[..word.from]}{suggestion.symbol}"
    on.rewrite("{start}{text[word.to..]}")
    Window.place_caret(id, start)
  }

  // No suggestion is active until an arrow key has moved to it. The list takes that one on Enter,
  // but not on Tab, and would make one active for someone who's only paging down.
  fn press(key: KeyEvent) {
    if key.key == "Tab" and not key.shift and @list.active is some(position) {
      key.prevent_default()
      @list.pick(position)
    } else if key.key is not "PageUp" | "PageDown" {
      _ = @list.press(key)
    }
  }

  <div class="field">
    <label for={id}>{label}</label>
    <input
      id={id}
      value={text}
      placeholder={example}
      autocomplete="off"
      autocapitalize="off"
      spellcheck="false"
      aria-describedby="{id}-status"
      aria-invalid={status is :unreadable(_)}
      aria-autocomplete="list"
      aria-controls={@list.id}
      aria-activedescendant={@list.active_id}
      on.input={
        @list.start_over()
        on.rewrite(value)
      }
      on.keydown={press(event)}
      on.blur={@list.close()}
    />
    <combobox.Listbox list={@list}>
      view row(suggestion) { <b>{suggestion.symbol}</b> " {suggestion.name}" }
    </combobox.Listbox>
    <p id="{id}-status" class.danger={status is :unreadable(_)}>
      match status {
        :blank => ""
        :unreadable(problem) => "{problem.message}"
        :understood(words) => "{words}"
      }
    </p>
  </div>
}
