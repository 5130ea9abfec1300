import icons { Icon }
import widgets/toasts
import ../own/definitions { Definition }
import ../own/saved

// The form's vars are outside its view, so that a look at another tab doesn't empty it.
var name = ""
var text = ""
var editing: Definition? = none
var refusal = ""

fn clear_form() { (@name, @text, @editing, @refusal) = ("", "", none, "") }

fn start_editing(definition: Definition) {
  (@name, @text, @editing, @refusal) = (definition.name, definition.text, definition, "")
  Window.focus("definition")
}

fn submit() {
  saved.define(
    Definition { name: @name.trim(), text: @text.trim() },
    replacing: copy @editing,
  ) catch refused {
    @refusal = refused.message
    return
  }

  clear_form()
  Window.focus("unit-name")
}

action remove(definition: Definition) {
  overlap if running

  earlier = saved.remove(definition.name) catch refused {
    return toasts.show(refused.message, kind: :warning)
  }

  if @editing?.name == definition.name { clear_form() }
  if await toasts.show_with_button("Removed “{definition.name}”.", "Undo") {
    saved.put_back(definition, earlier) catch refused {
      toasts.show("It can't be put back. {refused.message}", kind: :warning)
    }
  }
}

pub view OwnUnits() {
  if saved.is_unreadable {
    <p class="alert warning" role="alert">
      "Your saved units couldn't be read, so these are the starters. Saving a change here will "
      "replace the ones that were saved."
    </p>
  }
  <div class="columns">
    <DefinitionForm/>
    <div>
      if saved.all.is_empty() {
        <p class="empty">"Units that you define will be listed here."</p>
      }
      <ul class="list" id="own-units" tabindex="-1">
        for position, definition in saved.all key position { <Row definition={definition}/> }
      </ul>
    </div>
  </div>
}

view DefinitionForm() {
  <form
    on.submit={submit()}
    on.input={@refusal = ""}
    autocomplete="off"
    autocapitalize="off"
    spellcheck="false"
  >
    <div class="equation">
      <label>"Name" <input id="unit-name" value={edit @name} placeholder="lap"/></label>
      <span aria-hidden="true">"="</span>
      <label>"Definition" <input id="definition" value={edit @text} placeholder="400 m"/></label>
    </div>
    if not @refusal.is_empty() { <p id="refusal" class="danger" role="alert">{@refusal}</p> }
    <p class="muted">
      "Leave the definition empty for a new kind of thing, such as a guest or a dollar. Your units "
      "take plurals and prefixes, and are kept in this browser."
    </p>
    <div class="row">
      <button class="primary" disabled={@name.is_blank()}>
        if @editing is some(seen) { "Save changes to {seen.name}" } else { "Add unit" }
      </button>
      if @editing is not none {
        <button type="button" on.click={clear_form()}>"Cancel"</button>
      }
    </div>
  </form>
}

view Row(definition: Definition) {
  <li>
    <div>
      <span class="definition">
        <strong>{definition.name}</strong>
        if definition.text.is_blank() {
          <em>" is its own kind of thing"</em>
        } else {
          " = {definition.text}"
        }
      </span>
      if saved.faults.get(definition.name) is some(fault) { <small class="danger">{fault}</small> }
    </div>
    <button
      class="ghost icon"
      aria-label="Edit {definition.name}"
      data-tip="Edit"
      on.click={start_editing(definition)}
    >
      <Icon name={icons.pencil}/>
    </button>
    <button
      class="ghost icon"
      aria-label="Remove {definition.name}"
      data-tip="Remove"
      on.click={remove(definition)}
    >
      <Icon name={icons.trash_2}/>
    </button>
  </li>
}
