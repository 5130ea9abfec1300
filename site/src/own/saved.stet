// The visitor's own units, which are kept in the browser and shared by its tabs.
import json { Json }
import storage
import ./definitions { Definition }

data Saved { definitions: List<Definition> }
Saved is Json

live store = storage.slot("own-units", Saved { definitions: starters() })
live built = definitions.build(@store.value.definitions)

pub live all = @store.value.definitions
pub live catalog = @built.catalog
pub live faults = @built.faults

// The first visit has a few, to show what can be done.
fn starters() -> List<Definition> {
  [
    Definition { name: "smoot", text: "5 ft 7 in" },
    Definition { name: "slice", text: "" },
    Definition { name: "pizza", text: "8 slices" },
  ]
}

pub fn define(definition: Definition, replacing: Str? = none) {
  @store.change(
    saved => definitions.define(edit saved.definitions, definition, replacing: replacing)
  )
}

pub fn remove(name: Str) {
  @store.change(saved => definitions.remove(edit saved.definitions, name))
}
