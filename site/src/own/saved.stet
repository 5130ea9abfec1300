// The visitor's own units, which are kept in the browser and shared by its tabs.
import json { Json }
import storage
import ./definitions { Definition }

data Saved { definitions: List<Definition> }
Saved is Json

live store = storage.slot("own-units", Saved { definitions: starters() })
live built = definitions.build(@store.value.definitions)

pub live all = @store.value.definitions
pub live catalog = @built.catalog
pub live faults = @built.faults

// The starters then stand in, and the saved text is left alone until a change is saved.
pub live is_unreadable = @store.is_unreadable

// The first visit has a few, to show what can be done.
fn starters() -> List<Definition> {
  [
    Definition { name: "smoot", text: "5 ft 7 in" },
    Definition { name: "slice", text: "" },
    Definition { name: "pizza", text: "8 slices" },
  ]
}

pub fn define(definition: Definition, replacing: Definition?) {
  @store.change(saved => match replacing {
    some(seen) => definitions.revise(edit saved.definitions, seen, definition)
    none => definitions.define(edit saved.definitions, definition)
  })
}

// Returns the list as it was, which `put_back` needs.
pub fn remove(name: Str) -> List<Definition> {
  @store.change(saved => {
    earlier = copy saved.definitions
    definitions.remove(edit saved.definitions, name)
    earlier
  })
}

pub fn put_back(removed: Definition, earlier: [Definition]) {
  @store.change(saved => definitions.put_back(edit saved.definitions, removed, earlier))
}
