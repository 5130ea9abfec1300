// The units that someone defines. They're kept as the text that was typed, in any order, and the
// catalog is built again from that text after each change.
import json { Json }
import ../reading/parser
import ../reading/problem { Refusal }
import ../reading/tokenizer { tokenize }
import ../reading/unit_names { find_unit }
import ../units/catalog { Catalog, Origin, Unit }
import ../units/dimension { Dimension }
import ../units/quantity { Measure }
import ../units/standard { standard_catalog }
import ../units/temperatures { thermometer }
import ./naming

part rules

// Definitions multiply each other, so without limits a few of them could stall the page.
const max_unfolded_units = 60
const max_size_bits = 400

// If the text is blank, the unit is a new kind of thing.
pub data Definition { key name: Text, text: Text }
pub Definition is Json

// A definition that's at fault is left out of the catalog, and has its reason under its name.
// `needs` has each definition that was added, with the names of the others that its text uses.
pub data Built { catalog: Catalog, faults: Map<Text, Text>, needs: Map<Text, List<Text>> }

// A definition that's waiting for the other definitions that it uses.
data Waiting { unit: Unit, text: Text, needs: List<Text> = [] }

pub fn build(definitions: [Definition]) -> Built {
  claim every listed in definitions {
    result.faults.has(listed.name) or result.needs.has(listed.name)
  }

  claim every _, needs in result.needs {
    every need in needs { is_listed(definitions, need) }
  }

  claim result.is_in_order()

  var built = Built { catalog: standard_catalog, faults: Map(), needs: Map() }
  var waiting = outline(definitions, edit built.faults)
  while first_ready(waiting) is some(name) {
    invariant are_outlines(definitions, waiting)
    invariant every listed in definitions {
      built.faults.has(listed.name) or built.needs.has(listed.name) or waiting.has(listed.name)
    }

    invariant built.is_in_order() and built.catalog.size() >= standard_catalog.size()
    invariant every added, needs in built.needs {
      not waiting.has(added)
        and every need in needs { is_listed(definitions, need) and not waiting.has(need) }
    }

    ready = waiting.swap_remove(name) else panic("it was just found")
    add(edit built.catalog, ready) catch refusal {
      built.faults[name] = refusal.message
      continue
    }

    built.needs[name] = ready.needs
  }

  for name, _ in waiting {
    built.faults[name] = match circle_through(name, waiting) {
      some(circle) => "A unit can't be defined through itself: {circle.join(" → ")}."
      none => "It uses a unit that's defined through itself."
    }
  }

  built
}

// Adds a definition, or puts it in place of the one that's named `replacing`.
pub fn define(edit definitions: List<Definition>, definition: Definition, replacing: Str? = none) {
  claim if fails { identical(definitions, old definitions) } else { definitions.has(definition) }
  claim every other in old definitions { replacing == other.name or definitions.has(other) }
  claim if succeeds {
    build(definitions).needs.has(definition.name)
      and not build(definitions).faults.has(definition.name)
      and nothing_breaks(build(old definitions), build(definitions), definition.name)
  }

  // No edit gets someone from units that all work to a circle, or to any other fault.
  claim if succeeds and build(old definitions).faults.is_empty() {
    build(definitions).faults.is_empty()
  }

  var changed = copy definitions
  match changed.find_where(other => replacing == other.name) {
    some(position) => changed[position] = definition
    none => changed.push(definition)
  }

  if replacing is some(old_name) and old_name != definition.name {
    check_name_is_free(definitions.filter(other => other.name != old_name), definition)
  }

  check_change(definitions, changed, definition.name)

  // A standard unit only gives way to a name that was already saved.
  is_new = not definitions.any(other => other.name == definition.name)
  if is_new and standard_catalog.find(definition.name) is some(unit) {
    fail naming.taken(standard_catalog, definition.name, unit)
  }

  definitions = changed
}

// Saves an edit that began from the definition `seen`, which another tab may have changed since.
pub fn revise(edit definitions: List<Definition>, seen: Definition, definition: Definition) {
  // Nobody overwrites a definition that they haven't seen.
  claim every other in old definitions { other == seen or definitions.has(other) }
  claim if fails { identical(definitions, old definitions) } else { definitions.has(definition) }
  claim if succeeds {
    not build(definitions).faults.has(definition.name)
      and nothing_breaks(build(old definitions), build(definitions), definition.name)
  }

  if definitions.any(other => other.name == seen.name and other != seen) {
    fail Refusal {
      message: "“{seen.name}” was changed while you were editing it. Press Edit to start again.",
    }
  }

  define(edit definitions, definition, replacing: seen.name)
}

pub fn remove(edit definitions: List<Definition>, name: Str) {
  spec others = (old definitions).filter(other => other.name != name)

  claim identical(definitions, if fails { old definitions } else { others })
  claim succeeds == nothing_breaks(build(old definitions), build(others), name)

  // Nobody loses a unit that one of their working units needs.
  claim if succeeds {
    every other in definitions {
      build(old definitions).faults.has(other.name)
        or not build(old definitions).uses(other.name, name)
    }
  }

  changed = definitions.filter(definition => definition.name != name)
  check_nothing_breaks(build(definitions), build(changed), name)
  definitions = changed
}

// Undoes the removal of a definition from `earlier`, which is the list as it was then.
pub fn put_back(edit definitions: List<Definition>, removed: Definition, earlier: [Definition]) {
  // If nothing else has changed, it always works, and the list is just as it was.
  claim if old definitions == earlier.filter(other => other.name != removed.name) {
    succeeds and definitions == earlier
  }

  // Otherwise it loses nothing that was made since, and breaks nothing.
  claim if fails { identical(definitions, old definitions) }
  claim every other in old definitions { definitions.has(other) }
  claim if succeeds and definitions != earlier {
    definitions.has(removed)
      and nothing_breaks(build(old definitions), build(definitions), removed.name)
  }

  if definitions == earlier.filter(other => other.name != removed.name) {
    definitions = earlier.list()
    return
  }

  // Once "cart" is gone, it may stand for a centiart, so it goes back in ahead of "art".
  catalog = build(definitions).catalog
  owner = catalog.find(removed.name).map(unit => catalog.unit(unit).symbols[0])
  var changed = copy definitions
  changed.insert(
    definitions.find_where(other => owner == other.name) else definitions.size,
    removed,
  )
  check_change(definitions, changed, removed.name)
  definitions = changed
}

// A renamed unit keeps its place in the list, where it would take a spelling from those after it.
fn check_name_is_free(others: [Definition], renamed: Definition) {
  var faults = Map<Text, Text>()
  _ = outline(others + [renamed], edit faults)
  if faults.get(renamed.name) is some(message) { fail Refusal { message } }
}

fn check_change(before: [Definition], after: [Definition], edited: Str) {
  built = build(after)
  if built.faults.get(edited) is some(message) { fail Refusal { message } }
  check_nothing_breaks(build(before), built, edited)
}

fn check_nothing_breaks(before: Built, after: Built, edited: Str) {
  claim succeeds == nothing_breaks(before, after, edited)

  // A fault that was there before doesn't stand in the way, or it could never be cleared up.
  for name, _ in after.faults {
    if not before.faults.has(name) { fail would_break(name) }
  }

  // Once a unit called "laps" is gone, "4 laps" can still be read, but as four of another unit.
  for name, needs in after.needs {
    if name != edited and before.needs.get(name) is some(needed) and needed != needs {
      fail would_break(name)
    }
  }
}

fn would_break(name: Str) -> Refusal {
  Refusal { message: "That would break “{name}”, so change that first." }
}

// Gives every unit its name first, so that it's clear which ones each definition uses, even in the
// plural or with a prefix.
fn outline(definitions: [Definition], edit faults: Map<Text, Text>) -> Map<Text, Waiting> {
  claim are_outlines(definitions, result)
  claim every listed in definitions { faults.has(listed.name) or result.has(listed.name) }

  var names = copy standard_catalog, waiting = Map<Text, Waiting>()
  for definition in definitions {
    invariant are_outlines(definitions, waiting)

    invariant every index in standard_catalog.size()..names.size() {
      names.symbol_at(index) is some(symbol) and is_listed(definitions, symbol)
    }

    unit = naming.new_unit(names, definition.name) catch refusal {
      faults[definition.name] = refusal.message
      continue
    }

    names.add(unit)
    waiting[definition.name] = Waiting { unit, text: definition.text }
  }

  for _, edit entry in waiting { entry.needs = own_units_in(names, entry.text) }
  waiting
}

fn own_units_in(names: Catalog, text: Str) -> List<Text> {
  claim every name in result {
    any index in standard_catalog.size()..names.size() { names.symbol_at(index) == name }
  }

  // Text that can't be split up uses nothing, and its problem is reported when it's added.
  tokens = tokenize(text) catch _ { return [] }
  var found = List<Text>(), at = 0
  while at < tokens.size {
    named = find_unit(names, tokens[at..])
    if named is some((unit, _)) and unit.index >= standard_catalog.size() {
      found.push(names.unit(unit).symbols[0])
    }

    at += named?.1 else 1
  }

  found
}

fn first_ready(waiting: Map<Text, Waiting>) -> Text? {
  claim if result is some(first) {
    waiting.get(first) is some(ready) and every need in ready.needs { not waiting.has(need) }
  }

  for name, entry in waiting {
    if not entry.needs.any(need => waiting.has(need)) { return name }
  }

  none
}

fn add(edit catalog: Catalog, ready: Waiting) {
  claim catalog.size() >= (old catalog).size()
  claim every name: Text {
    catalog.place(name)
      == if succeeds and ready.unit.symbols.has(name) {
        Int((old catalog).size())
      } else {
        (old catalog).place(name)
      }
  }

  if ready.text.is_blank() { return catalog.add(ready.unit) }
  quantity = parser.read_definition(catalog, ready.text) catch problem {
    fail Refusal { message: problem.message }
  }

  ratio = quantity.ratio()
  if not quantity.amount.is_positive() {
    fail Refusal { message: "A unit has to be more than zero." }
  }

  if ratio.lone_unit() is some(unit) and catalog.has_shifted_zero(unit) {
    fail Refusal { message: "A thermometer's reading isn't a size. Use K, deltaC or deltaF." }
  }

  is_too_high = catalog.unfolded_count(ratio.terms) > max_unfolded_units
  if is_too_high or catalog.size_of(ratio).bit_length() > max_size_bits {
    fail Refusal { message: "That's too large or too small to work with." }
  }

  origin = origin_of(catalog, quantity.measure)
  catalog.add(Unit { ..ready.unit, meaning: :defined(ratio), origin })
}

// A unit of temperature is a step if its definition would be converted as one, as 5 deltaC is.
fn origin_of(catalog: Catalog, measure: Measure) -> Origin {
  is_temperature =
    catalog.dimension_of(measure.ratio().terms).matches(Dimension.base("temperature"))
  if is_temperature and thermometer(catalog, measure) is none { :step } else { :true_zero }
}

// Finds the shortest way from a definition back to itself.
fn circle_through(start: Str, waiting: Map<Text, Waiting>) -> List<Text>? {
  var paths = Deque<List<Text>>(), seen = Set<Text>()
  paths.push_back([start])
  while paths.pop_front() is some(path) {
    entry = waiting.get(path[path.size - 1]) else continue
    for need in entry.needs {
      if need == start { return path + [need] }
      if not seen.has(need) { paths.push_back(path + [need]) }
      seen.add(need)
    }
  }

  none
}
