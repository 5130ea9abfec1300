import ../numbers/fraction { Fraction }
import ../reading/samples { pick }
import ../units/quantity { Sense }
import ../units/ratio { UnitId }
import ../working/asking { result_of }

// Makes each definition in turn. One whose name is already there replaces it.
fn defined(lines: Str) -> List<Definition> {
  var definitions = List<Definition>()
  for line in lines.split_text("; ") {
    (name, text) = line.cut_text(" = ")
    define(edit definitions, Definition { name, text: text else "" }, replacing: name)
  }

  definitions
}

fn refusal(lines: Str) -> Text {
  _ = defined(lines) catch refused { return refused.message }
  "accepted"
}

fn catalog_of(lines: Str) -> Catalog { build(defined(lines)).catalog }

expect result_of(
  each("2 kilosmoots", "2 ksmoot", "2000 Smoots"),
  "m",
  catalog: catalog_of("smoot = 5 ft 7 in"),
) == "3403.6 m"

expect result_of(
  "2 parties",
  "slice",
  catalog: catalog_of("slice; pizza = 8 slices; party = 3 pizzas"),
) == "48 slice"

expect result_of("€3/2 L", "$/L", catalog: catalog_of("$; € = $1.25")) == "1.875 $/L"

expect result_of("2 slices", each("guests", "1", "kg"), catalog: catalog_of("slice; guest"))
  == "mismatch"

expect result_of("3 laps", "m", catalog: catalog_of("lap = 1 m; pool = 25 m; lap = 2 pools"))
  == "150 m"

expect result_of("3 parts per 2 h", "parts/day", catalog: catalog_of("part")) == "36 part/day"

expect result_of("2 notches", "°F", catalog: catalog_of("notch = 5 deltaC")) == "18 °F"

// None of these may take over "km", "mol" or "inches".
expect result_of("1 km", "m", catalog: catalog_of("KM = 1e6")) == "1000 m"
expect result_of("1 milliol", "m", catalog: catalog_of("ol = 2 m")) == "unread"
expect result_of("12 inches", "ft", catalog: catalog_of("inche = 2 m")) == "1 ft"

expect refusal(
  each("lap = 2 lap", "lap = 2 laps", "lap = 1 kilolap", "lap = m lap/lap", "lap = m lap^0")
) == "A unit can't be defined through itself: lap → lap."

expect refusal("lap = 1 m; heat = 4 laps; meet = 9 heats; lap = meet/36")
  == "A unit can't be defined through itself: lap → meet → heat → lap."

expect refusal("foot = 2 feet") == "“foot” already stands for the foot."
expect refusal("km = 1 mi") == "“km” already stands for the kilometer."
expect refusal("time") == "“time” is something that units measure."
expect refusal(each("", "per", "a b", "a2", "million", "lap.")).starts_with("A name is one word")
expect refusal(each("lap = 0 m", "lap = -1 m")) == "A unit has to be more than zero."

expect refusal(each("lap = 2 m × -3", "lap = -2 m / -3", "lap = (-2 m)(-3)"))
  == "A unit or a number is missing here."

expect refusal("lap = 2 m × 0") == "Multiplying by zero leaves nothing to convert."
expect refusal("lap = 1 m" + " ÷ 1".repeat(30)) == "accepted"
expect refusal("lap = 1 m" + " ÷ 1".repeat(31)).starts_with("There are too many slashes.")
expect refusal("arc = 2 rad; bend = 1 arc 5 deg") == "A mixed form can't have arcs in it."
expect refusal("warm = 20 °C").starts_with("A thermometer's reading isn't a size.")

expect refusal("lap = 1 m; heat = 4 laps 2 ft; lap = 1 s")
  == "That would break “heat”, so change that first."

expect refusal(
  each(
    "big = 1e99 m; huge = big^9",
    "big = m^20; huge = big^20",
    "big = km^12/km^12; huge = big^20",
  )
) == "That's too large or too small to work with."

// The catalog would panic at a second base unit of one kind.
test "no base kind can be taken as a name" {
  for index in 0..standard_catalog.size() {
    if standard_catalog.unit(UnitId { index }).meaning is :base(kind) {
      expect refusal(kind) != "accepted"
    }
  }
}

const factors: List<Str> = "K|mK|deltaC|deltaF|°R|notch|min|°C/min|K/h|2|%|1/3 h".split_text("|")

test "a unit converts as its definition does" (first: u8, rest: List<u8>) {
  text =
    "5 " + ([first] + rest.first_items(2)).map(choice => "({pick(factors, choice)})").join(" × ")
  lines = "notch = 5 deltaC; thing = {text}"

  // A field asks what a degree stands for, where a definition has settled that.
  catalog = catalog_of(lines)
  thing = catalog.find("thing") else panic("it was defined")
  sense = if catalog.unit(thing).origin == :step { Sense.change } else { :reading }
  for target in ["°C", "°F", "K", "deltaF", "1/°C", "s", "1", text] {
    expect result_of("1 thing", target, sense: sense, catalog: catalog)
      == result_of(text, target, sense: sense, catalog: catalog)
  }
}

data Edit { unit: u8, first: u8, second: u8 }

test "an edit is refused just when it would close a circle" (edits: List<Edit>) {
  names = ["ant", "bee", "cow", "elk", "doz"]
  var definitions = defined("ant = 1; bee = 1; cow = 1; elk = 1")
  var needs = List.filled(5, List<Int>())
  for change in edits.first_items(6) {
    (unit, first, second) = (Int(change.unit % 4), Int(change.first % 5), Int(change.second % 5))
    var reached: List<Int> = [first, second]
    for _ in 0..4 { reached += reached.flat_map(other => needs[other]) }

    definition = Definition { name: names[unit], text: "{names[first]}/{names[second]}" }
    if reached.has(unit) {
      expect define(edit definitions, definition, replacing: names[unit]) fails Refusal { .. }
    } else {
      define(edit definitions, definition, replacing: names[unit])
      needs[unit] = [first, second]
    }
  }
}

test "a unit that another needs can't be removed, even if a third would take over its name" {
  var definitions = defined("laps = 1 m; lap = 400 m; heat = 4 laps")
  expect remove(edit definitions, "laps") fails Refusal {
    message: "That would break “heat”, so change that first.",
  }
}

test "a unit can't be renamed to a spelling of one further down the list" {
  var definitions = defined("smoot = 67 in; slice; pizza = 8 slices")
  (name, owner) = each(("slices", "slice"), ("pizzas", "pizza"), ("kpizza", "kilopizza"))
  expect define(
    edit definitions,
    Definition { name, text: "67 in" },
    replacing: "smoot",
  ) fails refused and refused.message == "“{name}” already stands for the {owner}."
}

test "removals can be undone in either order, and keep what was added since" {
  (first, second) = each(("cart", "art"), ("art", "cart"), ("laps", "lap"), ("laps", "cart"))
  var definitions = defined("cart = 2 kg; art = 3 kg; laps = 5 m; lap = 7 m")
  expected = definitions + defined("pool = 25 m")
  var undos = List<(Definition, List<Definition>)>()
  for name in [first, second] {
    removed = definitions.first_where(other => other.name == name) else panic("it's listed")
    undos.push((removed, definitions))
    remove(edit definitions, name)
  }

  define(edit definitions, Definition { name: "pool", text: "25 m" })
  if each(false, true) { undos.reverse() }
  for (removed, earlier) in undos { put_back(edit definitions, removed, earlier) }
  expect definitions.sorted_by(other => other.name) == expected.sorted_by(other => other.name)
}

test "undoing a removal doesn't replace a new unit of the same name" {
  earlier = defined("lap = 400 m")
  var definitions = defined("lap = 50 m")
  expect put_back(edit definitions, earlier[0], earlier) fails Refusal {
    message: "“lap” already stands for the lap.",
  }
}

// These spellings overlap, so that one unit could be mistaken for another.
type Spelling = lap | laps | klap | heat | heats | meet
type Change = put(name: Spelling, uses: Spelling?, replacing: Spelling?) | drop(name: Spelling)

fn size_in(catalog: Catalog, spelling: Str) -> Fraction? {
  catalog.unit_size(try catalog.find(spelling))
}

test "no change to one unit alters what a word in another's definition stands for" (
  changes: List<Change>,
) {
  var definitions = defined("laps = 2 m; klap = 3 m; lap = 5 m; heat = 7 laps; meet = 7 klap")
  var before = build(definitions).catalog
  for change in changes.first_items(6) {
    earlier = copy definitions
    _ = {
      match change {
        :put(name, uses, replacing) => define(
          edit definitions,
          Definition { name: name.name, text: "7 {uses?.name else "m"}" },
          replacing: replacing?.name,
        )
        :drop(name) => remove(edit definitions, name.name)
      }
    } catch _ {
      continue
    }

    after = build(definitions).catalog
    for definition in definitions {
      (count, some(word)) = definition.text.cut(' ') else panic("each text has two words")
      meant = after.find(word) else panic("{word} is gone")
      expect size_in(after, definition.name)
        == Fraction(count.to_int() else 0).times(after.unit_size(meant))
      if earlier.has(definition) {
        expect before.find(word).map(unit => before.name(unit)) == after.name(meant)
      }
    }

    before = after
  }
}

// A list as it may be found in storage, with names that `define` would refuse.
fn saved_earlier(lines: Str) -> List<Definition> {
  lines.split_text("; ").map(line => {
    (name, text) = line.cut_text(" = ")
    Definition { name, text: text else "" }
  })
}

test "a saved unit with a particle's name has each of its spellings in place of the particle" {
  (lines, quantity, target, expected) = each(
    ("molecule = 1 mol / 6e23", "1e-20 mol", "molecules", "6000 molecule"),
    ("molecule = 1 mol / 6e23", "1e-20 mol", "kilomolecules", "6 kmolecule"),
    ("Atom = 2 g; pair = 2 atoms", "1 atom × 1 pair", "g^2", "8 g²"),
    ("atoms = 2 g", "3 atoms", "g", "6 g"),
    ("tom = 2 g", "3 ktom/atom × 1e-21", "1", "3"),
    ("formula = 2 g; unit = 3 m", "1 formula unit", "g m", "6 g·m"),
    ("formula = 2 g", "6.02214076e23 formula units", "mol", "1 mol"),
  )
  built = build(saved_earlier(lines))
  expect built.faults.is_empty()
  expect result_of(quantity, target, catalog: built.catalog) == expected
}

test "a saved unit with a particle's name can be edited and put back, but a new one is refused" {
  earlier = saved_earlier("molecule = 1 mol / 6e23")
  var definitions = copy earlier
  revise(edit definitions, earlier[0], Definition { name: "molecule", text: "1 mol / 6.02e23" })
  remove(edit definitions, "molecule")
  put_back(edit definitions, earlier[0], earlier)
  expect definitions == earlier
  expect refusal("atoms = 2 g") == "“atoms” already stands for the atom."
}
