import test_tabs { BrowserTab, css, open_blank_tab, wait }
import ../visitor { ask, shown }

with test_tabs

fn at_own_units(quantity: Str, target: Str) -> BrowserTab {
  tab = ask(quantity, target)
  tab.click("Your units")
  tab
}

fn add(tab: BrowserTab, name: Str, text: Str) {
  tab.type("Name", name)
  tab.type("Definition", text)
  tab.click("Add unit")
}

test "a new unit works at once, in the chain too, and after a reload" {
  tab = at_own_units("5 km", "laps")
  add(tab, " lap ", "400 m")
  expect shown(tab, "#answer") == "= 12.5 laps"
  expect shown(tab, ".chain li") == "5 km | × 1 lap over 0.4 km | = 12.5 lap"
  expect tab.value("Name") == "" and tab.is_disabled("Add unit")
  wait(1s)
  tab.reload()
  expect shown(tab, "#answer") == "= 12.5 laps"
}

test "a unit that's defined by a measured one converts to that exactly" {
  tab = at_own_units("1 albumin", "kDa")
  add(tab, "albumin", "66 kDa")
  expect shown(tab, "#answer, #exactness") == "= 66 kDa | Exact, with nothing rounded."
}

test "an edit that closes a circle is refused, and changes nothing" {
  tab = at_own_units("3 pizzas", "slices")
  tab.click("Edit slice")
  tab.type("Definition", "pizza/8")
  tab.click("Save changes to slice")
  expect shown(tab, "#refusal") == "A unit can't be defined through itself: slice → pizza → slice."
  expect shown(tab, "#answer") == "= 24 slices"
  tab.type("Definition", "100 g")
  expect shown(tab, "#refusal") == ""
  tab.click("Save changes to slice")
  tab.type("I want", "kg")
  expect shown(tab, "#answer") == "= 2.4 kg"
  expect shown(tab, ".definition") == "smoot = 5 ft 7 in | slice = 100 g | pizza = 8 slices"
}

test "a name can't be taken twice, even after an edit is canceled" {
  tab = at_own_units("1 smoot", "in")
  tab.click("Edit smoot")
  tab.click("Cancel")
  add(tab, "smoot", "2 m")
  expect (shown(tab, "#refusal"), shown(tab, "#answer"))
    == ("“smoot” already stands for the smoot.", "= 67 in")
}

test "a unit that another needs can't be removed or renamed, and a removal can be undone" {
  tab = at_own_units("1 pizza", "slices")
  tab.click("Remove slice")
  expect tab.is_visible("That would break “pizza”, so change that first.")
  tab.click("Edit slice")
  tab.type("Name", "wedge")
  tab.click("Save changes to slice")
  expect shown(tab, "#refusal") == "That would break “pizza”, so change that first."
  tab.click("Edit pizza")
  tab.click("Remove pizza")
  expect (shown(tab, "#answer"), tab.value("Name")) == ("", "")
  tab.click("Undo")
  expect shown(tab, "#answer") == "= 8 slices"
}

test "a removal can be undone after another unit has taken over the name" {
  tab = at_own_units("1 cart", "kg")
  add(tab, "cart", "40 kg")
  add(tab, "art", "")
  tab.click("Remove cart")
  expect shown(tab, "#have-status") == "centiarts"
  tab.click("Undo")
  expect shown(tab, "#answer") == "= 40 kg"
}

test "two tabs can't make a circle between them" {
  (first, second) = (at_own_units("1 smoot", "slices"), at_own_units("1 smoot", "slices"))
  first.click("Edit smoot")
  first.type("Definition", "2 pizzas")
  second.click("Edit slice")
  second.type("Definition", "1 smoot")
  first.click("Save changes to smoot")
  second.click("Save changes to slice")
  expect shown(second, "#refusal").ends_with("slice → smoot → pizza → slice.")
  expect shown(second, "#answer") == "= 16 slices"
}

test "a form that's out of date doesn't overwrite what another tab has saved" {
  (first, second) = (at_own_units("1 smoot", "m"), at_own_units("1 smoot", "m"))
  first.click("Edit smoot")
  first.type("Name", "height")
  second.click("Edit smoot")
  second.type("Definition", "2 m")
  second.click("Save changes to smoot")
  first.click("Save changes to smoot")
  expect shown(second, "#answer") == "= 2 m"
  expect shown(first, "#refusal").starts_with("“smoot” was changed while you were editing it.")
  first.click("Edit smoot")
  first.type("Name", "height")
  first.click("Save changes to smoot")
  expect shown(second, ".definition").starts_with("height = 2 m |")
}

test "a circle that's found in storage is shown, isn't used, and can be cleared up" {
  tab = at_own_units("1 hen", "eggs")
  tab.store(
    :local,
    "own-units",
    `{"definitions":[{"name":"hen","text":"2 eggs"},{"name":"egg","text":"hen"}]}`,
  )
  expect shown(tab, "#own-units .danger").ends_with("egg → hen → egg.")
  expect shown(tab, "#answer") == ""
  tab.click("Remove hen")
  tab.click("Remove egg")
  expect tab.is_visible("Units that you define will be listed here.")
}

test "a saved definition that can't be read is kept, and shows its fault" {
  tab = at_own_units("1 lap", "m")
  tab.store(:local, "own-units", `{"definitions":[{"name":"lap","text":"3/4 × 10^3 m"}]}`)
  add(tab, "pool", "25 m")
  expect shown(tab, ".definition") == "lap = 3/4 × 10^3 m | pool = 25 m"
  expect shown(tab, "#own-units .danger").starts_with("Write “(3/4) × 10^3”")
  expect shown(tab, "#answer") == ""
}

const unreadable_notice = "Your saved units couldn't be read, so these are the starters. Saving a change here will replace the ones that were saved."

test "saved units that can't be read are reported, and a reload leaves them alone" {
  tab = at_own_units("1 ft", "in")
  expect not tab.is_visible(unreadable_notice)
  tab.store(:local, "own-units", "\{broken")
  wait(1s)
  tab.reload()
  expect shown(tab, "#answer") == "= 12 in" and tab.is_visible(unreadable_notice)
  tab.reload()
  expect tab.stored(:local, "own-units") == "\{broken"
}

const two_units = `{"definitions":[{"name":"lap","text":"400 m"},{"name":"guest","text":""}]}`

test "whatever is saved is listed or reported, and only a change that's accepted replaces it" {
  set_time_limit(120s)
  saved_text = each(
    two_units,
    "{two_units[..30]}",
    two_units.replace("text", "size"),
    "",
    "null",
    "[]",
    "\{}",
    `{"definitions":7}`,
  )
  tab = open_blank_tab()
  tab.store(:local, "own-units", saved_text)
  tab.visit("/?tab=own_units")
  expect shown(tab, ".definition").starts_with("lap = 400 m") != tab.is_visible(unreadable_notice)
  add(tab, "foot", "2 m")
  tab.type("I have", "2 gal/min/ft^2")
  expect shown(tab, "#refusal") != "" and tab.stored(:local, "own-units") == saved_text
  add(tab, "pool", "25 m")
  expect shown(tab, ".definition").ends_with("pool = 25 m")
    and not tab.is_visible(unreadable_notice)
}

test "a molecule that was saved earlier has no fault, and is used and listed in place of the page's" {
  tab = at_own_units("1 mol", "molecules")
  expect shown(tab, "#exactness") == "Exactly 602214076000000000000000 molecule"
  tab.store(:local, "own-units", `{"definitions":[{"name":"molecule","text":"1 mol / 6e23"}]}`)
  expect (shown(tab, "#own-units .danger"), shown(tab, "#answer")) == ("", "= 6 × 10²³ molecules")
  tab.click("All units")
  tab.type(css("input[type=search]"), "molecule")
  expect tab.count(css("tbody tr")) == 1
}

test "a definition keeps a power of ten with its number, after a capital X too" {
  tab = at_own_units("1 speck", "mol")
  add(tab, "speck", "1 mol / 6.02 X 10^23")
  expect shown(tab, "#answer") == "≈ 1.66113 × 10⁻²⁴ mol"
}

test "a half-typed unit outlasts a look at another tab, and isn't added" {
  tab = at_own_units("1 m", "m")
  tab.type("Name", "lap")
  tab.type("Definition", "400")
  tab.click("Help")
  tab.click("Your units")
  expect (tab.value("Name"), tab.value("Definition")) == ("lap", "400")
  expect shown(tab, ".definition")
    == "smoot = 5 ft 7 in | slice is its own kind of thing | pizza = 8 slices"
}

test "Undo is refused once a new unit has the same name" {
  tab = at_own_units("1 m", "m")
  tab.click("Remove pizza")
  add(tab, "pizza", "6 slices")
  tab.click("Undo")
  expect tab.is_visible("It can't be put back. “pizza” already stands for the pizza.")
  expect shown(tab, ".definition")
    == "smoot = 5 ft 7 in | slice is its own kind of thing | pizza = 6 slices"
}
