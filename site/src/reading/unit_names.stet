// Looks up the units that tokens name.
import ../units/catalog { Catalog }
import ../units/ratio { UnitId }
import ./tokens { Token }

pub const max_words_in_name = 3

// Finds the unit that the first tokens name, and how many words that takes. The longest name wins,
// so a "foot pound" is one unit.
pub fn find_unit(catalog: Catalog, tokens: [Token]) -> (UnitId, Size)? {
  var words = List<Text>(), found: (UnitId, Size)? = none
  for token in tokens.first_items(max_words_in_name) {
    :word(word) = token.kind else break
    words.push(word)
    unit = catalog.find(words.join(" ")) else continue

    // Someone may have saved both a "formula" and a "unit".
    is_two_units =
      catalog.unit(unit).gives_way and found is not none and catalog.find(word) is not none
    if not is_two_units { found = (unit, words.size) }
  }

  found
}
