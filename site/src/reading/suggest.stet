// Guesses which units someone might mean by a word that's unfinished or misspelled.
import unicode
import ../units/catalog { Catalog, Unit }
import ../units/prefix { Prefix }
import ../units/ratio { UnitId }

const max_suggestions = 6

pub data Suggestion { symbol: Text, name: Text }

// The best reason for a suggestion comes first.
type Likeness = keeps_prefix | differs_in_case | unfinished | misspelled

pub fn suggest(catalog: Catalog, typed: Str) -> List<Suggestion> {
  word = unicode.lower(typed)
  var found =
    candidates(catalog, word).filter_map(unit => (try likeness(catalog, unit, word), unit))
  for unit in after_prefix_symbol(catalog, typed) {
    found.retain(((_, other)) => other != unit)
    found.push((:keeps_prefix, unit))
  }

  if found.any(((reason, _)) => reason != :misspelled) {
    found.retain(((reason, _)) => reason != :misspelled)
  }

  found.sort_by(((reason, unit)) => (Int(reason), unit.index))
  found.first_items(max_suggestions)
    .map(((_, unit)) => Suggestion { symbol: catalog.symbol(unit), name: catalog.name(unit) })
}

// Finds the units that the word spells after a prefix's symbol, as Mpa and kohms do. Only the
// prefix has to be in its proper case, since an M isn't an m.
fn after_prefix_symbol(catalog: Catalog, typed: Str) -> List<UnitId> {
  var units = List<UnitId>()
  for prefix in Prefix.all {
    for symbol in prefix.typed_symbols() {
      rest = unicode.lower(typed.strip_prefix(symbol) else continue)
      for id in catalog.units_in_use() {
        unit = catalog.unit(id)
        if unit.prefixes.has(prefix) and is_spelled(unit, rest) {
          units.push(UnitId { ..id, prefix })
        }
      }
    }
  }

  units
}

fn is_spelled(unit: Unit, word: Str) -> Bool {
  spellings = unit.symbols + unit.names.flat_map(name => [name.singular, name.plural])
  spellings.any(spelling => unicode.lower(spelling) == word)
}

fn candidates(catalog: Catalog, word: Str) -> List<UnitId> {
  prefixes = Prefix.all.filter(prefix => prefix.name.get(0) == word.get(0))
  var units = List<UnitId>()
  for unit in catalog.units_in_use() {
    units.push(unit)
    for prefix in prefixes {
      if catalog.unit(unit).prefixes.has(prefix) { units.push(UnitId { ..unit, prefix }) }
    }
  }

  units
}

fn likeness(catalog: Catalog, unit: UnitId, word: Str) -> Likeness? {
  symbol = unicode.lower(catalog.symbol(unit))
  prefix = unit.prefix?.name else ""
  names = catalog.unit(unit).names
    .flat_map(name => [prefix + unicode.lower(name.singular), prefix + unicode.lower(name.plural)])
  if symbol == word { return :differs_in_case }
  if symbol.starts_with(word) or names.any(name => name.starts_with(word)) { return :unfinished }
  if word == "{symbol}s" or names.any(name => is_within(name, word, min(word.size / 4, 2))) {
    return :misspelled
  }

  none
}

// Whether this many letters added, dropped, changed or swapped could turn one word into the other.
fn is_within(a: [u8], b: [u8], slips: Int) -> Bool {
  same = a.common_prefix(b).size
  (left, right) = (a[same..], b[same..])
  if left.is_empty() or right.is_empty() { return left.size + right.size <= slips }
  if slips == 0 or (left.size - right.size).abs() > slips { return false }
  is_swapped = left.get(1) == right[0] and right.get(1) == left[0]
  is_within(left[1..], right, slips - 1)
    or is_within(left, right[1..], slips - 1)
    or is_within(left[1..], right[1..], slips - 1)
    or (is_swapped and is_within(left[2..], right[2..], slips - 1))
}
