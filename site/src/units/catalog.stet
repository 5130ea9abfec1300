// The units that are known, each defined by the ones before it.
import unicode
import ../numbers/fraction { Fraction }
import ../numbers/rational { Rational, whole }
import ./dimension { Dimension }
import ./prefix { Prefix, PrefixSet }
import ./ratio { Ratio, Term, UnitId, net }

part proofs/catalog

pub type Meaning = base(kind: Text) | defined(Ratio)

// Where a unit counts from. A thermometer's scale has the reading at which water freezes, and a
// step is a difference between two readings.
pub type Origin = true_zero | freezes_at(Int) | step

pub data Name { singular: Text, plural: Text }

// The first symbol and the first name are the ones that are shown.
pub data Unit {
  symbols: List<Text>,
  names: List<Name>,
  meaning: Meaning,
  prefixes: PrefixSet = :plain,
  // This is false if the number in the definition was measured, or has π in it.
  is_exact: Bool = true,
  origin: Origin = :true_zero,
  // It's only found by a spelling that no other unit has, even as a plural or with a prefix.
  gives_way: Bool = false,
  // This marks the standard atom. Its symbol doesn't, since a visitor's saved unit may have that.
  is_atom: Bool = false,
} where symbols.size > 0 and names.size > 0

// A unit, with what it comes to in base units. `roundings` has the power that each inexact number
// has in its size, under the symbol of the unit that the number defines.
data Entry {
  unit: Unit,
  dimension: Dimension,
  size: Fraction,
  roundings: Dimension,
  unfolded: Int,
  counts_atoms: Bool,
} where size.is_positive()

pub type Catalog { entries: List<Entry>, by_symbol: Map<Text, Size>, by_name: Map<Text, Size> }
  claim every index, entry in @entries {
    if entry.unit.meaning is :defined(ratio) {
      every term in ratio.terms { term.unit.index < index }
    }
  }
  // What's kept beside a unit always agrees with its definition.
  claim every entry in @entries { agrees_with_definition(@entries, entry) }
  // Each kind has one base unit, or two would convert one for one with no factor between them.
  claim every index, entry in @entries {
    if entry.unit.meaning is :base(kind) {
      every earlier in 0..index { not @entries[earlier].is_base_of(kind) }
    }
  }
  claim every _, place in @by_symbol { place < @entries.size }

fn Entry.is_base_of(self, kind: Str) -> Bool {
  @unit.meaning is :base(own_kind) and own_kind == kind
}

spec fn agrees_with_definition(entries: [Entry], entry: Entry) -> Bool {
  match entry.unit.meaning {
    :base(own_kind) => entry.size.worth() == whole(1) and every kind: Text {
      entry.dimension.power(kind) == if kind == own_kind { 1 } else { 0 }
    }
    :defined(ratio) => entry.size.worth() == ratio.number().times(worth_among(entries, ratio.terms))
      and every kind: Text {
        entry.dimension.power(kind) == power_among(entries, ratio.terms, kind)
      }
  }
}

// What one of a unit comes to in base units, with its prefix.
spec fn unit_worth_among(entries: [Entry], id: UnitId) -> Rational {
  opaque

  claim result.top > 0

  size = entries.get(id.index)?.size.worth() else whole(1)
  proof rational.signs(size, id.prefix_worth())
  size.times(id.prefix_worth())
}

// A compound is the product of its units, each raised to its power.
spec fn worth_among(entries: [Entry], terms: [Term]) -> Rational {
  last = terms.last() else return whole(1)
  worth_among(entries, terms[..terms.size - 1])
    .times(unit_worth_among(entries, last.unit).raised_to(last.power))
}

spec fn power_among(entries: [Entry], terms: [Term], kind: Str) -> Int {
  terms.sum(term => term.power * (entries.get(term.unit.index)?.dimension.power(kind) else 0))
}

pub spec fn Catalog.unit_worth(self, id: UnitId) -> Rational { unit_worth_among(@entries, id) }
pub spec fn Catalog.terms_worth(self, terms: [Term]) -> Rational { worth_among(@entries, terms) }

pub spec fn Catalog.worth(self, ratio: Ratio) -> Rational {
  ratio.number().times(@terms_worth(ratio.terms))
}

// The power of a base kind, such as length, in what these terms measure.
pub spec fn Catalog.power_of(self, terms: [Term], kind: Str) -> Int {
  power_among(@entries, terms, kind)
}

pub spec fn Catalog.unit_power(self, id: UnitId, kind: Str) -> Int {
  @entries.get(id.index)?.dimension.power(kind) else 0
}

pub spec fn Catalog.definition(self, id: UnitId) -> Ratio? {
  if (try @entries.get(id.index)).unit.meaning is :defined(ratio) { ratio } else { none }
}

pub spec fn Catalog.is_base(self, id: UnitId) -> Bool {
  id.prefix is none
    and id.substance is none
    and id.index < @entries.size
    and @definition(id) is none
}

// Where the unit with this symbol is in the catalog, or -1 if there's none.
pub spec fn Catalog.place(self, symbol: Str) -> Int {
  claim -1 <= result < @size()

  if @by_symbol.get(symbol) is some(index) { Int(index) } else { -1 }
}

pub spec fn Catalog.symbol_at(self, index: Int) -> Text? {
  (try @entries.get(index)).unit.symbols[0]
}

pub spec fn Catalog.origin(self, id: UnitId) -> Origin {
  @entries.get(id.index)?.unit.origin else :true_zero
}

pub fn Catalog.new() -> Catalog { Catalog { entries: [], by_symbol: Map(), by_name: Map() } }

pub fn Catalog.size(self) -> Size { @entries.size }
pub fn Catalog.unit(self, id: UnitId) -> read Unit { @entries[id.index].unit }

pub fn Catalog.base_unit(self, kind: Str) -> UnitId {
  claim @unit_worth(result) == whole(1)
  claim every other: Text {
    @unit_power(result, other) == if other == kind { 1 } else { 0 }
  }

  proof rational.zero_and_one(whole(1))
  index = @entries.find_where(entry => entry.is_base_of(kind)) else panic("{kind} has no unit")
  UnitId { index }
}

pub fn Catalog.has_shifted_zero(self, id: UnitId) -> Bool { @unit(id).origin is :freezes_at(_) }

// Gives Δ°C for °C.
pub fn Catalog.step_of(self, thermometer: UnitId) -> UnitId {
  @find("Δ{@symbol(thermometer)}") else panic("each thermometer has a step")
}

// Whether it's a unit of mass, moles or molarity.
pub fn Catalog.takes_formula(self, id: UnitId) -> Bool {
  @unit_dimension(id).parts() is [("mass", 1)]
    | [("substance", 1)]
    | [("length", -3), ("substance", 1)]
}

// Whether it's the standard atom, or is defined by that.
pub fn Catalog.counts_atoms(self, id: UnitId) -> Bool { @entries[id.index].counts_atoms }

// Whether the unit's size in base units is exact.
pub fn Catalog.is_exact(self, id: UnitId) -> Bool {
  @entries[id.index].roundings.parts().is_empty()
}

// Whether one unit's size in the other is exact, as it is when their inexact numbers cancel.
pub fn Catalog.is_exact_in(self, id: UnitId, other: UnitId) -> Bool {
  @entries[id.index].roundings.matches(@entries[other.index].roundings)
}

fn Catalog.roundings_of(self, unit: Unit) -> Dimension {
  var roundings = if unit.is_exact {
    Dimension.pure_number()
  } else {
    Dimension.base(unit.symbols[0])
  }

  :defined(ratio) = unit.meaning else return roundings
  for term in ratio.terms {
    roundings = roundings.times(@entries[term.unit.index].roundings, term.power)
  }

  roundings
}

pub fn Catalog.add(edit self, unit: Unit) {
  require if unit.meaning is :defined(ratio) {
    every term in ratio.terms { term.unit.index < @entries.size }
  }

  require if unit.meaning is :base(kind) { not @entries.any(other => other.is_base_of(kind)) }

  // The new unit goes at the end, and the others stay as they were.
  claim @entries.size == old @entries.size + 1
    and identical(@entries[..old @entries.size], old @entries[..])
  claim identical(@entries[old @entries.size].unit, unit)
  claim every spelling: Text {
    @place(spelling)
      == if unit.symbols.has(spelling) {
        Int(old @entries.size)
      } else {
        (old self).place(spelling)
      }
  }

  (dimension, size) = match unit.meaning {
    :base(kind) => (Dimension.base(kind), Fraction(1))
    :defined(ratio) => (@dimension_of(ratio.terms), @size_of(ratio))
  }

  roundings = @roundings_of(unit)
  unfolded = if unit.meaning is :defined(ratio) { max(@unfolded_count(ratio.terms), 1) } else { 1 }
  counts_atoms = unit.is_atom
    or (unit.meaning is :defined(ratio) and ratio.terms.any(term => @counts_atoms(term.unit)))
  for at, symbol in unit.symbols {
    invariant every spelling: Text {
      @by_symbol.get(spelling)
        == if unit.symbols[..at].has(spelling) {
          some(@entries.size)
        } else {
          (old @by_symbol).get(spelling)
        }
    }

    @by_symbol[symbol] = @entries.size
  }

  for name in unit.names {
    @by_name[unicode.lower(name.singular)] = @entries.size
    @by_name[unicode.lower(name.plural)] = @entries.size
  }

  entry = Entry { unit, dimension, size, roundings, unfolded, counts_atoms }
  spec before = @entries
  @entries.push(entry)
  prove every kept in @entries { agrees_with_definition(@entries, kept) } by {
    if kept.unit.meaning is :defined(ratio) {
      later_units_change_nothing(before, @entries, ratio.terms)
    }
  }
}

pub fn Catalog.dimension_of(self, terms: [Term]) -> Dimension {
  claim every kind: Text { result.power(kind) == @power_of(terms, kind) }

  var dimension = Dimension.pure_number()
  for term in terms {
    dimension = dimension.times(@entries[term.unit.index].dimension, term.power)
  }

  dimension
}

// How many units these would be if every definition were written out, and nothing canceled. That
// bounds the powers in a chain.
pub fn Catalog.unfolded_count(self, terms: [Term]) -> Int {
  terms.sum(term => term.power.abs() * @entries[term.unit.index].unfolded)
}

pub fn Catalog.unit_dimension(self, id: UnitId) -> read Dimension { @entries[id.index].dimension }

pub fn Catalog.unit_size(self, id: UnitId) -> Fraction {
  claim result.worth() == @unit_worth(id)

  @entries[id.index].size.times(id.prefix_factor())
}

pub fn Catalog.size_of(self, ratio: Ratio) -> Fraction {
  claim result.worth() == @worth(ratio)

  var size = ratio.value()
  proof rational.zero_and_one(size.worth())
  for at, term in ratio.terms {
    invariant size.worth() == ratio.number().times(@terms_worth(ratio.terms[..at]))

    proof rational.regroup_product(
      ratio.number(),
      @terms_worth(ratio.terms[..at]),
      @unit_worth(term.unit).raised_to(term.power),
    )
    size = size.times(@unit_size(term.unit).raised_to(term.power))
  }

  size
}

pub fn Catalog.find(self, spelling: Str) -> UnitId? {
  @find_owner(spelling) else UnitId { index: try @by_name.get(unicode.lower(spelling)) }
}

// Lists the units, apart from any that has given its symbol to another.
pub fn Catalog.units_in_use(self) -> List<UnitId> {
  List
    .filled_by(@size(), index => UnitId { index })
    .filter(id => not @unit(id).gives_way or @find(@symbol(id)) == id)
}

// Finds a unit that doesn't give way. Case matters in a symbol, since mW isn't MW, but not in a
// name. A whole spelling comes before one with a prefix, so "min" is a minute.
pub fn Catalog.find_owner(self, spelling: Str) -> UnitId? {
  if @find_whole(spelling, @by_symbol) is some(id) { return id }
  for prefix in Prefix.all {
    for symbol in prefix.typed_symbols() {
      if @find_after(prefix, spelling.strip_prefix(symbol), @by_symbol) is some(id) { return id }
    }
  }

  @find_name(unicode.lower(spelling))
}

fn Catalog.find_name(self, name: Str) -> UnitId? {
  if @find_whole(name, @by_name) is some(id) { return id }
  for prefix in Prefix.all {
    if @find_after(prefix, name.strip_prefix(prefix.name), @by_name) is some(id) { return id }
  }

  none
}

fn Catalog.find_whole(self, spelling: Str, spellings: Map<Text, Size>) -> UnitId? {
  index = try spellings.get(spelling)
  if @entries[index].unit.gives_way { none } else { UnitId { index } }
}

fn Catalog.find_after(self, prefix: Prefix, rest: Str?, spellings: Map<Text, Size>) -> UnitId? {
  index = try spellings.get(try rest)
  if @entries[index].unit.prefixes.has(prefix) { UnitId { index, prefix } } else { none }
}

// Whether the text is only units and brackets, as the formulas Mg and (K) are.
pub fn Catalog.has_every_word(self, text: Str) -> Bool {
  text.replace(")", "(").split('(').list().all(word => word.is_empty() or @find(word) is not none)
}

pub fn Catalog.symbol(self, id: UnitId) -> Text {
  plain = "{id.prefix?.symbol else ""}{@unit(id).symbols[0]}"
  formula = id.substance?.formula else return plain
  if @has_every_word(formula) { "{plain} of {formula}" } else { "{plain} {formula}" }
}

// A symbol only has a plural if it's a whole word, as "furlong" is and "ft" and "kbit" aren't.
pub fn Catalog.plural_symbol(self, id: UnitId) -> Text {
  (unit, symbol) = (@unit(id), @symbol(id))
  name = unit.names.first_where(name => name.singular == unit.symbols[0]) else return symbol
  if id.prefix is none { name.plural + symbol.trim_prefix(name.singular) } else { symbol }
}

pub fn Catalog.name(self, id: UnitId, is_plural: Bool = false) -> Text {
  name = @unit(id).names[0]
  plain = "{id.prefix?.name else ""}{if is_plural { name.plural } else { name.singular }}"
  if id.substance is some(substance) { "{plain} of {substance.formula}" } else { plain }
}

spec fn Catalog.is_defined_by(self, index: Int, other: Int) -> Bool {
  entry = @entries.get(index) else return false
  entry.unit.meaning is :defined(ratio) and any term in ratio.terms { term.unit.index == other }
}

// However far you follow definitions from a unit, you never come back to it.
pub proof fn no_unit_is_defined_through_itself(catalog: Catalog, path: [Int]) {
  require path.size >= 2
  require every step in 1..path.size { catalog.is_defined_by(path[step - 1], path[step]) }
  claim path[path.size - 1] < path[0]

  if path.size > 2 {
    no_unit_is_defined_through_itself(catalog, path[..path.size - 1])
  }
}
