// What someone may call a unit of their own. A new name never takes another unit's spelling.
import ../reading/problem { Refusal }
import ../reading/tokenizer { tokenize }
import ../units/catalog { Catalog, Name, Unit }
import ../units/kinds
import ../units/prefix { Prefix }
import ../units/ratio { UnitId }

const max_name_characters = 24

// Makes a base unit with this name, which is then a new kind of thing. It gets a plural and the
// metric prefixes, unless one of those would be spelled like another unit.
pub fn new_unit(catalog: Catalog, name: Str) -> Unit {
  claim if succeeds { result.symbols == [name] }

  if not is_one_word(name) {
    fail Refusal {
      message: "A name is one word of up to {max_name_characters} letters, and not one like “per” or “square”.",
    }
  }

  if catalog.find_owner(name) is some(unit) { fail taken(catalog, name, unit) }

  if kinds.is_kind(name) {
    fail Refusal { message: "“{name}” is something that units measure." }
  }

  plural = plural_of(name)
  has_clash = Prefix.all.any(prefix => {
    (prefix.typed_symbols() + [prefix.name]).any(
      start => catalog.find_owner(start + name) is not none
    )
  })

  Unit {
    symbols: [name],
    names: [
      Name {
        singular: name,
        plural: if catalog.find_owner(plural) is none { plural } else { name },
      },
    ],
    meaning: :base(name),
    prefixes: if has_clash { :plain } else { :metric },
  }
}

pub fn taken(catalog: Catalog, name: Str, unit: UnitId) -> Refusal {
  Refusal { message: "“{name}” already stands for the {catalog.name(unit)}." }
}

fn is_one_word(name: Str) -> Bool {
  tokens = tokenize(name) catch _ { return false }
  name.char_count() <= max_name_characters and tokens is [only] and only.kind == :word(name)
}

fn plural_of(name: Str) -> Text {
  if name.char_count() < 3 { return name }
  if ["s", "x", "z", "ch", "sh"].any(ending => name.ends_with(ending)) { return "{name}es" }
  if name.strip_suffix("y") is some(stem) and not "aeiou".has(stem[stem.size - 1]) {
    return "{stem}ies"
  }

  "{name}s"
}
