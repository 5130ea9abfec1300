// Builds the catalog of standard units from standard.txt. That happens when the page is built, so a
// mistake in the file stops the build.
import ../reading/parser
import ./catalog { Catalog, Meaning, Name, Origin, Unit }
import ./prefix { PrefixSet }

const source: [u8] = embed "standard.txt"

pub const standard_catalog: Catalog = build()

fn build() -> Catalog {
  var catalog = Catalog()
  for line in source.utf8_lossy().lines() {
    if line.is_blank() or line.starts_with("#") { continue }
    unit = read_unit(catalog, line)
    catalog.add(unit)
  }

  catalog
}

fn read_unit(catalog: Catalog, line: Str) -> Unit {
  [symbols, names, definition, flag_list] = split(line, "|") else panic("a unit needs four columns")
  flags = split(flag_list, ",")
  Unit {
    symbols: split(symbols, ","),
    names: split(names, ",").map(name => read_name(name)),
    meaning: read_meaning(catalog, definition),
    prefixes: PrefixSet.all.first_where(set => flags.has(set.name)) else :plain,
    is_exact: not flags.has("rounded"),
    origin: read_origin(flag_list),
    gives_way: flags.has("gives way"),
    is_atom: flags.has("atom"),
  }
}

fn split(text: Str, separator: Str) -> List<Text> {
  text.split_text(separator).map(part => "{part.trim()}")
}

fn read_name(text: Str) -> Name {
  (singular, plural) = text.cut('/')
  Name { singular, plural: plural else "{singular}s" }
}

fn read_meaning(catalog: Catalog, definition: Str) -> Meaning {
  if definition.strip_prefix("[") is some(kind) { return :base(kind.trim_suffix("]")) }
  quantity = parser.read_definition(catalog, definition) catch problem {
    panic("{problem.message}")
  }

  :defined(quantity.ratio())
}

fn read_origin(flags: Str) -> Origin {
  if flags.strip_prefix("freezes ")?.to_int() is some(reading) { return :freezes_at(reading) }
  if flags == "step" { :step } else { :true_zero }
}
