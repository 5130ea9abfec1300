// Names what a unit measures, such as "speed" or "volume per mass".
import ../numbers/numerals
import ../reading/parser
import ./dimension { Dimension }
import ./standard { standard_catalog }

pub data Kind { name: Text, usual_unit: Text, dimension: Dimension }

// The more familiar kinds come first, since the first that fits is the one that's used.
const kinds: List<Kind> = [
  ("time", "s"),
  ("length", "m"),
  ("area", "m²"),
  ("volume", "L"),
  ("mass", "kg"),
  ("temperature", "K"),
  ("substance", "mol"),
  ("angle", "rev"),
  ("information", "MB"),
  ("current", "A"),
  ("speed", "m/s"),
  ("acceleration", "m/s²"),
  ("density", "g/mL"),
  ("force", "N"),
  ("pressure", "Pa"),
  ("energy", "J"),
  ("power", "W"),
  ("frequency", "Hz"),
  ("flow rate", "L/min"),
  ("momentum", "kg·m/s"),
  ("charge", "C"),
  ("voltage", "V"),
  ("resistance", "ohm"),
  ("conductance", "S"),
  ("capacitance", "F"),
  ("inductance", "H"),
  ("magnetic flux", "Wb"),
  ("magnetic field", "T"),
  ("viscosity", "Pa·s"),
  ("molar mass", "g/mol"),
  ("concentration", "mol/L"),
  ("angular speed", "rpm"),
  ("solid angle", "sr"),
  ("data rate", "Mbps"),
  ("specific heat", "J/(g·K)"),
  ("thermal conductivity", "W/(m·K)"),
  ("luminous flux", "lm"),
  ("illuminance", "lx"),
].map(((name, unit)) => kind_of(name, unit))

// Only these first few make a natural ending for a name such as "energy per mass".
const divisor_count = 7

fn kind_of(name: Str, usual_unit: Str) -> Kind {
  measure = parser.read_target(standard_catalog, usual_unit) catch _ {
    panic("a usual unit can't be read")
  }

  Kind { name, usual_unit, dimension: standard_catalog.dimension_of(measure.ratio().terms) }
}

pub fn is_kind(name: Str) -> Bool { kinds.any(kind => kind.name == name) }

// Finds the most familiar kind that's either this dimension or its inverse.
pub fn either_way_up(dimension: Dimension) -> Kind? {
  inverse = dimension.inverse()
  kinds.first_where(kind => kind.dimension.matches(dimension) or kind.dimension.matches(inverse))
}

pub fn describe(dimension: Dimension) -> Text {
  parts = dimension.parts()
  if parts.is_empty() { return "a plain number" }
  if own_name(dimension) is some(name) { return name }
  if parts.all(((_, power)) => power < 0) {
    inverse = describe(dimension.inverse())
    return if inverse.contains("×") { "inverse ({inverse})" } else { "inverse {inverse}" }
  }

  for divisor in kinds[..divisor_count] {
    if own_name(dimension.times(divisor.dimension, 1)) is some(name) {
      return "{name} per {divisor.name}"
    }
  }

  if own_name(dimension.inverse()) is some(name) { return "inverse {name}" }
  above = parts.filter(((_, power)) => power > 0).map(((kind, power)) => name_power(kind, power))
  below = parts
    .filter(((_, power)) => power < 0)
    .map(((kind, power)) => " per {name_power(kind, -power)}")
  above.join(" × ") + below.join("")
}

fn own_name(dimension: Dimension) -> Text? {
  kinds.first_where(kind => kind.dimension.matches(dimension))?.name
}

fn name_power(base: Str, power: Int) -> Text {
  own_name(Dimension.pure_number().times(Dimension.base(base), power))
    else numerals.with_power(base, power)
}
