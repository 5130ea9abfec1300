fn named(unit: Str) -> Text {
  describe(standard_catalog.dimension_of(parser.read_target(standard_catalog, unit).ratio().terms))
}

expect named("gal/min/ft^2") == "speed"
expect named("cup/g") == "volume per mass"
expect named("W/m^2") == "power per area"
expect named("kcal/lb") == "energy per mass"
expect named("kg/s") == "mass per time"
expect named("F/C") == "inverse voltage"
expect named("1/acre") == "inverse area"
expect named("1/(m kg)") == "inverse (length × mass)"
expect named("kg m") == "length × mass"
expect named("mg/kg") == "a plain number"
expect named("cd m^3/s^5/A") == "volume × luminous intensity per current per time⁵"

test "no two kinds are the same" {
  for kind in kinds { expect describe(kind.dimension) == kind.name }
}
