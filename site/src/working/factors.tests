import ../units/standard { standard_catalog }
import ../units/writing
import ./asking { conversion_of }
import ./samples/compound_units { Pair, sample_conversion }

fn listed(quantity: Str, target: Str, route: Route = :every_step) -> Text {
  conversion = conversion_of(quantity, target)
  factors =
    find_factors(standard_catalog, conversion.quantity.ratio(), conversion.target.ratio(), route)
  factors
    .map(factor => {
      text =
        numerals.with_power("({writing.ratio_text(standard_catalog, factor.ratio)})", factor.power)
      if factor.is_exact { text } else { "~{text}" }
    })
    .join(" ")
}

expect listed("gal/min/ft^2", "mm/h") == "(231 in³/gal) (1 ft/12 in)² (25.4 mm/in) (60 min/h)"
expect listed("km", "mi") == "(100000 cm/km) (1 in/2.54 cm) (1 ft/12 in) (1 mi/5280 ft)"
expect listed("km", "mi", route: :shortcuts) == "(1 mi/1.609344 km)"
expect listed("g/cm^3", "kg/m^3") == "(1 kg/1000 g) (100 cm/m)³"
expect listed("tsp", "cup") == "(1 tbsp/3 tsp) (1 cup/16 tbsp)"
expect listed("°F", "°C") == "(5 °C/9 °F)"
expect listed("°", "rad") == "(1 rev/360°) ~(6.2831853071795864769 rad/rev)"
expect listed("mrad", "rad", route: each(Route.all)) == "(1 rad/1000 mrad)"
expect listed("lb m/s^2", "N") == "(0.45359237 kg/lb) (1 s²·N/(kg·m))"
expect listed("fc", "lx") == "(1 lm/(ft²·fc)) (1 ft/12 in)² (1 in/0.0254 m)² (1 m²·lx/lm)"
expect listed("m", "m") == ""

test "each factor equals one, and together they give the answer in the target's units" (
  amount: i16,
  pairs: List<Pair>,
  route: Route,
) {
  conversion = sample_conversion(amount, pairs, false)
  target = conversion.target.ratio()
  var total = conversion.quantity.ratio()
  for factor in find_factors(standard_catalog, conversion.quantity.ratio(), target, route) {
    expect standard_catalog.size_of(factor.ratio).is_one()
    expect standard_catalog.dimension_of(factor.ratio.terms).parts().is_empty()
    total = total.times(factor.ratio.raised_to(factor.power))
  }

  total = total.times(target.raised_to(-1))
  expect gathered(total.terms).is_empty()
  if conversion.freezing_points is none { expect conversion.outcome == :converted(total.value()) }
}
