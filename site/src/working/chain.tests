import ../units/standard { standard_catalog }
import ./samples { chain_text, conversion_of }

fn drawn(quantity: Str, target: Str) -> Text {
  chain_text(lay_out(standard_catalog, conversion_of(quantity, target), :shortcuts, 4))
}

expect drawn("2 gal/min/ft^2", "mm/h")
  == "2 [gal] / [min] [ft²] × 231 [in³] / 1 [gal] × 1 [ft²] / 12² [in²] × 25.4 mm / 1 [in] "
    + "× 60 [min] / 1 h ≈ 4,890 mm / h"

expect drawn("6 m^3 ÷ 2 m", "m^2") == "6 [m³]→m² × 1 / 2 [m] = 3 m²"
expect drawn("6 m^3 / 2 m", "m^2") == "6 [m³]→m² / 2 [m] = 3 m²"

expect drawn("25 g / 58.44 g/mol / 2 L", "mol/L")
  == "25 [g] × 1 mol / 58.44 [g] × 1 / 2 L ≈ 0.2139 mol / L"

expect drawn("20 km/L", "L/100 km") == "1 L / 20 km = 0.05 L / km = 5 L/100 km"
expect drawn("5 ft 11 in", "cm") == "71 [in] × 2.54 cm / 1 [in] ≈ 180.3 cm"
expect drawn("1/3 yd", "ft + in") == "1/3 [yd] × 36 in / 1 [yd] = 12 in = 1 ft 0 in"
expect drawn("50 °F", "K") == "(50 − 32) [°F] × 5 K / 9 [°F] + 273.15 K ≈ 283.2 K"
expect drawn("20 °C", "°F") == "20 [°C] × 9 °F / 5 [°C] + 32 °F = 68 °F"
expect drawn("5 %", "1") == "5 [%] × 1 / 100 [%] = 0.05"
