import ../units/standard { standard_catalog }

fn words(text: Str) -> List<Kind> { wording(standard_catalog, text) }

expect words(each("2 L × 25 °C", "L × °C", "1/ L × -40 °C", "1/2 L*2 × °C", "2e3 L × 1½ °C"))
  == words("2 L × 25 °C")

expect words(each("2 mL × 25 °C", "2 L ÷ 25 °C", "2 L^2 × 25 °C", "1/L × 25 °C", "2 L °C"))
  != words("2 L × 25 °C")

expect words("m2") != words("m3")
expect words("8 g O2") == words("16 g of O₂") and words("8 g O2") != words("8 g O3")
