expect wording(each("2 L × 25 °C", "L × °C", "1/ L × -40 °C", "1/2 L*2 × °C", "2e3 L × 1½ °C"))
  == wording("2 L × 25 °C")

expect wording(each("2 mL × 25 °C", "2 L ÷ 25 °C", "2 L^2 × 25 °C", "1/L × 25 °C", "2 L °C"))
  != wording("2 L × 25 °C")

expect wording("m2") != wording("m3")
