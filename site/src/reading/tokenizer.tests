fn kinds(text: Str) -> List<Kind> { tokenize(text).map(token => token.kind) }

expect kinds(each("m/s^2", "m/s²", "m / s2", "m per s squared", "m/s**2"))
  == [:word("m"), :per, :word("s"), :power(2)]

expect kinds(each("m s-1", "m·s⁻¹", "m.s^-1")) == [:word("m"), :word("s"), :power(-1)]
expect kinds(each("5ft11in", "5'11\"", "5′ 11\u{2033}")) == kinds("5 ft 11 in")
expect kinds("12°30'") == kinds("12 ° 30 arcmin")
expect kinds("W/m2K") == kinds("W / m^2 K")
expect kinds("5ft+3in") == kinds("5 ft and 3 in")
expect kinds("2.5 million foot-pounds") == kinds("2500000 foot pounds")
expect kinds("L per hundred km") == kinds("L/100km")
expect kinds("5\u{a0}m") == kinds("5 m")
expect kinds("5 ft- 3 in").has(:minus)
expect kinds("sq. ft.") == kinds("square ft")
expect kinds("5 µm ? s") fails Problem { message: "“?” has no meaning here.", from: 6, to: 7, .. }
expect kinds("m ".repeat(600)) fails Problem { from: 1000, to: 1200, .. }
