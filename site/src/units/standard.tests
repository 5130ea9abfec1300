import ../numbers/numerals
import ./prefix { Prefix }
import ./ratio { UnitId }

test "every symbol reads as the unit that it's listed under" {
  for index in 0..standard_catalog.size() {
    for symbol in standard_catalog.unit(UnitId { index }).symbols {
      expect parser.read_target(standard_catalog, symbol).ratio().lone_unit() == UnitId { index }
    }
  }
}

test "no prefix turns a unit's symbol into another unit's" {
  for index in 0..standard_catalog.size() {
    for prefix in Prefix.all {
      unit = UnitId { index, prefix }
      if not standard_catalog.unit(unit).prefixes.has(prefix) { continue }
      expect standard_catalog.find(standard_catalog.symbol(unit)) == unit
    }
  }
}

// Each unit's size in SI units, to seven digits, as handbooks of conversion factors give it.
const handbook = """
  min 60 s; h 3600 s; day 86400 s; wk 604800 s; fortnight 1209600 s; yr 31557600 s; mo 2629800 s
  decade 315576000 s; century 3155760000 s; Hz 1 /s; % 0.01; ppm 1e-6; ppb 1e-9; doz 12
  in 0.0254 m; ft 0.3048 m; yd 0.9144 m; mi 1609.344 m; thou 2.54e-5 m; hand 0.1016 m
  fathom 1.8288 m; furlong 201.168 m; nmi 1852 m; Å 0.1 nm; micron 1e-6 m; au 1.495979e11 m
  ly 9.460730e15 m; pc 3.085678e16 m; ha 1e4 m2; acre 4046.856 m2; barn 100 fm2
  L 1e-3 m3; cc 1e-6 m3; gal 3.785412 L; qt 0.9463529 L; pt 0.4731765 L; cup 236.5882 mL
  floz 29.57353 mL; tbsp 14.78676 mL; tsp 4.928922 mL; bbl 158.9873 L; bu 35.23907 L
  imp-gal 4.54609 L; imp-pt 568.2613 mL; imp-fl-oz 28.41306 mL
  t 1000 kg; lb 453.5924 g; oz 28.34952 g; gr 64.79891 mg; st 6.350293 kg; ton 907.1847 kg
  long-ton 1016.047 kg; ozt 31.10348 g; ct 0.2 g; Da 1.660539e-24 g; slug 14.59390 kg
  mph 0.44704 m/s; kph 0.2777778 m/s; kn 0.5144444 m/s; lightspeed 2.997925e8 m/s
  gee 9.80665 m/s2; mpg 0.4251437 km/L; gpm 6.309020e-5 m3/s; cfm 4.719474e-4 m3/s
  cfs 0.02831685 m3/s; N 1 kg·m/s2; dyn 1e-5 N; lbf 4.448222 N; kgf 9.80665 N; kip 4448.222 N
  Pa 1 kg/m/s2; bar 1e5 Pa; atm 101325 Pa; psi 6894.757 Pa; Torr 133.3224 Pa; mmHg 133.3224 Pa
  inHg 3386.389 Pa; J 1 kg·m2/s2; W 1 kg·m2/s3; kWh 3.6e6 J; cal 4.184 J; Cal 4184 J
  Btu 1055.056 J; therm 1.055056e8 J; eV 1.602177e-19 J; erg 1e-7 J; ftlbf 1.355818 J
  hp 745.6999 W; Ah 3600 C; V 1 J/C; Ω 1 W/A2; S 1 /Ω; F 1 s/Ω; Wb 1 J/A; T 1 N/A/m
  gauss 0.1 mT; H 1 Ω·s; °F 0.5555556 K; °R 0.5555556 K; Δ°F 0.5555556 K; °C 1 K; Δ°C 1 K
  ° 0.01745329 rad; arcmin 2.908882e-4 rad; arcsec 4.848137e-6 rad; grad 0.9 °; sr 3282.806 deg2
  rpm 0.1047198 rad/s; M 1000 mol/m3; fc 10.76391 lx; lx 1 cd·sr/m2; KiB 8192 bit; Mbps 125 kB/s
  """

test "each unit is as large as the handbooks say" {
  catalog = standard_catalog
  for entry in handbook.replace("\n", "; ").split_text("; ") {
    (symbol, some(size)) = entry.cut(' ') else panic("an entry needs a size")
    unit = parser.read_quantity(catalog, symbol).ratio()
    expected = parser.read_quantity(catalog, size)
    found = catalog.size_of(unit).over(catalog.size_of(expected.measure.ratio()))
    expect (symbol, numerals.exact(numerals.rounded(found, 7)))
      == (symbol, numerals.exact(expected.amount))
    expect catalog.dimension_of(unit.terms).matches(catalog.dimension_of(expected.ratio().terms))
  }
}
