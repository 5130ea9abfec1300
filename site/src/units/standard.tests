import big { Integer }
import ../numbers/fraction { Fraction, ten_to }
import ../numbers/numerals
import ./prefix { Prefix }
import ./ratio { UnitId }

test "every symbol reads as the unit that it's listed under" {
  for index in 0..standard_catalog.size() {
    for symbol in standard_catalog.unit(UnitId { index }).symbols {
      expect parser.read_target(standard_catalog, symbol).ratio().lone_unit() == UnitId { index }
    }
  }
}

test "every name reads as the unit that it's listed under, or as just as much" {
  catalog = standard_catalog
  for unit in every_unit() {
    for name in catalog.unit(unit).names.flat_map(name => [name.singular, name.plural]) {
      ratio = parser.read_target(catalog, name).ratio()
      expect (name, catalog.size_of(ratio)) == (name, catalog.unit_size(unit))
      expect catalog.dimension_of(ratio.terms).matches(catalog.unit_dimension(unit))
    }
  }
}

test "no prefix turns a unit's symbol into another unit's" {
  for index in 0..standard_catalog.size() {
    for prefix in Prefix.all {
      unit = UnitId { index, prefix }
      if not standard_catalog.unit(unit).prefixes.has(prefix) { continue }
      expect standard_catalog.find(standard_catalog.symbol(unit)) == unit
    }
  }
}

// Each unit's size in SI units, to seven digits, as handbooks of conversion factors give it.
const handbook = """
  min 60 s; h 3600 s; day 86400 s; wk 604800 s; fortnight 1209600 s; yr 31557600 s; mo 2629800 s
  decade 315576000 s; century 3155760000 s; Hz 1 /s; % 0.01; ppm 1e-6; ppb 1e-9; doz 12
  in 0.0254 m; ft 0.3048 m; yd 0.9144 m; mi 1609.344 m; thou 2.54e-5 m; hand 0.1016 m
  fathom 1.8288 m; furlong 201.168 m; nmi 1852 m; Å 0.1 nm; micron 1e-6 m; au 1.495979e11 m
  ly 9.460730e15 m; pc 3.085678e16 m; ha 1e4 m2; acre 4046.856 m2; barn 100 fm2
  L 1e-3 m3; cc 1e-6 m3; gal 3.785412 L; qt 0.9463529 L; pt 0.4731765 L; cup 236.5882 mL
  floz 29.57353 mL; tbsp 14.78676 mL; tsp 4.928922 mL; bbl 158.9873 L; bu 35.23907 L
  imp-gal 4.54609 L; imp-pt 568.2613 mL; imp-fl-oz 28.41306 mL
  t 1000 kg; lb 453.5924 g; oz 28.34952 g; gr 64.79891 mg; st 6.350293 kg; ton 907.1847 kg
  long-ton 1016.047 kg; ozt 31.10348 g; ct 0.2 g; Da 1.660539e-24 g; slug 14.59390 kg
  mph 0.44704 m/s; kph 0.2777778 m/s; kn 0.5144444 m/s; lightspeed 2.997925e8 m/s
  gee 9.80665 m/s2; mpg 0.4251437 km/L; gpm 6.309020e-5 m3/s; cfm 4.719474e-4 m3/s
  cfs 0.02831685 m3/s; N 1 kg·m/s2; dyn 1e-5 N; lbf 4.448222 N; kgf 9.80665 N; kip 4448.222 N
  Pa 1 kg/m/s2; bar 1e5 Pa; atm 101325 Pa; psi 6894.757 Pa; Torr 133.3224 Pa; mmHg 133.3224 Pa
  inHg 3386.389 Pa; J 1 kg·m2/s2; W 1 kg·m2/s3; kWh 3.6e6 J; cal 4.184 J; Cal 4184 J
  Btu 1055.056 J; therm 1.055056e8 J; eV 1.602177e-19 J; erg 1e-7 J; ftlbf 1.355818 J
  hp 745.6999 W; Ah 3600 C; V 1 J/C; Ω 1 W/A2; S 1 /Ω; F 1 s/Ω; Wb 1 J/A; T 1 N/A/m
  gauss 0.1 mT; H 1 Ω·s; °F 0.5555556 K; °R 0.5555556 K; Δ°F 0.5555556 K; °C 1 K; Δ°C 1 K
  ° 0.01745329 rad; arcmin 2.908882e-4 rad; arcsec 4.848137e-6 rad; grad 0.9 °; sr 3282.806 deg2
  rpm 0.1047198 rad/s; M 1000 mol/m3; fc 10.76391 lx; lx 1 cd·sr/m2; KiB 8192 bit; Mbps 125 kB/s
  """

test "each unit is as large as the handbooks say" {
  catalog = standard_catalog
  for entry in handbook.replace("\n", "; ").split_text("; ") {
    (symbol, some(size)) = entry.cut(' ') else panic("an entry needs a size")
    unit = parser.read_definition(catalog, symbol).ratio()
    expected = parser.read_definition(catalog, size)
    found = catalog.size_of(unit).over(catalog.size_of(expected.measure.ratio()))
    expect (symbol, numerals.exact(numerals.rounded(found, 7)))
      == (symbol, numerals.exact(expected.amount))
    expect catalog.dimension_of(unit.terms).matches(catalog.dimension_of(expected.ratio().terms))
  }
}

// Each unit's exact size, in the base units that start its line. These were worked out apart from
// standard.txt, and where possible by another road: from the yard and the grain of 1959, the speed
// of light, the density of mercury, the steam tables' calorie, and 2π and 648,000/π to 20 digits.
const exact_sizes = """
  [] % = 0.01; ppm = 1e-6; ppb = 1e-9; doz = 12
  [s] s = 1; min = 60; h = 3600; day = 86400; wk = 604800; fortnight = 1209600; yr = 31557600
  [s] mo = 2629800; decade = 315576000; century = 3155760000
  [s-1] Hz = 1
  [m] m = 1; in = 0.0254; ft = 0.3048; yd = 0.9144; mi = 1609.344; thou = 0.0000254; hand = 0.1016
  [m] fathom = 1.8288; furlong = 201.168; nmi = 1852; Å = 1e-10; micron = 1e-6; au = 149597870700
  [m] ly = 9460730472580800; pc = 30856775814913672.789666957812
  [m2] ha = 10000; acre = 4046.8564224; barn = 1e-28
  [m3] L = 0.001; cc = 1e-6; gal = 0.003785411784; qt = 0.000946352946; pt = 0.000473176473
  [m3] cup = 0.0002365882365; fl oz = 0.0000295735295625; tbsp = 0.00001478676478125
  [m3] tsp = 4.92892159375e-6; bbl = 0.158987294928; bu = 0.03523907016688; imp gal = 0.00454609
  [m3] imp pt = 0.00056826125; imp fl oz = 0.0000284130625
  [kg] g = 0.001; t = 1000; lb = 0.45359237; oz = 0.028349523125; gr = 0.00006479891
  [kg] st = 6.35029318; ton = 907.18474; long ton = 1016.0469088; ozt = 0.0311034768; ct = 0.0002
  [kg] Da = 1.66053906892e-27; slug = 8896443230521/609600000000
  [m s-1] mph = 0.44704; kph = 5/18; kn = 463/900; lightspeed = 299792458
  [m s-2] gee = 9.80665
  [m-2] mpg = 48000000000/112903
  [m3 s-1] gpm = 0.0000630901964; cfm = 0.0004719474432; cfs = 0.028316846592
  [kg m s-2] N = 1; dyn = 0.00001; lbf = 4.4482216152605; kgf = 9.80665; kip = 4448.2216152605
  [kg m-1 s-2] Pa = 1; bar = 100000; atm = 101325; psi = 8896443230521/1290320000
  [kg m-1 s-2] Torr = 20265/152; mmHg = 133.322387415; inHg = 3386.388640341
  [kg m2 s-2] J = 1; Wh = 3600; cal = 4.184; Cal = 4184; Btu = 1055.05585262
  [kg m2 s-2] therm = 105505585.262; eV = 1.602176634e-19; erg = 1e-7; ftlbf = 1.3558179483314004
  [kg m2 s-3] W = 1; hp = 745.69987158227022
  [A] A = 1
  [A s] C = 1; Ah = 3600
  [kg m2 s-3 A-1] V = 1
  [kg m2 s-3 A-2] Ω = 1
  [kg-1 m-2 s3 A2] S = 1
  [kg-1 m-2 s4 A2] F = 1
  [kg m2 s-2 A-1] Wb = 1
  [kg s-2 A-1] T = 1; gauss = 0.0001
  [kg m2 s-2 A-2] H = 1
  [K] K = 1; °C = 1; °F = 5/9; °R = 5/9; Δ°C = 1; Δ°F = 5/9
  [rev] rev = 1; ° = 1/360; arcmin = 1/21600; arcsec = 1/1296000; grad = 0.0025
  [rev] rad = 1/6.2831853071795864769
  [rev2] sr = 1/39.47841760435743447502020111928535423361
  [rev s-1] rpm = 1/60
  [mol] mol = 1; molecule = 1/602214076000000000000000; atom = 1/602214076000000000000000
  [mol] formula unit = 1/602214076000000000000000
  [mol m-3] M = 1000
  [cd] cd = 1
  [cd rev2] lm = 1/39.47841760435743447502020111928535423361
  [cd rev2 m-2] lx = 1/39.47841760435743447502020111928535423361
  [cd rev2 m-2] fc = 1/3.6676650098343229093301807453930120357792391744
  [bit] bit = 1; B = 8
  [bit s-1] bps = 1
  """

// The list isn't read by the page's parser, since a slip there would change both sides alike.
test "every unit has exactly its size and its dimension" {
  var checked = List<UnitId>()
  for line in exact_sizes.lines() {
    (base_units, some(entries)) = line[1..].cut_text("] ") else panic("a line needs base units")
    dimension = plain_dimension(base_units)

    // The catalog counts mass in grams.
    grams = ten_to(3 * dimension.sum(((kind, power)) => if kind == "mass" { power } else { 0 }))
    for entry in entries.split_text("; ") {
      (symbol, some(size)) = entry.cut_text(" = ") else panic("an entry needs a size")
      unit = standard_catalog.find(symbol) else panic("{symbol} is missing")
      expect (symbol, standard_catalog.unit_size(unit)) == (symbol, plain_number(size).times(grams))
      expect (symbol, standard_catalog.unit_dimension(unit).parts()) == (symbol, dimension)
      checked.push(unit)
    }
  }

  expect symbols_where(unit => not checked.has(unit)) == ""
}

expect symbols_where(unit => not standard_catalog.is_exact(unit)) == "pc Da rad sr lm lx fc"
expect symbols_where(unit => standard_catalog.unit(unit).origin != :true_zero) == "°C °F Δ°C Δ°F"
expect symbols_where(unit => standard_catalog.unit(unit).origin == :freezes_at(0)) == "°C"
expect symbols_where(unit => standard_catalog.unit(unit).origin == :freezes_at(32)) == "°F"
expect symbols_where(unit => standard_catalog.unit(unit).origin == :step) == "Δ°C Δ°F"
expect symbols_where(unit => standard_catalog.counts_atoms(unit)) == "atom"

fn every_unit() -> List<UnitId> {
  List.filled_by(standard_catalog.size(), index => UnitId { index })
}

fn symbols_where(is_wanted: fn(UnitId) -> Bool) -> Text {
  every_unit().filter(is_wanted).map(unit => standard_catalog.symbol(unit)).join(" ")
}

fn plain_number(text: Str) -> Fraction {
  if text.cut('/') is (top, some(bottom)) { return plain_number(top).over(plain_number(bottom)) }
  (figures, exponent) = text.cut('e')
  digits = Integer.parse_decimal(figures.replace(".", "")) else panic("{text} isn't a number")
  places = figures.cut('.').1?.size else 0
  Fraction.from_integer(digits).times(ten_to((exponent?.to_int() else 0) - places))
}

fn plain_dimension(base_units: Str) -> List<(Text, Int)> {
  words = base_units.split_text(" ").filter(word => not word.is_empty())
  words
    .map(word => {
      symbol = word.trim_chars(ascii_set("-1234"))
      ("{kind_measured_by(symbol)}", word[symbol.size..].to_int() else 1)
    })
    .sorted()
}

table kind_measured_by(base_unit: Str) -> Str {
  "m"   => "length"
  "kg"  => "mass"
  "s"   => "time"
  "A"   => "current"
  "K"   => "temperature"
  "mol" => "substance"
  "cd"  => "luminous intensity"
  "rev" => "angle"
  "bit" => "information"
  else  => "unknown"
}
