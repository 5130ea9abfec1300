# The standard units, one to a line: symbols | names | definition | flags
#
# A name's plural adds an s, unless it's given after a slash. A definition is a base kind in
# brackets, or a quantity in units from the lines above. The flags are a set of prefixes, "rounded"
# for a number that isn't exact, "freezes N" for a thermometer's scale, and "step" for a difference
# between two temperatures. A visitor's saved units may have the name of one that "gives way", so
# that only has the spellings that none of theirs does. The "atom" can't count a formula that has
# more than one.

m | meter, metre | [length] | metric
g | gram, gramme | [mass] | metric
s, sec, secs | second | [time] | metric
A | ampere, amp | [current] | metric
K | kelvin | [temperature] | metric
mol | mole | [substance] | metric
cd | candela | [luminous intensity] | metric
rev | revolution, turn, rotation | [angle] |
bit, b | bit | [information] | digital

% | percent/percent | 1/100 |
ppm | part per million/parts per million | 1e-6 |
ppb | part per billion/parts per billion | 1e-9 |
doz | dozen | 12 |

min, mins | minute | 60 s |
h, hr, hrs | hour | 60 min |
day, d | day | 24 h |
wk | week | 7 day |
fortnight | fortnight | 14 day |
yr | year | 365.25 day |
mo | month | 1/12 yr |
decade | decade | 10 yr |
century | century/centuries | 100 yr |
Hz | hertz/hertz | 1/s | metric

in | inch/inches | 2.54 cm |
ft | foot/feet | 12 in |
yd, yds | yard | 3 ft |
mi | mile | 5280 ft |
thou | thou/thou | 1/1000 in |
hand | hand | 4 in |
fathom | fathom | 6 ft |
furlong | furlong | 660 ft |
nmi | nautical mile | 1852 m |
Å | angstrom | 1e-10 m |
micron | micron | 1 µm |
au, AU | astronomical unit | 149,597,870,700 m |
ly | light year, lightyear | 9,460,730,472,580,800 m |
pc | parsec | 206,264.80624709635516 au | large, rounded

ha | hectare | 10,000 m^2 |
acre, ac | acre | 43,560 ft^2 |
barn | barn | 1e-28 m^2 |

L, l | liter, litre | 1000 cm^3 | metric
cc | cubic centimeter | 1 cm^3 |
gal | gallon, US gallon | 231 in^3 |
qt | quart | 1/4 gal |
pt | pint, US pint | 1/8 gal |
cup | cup | 1/16 gal |
fl oz, floz | fluid ounce | 1/8 cup |
tbsp, Tbsp | tablespoon | 1/16 cup |
tsp | teaspoon | 1/3 tbsp |
bbl | oil barrel, barrel | 42 gal |
bu | bushel | 2150.42 in^3 |
imp gal | imperial gallon, UK gallon | 4.54609 L |
imp pt | imperial pint, UK pint | 1/8 imp gal |
imp fl oz | imperial fluid ounce | 1/20 imp pt |

t | tonne, metric ton | 1000 kg | large
lb, lbs, lbm | pound | 0.45359237 kg |
oz | ounce | 1/16 lb |
gr | grain | 1/7000 lb |
st | stone | 14 lb |
ton | short ton, ton, US ton | 2000 lb |
long ton | long ton | 2240 lb |
ozt | troy ounce | 480 gr |
ct | carat | 200 mg |
Da, amu | dalton | 1.66053906892e-27 kg | large, rounded

mph | mile per hour/miles per hour | mi/h |
kph | kilometer per hour/kilometers per hour | km/h |
kn | knot | nmi/h |
lightspeed | lightspeed/lightspeed, speed of light/speed of light | 299,792,458 m/s |
gee | standard gravity/standard gravities, gravity/gravities | 9.80665 m/s^2 |
mpg | mile per gallon/miles per gallon | mi/gal |
gpm | gallon per minute/gallons per minute | gal/min |
cfm | cubic foot per minute/cubic feet per minute | ft^3/min |
cfs | cubic foot per second/cubic feet per second | ft^3/s |

N | newton | kg m/s^2 | metric
dyn | dyne | g cm/s^2 |
lbf | pound force/pounds force | 9.80665 lb m/s^2 |
kgf | kilogram force/kilograms force | 9.80665 N |
kip | kip | 1000 lbf |
slug | slug | lbf s^2/ft |

Pa | pascal | N/m^2 | metric
bar | bar | 100,000 Pa | metric
atm | atmosphere | 101,325 Pa |
psi | pound force per square inch/pounds force per square inch | lbf/in^2 |
Torr | torr/torr | 1/760 atm | metric
mmHg | millimeter of mercury/millimeters of mercury | 133.322387415 Pa |
inHg | inch of mercury/inches of mercury | 25.4 mmHg |

J | joule | N m | metric
W | watt | J/s | metric
Wh | watt hour | W h | metric
cal | calorie | 4.184 J | metric
Cal, Calorie, Calories | food calorie | 1 kcal |
Btu, BTU | British thermal unit, btu | 1055.05585262 J |
therm | therm | 100,000 Btu |
eV | electronvolt, electron volt | 1.602176634e-19 J | metric
erg | erg | dyn cm |
ftlbf | foot pound | ft lbf |
hp | horsepower/horsepower | 550 ft lbf/s |

C | coulomb | A s | metric
Ah | ampere hour, amp hour | A h | metric
V | volt | W/A | metric
Ω, ohm | ohm | V/A | metric
S | siemens/siemens | A/V | metric
F | farad | C/V | metric
Wb | weber | V s | metric
T | tesla | Wb/m^2 | metric
gauss | gauss/gauss | 1e-4 T |
H | henry/henries | Wb/A | metric

°C, degC, ℃, deg C, ° C | degree Celsius/degrees Celsius, Celsius/Celsius, degree C/degrees C | 1 K | freezes 0
°F, degF, ℉, deg F, ° F | degree Fahrenheit/degrees Fahrenheit, Fahrenheit/Fahrenheit, degree F/degrees F | 5/9 °C | freezes 32
°R, degR | degree Rankine/degrees Rankine, Rankine/Rankine | 5/9 K |
Δ°C, deltaC, ∆°C | Celsius degree | 1 K | step
Δ°F, deltaF, ∆°F | Fahrenheit degree | 5/9 Δ°C | step

°, deg | degree | 1/360 rev |
arcmin | arcminute | 1/60 ° |
arcsec | arcsecond | 1/60 arcmin |
grad | gradian | 1/400 rev |
rad | radian | 1 rev / 6.2831853071795864769 | metric, rounded
sr | steradian | rad^2 |
rpm | revolution per minute/revolutions per minute | rev/min |

molecule | molecule | 1 mol / 6.02214076e23 | gives way
atom | atom | 1 mol / 6.02214076e23 | gives way, atom
formula unit | formula unit | 1 mol / 6.02214076e23 | gives way

M | molar/molar | mol/L | metric
lm | lumen | cd sr | metric
lx | lux/lux | lm/m^2 | metric
fc | foot candle | lm/ft^2 |

B | byte | 8 bit | digital
bps | bit per second/bits per second | bit/s | digital
