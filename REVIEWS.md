# Reviews

Bugs 2, 3 and 5 of the first review have since been fixed, and so have bugs 1 and 2 of the second,
though `MBps` still suggests Mbps. The others are open.

## 2027-01-08, after "A factor can be negative"

I tried about 400 questions by hand, on minuses, zeros, degrees, formulas and odd spacing. On the
page I tried the box for what's missing, converting back, reloading, a phone's width, and own units
with two tabs, circles and Undo. On 33,000 generated questions nothing panicked, every answer
converted back, and what the slider types kept its meaning. Of 37,500 more, the 19,825 that had a
number before the ticket all kept it. Contrived fields of 1,000 characters take up to about 5
seconds to draw. I found no wrong arithmetic and no lost data. Each bug is in how text is read.

### Bugs, worst first

1. **A decimal point right after `x` is dropped.** `4x.5 L` to `L` should be 2, as `4 x .5 L` and
   `4*.5 L` are, or be refused, as the point in `7lb.6oz` is. The page says "= 20 L".
   `6"x.25"` to `in^2` is 150, and not 1.5. So too after "per" and "and": `5 ft and.5 in` is 65 in.
   A unit defined as `6 in x.5 in` is saved, and is 30 in².

2. **A minus before a bracket gives the wrong sign if the bracket starts with a reading.**
   `-(25 °C × 0.1 kJ/K)` to `kJ`, with **A reading**, is the −TΔS of a homework problem. It should
   be −29.815, since the minus is on the whole product, and that's what `-(0.1 kJ/K × 25 °C)` gets.
   The page says "= 24.815 kJ", with −25 °C in the chain. As a later factor,
   `2 mol × -(25 °C × 0.1 kJ/mol K)` is 49.63 kJ, and should be −59.63. The ticket says that the
   sign is right wherever the minus was typed, and README.md only excepts a reading that's alone in
   its bracket. The first form had its wrong number before the ticket, and the second is new.

3. **A power of ten after a capital X is split from its number.** `18 g/6.02 X 10^23` to `g` should
   be 2.99003 × 10⁻²³, as it is with `x` or `×`. README.md says that the power is under the bar
   there. The page says 2.99003 × 10²³ g, and so it does with "times". `2.5 X 10^2 °C` to `°F` should
   be 482, but the page asks, and gives 1,219.51 or 450. A unit defined as `1 mol / 6.02 X 10^23` is
   1.66113 × 10²² mol. A mixed number loses its power with any sign: `1 m / 2 1/2 × 10^3` is 400 m,
   where README.md's rule gives 0.0004.

4. **The box for what's missing turns a doubtful slash over without a word.** Ask for `10 mi` in
   `mph`. The page says "What's missing is time. Divide by it". Put in `1 / 2 h`. That should give
   20 mph, as `1/2 h` does, or no number and the second reading, as `1 / 2 h` does in "I have".
   The page multiplies by "1 per 2 h", and says "= 5 mph", exact and not flipped. For `0.5 M` in
   `mol`, the volume `25 g/1.25 g/mL` gives 0.000025 mol, and not 0.01. A test in gap.tests expects
   this reading of `1 / 3 s`, so it may be deliberate, but README.md didn't list it as a limit.

5. **An oxidation state is weighed as iodine and vanadium.** `1 mol Cu(II)SO4` to `g` should be
   159.602, or be refused, as README.md says that a charge is. The page says 413.402 g.
   `52 mg Cr(VI)/L` to `mM` is 0.226246, and not 1.00008. Only the note on the molar mass shows why.

6. **A new unit can take the spelling "atom".** Define `tom` as `6 ft`. Then `1 atom` to `m` should
   still be a mismatch, since README.md says that a new unit can't take that name. The page says
   1.8288 × 10⁻¹⁸ m, in "attotoms". `1 atom Cu` is refused, and `2 atoms Cu` to `g` can't be
   converted back.

### For the owner to decide

Each follows a rule or a limit in README.md, and can give a student a wrong number.

- **A reading that's taken as a change, without asking.** A unit defined as `8.314 J/mol K × 25 °C`
  is 207.85 J/mol, and not 2,478.82. `1 mol × 0.08206 L atm/mol K × 25 °C/atm` is 2.0515 L, with a
  note, though `25 °C/1 atm` and `25 °C ÷ atm` would be asked about.
- **Potassium is offered for a forgotten temperature.** `2 mol × 8.314 J/mol K` to `J` offers
  `J/mol of K`, and pressing that gives 16.628 J.
- **A substance that's read as a unit.** `12 g C × 1 mol C02 / 1 mol C` to `g C02` is 12 g·C², with no
  warning. `3 g H2/g K` to `mol H2/mol K` is 3, with "of" offered above it. A state after a space
  isn't refused, so `0.5 M NaCl (l)` to `g` is 29.22, for one liter.
- **A molar mass that hides a mistake, or a flip.** `58 g NaCl/kg` to `kg/mol` is 0.00338952, though
  it's 0.992471 mol/kg. `2 g H2 × 2.016 g H2/mol H2 × 1 mol H2O/mol H2` to `g H2O` gets a number,
  though its molar mass is upside down.
- **A solvent that's named as the solute.** `1 mol NaCl ÷ 0.5 mol/kg` to `kg` is "2 kg NaCl".
- **A minus that isn't one.** `2 kg x-gee` is +19.6133 N, and with a unit `$`, `3 x-$5` is +15 $.
  `10 kg-2 kg` to `kg` isn't refused as subtraction, but is "Flipped = 0.1 kg".
- **A fraction that's read as two divisions.** `5 mi/3/4 h` is 0.416667 mph, and `5 mi / 3/4 h` is
  6.66667. In "I want", `1 / 2 cup` is one per two cups.

## 2027-01-08, a second look

I looked where the review above didn't: at what the page types for you, through its suggestions and
guesses, and at clicking twice, ions, odd addresses, full storage and a list of 400 own units. I tried
about 130 questions and 100 misspelled units by hand. I also ran 24,000 generated questions with own
units, currencies and stray Unicode, and none panicked. Of the 8,400 or so that had an answer, all
converted back but the contrived `10 ° × C`, whose button is disabled. I found no wrong arithmetic.
The six bugs above haven't been fixed, and these six are new.

### Bugs, worst first

1. **The offer of "°C" for "C" takes a reading as a change, without asking.** Type
   `(2 mol)(8.314 J/mol K)(25 C)` to `J`. The page says that C is the coulomb, and offers a button.
   Pressing it should ask which the degree is, as `(25 °C)` does there, and **A reading** is
   4,957.64 J. But the button types `415.7 mol·J·°C/(mol·K)`, and the page says "= 415.7 J", exact.
   Her own numbers are gone, and there's no choice to press. A note says that the degree is a step.
   This breaks "No number rests on a guess between a reading and a change". In the same way,
   `2 atm × 5 L/(0.08206 L atm/mol K × 25 C)` to `mol` gives 4.87448, and not 0.408727, and
   `1 mol × 0.08206 L atm/mol K × 25 C / 1 atm` to `L` gives 2.0515, and not 24.4662.

2. **A suggestion drops or changes a prefix, and Tab accepts it.** Type `4.7 kohms`, with `ohm`
   wanted, and press Tab to move on. That should be 4,700, or stay refused. The field becomes
   `4.7 Ω`, which is the only suggestion, and the page says "= 4.7 Ω". So too `5 mmoles` becomes
   `5 mol`, `500 Mbytes` becomes `500 B`, and `1013 mbars` becomes `1013 bar`. A capital M turns into
   milli, so `200 Mpa` to `psi` is 0.0000290075, and not 29,007.5, and `100 Mhz` is 0.1 Hz. Bytes turn
   into bits, so `10 MBps` is 1.25 MB/s. Enter does the same, and so does "I want".

3. **An ion's charge is read as a power.** README.md says that a charge is refused, and `Cl-` is. But
   `0.1 M NO3^-1` to `g/L` is "Flipped ≈ 620.04 g NO₃/L", where it should be refused or be 6.2004.
   `2 mol Cl⁻¹` to `g` is "Flipped ≈ 17.725 g Cl", and not 70.9. With the ion in both fields there
   isn't even a flip: `2 mol CaCl2 × 2 mol Cl^-1 / 1 mol CaCl2` to `g Cl^-1` is "0.112835 per g Cl",
   and not 141.8 g.

4. **A double click on Remove removes two units.** Add `lap` as `400 m`, and then `keg` as
   `15.5 gal`. Double-click the trash can beside `lap`. Only `lap` should go, but `keg` goes too, and
   that's saved. Each gets an Undo, which lasts 10 seconds or until a reload. Seen in Chromium.

5. **A bracket after a mixed form multiplies only its last part.** `5 ft 11 in (2)` to `ft + in`
   should be 11 ft 10 in, as it is with `× 2`, or be refused. README.md says that a mixed form is
   added up before anything is multiplied. The page says "= 6 ft 10 in". `1 h 30 min (3)` is 2.5 h,
   and not 4.5. The line under the field doesn't show the factor, and a note has "5 ft 22 in".

6. **A British ton is a US ton of uranium and potassium.** `1 ton (UK)` to `kg` should be 1,016.05, as
   `1 long ton` is, or be refused. The page says "≈ 907.185 kg (UK)", and `1000 kg` to `ton (UK)` is
   "1.10231 tons (UK)", and not 0.984207. `1 ton UK` is "= 2,000 lb UK". The refusal of `1 UK ton`
   leads there, since its hint is to put UK right after a unit of mass.

### For the owner to decide

Each follows a rule or a limit in README.md, and can give a student a wrong number or lose a unit.

- **A refused Undo can't be tried again.** Remove `pizza` and then `slice`, and undo them in that
  order. The first is refused, since "slices" isn't known yet, and its button goes. So `slice` comes
  back, and `pizza` is lost.
- **Two coulombs that cancel.** `2 L × 50 C/25 C` to `L` is 4, with no offer of °C. As readings, it's
  2.16770.
- **A slip that makes a good formula.** `18 g H20`, with a zero, is 0.892857 mol H₂₀. The isotope in
  `1 mol U235` weighs 55,937.1 g. `10 g H2 × 1 mol O^2 / 2 mol H2` to `g O^2` is 634.841 (g O)².
- **A number in words beside a slash.** `10 mg/5 parts per million` is 2 × 10⁻¹² kg, and
  `10 mg/5 ppm` is 2 kg. `5/100 thousand` is 50,000,000 ppm, and `5 per 100 thousand` is 50.
- **A fraction whose 2 is read as a power.** `7lb2/3oz` is 37.3333 lb, and `7 lb 2/3 oz` is 7.04167.
