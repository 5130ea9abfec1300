# Units That Cancel

Units That Cancel is a web page that converts compound units and shows its working. It's for a student
who needs, say, gallons per minute per square foot as millimeters per hour, and wants to see why. The
page lays out the chain of fractions, strikes through the units that cancel, and names what's missing
when two units don't match. It also handles temperatures, molar masses and units that you define.

## Starting it

The page is written in Stet, and runs in the browser with no server. You need Stet, and Node 22.15 or
later. Run this in the project's folder, and then open the address that it prints.

    stet run --watch

Stet's pages are experimental, and this one has been tried only in Chromium.

## One conversion

Type `90 km/h` under **I have**, and `m/s` under **I want**. There's no button to press, since each
keystroke rebuilds the working. The page draws this chain:

    90 km    1 h     1 min   1,000 m   25 m
    ───── × ────── × ───── × ─────── = ────
      h     60 min   60 s     1 km      s

Each km, h and min is struck through, which leaves meters over seconds. Above the chain is the answer,
**= 25 m/s**, with the line "Exact, with nothing rounded."

Under the chain are two aligned rulers, which you can drag along to try other amounts. The button
between the fields converts the exact answer back. **Examples** and **Help** have more to try.

## What is proved, and what is only tested

The proofs start once your text has been read, and stop before the answer is rounded and drawn. These
things are proved:

- Units that measure different things get no number, unless they're each other upside down, or a
  substance's molar mass joins them.
- The answer is exactly as much as the quantity, or its reciprocal if it's flipped, and converting it
  back returns the original.
- The chain's factors multiply to the answer, and its units cancel down to the target's.
- What's read as one substance only turns into another by a ratio that you typed.
- Once the page finds that a °C or °F may be a reading or a change, it gives no number until you choose.
- No working unit of yours is defined through itself.

Reading your text is only tested, and text that's misread can get a wrong number. [Limits](#limits) lists
the known cases. The sizes of the standard units, the atomic weights, rounding, drawing and saving are
only tested too. [What is proved, in detail](#what-is-proved-in-detail) has each claim and its gaps.

## The rules

"I have" and "I want" are the two *fields*. A *definition* is the text of a unit of yours. Where a rule
points to [Limits](#limits), that has the cases which it misses.

### What converts

- Only the dimension decides what's the same thing, so a torque in N·m converts to joules. If two units
  don't match, the page names what's left over, and has a box for what's missing.
- Any two units with opposite dimensions are an upside-down pair, and the answer says "Flipped". That
  takes in `mpg` and `L/100 km`, seconds and hertz, and also mpg and acres.
- Angle and information are dimensions, so rpm to Hz has an angle left over. The page then offers both
  a turn, for counting cycles, and a radian, for torque, arcs and speed at a rim.
- The box for what's missing takes any quantity that makes the question convert, so long as it's more
  than zero or is a thermometer's reading.

### Standard units

- A unit can be written as a symbol or in words, with any prefix that it takes. **All units** lists them.
- Gallons, cups and tons are the US ones, unless you write `imperial gallon` or `long ton`. A year is
  365.25 days, a month is a twelfth of that, a calorie is 4.184 J, and a kB is 1,000 bytes.
- The radian and the parsec have π in them, and are kept to 20 digits. The dalton is measured. An
  answer that depends on one of those three says that it isn't exact.
- In `parts per million`, or per any other number, a part is 1, unless you have a unit of that name.

### Numbers and powers

- A fraction with no spaces is one number, so `1/4 s` is a quarter of a second, and is flipped to 4 Hz.
  Write `1/(4 s)` for the other meaning. Limits shows what happens if it touches a slash or a unit.
- A decimal, a mixed number or a `½` takes a power of ten whole, after `×`, `x`, `X`, `*`, a raised dot
  or "times". So the power is under the bar after a spaced slash or a unit, as in `12 g/6.02 × 10^23`.
  After "million", or a number that has a power already, it's another factor.
- A fraction such as `3/4` is refused before a power of ten, with any sign for times, in both fields and
  in definitions. For `3/4 × 10^3`, the hint gives `(3/4) × 10^3` and `3/4e3`.
- A `·` only joins units, or makes a number such as `6·10^23`. Before any other number it's refused,
  since that's under the bar in `mL/min·100 g`, and above it in `60 mi/h · 30 min`.
- A power is a whole number, and a slash after it divides, as in `(3 m/s)^2/2`. But `^1/` and then a
  digit, with no spaces, is refused as `m^(1/2)` is.
- Digits that touch a unit are its power, so `6 ft2 in` is a volume, but `6ft2in` is a mixed form.
  Where a power is unlikely, as in `6ft1`, `6 ft0 in` and `6ft-2in`, they're refused. So is a point
  between a unit and digits, as in `7lb.6oz`.

### Slashes

- A `/` with a space on both sides and a number after it divides by the whole quantity that follows,
  as `÷` does, so `25 g / 58.44 g/mol` is in moles. That quantity ends at the next `/` with a space on
  both sides, or the next `×`, `*` or `÷`. This holds in both fields and in definitions.
- Such a slash and `÷` go from left to right, so `12 ÷ 6 / 2` and `12 ÷ 6 / (2)` are both 1. Any other
  slash after a `÷` is part of its divisor, as in `12 m ÷ 6 m / s`.
- Any other `/` takes everything up to the next `/`, `×`, `*` or `÷`, so `J/kg K` is J/(kg·K).
- In "I have", two forms have a *second reading*. `25 g/58.44 g/mol` may mean `25 g ÷ 58.44 g/mol`, and
  two bare numbers with any space beside their slash, as in `1 / 2 cup`, may be a fraction.
- When "I have" would be flipped, or is a zero that can't be, and its second reading converts without
  a flip, the page shows no number and offers that reading on a button. It tries each such slash by
  itself, and then all of them at once.
- A minus makes no difference to a second reading, unless a later °C or °F may be a reading below zero.
  Then a slash before a minus is taken as it's written, until you choose **A change**.

### Mixed forms

- Type the parts one after another, as in `5 ft 11 in`. To get a mixed answer, start the target with its
  units, as in `min + s per mile`. A `+` only makes a mixed form.
- A mixed form is added up before it's multiplied, except by a bracket right after it, as Limits shows.
  A step, such as Δ°C, can't be one of its parts.
- A minus before a mixed form covers all of it, so `3 × -5 ft 3 in` is −15 ft 9 in. A negative part, as
  in `5 ft + (-3 in)`, is refused.
- In a mixed answer, the digits that you choose apply to the last part. Another part is only cut short
  if it has over 24 significant digits, and the answer is then marked as rounded.

### Minuses and zeros

- A minus may start "I have". In either field it may also start a bracket, or follow `×`, `*`, `÷` or a
  slash with a space on both sides, as in `16 g CH4 × -890 kJ/mol`. It changes the sign, and nothing
  about how the rest is read.
- A reading's minus may also follow any slash or "per", or start "I want". There's no subtraction, so a
  minus anywhere else is refused, unless it passes for a hyphen or a power, as Limits shows.
- On a reading, a minus means below zero, in `× -(25 °C)` as in `× -25 °C`. Before a bracket that holds
  more than a reading, it's on the whole product. So `-(25 °C × 0.1 kJ/K)` is shown as
  `25 °C × -0.1 kJ/K`.
- A power takes in a minus that's inside its bracket, so `(-3 m)^2` is 9 m², and `-(3 m)^2` is −9 m².
- A factor of zero in "I have" is moved to the front, so `2 kg × 0 m/s^2` is shown as `0 m/s² × 2 kg`,
  and that's the amount that the rulers vary. Several zeros make one fraction. Dividing by zero is
  refused, and so is a zero in "I want".

### Temperatures

A °C or °F is either a thermometer's *reading*, or a *step*, which the page calls a change.

- °C and °F are readings when both sides are bare temperatures, and steps if one is a bare step such as
  Δ°F. A bare one has one unit and no second number, so `300 K × 1` isn't bare.
- A °C or °F is *doubtful* when it's the whole unit of one field and the other isn't bare, or when it
  stands alone with a number as one factor or divisor. That takes in `(25 °C)^4`, `25 °C/1 atm`, and a
  target such as `25 °C` or `°C × 2 mol`, where the answer is the number.
- Any other degree is a step, as in `J/g °C`, `2 °C/min` or a definition. Where the page types a step
  that would look doubtful, it writes Δ°C or Δ°F.
- A question with a doubtful degree gets no number until you press **A reading** or **A change**. One
  choice covers them all, so type Δ°C or K for one that differs.
- A reading that you choose may be zero or negative, and is refused below absolute zero, as is an answer
  that would be. A change is a factor like any other. A meaning that has no answer says why.
- The choice can be switched, and is kept by the address, the slider and converting back. It lasts
  while only numbers are edited, and goes once both fields can be read with other units.
- If a mismatch would be mended by °C for C and °F for F, the page offers your own text with just those
  signs added, and then asks about any degree that's doubtful. `coulombs` and `farads` get no offer.

### Writing a formula

- In either field, a formula may follow a unit of mass, moles or molarity, yours included, with or
  without "of". It comes after a space, and after any power, as in `kJ mol⁻¹ NaCl`. It belongs to that
  unit, or to the whole of a mixed form, which can't have two.
- A formula anywhere else, as in `mL NaOH`, is refused with a hint on where it goes, unless it can be
  read as units.
- A formula has element symbols in their proper case, counts from 1 to 999, round or square brackets,
  and a hydrate's `·` before a number. Two are one substance only if they're written alike, subscripts
  aside.
- A formula with a charge, a state, an oxidation state, or an element that has no standard atomic weight
  is bad, and is refused. The exceptions are those that pass for powers, units or other elements,
  which the next section and Limits show.
- An oxidation state is a round bracket that comes right after an element's symbol, and holds only a
  Roman numeral from I to VIII. That's refused even without "of", apart from the cases under Limits. So
  write `CuSO4` for `Cu(II)SO4`.

### A formula or a unit

- Without "of", a word that's a unit's symbol or name is that unit, in brackets too, and so is the "US"
  of `lb US gallon`. `g H2` is hydrogen, and `g·H2` and `g H^2` have henries. The page writes "of"
  where it's needed.
- Such a word is *two-way* if it stands where a formula could and is a good formula too, as in `g Mg`,
  `g (Mg)` and `g Mg(s)`. A K isn't, if the unit before it is under a slash or "per" with no number of
  its own, as in `J/mol K` and `J/(g K)`.
- Without "of" or an oxidation state, a bad formula is read as units if it can be, so `mol C02` has a
  coulomb squared. Any other is refused with the reason.
- A bad formula that's read as units is *mistyped* if it starts with an element's symbol, and isn't only
  units and brackets. Limits shows that `Cu(s)` is missed.
- A question is *held up* if it names a substance and has a two-way word or a mistyped formula, or if it
  has two different two-way words. It then gets no number, chain, rulers or leftover, whether or not it
  would have converted. The box for what's missing refuses a quantity that would hold the question up,
  with the same reason.
- For a two-way word, the page gives its two meanings, and says that `g·Mg` is the unit. One button puts
  "of" before every two-way word in both fields, even if that makes a mismatch or a refusal. For a
  mistyped formula, it gives just the reason.
- In a question that isn't held up, a mistyped formula's reason is shown above any mismatch, and never
  beside a number.
- Where adding "of" would mend a mismatch, as in `g Mg` to `mol`, that's offered on a button, with a dot
  before any two-way word that it leaves a unit. It's offered above an answer too, if that names a
  substance or has two different such words, counting a K.

### Substances

- With one substance, units of mass, moles or molarity that name none count as it. If the question
  converts with the name ignored, that's the answer. Otherwise the page's molar mass is used once, if
  that makes the units match, as in `25 g NaCl` to `mol`.
- With two or more substances, each unit of mass, moles or molarity has to name its own, or the
  question is refused. Each substance cancels only against itself, through its molar mass where its
  mass is left against its moles. What's left is named, as in "H₂ per H₂O". The page never guesses a
  reaction.
- Either way, a question that can't convert is flipped by the same rules, if it's upside down. Where a
  substance is named, no other material's density or molar mass is offered for what's missing.
- If the target has more than one unit of mass, moles or molarity, the answer and the lower ruler name
  only the substances that you typed there, so `29 g NaCl / 2 kg` to `mol/kg` is in mol/kg. A single
  one, or a mixed form, is shown with what it counts as. The upper ruler, the slider and converting back
  go by the same rule.
- The chain always shows what each unit counts as, so there a molality's kilograms of water are
  "kg NaCl". Naming the solvent avoids that, as in `29 g NaCl / 2 kg H2O` to `mol NaCl/kg H2O`.
- Molar masses come from IUPAC's abridged standard atomic weights, which are listed under
  **Elements**. An answer that uses one isn't exact.
- A molecule, an atom and a formula unit are each exactly a mole over 6.02214076 × 10²³. Atoms, and a
  unit of yours that's defined by them, are refused for a formula with more than one.

### How a question and its answer are shown

- The line under a field says "grams divided by 58.44 grams per mole" for a division by a whole
  quantity, and "per … per" where each slash divides in turn. A name with its own "per" gets brackets,
  as in "miles per (60 miles per hour)". A number there has a power of ten if an answer would.
- A ratio that's typed after × is shown the way up that it was typed, in that line and on the rulers.
- Outside brackets, a divisor's number stays with its own unit, so `3e8 m/s / 500 nm` is shown as
  `m/s ÷ 500 nm`. What's in brackets is multiplied out to one fraction, where that unit comes first
  under the bar.
- The chain, that line and the rulers keep a later minus on its own number, even where they'd otherwise
  multiply out, as in `(2 kg)(-9.8 m/s^2)`.
- If the big answer has just one unit, and that's a word with no prefix or power, it's plural unless
  the number before it is exactly 1. So it's "8 furlongs" and "4 × 2 cups", but "3 per day" and "2 kbit".
  Units of yours count as words. The chain and the rulers use the singular.

### Suggestions

- Only the two fields have suggestions. The first word that isn't known gets up to six, which may be
  units of yours. Taking one replaces just that word, with the unit's symbol.
- A click takes a suggestion. Tab and Enter only take one that you've moved to with the arrow keys, and
  otherwise leave your text alone.
- If the word is a prefix's symbol, in its proper case, before the name or symbol of a unit that takes
  it, in any case, then that unit with that prefix is first. So `Mpa` leads with MPa, and `kohms` with
  kΩ. Next come symbols that differ only in case, and then units that the word begins. Misspellings
  are only suggested if there's nothing else.
- A suggestion goes by spelling alone, and not by what would convert, so read its name before you take
  it. `MBps` leads with Mbps, which is bits, and `pa` with the picoampere. One for a prefix in the
  wrong case or a misspelled unit may have another prefix, or none, as Ω has for `Kohms`.

### Your units

- Under **Your units**, define a unit by others, or leave its definition empty for a new kind of thing.
  A unit can't be defined through itself.
- A definition takes no formulas, and none of its factors can be negative or zero. A unit is a step if
  its definition is.
- You can't remove or rename a unit that another one needs.
- You can't give a unit a name that's in use, even as another unit's plural or prefixed form. A saved
  unit that's called "molecule" or "atom" has that name in place of the standard one. A new unit can't
  be called that, though its prefixed form can spell "atom", as Limits shows.
- Your units are kept in the browser. The address has the question but not your units, so a link that
  uses one works only for you.
- A saved definition that can't be read is kept, and shows its fault until it's edited. If the whole
  list can't be read, the starters stand in, and **Your units** says so. What was saved is left alone
  until you save a change, which replaces it.

## Limits

Most of these are text that the page misreads, and many give a wrong number with no warning. The line
under each field says how it was read, so check that first.

### Misread numbers and powers

- A decimal point right after `x`, "per" or "and" is dropped, in a definition too. So `4x.5 L` is
  20 L, and `5 ft and.5 in` is 65 in. Put a space or a zero before the point, as in `4x0.5 L`.
- A number in words beside a slash may go to the wrong side of the bar. `5/100 thousand` is 50, and
  `10 mg/5 parts per million` is 2 × 10⁻¹² kg. Write `5 per 100 thousand` and `10 mg/5 ppm`.
- Only `^1/` is caught as a root. So `m^3/2`, `s^-1/2` and `m**1/2` are each divided by 2. Take any
  root yourself.

### Misread slashes

- A fraction right after a slash that it touches is read as two divisions, so `5 mi/3/4 h` is
  0.416667 mph. Write `5 mi / 3/4 h`, which is 6.66667 mph.
- "I want" and definitions get no second reading. There `1 / 2 cup` is one per two cups, so a unit
  that's defined that way gives flipped answers. Write `1/2 cup`.
- Nor does the box for what's missing, which may turn such a quantity over without a word. For `10 mi`
  to `mph`, putting in `1 / 2 h` gives 5 mph. Put in `1/2 h`, which gives 20 mph. Likewise, put in
  `25 g ÷ 1.25 g/mL` and not `25 g/1.25 g/mL`.
- Two divisors inside one pair of brackets share a number, so `(6 J/2 s/3 m)` is shown over 6 s·m.
  Leave the brackets out to keep them apart.

### Misread mixed forms

- A bracket right after a mixed form multiplies only its last part, so `5 ft 11 in (2)` is 6 ft 10 in.
  Write `5 ft 11 in × 2`, which is 11 ft 10 in.
- A fraction that touches the unit before it has its top read as a power, so `7lb2/3oz` is 37.3333 lb.
  Write `7 lb 2/3 oz`, which is 7.04167 lb.
- Only a list that starts the target asks for a mixed answer. In `(min + s)/mi` it's added up, so the
  answer is true, but is counted in `61 s/mi`. Write `min + s per mile`.

### Misread and refused minuses

- A hyphen between two words is a space, and `x` and `$` count as words. So `2 kg x-gee` is
  +19.6133 N, and with a unit `$`, `3 x-$5` is +15 $. Put a space before the minus, or write `×`.
  `x-9.8` keeps its minus.
- A minus and digits that touch a unit are its power, so `10 kg-2 kg` isn't refused as a subtraction.
  To `kg`, it's "Flipped = 0.1 kg". Subtract before you type.
- The box for what's missing takes no negative quantity but a reading, and "I want" can't start with a
  minus unless that's a reading's. So `-9.8 m/s^2` has to be typed into "I have", and as a target it
  needs brackets.

### Misread temperatures

- A reading in a definition is taken as a change, without asking. A unit that's defined as
  `8.314 J/mol K × 25 °C` is 207.85 J/mol. Write `298.15 K` there, which gives 2,478.82 J/mol.
- So is a reading that another unit joins. `1 mol × 0.08206 L atm/mol K × 25 °C/atm` is 2.0515 L, with
  only a note. Write `25 °C/1 atm` or `25 °C ÷ atm`, and choose **A reading**, to get 24.4662 L.
- A lapse rate such as `6.5 °C/1000 m` asks about its degree, since it has the same form as
  `25 °C/1 atm`. Choose **A change**, or write Δ°C.
- Two coulombs that cancel get no offer of °C, so `2 L × 50 C/25 C` is 4 L. Write `°C` or `degC`, and
  as readings it's 2.16770 L.

### Misread formulas

- A charge that's written as a power is read as one. `0.1 M NO3^-1` to `g/L` is flipped, and gives
  620.04. Leave the charge out, as in `0.1 M NO3`, which gives 6.2004.
- A count that's written as a power is read as one too. `10 g H2 × 1 mol O^2 / 2 mol H2` to `g O^2` is
  634.841 (g O)². Write `O2`, which gives 79.3601 g.
- Without "of", the Cu of `Cu(s)` is read as "cubic", and its state as seconds. So
  `10 g Cu(s) × 2 mol Ag / 1 mol Cu(s)` to `g Ag` gives exactly 20. Leave the states out, and it's
  33.9502.
- A state after a space is read as a unit, so `0.5 M NaCl (l)` to `g` is 29.22, for one liter. Leave
  the state out, and give any volume as a factor, as in `0.5 M NaCl × 1 L`.
- An oxidation state is weighed as iodine and vanadium if it's written as in `FeII`, `Fe[III]` or
  `Fe2(III)O3`. Without "of", one that's nothing but units, as `g V(V)` is, stays those units. It gets
  its reason as `C02` does, and holds a question up as a two-way word does. Leave oxidation states out.
- A slip that makes a good formula is weighed as it stands. `18 g H20`, with a zero, is
  0.892857 mol H₂₀, and the isotope in `1 mol U235` weighs 55,937.1 g. Check the formula in the answer,
  and give an isotope its own molar mass, as in `1 mol × 235.04 g/mol`.
- A mistyped formula doesn't hold up a question that names no substance, and the page gives no reason
  beside the answer. So `12 g C × 1 mol C02 / 1 mol C` to `g C02`, with zeros, is 12 g·C², in coulombs.
  Write "of" before each formula, and a bad one is refused.
- The UK of `1 ton (UK)` or `1 ton UK` is uranium and potassium, so that's a US ton, of 907.185 kg. The
  hint for `1 UK ton` leads there too. Write `1 long ton`, which is 1,016.05 kg.
- The K of `mol H2/mol K` is the kelvin, as it is in `J/mol K`. So `3 g H2/g K` to `mol H2/mol K` gives
  3, which is wrong for potassium, with "of" offered above it. Write `g of K` and `mol of K`.
- Potassium is offered for a forgotten temperature. `2 mol × 8.314 J/mol K` to `J` offers
  `J/mol of K`, and pressing that gives 16.628 J. Put the temperature in instead, as in `× 298.15 K`.
- A K only stays the kelvin under a slash or "per". So beside a substance, `J mol⁻¹ K⁻¹` is held up
  until it's `J mol⁻¹·K⁻¹`.

### Molar masses and solvents

- A molar mass can hide a flip. `58 g NaCl/kg` to `kg/mol` gives 0.00338952, though it's
  0.992471 mol/kg. Name the solvent, as in `58 g NaCl/kg H2O` to `kg H2O/mol NaCl`, which is flipped
  to 1.00759.
- With two or more substances, a molar mass may be used more than once, as an equilibrium constant
  needs. So a molar mass of yours that's upside down gets a number, with the page's squared in the
  chain, as in `2 g H2 × 2.016 g H2/mol H2 × 1 mol H2O/mol H2` to `g H2O`. Leave yours out, or divide
  by it.
- A field's only unit of mass, moles or molarity is labeled as the one substance, even if it's a
  solvent's. So `1 mol NaCl ÷ 0.5 mol/kg` to `kg` is "2 kg NaCl". Name the solvent, as in
  `1 mol NaCl ÷ 0.5 mol NaCl/kg H2O` to `kg H2O`.

### Losing a unit or a name

- A new unit can take the spelling "atom" by way of a prefix. Once `tom` is defined as `6 ft`, `1 atom`
  is an attotom, and `1 atom Cu` is refused. An answer in atoms can't then be converted back. Give the
  unit another name, or write `atoms`.
- A double click on **Remove** can remove two units. With `lap` listed above `keg`, double-clicking
  the trash can beside `lap` takes both. Click once, or press each **Undo**, which lasts for 10 seconds
  or until a reload.
- An **Undo** that's refused can't be tried again. If you remove `pizza` and then `slice`, and undo them
  in that order, `pizza` is lost. Undo the latest removal first, or define the unit again.
- Text that isn't saved isn't kept. An example replaces the question, and Back doesn't restore it.
  Pressing **Edit**, or reloading, drops a half-typed definition.

### Sizes

- A field or a definition holds 1,000 characters, 50 brackets outside formulas, and 30 slashes,
  counting `÷`, "per" and a fraction's. Its powers add up to 24 at most, and an exponent goes up to
  99. Its numbers and molar masses may multiply out to about 1,000 digits, and a unit of yours to
  about 120. A contrived field near those limits can take a few seconds to draw.
- What's missing from a mismatch can't be put in if it would pass a field's limits. The slider and
  converting back may write a formula in, and a very long one can then pass a field's length.

## What is proved, in detail

These gaps are in everything below:

- Reading the text is only tested, so each claim is about the question as it was read.
- Rounding, writing, drawing, the slider and saving your units are only tested.
- It's only tested that the page shows a flip or a leftover once it's worked out, and that it gives an
  answer once you've chosen a reading or a change.
- If you choose **A change** and the answer is zero, that answer is only tested.
- The proofs don't rule out a crash or a page that hangs, and take Stet's big integers on trust.

**Units that measure different things are never converted, and the leftover is named.**
- *Proved:* with no formula, two units are converted just when their dimensions are equal. They're
  flipped just when their dimensions are opposite instead, and the quantity isn't zero. Any other pair
  gets no number. The page may first ask about a word, a degree or a slash.
- *Proved:* the leftover is exactly the quantity's dimension divided by the target's. A compound's
  dimension follows from its parts, and every unit's from its definition.
- *Only tested:* the name that a leftover is given, such as "volume per mass".

**What's read as one substance never turns into another, except by a ratio that you typed.**

A formula that's read as units isn't covered, as Limits shows. After the first two, these points are
about questions that aren't held up.
- *Proved:* a question that can be read is held up in just two cases. Either it names a substance and
  has a two-way word or a mistyped formula, or it has two different two-way words.
- *Only tested:* finding those words, with the exception for K, and the button that adds "of". On
  generated reactions between two substances, leaving out "of" gives the number that was meant or
  none, and nothing that the slider or converting back types is held up.
- *Proved:* with two or more substances, a unit of mass, moles or molarity that names none is refused.
  A question that isn't refused converts just when each substance has the same power on both sides, in
  mass and moles together, and so does every other kind. If they're all opposite instead, it flips as
  above.
- *Proved:* with one substance, a question that isn't refused converts or flips just when its
  dimensions allow that, as they are or with the molar mass used once. Counting an unnamed unit as that
  substance changes no number or unit.
- *Proved:* the answer is exactly as much as the quantity, or its reciprocal, with each mole counted as
  its substance's grams. Converting it back gives exactly the original. An answer that's called exact
  uses no molar mass, and a molar mass is the sum of each element's count times its weight.
- *Proved:* a question with no formula uses no molar mass, and goes by its units' dimensions and sizes
  alone.
- *Proved:* writing substances beside the units changes no number or unit. A substance is left off just
  when you didn't type it there, and the field has several units of mass, moles or molarity.
- *Only tested:* finding and reading a formula, which units take one, the hints, that atoms are refused
  and nothing else is, and that an answer which needs no molar mass is called exact. Generated
  questions are compared with a plain model of these rules. That units aren't mistaken for a formula
  is tested on examples.
- *Only tested, in part:* the atomic weights. Eleven are compared with a second list, and the rest only
  by their order. They were written down without IUPAC's table at hand.

**Exactly defined factors stay exact until display, so there and back returns the original.**
- *Proved:* fractions add, subtract, multiply, divide and take whole powers exactly. Each prefix has
  its SI or IEC factor, each unit is as large as its definition, and a compound is the product of its
  parts. The page's answer is exactly as much as the quantity, or as its reciprocal if it was
  flipped, apart from any molar mass. Between two thermometers, °C and °F are counted from their
  freezing points, at 273.15 K, and a doubtful degree that's a reading is counted from absolute zero.
  No other zero is ever shifted. Converting that answer back gives exactly the original.
- *Only tested:* that the standard definitions are the true ones. Every standard unit's size and
  dimension is compared exactly with a second list, and so are the two freezing points. Also only
  tested are the prefixes' symbols, and that an answer is called exact just when no rounded or
  measured number affects it. So is that a unit of yours converts as its definition does.
- *Checked on every call:* the button that converts back is only enabled if the text that it would
  type gives the original amount. That fails for an answer that's past a field's limits.

**No minus that has been read is lost.**
- *Proved:* once each minus has been given to a number, the signs of all the numbers multiply to the
  answer's. That holds in both fields, on both sides of a bar, through a flip and through a molar mass.
  A reading counts from absolute zero, so −25 °C isn't negative there. This leaves out a plain
  conversion between thermometers, such as 10 °F to °C.
- *Only tested:* which number gets each minus. On generated text, one before a bracket that holds more
  than a reading turns the answer's sign, and leaves the reading as it is.
- *Only tested,* on generated text: that a later factor gets the answer that it would get first, that a
  zero is moved to the front, and that the chain, the line under the field and the upper ruler show each
  minus on its number. Where a minus is refused, and that it covers a mixed form, are tested on examples.

**A doubtful degree gets no number until you choose a reading or a change.**

A degree in `25 °C/atm`, or in a unit of yours, isn't doubtful, and is taken as a change without asking.
- *Proved:* once a degree is found to be doubtful, there's no number until you choose. You're asked
  about no other question, and never about a mismatch.
- *Proved:* your choice covers each of those degrees, in both fields, and changes no other factor. As
  a reading, each is counted from absolute zero, and none is below that.
- *Only tested,* on generated text: finding the doubtful degrees, that a reading gets the answer
  that kelvins would, that a change gets the one that Δ°C would, and that the text which converts back
  returns the original. So is that the offer of °C only adds degree signs, and that neither it nor an
  offer of fl oz or lbf settles a degree. How long a choice lasts is tested on examples.

**A mixed answer's parts add up to it.**
- *Proved:* the exact parts add up to the answer, apart from its sign. None is negative, all but the
  last are whole, and each is less than one of the unit before it. A mixed form that's typed is added
  up exactly too.
- *Only tested:* the sign, rounding the last part, and carrying it, so that nobody is 5 ft 12 in.

**A unit can't be defined through itself.**
- *Proved:* each of your definitions is added to the catalog or has a fault, and among those that
  were added, following what each uses never leads back to it. Once an edit or a removal is accepted,
  no definition has a fault that didn't have one before, and the edited one has none. So a list
  without circles or other faults stays that way. The other working definitions go on using the same
  ones of your units. An edit or a removal that's refused leaves the list as it was.
- *Proved:* a removal takes out only the unit with that name, and never one that a working definition
  uses. It's refused just when it would give another a fault, or change which units that uses. A double
  click makes two removals, as Limits shows.
- *Proved:* an edit replaces only the definition that it began from, and not one that another tab has
  changed since. A browser can still lose one of two saves that are milliseconds apart.
- *Proved:* if nothing else has changed, Undo gives back the list just as it was. Otherwise it loses
  and breaks no other unit, and may be refused.
- *Only tested:* finding which units a definition's text uses, which those proofs start from. So is
  that an edit which closes no circle is accepted, that a name is free, and the circle that's named.
- *Checked on every call:* a unit that's added to the catalog uses only earlier ones, is more than
  zero, and isn't a second base unit for one kind. From the first, it's proved that the catalog has no
  circle, however the text was read.

**The chain is honest.**
- *Proved:* each factor that the page adds equals one, apart from a molar mass. The quantity times any
  molar masses and those factors is exactly the answer, and their units cancel down to the target's.
  That covers both lengths of chain, a flipped quantity, and a thermometer's degrees from freezing or
  from absolute zero.
- *Proved:* as much of each unit is struck above the bars as below them, and no pair that could cancel
  is left.
- *Only tested:* that the fractions as they're drawn say the same, which is tried on generated
  conversions, with thermometers, both choices and molar masses. So is that no factor of the page's has
  two substances in it. The rulers are only tested too.

**In "I have", a flip that rests on a doubtful slash is refused.**
- *Proved:* no number is given beside a slash's second reading, such as `1/2 cup` for `1 / 2 cup`.
- *Only tested,* on generated text: finding a second reading.
- *Only tested,* on generated text: dividing by a quantity with a spaced slash gives the same answer
  as dividing by it in brackets, and that converts back exactly, flipped or not. So is that the line
  under a field means what was typed, with each ratio after × the right way up.

**A question that the page offers in place of yours converts.**
- *Checked on every call:* a second reading, a guess such as "68 °F → °C", an offer of "of" and a filled
  gap each convert without a flip, and aren't held up. It's proved that none of them skips that check.
  They may still ask about a degree first. The button on a question that's held up has no such check,
  and may lead to a mismatch.
- *Only tested,* on examples: finding a guess or a filler, and that a filled gap has the quantity that
  you put in.

**No suggestion enters a field unless you picked it.**
- *Only tested,* in both fields: that Tab and Enter take one just when an arrow key has moved to it,
  with another key, a hover or a visit elsewhere in between.
- *Only tested,* on generated words: that the first suggestion keeps a prefix's symbol.

## The code

Some of the tests need Chromium.

    stet test       # runs the tests
    stet prove      # proves the claims
    stet release    # writes the site to site/dist

| In site/src | |
|-|-|
| numbers/ | Exact fractions, and how they're written |
| units/ | Dimensions, the catalog and the conversion. The standard units are in standard.txt |
| chemistry/ | Formulas, and the elements, whose weights are in elements.txt |
| reading/ | From typed text to quantities |
| working/ | From a question to its verdict, and then the chain, the rulers and the explanations |
| working/doubtful_formulas/ | Words that may have been meant as formulas, and what the page says about them |
| own/ | The visitor's definitions, and saving them |
| views/, app.stet | The page |

To follow a question, start at working/attempt.stet. It has reading/parser.stet read each field, by
way of tokenizer.stet and grammar.stet, and hands the two to working/conversion.stet. views/sheet.stet
draws the verdict. In reading/, signs.stet decides which number gets a minus, and limits.stet how much
a text may hold. units/temperatures.stet explains how a degree is kept.

Claims are written in the numbers of numbers/rational.stet. working/meaning.stet says what a
conversion has to mean, working/matter.stet what substances do, and own/rules.stet what an edit has
to keep. Most lemmas are in each folder's proofs/.

Tests ask their questions through working/asking.tests, or on the page through visitor.tests. Their
generated questions come from working/samples/.

It uses Stet's look, icons, tabs, toasts, tooltips, combobox and data table. It leaves out the
dialog, since removing a unit has Undo in place of a question. The rulers are moved by the browser's
own slider, as they need only one thumb.
