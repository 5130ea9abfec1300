# Units That Cancel

A converter for compound units that shows its working. Type what you have, such as
`0.15 gal/min/ft^2`, and what you want, such as `mm/h`. Each keystroke rebuilds a chain of fractions
with the canceled units struck through, above two aligned rulers that you can drag along.

- Write symbols or words, with prefixes, powers and mixed forms: `5 ft 11 in`, `min + s per mile`.
- Upside-down pairs, such as `mpg` and `L/100 km`, are flipped and explained.
- If two units don't match, the page names what's left over, and lets you supply what's missing.
- The button between the fields converts the exact answer back.
- Under **Your units**, define your own, or whole new kinds of thing. They're kept in the browser.

It's written in Stet, whose pages are experimental, and has been tried only in Chromium. It has no
server. These commands need Node 22.15 or later, and some of the tests need Chromium.

    stet run --watch    # serves the page
    stet test           # runs the tests
    stet prove          # proves the claims
    stet release        # writes the site to site/dist

## The rules that it keeps

The proofs are about calls that return, and don't rule out a panic. Nothing is proved about reading
what's typed, or about what's drawn.

**Units that measure different things are never converted, and the leftover is named.**
- *Proved:* two units are converted just when their dimensions are equal. They're flipped just when
  their dimensions are opposite instead, and the quantity isn't zero. Any other pair gets no number,
  and its leftover is exactly the quantity's dimension divided by the target's. A compound's
  dimension follows from its parts, and a new unit's from its definition.
- *Only tested:* the name that a leftover is given, such as "volume per mass".

**Exactly defined factors stay exact until display, so there and back returns the original.**
- *Proved:* fractions add, subtract, multiply and divide exactly. Given the two units' sizes and
  zeros, the answer is exactly as much as the quantity, or as its reciprocal if it was flipped.
  Converting it back always works, and gives exactly the original.
- *Only tested:* working out those sizes and zeros, the standard units' definitions (to seven digits,
  against a second list), rounding, and splitting an answer into a mixed form.
- *Checked on every call:* the button that converts back is only enabled if the text that it would
  type gives the original. That fails for an answer that's too long to type.

**A unit can't be defined through itself.**
- *Proved:* in the catalog that conversions use, following definitions from a unit never leads back
  to it. That rests on a check, made each time a unit is added, that it uses only earlier ones. A
  definition that's refused leaves the list of them as it was.
- *Only tested:* that an edit is refused just when it would close a circle, and the circle that's
  named.

**The chain is honest.**
- *Proved:* as much of each unit is struck above the bars as below them, and no pair that could
  cancel is left.
- *Only tested,* on generated conversions: each factor equals one, and together they give the answer
  in the target's units. The rulers are only tested too.

**A slash is read by the rules below, and a doubtful flip is refused.**
- *Only tested,* on generated text: dividing by a quantity with a spaced slash gives the same answer
  as dividing by it in brackets, and that converts back exactly, flipped or not. So is finding a
  second reading, and that the line under a field means what was typed.
- *Checked on every call:* a reading that's offered on a button converts without a flip.

## Choices that you might notice

- Only the dimension decides what's the same thing, so a torque in N·m converts to joules. Angle and
  information are dimensions, so rpm to Hz has an angle left over until you supply a turn.
- Only the dimension decides what's an upside-down pair, too. Any two units with opposite dimensions
  are one, and the answer says "Flipped". That takes in seconds and hertz, and also mpg and acres.
- A `/` with a space on both sides and a number after it divides by the whole quantity that follows,
  as `÷` does, so `25 g / 58.44 g/mol` is in moles. That quantity ends at the next `/` with a space on
  both sides, or the next `×`, `*` or `÷`. This holds in both fields and in definitions. Such a
  slash and `÷` go from left to right, so `12 ÷ 6 / 2` and `12 ÷ 6 / (2)` are both 1. Any other
  slash after a `÷` is part of its divisor, as in `12 m ÷ 6 m / s`.
- Any other `/` takes everything up to the next `/`, `×`, `*` or `÷`, so `J/kg K` is J/(kg·K).
- Two forms have a second reading: `25 g/58.44 g/mol` may mean `25 g ÷ 58.44 g/mol`, and two bare
  numbers with any space beside their slash, as in `1 / 2 cup`, may be a fraction. When "I have" would
  be flipped, or is a zero that can't be, and its second reading converts without a flip, the page
  shows no number and offers that reading on a button. It tries each such slash by itself, and then
  all of them at once. "I want" and definitions get no second reading.
- A fraction with no spaces is one number, so `1/4 s` is a quarter of a second, and is flipped to
  4 Hz. Write `1/(4 s)` for the other meaning.
- The line under a field says "grams divided by 58.44 grams per mole" for a division by a whole
  quantity, and "per … per" where each slash divides in turn. A name with its own "per" gets brackets,
  as in "miles per (60 miles per hour)". A number there has a power of ten if an answer would.
- A `+` only makes a mixed form, and that's added up before anything is multiplied.
- Gallons, cups and tons are the US ones, unless you write `imperial gallon` or `long ton`. A year
  is 365.25 days, a month is a twelfth of that, a calorie is 4.184 J, and a kB is 1,000 bytes.
- The radian and the parsec have π in them, and are kept to 20 digits. The dalton is measured. An
  answer that depends on one of those three says that it isn't exact.
- °C and °F are readings when both sides are bare temperatures, and steps anywhere else.
- In a mixed form, the digits that you choose apply to the last part.
- A field holds 1,000 characters and 50 brackets, its powers add up to 24 at most, and an exponent
  goes up to 99.
- You can't reuse a name, or remove or rename a unit that another one needs.
- The address has the question but not your units, so a link that uses one works only for you.

## The code

| In site/src | |
|-|-|
| numbers/ | Exact fractions, and how they're written |
| units/ | Dimensions, the catalog and the conversion. The standard units are in standard.txt |
| reading/ | From typed text to quantities |
| working/ | The factors, the chain, the rulers and the explanations |
| own/ | The visitor's definitions, and saving them |
| views/, app.stet | The page |

It uses Stet's look, icons, tabs, toasts, tooltips, combobox and data table. It leaves out the
dialog, since removing a unit has Undo in place of a question. The rulers are moved by the browser's
own slider, as they need only one thumb.
