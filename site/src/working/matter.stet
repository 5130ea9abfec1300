// What substances have to mean, in words that only claims use. None of this is in the page.
import ../chemistry/formula { Substance }
import ../numbers/rational { Rational, whole }
import ../units/catalog { Catalog }
import ../units/quantity { Measure }
import ../units/ratio { Ratio, Term, UnitId }

pub spec fn names(terms: [Term], substance: Substance) -> Bool {
  any term in terms { term.unit.substance == substance }
}

pub spec fn has_substance(terms: [Term]) -> Bool {
  any term in terms { term.unit.substance is not none }
}

pub spec fn has_several(terms: [Term]) -> Bool {
  opaque

  any a in terms {
    any b in terms {
      a.unit.substance is some(one) and b.unit.substance is some(other) and one != other
    }
  }
}

// The powers of mass and of moles in a term, together. That's 1 for g, mol and M alike.
pub spec fn matter_power(catalog: Catalog, term: Term) -> Int {
  term.power * catalog.unit_power(term.unit, "mass")
    + term.power * catalog.unit_power(term.unit, "substance")
}

// One substance's power among these terms, whether they measure it in mass or in moles.
pub spec fn substance_power(catalog: Catalog, terms: [Term], written: Str) -> Int {
  terms.sum(term => if term.unit.substance?.formula == written {
    matter_power(catalog, term)
  } else {
    0
  })
}

// The power of a base kind in just the terms that name a substance.
pub spec fn named_power(catalog: Catalog, terms: [Term], kind: Str) -> Int {
  terms.sum(term => if term.unit.substance is none {
    0
  } else {
    term.power * catalog.unit_power(term.unit, kind)
  })
}

// The power of a base kind, leaving out the mass and the moles that name a substance.
pub spec fn other_power(catalog: Catalog, terms: [Term], kind: Str) -> Int {
  is_matter = kind == "mass" or kind == "substance"
  catalog.power_of(terms, kind) - if is_matter { named_power(catalog, terms, kind) } else { 0 }
}

// The power that a leftover counts, in a question that has the terms `all`. With several
// substances, each is a kind of its own.
pub spec fn measured_power(catalog: Catalog, terms: [Term], all: [Term], kind: Str) -> Int {
  if not has_several(all) { return catalog.power_of(terms, kind) }
  other_power(catalog, terms, kind) + substance_power(catalog, terms, kind)
}

// A base kind's power once there have been this many factors of moles over grams.
pub spec fn weighed_power(catalog: Catalog, terms: [Term], uses: Int, kind: Str) -> Int {
  catalog.power_of(terms, kind)
    + if kind == "substance" { uses } else if kind == "mass" { -uses } else { 0 }
}

pub spec fn matches_with(catalog: Catalog, a: [Term], b: [Term], exponent: Int, uses: Int) -> Bool {
  every kind: Text {
    weighed_power(catalog, a, uses, kind) == exponent * catalog.power_of(b, kind)
  }
}

pub spec fn matches_apart(catalog: Catalog, a: [Term], b: [Term], exponent: Int) -> Bool {
  (every written: Text {
    substance_power(catalog, a, written) == exponent * substance_power(catalog, b, written)
  })
    and every kind: Text {
      other_power(catalog, a, kind) == exponent * other_power(catalog, b, kind)
    }
}

// Whether `a` cancels against `b`, or with an exponent of -1, against `b` upside down. One
// substance's molar mass may be used once, and with several each cancels only against itself.
pub spec fn cancels(catalog: Catalog, a: [Term], b: [Term], exponent: Int) -> Bool {
  opaque

  if has_several(a + b) { return matches_apart(catalog, a, b, exponent) }
  matches_with(catalog, a, b, exponent, 0)
    or (has_substance(a + b)
      and (matches_with(catalog, a, b, exponent, 1) or matches_with(catalog, a, b, exponent, -1)))
}

// What `terms` are multiplied by to count every mole in them as its grams, in a question that also
// has the terms `other`. With no substance that's 1, and with one, every mole is of that.
pub spec fn in_grams(catalog: Catalog, terms: [Term], other: [Term]) -> Rational {
  opaque

  if has_several(terms + other) { return each_in_grams(catalog, terms) }
  first_molar_mass(terms + other).raised_to(catalog.power_of(terms, "substance"))
}

pub spec fn first_molar_mass(terms: [Term]) -> Rational {
  named = terms.first_where(term => term.unit.substance is not none) else return whole(1)
  named.unit.substance?.grams() else whole(1)
}

pub spec fn each_in_grams(catalog: Catalog, terms: [Term]) -> Rational {
  last = terms.last() else return whole(1)
  earlier = each_in_grams(catalog, terms[..terms.size - 1])
  substance = last.unit.substance else return earlier
  earlier.times(
    substance.grams().raised_to(last.power * catalog.unit_power(last.unit, "substance"))
  )
}

// The two are the same, except that `named` may assume this substance for a unit that had none.
pub spec fn only_adds(named: Measure, typed: Measure, substance: Substance) -> Bool {
  named.mixed == typed.mixed
    and named.sense == typed.sense
    and named.ratios.size == typed.ratios.size
    and every at, ratio in typed.ratios { only_adds_to(named.ratios[at], ratio, substance) }
}

pub spec fn only_adds_to(named: Ratio, typed: Ratio, substance: Substance) -> Bool {
  identical(named.top, typed.top)
    and identical(named.bottom, typed.bottom)
    and named.terms.size == typed.terms.size
    and every at, term in typed.terms {
      identical(named.terms[at], term)
        or (term.unit.substance is none and identical(named.terms[at], Term {
          ..term,
          unit: UnitId { ..term.unit, substance },
          is_assumed: true,
        }))
    }
}
