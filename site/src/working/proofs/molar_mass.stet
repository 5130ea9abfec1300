// Why the molar masses that are found make the units match, and weigh each mole rightly.
part of molar_mass

spec fn is_mole_per_gram(catalog: Catalog, terms: [Term]) -> Bool {
  catalog.terms_worth(terms) == whole(1) and every kind: Text {
    catalog.power_of(terms, kind) == weighed_power(catalog, [], 1, kind)
  }
}

proof fn mole_per_gram(catalog: Catalog, mole: UnitId, gram: UnitId, terms: [Term]) {
  require terms.size == 2 and terms[0].power == 1 and terms[1].power == -1
  require terms[0].unit.index == mole.index and terms[0].unit.prefix == mole.prefix
  require terms[1].unit.index == gram.index and terms[1].unit.prefix == gram.prefix
  require catalog.unit_worth(mole) == whole(1) and catalog.unit_worth(gram) == whole(1)
  claim catalog.terms_worth(terms) == whole(1)

  catalog.name_changes_nothing(gram, terms[1].unit)
  catalog.worth_of_lone_unit(terms[..1])
  rational.raise_one(-1)
  rational.zero_and_one(whole(1))
}

proof fn one_more(
  catalog: Catalog,
  before: Measure,
  after: Measure,
  ratio: Ratio,
  raised: Ratio,
  mass: MolarMass,
  divisor: Rational,
) {
  spec grams = mass.substance.grams().raised_to(mass.power)

  require identical(after.ratios[..], before.ratios + [raised])
  require ratio.number() == mass.substance.grams().inverse()
    and is_mole_per_gram(catalog, ratio.terms)
  require raised.number() == ratio.number().raised_to(mass.power)
  require every unit: UnitId {
    net(raised.terms, unit) == mass.power * net(ratio.terms, unit)
  }

  claim meaning.size(catalog, after).times(divisor.times(grams))
    == meaning.size(catalog, before).times(divisor)
  claim every kind: Text {
    catalog.power_of(after.terms(), kind)
      == weighed_power(catalog, before.terms(), mass.power, kind)
  }

  worth = catalog.terms_worth(before.terms())
  size = meaning.size(catalog, before)
  catalog.canceling_changes_nothing(after.terms(), before.terms(), ratio.terms, mass.power)
  rational.raise_one(mass.power)
  rational.zero_and_one(worth)
  prove after.number() == before.number().times(raised.number())
  rational.regroup_product(before.number(), raised.number(), worth)
  rational.regroup_product(before.number(), worth, raised.number())
  prove meaning.size(catalog, after) == size.times(raised.number())
  rational.swap_middle(size, raised.number(), divisor, grams)
  rational.raise_product(ratio.number(), mass.substance.grams(), mass.power)
  rational.inverse_cancels(mass.substance.grams())
  rational.zero_and_one(size.times(divisor))
}

proof fn no_substance(catalog: Catalog, have: [Term], want: [Term]) {
  require not has_substance(have + want)
  claim are_needed(catalog, [], have, want)

  prove not has_several(have + want) and not has_several(want + have)

  unfold in_grams(catalog, have, want)
  unfold in_grams(catalog, want, have)
  rational.raise_one(catalog.power_of(have, "substance"))
  rational.raise_one(catalog.power_of(want, "substance"))
  rational.raise_one(1)
  rational.raise_one(-1)
}

proof fn no_moles_in_all(catalog: Catalog, terms: [Term]) {
  claim if has_no_moles(catalog, terms) { catalog.power_of(terms, "substance") == 0 }

  if terms.size > 0 { no_moles_in_all(catalog, terms[..terms.size - 1]) }
}

proof fn one_substance(catalog: Catalog, have: [Term], want: [Term], only: Substance, uses: Int) {
  spec masses = if uses == 0 { [] } else { [MolarMass { substance: only, power: uses }] }

  require matter.names(have + want, only) and not has_several(have + want)

  claim if matches_with(catalog, have, want, 1, uses) { bridges(catalog, masses, have, want, 1) }
  claim if matches_with(catalog, have, want, -1, uses) { bridges(catalog, masses, have, want, -1) }

  grams = only.grams()
  (given, wanted) = (catalog.power_of(have, "substance"), catalog.power_of(want, "substance"))
  prove not has_several(want + have)
  prove matter.first_molar_mass(have + want) == grams
  prove matter.first_molar_mass(want + have) == grams
  rational.zero_and_one(grams.raised_to(uses))
  prove divisor_of(masses) == grams.raised_to(uses)
  rational.add_exponents(grams, uses, given)
  rational.multiply_exponents(grams, wanted, 1)
  rational.multiply_exponents(grams, wanted, -1)
}

proof fn several_substances(
  catalog: Catalog,
  have: [Term],
  want: [Term],
  exponent: Int,
  uses: Int,
  divisor: Rational,
) {
  spec given = each_in_grams(catalog, have)
  spec wanted = each_in_grams(catalog, want).raised_to(exponent)

  require has_several(have + want) and matches_apart(catalog, have, want, exponent)
  require exponent == 1 or exponent == -1
  require uses
    == exponent * named_power(catalog, want, "substance") - named_power(catalog, have, "substance")
  require divisor == whole(1).times(given.raised_to(-1)).times(wanted)

  claim matches_with(catalog, have, want, exponent, uses)
  claim divisor.times(in_grams(catalog, have, want))
    == in_grams(catalog, want, have).raised_to(exponent)

  all_matter_cancels(catalog, have, want, exponent)
  each_is_positive(catalog, have)
  rational.small_powers(given)
  rational.either_order(given.inverse(), wanted)
  rational.dividing_undoes(wanted, given)
}

// If each substance cancels, so do all of them together. The proof takes out one at a time.
proof fn all_matter_cancels(catalog: Catalog, a: [Term], b: [Term], exponent: Int) {
  require exponent == 1 or exponent == -1
  require every written: Text {
    matter.substance_power(catalog, a, written)
      == exponent * matter.substance_power(catalog, b, written)
  }

  decreases a.size + b.size
  claim all_matter(catalog, a) == exponent * all_matter(catalog, b)

  if a.size + b.size == 0 { return }
  written = (a + b)[0].unit.substance?.formula
  take_out(catalog, a, written)
  take_out(catalog, b, written)
  all_matter_cancels(catalog, without(a, written), without(b, written), exponent)
}

spec fn all_matter(catalog: Catalog, terms: [Term]) -> Int {
  named_power(catalog, terms, "mass") + named_power(catalog, terms, "substance")
}

spec fn without(terms: [Term], written: Text?) -> [Term] {
  claim result.size <= terms.size
  claim if terms.size > 0 and terms[0].unit.substance?.formula == written {
    result.size < terms.size
  }

  terms.filter(term => term.unit.substance?.formula != written)
}

proof fn take_out(catalog: Catalog, terms: [Term], written: Text?) {
  spec rest = without(terms, written)

  claim all_matter(catalog, terms)
    == all_matter(catalog, rest)
      + if written is some(one) { matter.substance_power(catalog, terms, one) } else { 0 }
  claim every other: Text {
    matter.substance_power(catalog, rest, other)
      == if written == other { 0 } else { matter.substance_power(catalog, terms, other) }
  }

  if terms.size > 0 { take_out(catalog, terms[..terms.size - 1], written) }
}

pub proof fn each_is_positive(catalog: Catalog, terms: [Term]) {
  claim each_in_grams(catalog, terms).top > 0

  last = terms.last() else return
  each_is_positive(catalog, terms[..terms.size - 1])
  substance = last.unit.substance else return
  moles = last.power * catalog.unit_power(last.unit, "substance")
  rational.power_is_positive(substance.grams(), moles)
  rational.signs(
    each_in_grams(catalog, terms[..terms.size - 1]),
    substance.grams().raised_to(moles),
  )
}

pub proof fn grams_are_positive(catalog: Catalog, terms: [Term], other: [Term]) {
  claim in_grams(catalog, terms, other).top > 0

  each_is_positive(catalog, terms)
  rational.power_is_positive(
    matter.first_molar_mass(terms + other),
    catalog.power_of(terms, "substance"),
  )
}

pub proof fn divisor_is_positive(masses: [MolarMass]) {
  claim divisor_of(masses).top > 0

  last = masses.last() else return
  divisor_is_positive(masses[..masses.size - 1])
  rational.power_is_positive(last.substance.grams(), last.power)
  rational.signs(
    divisor_of(masses[..masses.size - 1]),
    last.substance.grams().raised_to(last.power),
  )
}

proof fn raise_next(
  start: Rational,
  earlier: Rational,
  grams: Rational,
  moles: Int,
  exponent: Int,
) {
  require grams.top > 0
  claim start.times(earlier.raised_to(exponent)).times(grams.raised_to(exponent * moles))
    == start.times(earlier.times(grams.raised_to(moles)).raised_to(exponent))

  rational.raise_product(earlier, grams.raised_to(moles), exponent)
  rational.multiply_exponents(grams, moles, exponent)
  rational.regroup_product(start, earlier.raised_to(exponent), grams.raised_to(exponent * moles))
}

proof fn one_power_grows(before: [MolarMass], after: [MolarMass], at: Int, more: Int) {
  require 0 <= at < before.size and after.size == before.size
  require every other, mass in before {
    identical(
      after[other],
      if other == at { MolarMass { ..mass, power: mass.power + more } } else { mass },
    )
  }

  claim divisor_of(after) == divisor_of(before).times(before[at].substance.grams().raised_to(more))

  end = before.size - 1
  (earlier, added) = (divisor_of(before[..end]), before[at].substance.grams().raised_to(more))
  last = before[end].substance.grams().raised_to(before[end].power)
  rational.regroup_product(earlier, last, added)
  if at == end {
    rational.add_exponents(before[at].substance.grams(), before[at].power, more)
  } else {
    one_power_grows(before[..end], after[..end], at, more)
    rational.regroup_product(earlier, added, last)
  }
}

proof fn leave_out_unused(masses: [MolarMass]) {
  spec used = masses.filter(mass => mass.power != 0)

  claim divisor_of(used) == divisor_of(masses) and uses_of(used) == uses_of(masses)

  last = masses.last() else return
  leave_out_unused(masses[..masses.size - 1])
  rational.small_powers(last.substance.grams())
  rational.zero_and_one(divisor_of(masses[..masses.size - 1]))
}
