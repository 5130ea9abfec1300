// Facts about the sizes and dimensions of compound units.
part of catalog

proof fn later_units_change_nothing(before: [Entry], after: [Entry], terms: [Term]) {
  require before.size <= after.size and identical(after[..before.size], before)
  require every term in terms { term.unit.index < before.size }
  claim worth_among(after, terms) == worth_among(before, terms)
  claim every kind: Text {
    power_among(after, terms, kind) == power_among(before, terms, kind)
  }

  last = terms.last() else return
  prove unit_worth_among(after, last.unit) == unit_worth_among(before, last.unit)
  later_units_change_nothing(before, after, terms[..terms.size - 1])
}

pub proof fn Catalog.worth_of_lone_unit(self, terms: [Term]) {
  require terms.size == 1 and terms[0].power == 1
  claim @terms_worth(terms) == @unit_worth(terms[0].unit)

  unfold worth_among(@entries, terms) 2
  rational.small_powers(@unit_worth(terms[0].unit))
  rational.zero_and_one(@unit_worth(terms[0].unit))
}
