// Facts about the sizes and dimensions of compound units.
part of catalog

proof fn later_units_change_nothing(before: [Entry], after: [Entry], terms: [Term]) {
  require before.size <= after.size and identical(after[..before.size], before)
  require every term in terms { term.unit.index < before.size }
  claim worth_among(after, terms) == worth_among(before, terms)
  claim every kind: Text {
    power_among(after, terms, kind) == power_among(before, terms, kind)
  }

  last = terms.last() else return
  prove unit_worth_among(after, last.unit) == unit_worth_among(before, last.unit)
  later_units_change_nothing(before, after, terms[..terms.size - 1])
}

pub proof fn Catalog.worth_of_lone_unit(self, terms: [Term]) {
  require terms.size == 1 and terms[0].power == 1
  claim @terms_worth(terms) == @unit_worth(terms[0].unit)

  rational.small_powers(@unit_worth(terms[0].unit))
}

// Only each unit's net power matters. So if `all` cancels down to `a` times `b` to some power, it
// has the size and the dimension of that product. The proof takes out one unit at a time.
pub proof fn Catalog.canceling_changes_nothing(
  self,
  all: [Term],
  a: [Term],
  b: [Term],
  exponent: Int,
) {
  require every unit: UnitId { net(all, unit) == net(a, unit) + exponent * net(b, unit) }
  decreases all.size + a.size + b.size
  claim @terms_worth(all) == @terms_worth(a).times(@terms_worth(b).raised_to(exponent))
  claim every kind: Text {
    @power_of(all, kind) == @power_of(a, kind) + exponent * @power_of(b, kind)
  }

  if all.size + a.size + b.size == 0 {
    rational.raise_one(exponent)
    return
  }

  unit = (all + a + b)[0].unit
  (all_rest, a_rest, b_rest) = (without(all, unit), without(a, unit), without(b, unit))
  @take_out(all, unit)
  @take_out(a, unit)
  @take_out(b, unit)
  @canceling_changes_nothing(all_rest, a_rest, b_rest, exponent)

  (size, in_a, in_b) = (@unit_worth(unit), net(a, unit), net(b, unit))
  rational.add_exponents(size, in_a, exponent * in_b)
  rational.multiply_exponents(size, in_b, exponent)
  rational.raise_product(@terms_worth(b_rest), size.raised_to(in_b), exponent)
  rational.swap_middle(
    @terms_worth(a_rest),
    @terms_worth(b_rest).raised_to(exponent),
    size.raised_to(in_a),
    size.raised_to(exponent * in_b),
  )
}

spec fn without(terms: [Term], unit: UnitId) -> [Term] {
  opaque

  claim result.size <= terms.size
  claim if terms.size > 0 and terms[0].unit == unit { result.size < terms.size }
  claim every other: UnitId {
    net(result, other) == if other == unit { 0 } else { net(terms, other) }
  }

  terms.filter(term => term.unit != unit)
}

proof fn Catalog.take_out(self, terms: [Term], unit: UnitId) {
  spec rest = without(terms, unit)

  claim @terms_worth(terms)
    == @terms_worth(rest).times(@unit_worth(unit).raised_to(net(terms, unit)))
  claim every kind: Text {
    @power_of(terms, kind) == @power_of(rest, kind) + net(terms, unit) * @unit_power(unit, kind)
  }

  size = @unit_worth(unit)
  rational.small_powers(size)
  rational.zero_and_one(whole(1))
  last = terms.last() else return
  earlier = terms[..terms.size - 1]
  @take_out(earlier, unit)
  unfold without(terms, unit)
  unfold without(earlier, unit)
  (others, taken) = (@terms_worth(without(earlier, unit)), size.raised_to(net(earlier, unit)))
  factor = @unit_worth(last.unit).raised_to(last.power)
  rational.regroup_product(others, taken, factor)
  if last.unit == unit {
    prove rest == without(earlier, unit)
    rational.add_exponents(size, net(earlier, unit), last.power)
  } else {
    prove rest == without(earlier, unit) + [last]
    rational.either_order(taken, factor)
    rational.regroup_product(others, factor, taken)
  }
}

// A unit is its prefix times the plain unit, and that's as much as its definition.
pub proof fn Catalog.unfold_unit(self, id: UnitId) {
  spec plain = UnitId { index: id.index }

  claim @unit_worth(id) == id.prefix_worth().times(@unit_worth(plain))
  claim if @definition(id) is some(ratio) {
    @unit_worth(plain) == @worth(ratio)
      and every kind: Text { @unit_power(id, kind) == @power_of(ratio.terms, kind) }
  }

  rational.zero_and_one(@entries.get(id.index)?.size.worth() else whole(1))
}

// Base units that measure nothing between them have all canceled.
pub proof fn Catalog.base_units_cancel(self, terms: [Term], unit: UnitId) {
  require every term in terms { @is_base(term.unit) }
  require every kind: Text { @power_of(terms, kind) == 0 }
  claim net(terms, unit) == 0

  if @is_base(unit) and @entries[unit.index].unit.meaning is :base(kind) {
    prove every term in terms {
      @unit_power(term.unit, kind) == if term.unit == unit { 1 } else { 0 }
    }

    prove @power_of(terms, kind) == net(terms, unit)
  }
}

pub proof fn Catalog.worth_is_positive(self, terms: [Term]) {
  claim @terms_worth(terms).top > 0

  last = terms.last() else return
  (earlier, size) = (terms[..terms.size - 1], @unit_worth(last.unit))
  @worth_is_positive(earlier)
  rational.power_is_positive(size, last.power)
  rational.signs(@terms_worth(earlier), size.raised_to(last.power))
}

// Naming a substance changes neither the size of a unit nor its dimension.
pub proof fn Catalog.name_changes_nothing(self, unit: UnitId, named: UnitId) {
  require named.index == unit.index and named.prefix == unit.prefix
  claim @unit_worth(named) == @unit_worth(unit)
}

pub proof fn Catalog.names_change_nothing(self, terms: [Term], named: [Term]) {
  require named.size == terms.size
  require every at, term in terms {
    named[at].power == term.power
      and named[at].unit.index == term.unit.index
      and named[at].unit.prefix == term.unit.prefix
  }

  claim @terms_worth(named) == @terms_worth(terms)
  claim every kind: Text { @power_of(named, kind) == @power_of(terms, kind) }

  last = terms.last() else return
  @name_changes_nothing(last.unit, named[terms.size - 1].unit)
  @names_change_nothing(terms[..terms.size - 1], named[..terms.size - 1])
}
