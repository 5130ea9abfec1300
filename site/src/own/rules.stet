// The words that the claims about definitions use, and the rule against circles.
part of definitions

// Each unit that was added comes after all those that its text uses.
spec fn Built.is_in_order(self) -> Bool {
  every name, needs in @needs {
    @catalog.place(name) >= standard_catalog.size()
      and every need in needs { @catalog.place(need) < @catalog.place(name) }
  }
}

spec fn Built.uses(self, name: Str, other: Str) -> Bool {
  @needs.get(name) is some(needs) and needs.has(other)
}

spec fn is_listed(definitions: [Definition], name: Str) -> Bool {
  any definition in definitions { definition.name == name }
}

// There's no new fault, and each definition but the edited one uses the units that it did.
spec fn nothing_breaks(before: Built, after: Built, edited: Str) -> Bool {
  has_no_new_fault = every name, _ in after.faults { before.faults.has(name) }
  has_no_new_fault and every name, needs in after.needs {
    if name != edited and before.needs.get(name) is some(needed) { needed == needs }
  }
}

// However far you follow the units that a definition's text uses, you never come back to it.
// That covers each definition that was added to the catalog, and every other one has a fault.
pub proof fn no_definition_uses_itself(definitions: [Definition], path: [Text]) {
  require path.size >= 2
  claim if build(definitions) returns built
      and every step in 1..path.size { built.uses(path[step - 1], path[step]) } {
    path[path.size - 1] != path[0]
  }

  paths_lead_to_earlier_units(build(definitions), path)
}

proof fn paths_lead_to_earlier_units(built: Built, path: [Text]) {
  require path.size >= 2 and built.is_in_order()
  claim if every step in 1..path.size { built.uses(path[step - 1], path[step]) } {
    built.catalog.place(path[path.size - 1]) < built.catalog.place(path[0])
  }

  if path.size > 2 { paths_lead_to_earlier_units(built, path[..path.size - 1]) }
}

spec fn are_outlines(definitions: [Definition], waiting: Map<Text, Waiting>) -> Bool {
  every name, entry in waiting {
    entry.unit.symbols == [name] and every need in entry.needs { is_listed(definitions, need) }
  }
}
