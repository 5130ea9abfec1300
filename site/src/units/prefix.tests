// A claim gives each prefix its factor, and this gives it its symbol.
test "the symbols run from the smallest prefix to the largest" {
  var prefixes = Prefix.all.list()
  prefixes.sort_with((a, b) => a.factor().is_below(b.factor()))
  expect prefixes.map(prefix => prefix.typed_symbols().join(",")).join(" ")
    == "y z a f p n µ,μ,u,mc m c d da h k Ki M Mi G Gi T Ti P E Z Y"
}
