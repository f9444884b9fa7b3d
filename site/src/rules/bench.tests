import ./samples { initials, parse, trio }

fn sample() -> Bench { Bench(Drawing { tree: parse("((bd)(hj))") }) }

test "spins reach every possible order of the tips, and no more" {
  var bench = sample()
  for ancestor in [2, 3, 2, 1, 2, 3, 2, 1, 3, 3] { bench.redraw([:spin(ancestor)]) }
  expect bench.orders_seen.size == 8 and bench.possible_orders() == 8
  expect bench.branches().map(group => initials(group)) == ["bdhj", "bd", "hj"]
}

test "a fourth pick replaces the third, and a second press lets go" {
  var bench = sample()
  for species in [Species.hazo, :bika, :dova, :jiro] { bench.toggle(species) }
  expect bench.trio() == some(trio("hbj"))
  bench.toggle(:hazo)
  expect bench.trio() is none and initials(bench.picked) == "bj"
}
