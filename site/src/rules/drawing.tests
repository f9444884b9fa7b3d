import ./samples { initials, parse }

fn sample() -> Drawing { Drawing { tree: parse("((((bd)k)h)(jm))") } }

test "a plain drawing is measured in places, forks and lengths" {
  expect sample().places_between(:jiro, :dova) == 3
  expect sample().forks_between(:bika, :dova) == 1
  expect sample().forks_between(:hazo, :bika) == 3
  expect sample().forks_between(:bika, :mena) == 5
  expect sample().length_between(:bika, :dova) == 2
  expect sample().length_between(:hazo, :jiro) == 10
}

test "fossils add forks, and no length" {
  drawing = sample().after(:show(:fossils(Map.of([Species.dova], it => (it, FossilCount(2))))))
  expect drawing.forks_between(:bika, :dova) == 3
  expect drawing.forks_between(:bika, :kely) == 2
  expect drawing.length_between(:bika, :dova) == sample().length_between(:bika, :dova)
}

test "a stretched branch is longer, and has no more forks" {
  drawing = sample().after(:show(:stretched(Map.of([Species.dova], it => (it, Stretch(5))))))
  expect drawing.length_between(:bika, :dova) == 7
  expect drawing.length_between(:bika, :kely) == 4
  expect drawing.forks_between(:bika, :dova) == 1
}

test "each move changes the one thing that it names" {
  drawing = sample().after_all([:spin(3), :reshape(:curved), :face(:fan)])
  expect drawing == Drawing { tree: parse("(((k(db))h)(jm))"), shape: :curved, facing: :fan }
}

test "any moves leave each ancestor with the same descendants" (moves: List<Move>) {
  forks = sample().after_all(moves).tree.forks().sorted_by(fork => fork.ancestor)
  expect forks.map(fork => initials(fork.members())) == ["bdhjkm", "bdhk", "bdk", "bd", "jm"]
}

test "a fan is never drawn with detail" {
  detail = Detail.fossils(Map())
  expect sample().after_all([:show(detail), :face(:fan)]) == Drawing { ..sample(), facing: :fan }
  expect sample().after_all([:face(:fan), :show(detail)])
    == Drawing { ..sample(), facing: :up, detail }
}

test "an unresolved fork counts as one" {
  drawing = Drawing { tree: parse("(b((dh)(jk)m))") }
  expect drawing.forks_between(:hazo, :jiro) == 3 and drawing.forks_between(:hazo, :mena) == 2
}
