import ../rules/samples { parse }

test "an invented lemur always has its own face" {
  expect [Species.bika, :hazo, :vato].map(it => face_of(it, parse("((vb)h)"))) == [0, 2, 9]
}

test "real species have different faces within a drawing, however it's spun" (names: Set<Text>) {
  if names.size < 2 { return }
  drawn = tree.join(1, names.keys()[..min(names.size, 7)].map(name => Tree.tip(:real(name))))
  dealt = drawn.members().map(it => face_of(it, drawn))
  expect Set.of(dealt).size == dealt.size
  expect drawn.members().map(it => face_of(it, drawn.spun(1))) == dealt
}
