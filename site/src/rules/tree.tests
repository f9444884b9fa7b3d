import ./samples { initials, parse, written }

test "a spin mirrors one branch and leaves the rest where it was" {
  start = parse("(((bd)h)(jk))")
  expect written(start.spun(3)) == "(((db)h)(jk))"
  expect written(start.spun(2)) == "((h(db))(jk))"
  expect written(start.spun(1)) == "((kj)(h(db)))"
  expect start.spun(99) == start
}

test "a second spin undoes the first" {
  ancestor = each(1..=4)
  start = parse("(((bd)h)(jk))")
  expect start.spun(ancestor).spun(ancestor) == start
}

test "tips follow the drawing, and members don't" {
  branch = parse("((kb)(hd))")
  expect initials(branch.tips()) == "kbhd"
  expect initials(branch.members()) == "bdhk"
  expect branch.forks().map(fork => initials(fork.members())) == ["bdhk", "bk", "dh"]
}
