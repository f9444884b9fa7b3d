import ./samples { every_shape, hangings, initials, parse, written }

test "a spin mirrors one branch and leaves the rest where it was" {
  start = parse("(((bd)h)(jk))")
  expect written(start.spun(3)) == "(((db)h)(jk))"
  expect written(start.spun(2)) == "((h(db))(jk))"
  expect written(start.spun(1)) == "((kj)(h(db)))"
  expect start.spun(99) == start
}

test "a second spin undoes the first" {
  ancestor = each(1..=4)
  start = parse("(((bd)h)(jk))")
  expect start.spun(ancestor).spun(ancestor) == start
}

test "tips follow the drawing, and members don't" {
  branch = parse("((kb)(hd))")
  expect initials(branch.tips()) == "kbhd"
  expect initials(branch.members()) == "bdhk"
  expect branch.forks().map(fork => initials(fork.members())) == ["bdhk", "bk", "dh"]
}

test "an unresolved fork's branches go round, through all six of their orders" {
  var branch = parse("(((bd)hj)k)"), seen = List<Text>()
  for _ in 0..6 {
    branch = branch.spun(2)
    seen.push(written(branch.forks()[1].branches[0]) + written(branch.forks()[1].branches[1]))
  }

  expect seen == ["hj", "j(bd)", "(bd)j", "jh", "h(bd)", "(bd)h"]
}

test "spins reach just as many orders as are counted, on every shape of tree" {
  set_time_limit(120s)
  for shape in every_shape("hkbmjd") {
    expect hangings(parse(shape)).size == parse(shape).order_count()
  }

  expect hangings(parse("(nhkbmjd)")).size == 5040 and parse("(nhkbmjd)").order_count() == 5040
  expect parse("((bd)h(jkm))").order_count() == 72
}
