import ./samples { every_shape, parse }

test "each method can be ambushed on every shape of tree that the page draws" {
  set_time_limit(120s)
  method = each(Method.tips, Method.forks, Method.lengths)
  var rng = random.new(1), count = 0
  for size in 5..=7 {
    for shape in every_shape("hkbmjdn"[..size]).map(it => parse(it)) {
      if not shape.forks()[1..].any(fork => fork.members().size >= 3) { continue }
      ambush = plan(edit rng, method, Drawing { tree: shape }) else panic("no ambush")
      expect ambush.moves.size == 3 or (method == :tips and shape.has_unresolved_fork())
      end = ambush.drawing_after(ambush.moves.size)
      Trio { subject, first, second } = ambush.trio
      expect kinship.closer(end.tree, ambush.trio) == :first
      expect method.measure(ambush.start, subject, first)
        < method.measure(ambush.start, subject, second)
      expect method.measure(end, subject, first) > method.measure(end, subject, second)
      count += 1
    }
  }

  // Of the 45, 197 and 903 shapes, 8, 13 and 21 have no branch of three besides the whole.
  expect count == 37 + 184 + 882
}

test "an ambush doesn't count if the method is wrong too soon, or never" {
  start = Drawing { tree: parse("((b(dh))(jk))") }
  trio = Trio { subject: :hazo, first: :bika, second: :kely }
  restyle = Move.reshape(:curved)
  expect not Ambush { method: :tips, trio, start, moves: [restyle] }.springs()

  right = Drawing { tree: parse("((b(hd))(jk))") }
  expect Ambush { method: :tips, trio, start: right, moves: [:spin(4), :spin(3)] }.reading_after(1)
    == :first
  expect Ambush { method: :tips, trio, start: right, moves: [:spin(4), :spin(3)] }.springs()
  expect not Ambush {
    method: :tips,
    trio,
    start: right,
    moves: [:spin(4), :spin(3), restyle],
  }.springs()

  expect not Ambush { method: :tips, trio, start: right, moves: [:spin(4), restyle] }.springs()
}
