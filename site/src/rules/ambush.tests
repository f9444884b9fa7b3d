import ./samples { parse }
import ./species { Species }
import ./tree { Tree }

// Every tree whose tips are in this order.
fn every_tree(tips: [Species], first: Int) -> List<Tree> {
  if tips is [only] { return [:tip(only)] }
  var trees = List<Tree>()
  for cut in 1..tips.size {
    for left in every_tree(tips[..cut], first + 1) {
      for right in every_tree(tips[cut..], first + cut) {
        trees.push(tree.join(first, [left, right]))
      }
    }
  }

  trees
}

test "each method can be ambushed on every shape of tree that the page draws" {
  set_time_limit(120s)
  method = each(Method.tips, Method.forks, Method.lengths)
  var rng = random.new(1), count = 0
  for size in 5..=7 {
    for shape in every_tree(species.invented[..size], 1) {
      ambush = plan(edit rng, method, Drawing { tree: shape }) else panic("no ambush")
      end = ambush.drawing_after(3)
      Trio { subject, first, second } = ambush.trio
      expect kinship.closer(end.tree, ambush.trio) == :first
      expect method.measure(ambush.start, subject, first)
        < method.measure(ambush.start, subject, second)
      expect method.measure(end, subject, first) > method.measure(end, subject, second)
      count += 1
    }
  }

  expect count == 14 + 42 + 132
}

test "an ambush doesn't count if the method is wrong too soon, or never" {
  start = Drawing { tree: parse("((b(dh))(jk))") }
  trio = Trio { subject: :hazo, first: :bika, second: :kely }
  restyle = Move.reshape(:curved)
  expect not Ambush { method: :tips, trio, start, moves: [restyle] }.springs()

  right = Drawing { tree: parse("((b(hd))(jk))") }
  expect Ambush { method: :tips, trio, start: right, moves: [:spin(4), :spin(3)] }.reading_after(1)
    == :first
  expect Ambush { method: :tips, trio, start: right, moves: [:spin(4), :spin(3)] }.springs()
  expect not Ambush {
    method: :tips,
    trio,
    start: right,
    moves: [:spin(4), :spin(3), restyle],
  }.springs()

  expect not Ambush { method: :tips, trio, start: right, moves: [:spin(4), restyle] }.springs()
}
