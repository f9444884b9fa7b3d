import ../rules/drawing { Drawing }
import ../rules/kinship { Closer }
import ../rules/samples { parse, trio }

// It's a tie. Reading along the tips picks the first, and the other methods get it right.
fn remark_on(answer: Closer, named: [Method]) -> Text? {
  remark(
    Attempt(:closer(Drawing { tree: parse("((bd)(hj))") }, trio("dhj")), :closer(answer)),
    named,
  )
}

test "a clue only gives its method's name if that method has been named" {
  expect remark_on(:first, [:forks, :tips]) == "Reading along the tips gives that very answer."
  expect remark_on(:first, [:forks])
    == "A common shortcut gives that very answer. It's noted as a clue."
}

test "a dodge takes a right answer, to a question that a named method gets wrong" {
  expect remark_on(:tie, [:tips, :forks]) == "Reading along the tips would have got this one wrong."
  expect remark_on(:tie, [:forks]) is none
  expect remark_on(:second, [:tips]) is none
}
