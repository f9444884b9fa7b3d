// Trees for tests, written by the species' initials, as in "((bd)h)".
import ./kinship { Trio }
import ./species { Species }
import ./tree { Tree }

pub fn by_initial(initial: u8) -> Species {
  Species.all.first_where(species => species.name[0] == initial) else panic("no such species")
}

pub fn initials(group: [Species]) -> Text { group.map(species => Text(species.name[..1])).join("") }

// The ancestors are numbered from 1, in the order of their opening parentheses.
pub fn parse(text: Str) -> Tree {
  var branches = List<Tree>(), open = List<Int>(), count = 0
  for byte in text.bytes {
    if byte == '(' {
      count += 1
      open.push(count)
    } else if byte == ')' {
      right = branches.pop() else panic("a fork has two sides")
      left = branches.pop() else panic("a fork has two sides")
      branches.push(tree.join(open.pop() else panic("unbalanced"), left, right))
    } else {
      branches.push(:tip(by_initial(byte)))
    }
  }

  branches.pop() else panic("empty")
}

pub fn written(branch: Tree) -> Text {
  match branch {
    :tip(species) => initials([species])
    :fork(fork) => "({written(fork.left)}{written(fork.right)})"
  }
}

// The subject's initial comes first.
pub fn trio(text: Str) -> Trio {
  Trio { subject: by_initial(text[0]), first: by_initial(text[1]), second: by_initial(text[2]) }
}
