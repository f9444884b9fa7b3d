// Trees for tests, written by the species' initials, as in "((bd)h)". A capital letter is a real
// species of that name.
import ./kinship { Trio }
import ./species { Species }
import ./tree { Tree }

pub fn by_initial(initial: u8) -> Species {
  if initial is 'A'..='Z' { return :real("{Char(initial)}") }
  species.invented.first_where(it => it.id()[0] == initial) else panic("no such species")
}

pub fn initials(group: [Species]) -> Text {
  group.map(it => if it is :real(name) { name } else { Text(it.id()[..1]) }).join("")
}

// The ancestors are numbered from 1, in the order of their opening parentheses.
pub fn parse(text: Str) -> Tree {
  var branches = List<Tree>(), open = List<(Int, Int)>(), count = 0
  for byte in text.bytes {
    if byte == '(' {
      count += 1
      open.push((count, branches.size))
    } else if byte == ')' {
      (ancestor, from) = open.pop() else panic("unbalanced")
      joined = tree.join(ancestor, branches[from..].list())
      branches.truncate(from)
      branches.push(joined)
    } else {
      branches.push(:tip(by_initial(byte)))
    }
  }

  branches.pop() else panic("empty")
}

// Every shape of tree whose tips are in this order, with unresolved forks or without.
pub fn every_shape(tips: Str) -> List<Text> {
  if tips.size == 1 { return [tips] }
  rows(tips).map(row => "({row})")
}

// Every way to print the tips as two or more trees side by side.
fn rows(tips: Str) -> List<Text> {
  var found = List<Text>()
  for cut in 1..tips.size {
    rests = every_shape(tips[cut..]) + rows(tips[cut..])
    for first in every_shape(tips[..cut]) { found.append(rests.map(rest => first + rest)) }
  }

  found
}

expect every_shape("bdh") == ["(b(dh))", "(bdh)", "((bd)h)"]
expect every_shape("bdhjkmn").size == 903

pub fn written(branch: Tree) -> Text {
  match branch {
    :tip(species) => initials([species])
    :fork(fork) => "({fork.branches.map(written).join("")})"
  }
}

// The subject's initial comes first.
pub fn trio(text: Str) -> Trio {
  Trio { subject: by_initial(text[0]), first: by_initial(text[1]), second: by_initial(text[2]) }
}
