// Trees for tests, written by the species' initials, as in "((bd)h)". A capital letter is a real
// species of that name.
import random { Rng }
import ./kinship { Trio }
import ./species { Species }
import ./tree { Tree }

pub fn by_initial(initial: u8) -> Species {
  if initial is 'A'..='Z' { return :real("{Char(initial)}") }
  species.invented.first_where(it => it.id()[0] == initial) else panic("no such species")
}

pub fn initials(group: [Species]) -> Text {
  group.map(it => if it is :real(name) { name } else { Text(it.id()[..1]) }).join("")
}

// The ancestors are numbered from 1, in the order of their opening parentheses.
pub fn parse(text: Str) -> Tree {
  var branches = List<Tree>(), open = List<(Int, Int)>(), count = 0
  for byte in text.bytes {
    if byte == '(' {
      count += 1
      open.push((count, branches.size))
    } else if byte == ')' {
      (ancestor, from) = open.pop() else panic("unbalanced")
      joined = tree.join(ancestor, branches[from..].list())
      branches.truncate(from)
      branches.push(joined)
    } else {
      branches.push(:tip(by_initial(byte)))
    }
  }

  branches.pop() else panic("empty")
}

// Every shape of tree whose tips are in this order, with unresolved forks or without.
pub fn every_shape(tips: Str) -> List<Text> {
  if tips.size == 1 { return [tips] }
  rows(tips).map(row => "({row})")
}

// Every way to print the tips as two or more trees side by side.
fn rows(tips: Str) -> List<Text> {
  var found = List<Text>()
  for cut in 1..tips.size {
    rests = every_shape(tips[cut..]) + rows(tips[cut..])
    for first in every_shape(tips[..cut]) { found.append(rests.map(rest => first + rest)) }
  }

  found
}

expect every_shape("bdh") == ["(b(dh))", "(bdh)", "((bd)h)"]
expect every_shape("bdhjkmn").size == 903

// Every way to hang the tree, found by spinning it.
pub fn hangings(start: Tree) -> List<Tree> {
  var seen = Set.of([start.tips()]), found = [start].list(), done = 0
  while done < found.size {
    for fork in copy found[done].forks() {
      spun = found[done].spun(fork.ancestor)
      if seen.add(spun.tips()) { found.push(spun) }
    }

    done += 1
  }

  found
}

pub fn written(branch: Tree) -> Text {
  match branch {
    :tip(species) => initials([species])
    :fork(fork) => "({fork.branches.map(written).join("")})"
  }
}

// The subject's initial comes first.
pub fn trio(text: Str) -> Trio {
  Trio { subject: by_initial(text[0]), first: by_initial(text[1]), second: by_initial(text[2]) }
}

pub const example = "(Daubentonia,((Varecia,(Eulemur,(Lemur,(Hapalemur,Prolemur)))),(Indri,(Avahi,Propithecus)),(Lepilemur,(Phaner,(Cheirogaleus,(Allocebus,(Mirza,Microcebus)))))));"

pub const untidy_example = "[&R] ((Lemur_catta:0.1, 'Eulemur (red), Ranomafana':2e-3)98:0.5, ((Indri indri)), (Avahi,Mirza,'Coquerel''s sifaka')0.71)"

// It has little but unresolved forks.
pub const bush = "((Lemur,Eulemur,Varecia),Indri,Lepilemur,Mirza,Phaner)"

// In Newick, with names of 30 characters.
pub fn ladder(size: Size) -> Text {
  names = List.filled_by(size, i => "Microcebus_mittermeieri_MM{i.zero_pad(4)}")
  names[..size - 1].map(name => "({name},").join("") + names[size - 1] + ")".repeat(size - 1)
}

// A tree of any shape in Newick, whose species are numbered from `first`.
pub fn random_newick(edit rng: Rng, size: Int, first: Int = 0) -> Text {
  if size == 1 { return "{first}" }
  var branches = List<Text>(), used = 0
  widest = rng.between(1, size - 1)
  while used < size {
    count = rng.between(1, min(widest, size - used))
    branches.push(random_newick(edit rng, count, first: first + used))
    used += count
  }

  "({branches.join(",")})"
}
