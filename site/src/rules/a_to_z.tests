import random
import ./drawing
import ./invent
import ./newick
import ./samples { every_shape, hangings, initials, parse, trio, written }

fn row_of(text: Str) -> List<Text> {
  arranged(newick.read(text).tree).tips().map(it => Text(it.label()))
}

test "capitals, accents and extra spaces are ignored, and a shorter name comes first" {
  expect row_of("(Zebu,aye-aye,Éulemur,Fossa,' Mirza',eulemur_b,Eulemur_A)")
    == ["aye-aye", "Éulemur", "Eulemur A", "eulemur b", "Fossa", " Mirza", "Zebu"]
  expect row_of("(Ma,M2,M10,M1,M-x,M_x,m)") == ["m", "M x", "M-x", "M1", "M10", "M2", "Ma"]
}

test "names that are otherwise alike go by how they're written" {
  expect row_of(each("(lémur,lemur,Lemur,LEMUR_a)", "(LEMUR_a,Lemur,lemur,lémur)"))
    == ["Lemur", "lemur", "lémur", "LEMUR a"]
}

test "a branch is never split to make room for a name" {
  start = parse("(d(hb))")
  expect written(arranged(start)) == "((bh)d)" and obstacle(start) == some(trio("bhd"))
  expect written(arranged(parse("(h(db))"))) == "((bd)h)" and obstacle(parse("(h(db))")) is none
}

test "from any spin of any shape, the row is the one that a dictionary would list first" {
  set_time_limit(120s)
  tips = each("bdhjk", "kjhdb", "hbkdj", "dbjkh", "bkdhj")
  for shape in every_shape(tips) {
    all = hangings(parse(shape))
    first = all.min_by(it => initials(it.tips())) else panic("there's the tree itself")
    expect all.all(it => arranged(it) == first)
    expect (obstacle(first) is none) == (initials(first.tips()) == "bdhjk")
  }
}

test "spins make no difference, whatever the names are" (names: [Text; 7], seed: u32) {
  var rng = random.new(seed)
  start = renamed(newick.read(samples.random_newick(edit rng, 7)).tree, names)
  spun = drawing.Drawing { tree: start }.after_all(invent.spins(edit rng, start, 3)).tree
  expect arranged(spun) == arranged(start) and arranged(arranged(start)) == arranged(start)
  expect obstacle(spun) == obstacle(start)
}

// Gives each numbered tip its name, with more on the end if an earlier tip has the same one.
fn renamed(branch: Tree, names: [Text]) -> Tree {
  match branch {
    :tip(species) => {
      number = species.label().to_int() else panic("the tips are numbered")
      name = names[number]
      :tip(:real(if names[..number].has(name) { "{name} (tip {number})" } else { name }))
    }
    :fork(fork) => tree.join(fork.ancestor, fork.branches.map(it => renamed(it, names)))
  }
}
