// A family tree of species, with its branches in the order that they're drawn.
import ./species { Species }

// An ancestor keeps its number however the tree is spun.
pub type Ancestor = Int

pub type Tree = tip(Species) | fork(Fork)

pub type Fork { pub readonly ancestor: Ancestor, pub readonly left: Tree, pub readonly right: Tree }
  // No species is on a tree twice.
  claim every species: Species { not (holds(@left, species) and holds(@right, species)) }

pub spec fn holds(tree: Tree, species: Species) -> Bool {
  match tree {
    :tip(own) => own == species
    :fork(fork) => holds(fork.left, species) or holds(fork.right, species)
  }
}

pub spec fn descends(tree: Tree, species: Species, ancestor: Ancestor) -> Bool {
  :fork(fork) = tree else return false
  (fork.ancestor == ancestor and holds(tree, species))
    or descends(fork.left, species, ancestor)
    or descends(fork.right, species, ancestor)
}

// Whether `a` and `b` share an ancestor that `outsider` doesn't descend from.
pub spec fn sets_apart(tree: Tree, a: Species, b: Species, outsider: Species) -> Bool {
  claim if result { holds(tree, a) and holds(tree, b) }

  if holds(tree, a) and holds(tree, b) and not holds(tree, outsider) { return true }
  :fork(fork) = tree else return false
  sets_apart(fork.left, a, b, outsider) or sets_apart(fork.right, a, b, outsider)
}

pub spec fn same_species(one: Tree, other: Tree) -> Bool {
  every species: Species { holds(one, species) == holds(other, species) }
}

// The two trees have the same species, and the same ones share each ancestor.
pub spec fn same_history(one: Tree, other: Tree) -> Bool {
  every a: Species {
    holds(one, a) == holds(other, a)
      and every ancestor: Ancestor { descends(one, a, ancestor) == descends(other, a, ancestor) }
      and every b: Species {
        every c: Species { sets_apart(one, a, b, c) == sets_apart(other, a, b, c) }
      }
  }
}

// Joins two trees that have no species in common.
pub fn join(ancestor: Ancestor, take left: Tree, take right: Tree) -> Tree {
  claim every species: Species {
    holds(result, species) == (holds(left, species) or holds(right, species))
  }

  if Species.all.any(species => left.has(species) and right.has(species)) {
    panic("a species can't be on both sides of a fork")
  }

  :fork(Fork { ancestor, left, right })
}

pub fn Tree.has(self, species: Species) -> Bool {
  claim result == holds(self, species)

  match self {
    :tip(own) => own == species
    :fork(fork) => fork.left.has(species) or fork.right.has(species)
  }
}

// The species in the order that they're printed.
pub fn Tree.tips(self) -> List<Species> {
  claim every species: Species { result.has(species) == holds(self, species) }

  match self {
    :tip(species) => [species]
    :fork(fork) => fork.left.tips() + fork.right.tips()
  }
}

// The species in alphabetical order, which doesn't depend on how the tree is drawn.
pub fn Tree.members(self) -> List<Species> {
  claim every species: Species { result.has(species) == holds(self, species) }
  claim result.all_distinct(species => species)

  Species.all.filter(species => @has(species))
}

// Every fork, each before those that descend from it.
pub fn Tree.forks(self) -> List<Fork> {
  :fork(fork) = self else return []
  [fork] + fork.left.forks() + fork.right.forks()
}

pub fn Fork.members(self) -> List<Species> { Tree.fork(self).members() }

// Turns the branch that grows from `ancestor` half way round, like an arm of a hanging mobile.
pub fn Tree.spun(self, ancestor: Ancestor) -> Tree {
  claim same_history(result, self)

  :fork(fork) = self else return self
  if fork.ancestor == ancestor { return @mirrored() }
  :fork(Fork { ..fork, left: fork.left.spun(ancestor), right: fork.right.spun(ancestor) })
}

fn Tree.mirrored(self) -> Tree {
  claim same_history(result, self)

  :fork(fork) = self else return self
  :fork(Fork { ..fork, left: fork.right.mirrored(), right: fork.left.mirrored() })
}
