// A family tree of species, with its branches in the order that they're drawn.
import ./species { Species, in_code_order }

// An ancestor keeps its number however the tree is spun.
pub type Ancestor = Int

pub type Tree = tip(Species) | fork(Fork)

// A fork with three or more branches is unresolved: it doesn't say which of them split off first.
pub type Fork { pub readonly ancestor: Ancestor, pub readonly branches: List<Tree> }
  claim @branches.size >= 2
  // No species is on a tree twice.
  claim are_apart(@branches)

pub spec fn are_apart(branches: [Tree]) -> Bool {
  every later in 0..branches.size {
    every earlier in 0..later {
      every species: Species {
        not (holds(branches[earlier], species) and holds(branches[later], species))
      }
    }
  }
}

pub spec fn holds(tree: Tree, species: Species) -> Bool {
  match tree {
    :tip(own) => own == species
    :fork(fork) => any branch in fork.branches { holds(branch, species) }
  }
}

pub spec fn descends(tree: Tree, species: Species, ancestor: Ancestor) -> Bool {
  :fork(fork) = tree else return false
  (fork.ancestor == ancestor and holds(tree, species))
    or any branch in fork.branches { descends(branch, species, ancestor) }
}

// Whether `a` and `b` share an ancestor that `outsider` doesn't descend from.
pub spec fn sets_apart(tree: Tree, a: Species, b: Species, outsider: Species) -> Bool {
  claim if result { holds(tree, a) and holds(tree, b) }

  if holds(tree, a) and holds(tree, b) and not holds(tree, outsider) { return true }
  :fork(fork) = tree else return false
  any branch in fork.branches { sets_apart(branch, a, b, outsider) }
}

// Whether `a` is printed somewhere before `b`.
pub spec fn precedes(tree: Tree, a: Species, b: Species) -> Bool {
  claim if result { holds(tree, a) and holds(tree, b) }

  :fork(fork) = tree else return false
  any later, branch in fork.branches {
    precedes(branch, a, b)
      or (holds(branch, b) and any earlier in 0..later { holds(fork.branches[earlier], a) })
  }
}

pub spec fn same_species(one: Tree, other: Tree) -> Bool {
  every species: Species { holds(one, species) == holds(other, species) }
}

// The two trees have the same species, and the same ones share each ancestor.
pub spec fn same_history(one: Tree, other: Tree) -> Bool {
  every a: Species {
    holds(one, a) == holds(other, a)
      and every ancestor: Ancestor { descends(one, a, ancestor) == descends(other, a, ancestor) }
      and every b: Species {
        every c: Species { sets_apart(one, a, b, c) == sets_apart(other, a, b, c) }
      }
  }
}

// Every species on `part` is on `whole`, and any three of them are related just as they are there.
pub spec fn is_part_of(part: Tree, whole: Tree) -> Bool {
  every a: Species {
    (not holds(part, a) or holds(whole, a)) and every b: Species {
      every c: Species {
        if holds(part, a) and holds(part, b) and holds(part, c) {
          sets_apart(part, a, b, c) == sets_apart(whole, a, b, c)
        }
      }
    }
  }
}

pub spec fn has_unresolved_fork(tree: Tree) -> Bool {
  :fork(fork) = tree else return false
  fork.branches.size >= 3 or any branch in fork.branches { has_unresolved_fork(branch) }
}

// Joins trees that have no species in common. A fork with one branch is passed over.
pub fn join(ancestor: Ancestor, take branches: List<Tree>) -> Tree {
  require not branches.is_empty()
  claim every species: Species {
    holds(result, species) == any branch in branches { holds(branch, species) }
  }

  if branches is [only] { return only }
  for later, branch in branches {
    for earlier in branches[..later] {
      if overlap(earlier, branch) { panic("a species can't be on two branches of a fork") }
    }
  }

  :fork(Fork { ancestor, branches })
}

fn overlap(one: Tree, other: Tree) -> Bool {
  claim result == any species: Species { holds(one, species) and holds(other, species) }

  match one {
    :tip(species) => other.has(species)
    :fork(fork) => fork.branches.any(branch => overlap(branch, other))
  }
}

pub fn Tree.has(self, species: Species) -> Bool {
  claim result == holds(self, species)

  match self {
    :tip(own) => own == species
    :fork(fork) => fork.branches.any(branch => branch.has(species))
  }
}

// The species in the order that they're printed.
pub fn Tree.tips(self) -> List<Species> {
  claim every species: Species { result.has(species) == holds(self, species) }
  claim result.all_distinct(species => species)
  claim every later in 0..result.size {
    every earlier in 0..later { precedes(self, result[earlier], result[later]) }
  }

  match self {
    :tip(species) => [species]
    :fork(fork) => {
      var found = List<Species>()
      for index, branch in fork.branches {
        invariant every species: Species {
          found.has(species) == any earlier in 0..index { holds(fork.branches[earlier], species) }
        }

        found.append(branch.tips())
      }

      found
    }
  }
}

// The species in code order, which doesn't depend on how the tree is drawn. It isn't the order of
// "A to Z", and saved drills need it to stay as it is.
pub fn Tree.members(self) -> List<Species> {
  claim every species: Species { result.has(species) == holds(self, species) }
  claim result.all_distinct(species => species)

  in_code_order(@tips())
}

// Whether the species are the lab's own, and not invented.
pub fn Tree.is_real(self) -> Bool { @tips().any(species => species is :real(_)) }

// Every fork, each before those that descend from it.
pub fn Tree.forks(self) -> List<Fork> {
  :fork(fork) = self else return []
  [fork] + fork.branches.flat_map(branch => branch.forks())
}

pub fn Fork.members(self) -> List<Species> { Tree.fork(self).members() }

// The same fork, with its branches hung another way.
pub fn Fork.rehung(self, take branches: List<Tree>) -> Fork {
  proved require branches.size == @branches.size and are_apart(branches)
  proved require every branch in branches {
    any own in @branches { same_history(branch, own) }
  }

  proved require every own in @branches {
    any branch in branches { same_history(branch, own) }
  }

  claim same_history(:fork(result), :fork(self)) and identical(result.branches, branches)

  Fork { ..self, branches }
}

pub fn Fork.is_unresolved(self) -> Bool { @branches.size >= 3 }

pub fn Tree.unresolved_count(self) -> Int {
  claim result >= 0 and (result > 0) == has_unresolved_fork(self)

  :fork(fork) = self else return 0
  Int(fork.is_unresolved()) + fork.branches.sum(branch => branch.unresolved_count())
}

pub fn Tree.has_unresolved_fork(self) -> Bool {
  claim result == has_unresolved_fork(self)

  @unresolved_count() > 0
}

pub fn Tree.tip_count(self) -> Int {
  :fork(fork) = self else return 1
  fork.branches.sum(branch => branch.tip_count())
}

// Leaves out some species, along with any fork that then has one branch.
pub fn Tree.without(self, gone: [Species]) -> Tree? {
  claim every species: Species {
    (result is some(rest) and holds(rest, species))
      == (holds(self, species) and not gone.has(species))
  }

  claim if result is some(rest) { is_part_of(rest, self) }

  match self {
    :tip(species) => if gone.has(species) { none } else { self }
    :fork(fork) => {
      var branches = List<Tree>()
      for index, branch in fork.branches {
        invariant are_apart(branches)
        invariant every species: Species {
          (any kept in branches { holds(kept, species) })
            == (not gone.has(species)
              and any earlier in 0..index { holds(fork.branches[earlier], species) })
        }

        invariant relate_alike(branches, fork.branches, index, gone)

        if branch.without(gone) is some(rest) { branches.push(rest) }
      }

      if branches.size < 2 { return branches.pop() }
      Tree.fork(Fork { ancestor: fork.ancestor, branches })
    }
  }
}

// Of the species that aren't gone, the kept branches set apart just those that the first `count` of
// the `original` ones do.
spec fn relate_alike(kept: [Tree], original: [Tree], count: Int, gone: [Species]) -> Bool {
  every a: Species {
    every b: Species {
      every c: Species {
        gone.has(a)
          or gone.has(b)
          or gone.has(c)
          or (any branch in kept { sets_apart(branch, a, b, c) })
            == any index in 0..count { sets_apart(original[index], a, b, c) }
      }
    }
  }
}

// Turns the branch that grows from `ancestor` like an arm of a hanging mobile. That's half way
// round, or for an unresolved fork, on to the next order of its branches.
pub fn Tree.spun(self, ancestor: Ancestor) -> Tree {
  claim same_history(result, self)

  :fork(fork) = self else return self
  if fork.ancestor != ancestor {
    return :fork(Fork { ..fork, branches: fork.branches.map(branch => branch.spun(ancestor)) })
  }

  if not fork.is_unresolved() { return @mirrored() }
  :fork(Fork { ..fork, branches: next_order(fork.branches) })
}

fn Tree.mirrored(self) -> Tree {
  claim same_history(result, self)

  :fork(fork) = self else return self
  :fork(Fork { ..fork, branches: fork.branches.map(branch => branch.mirrored()).reversed() })
}

// The first branch goes round to the back. Each time that this brings the one that's first in code
// order to the front, those behind it go round too. Like an odometer, that passes through every
// order.
fn next_order(branches: [Tree]) -> List<Tree> {
  claim result.size == branches.size
  claim every branch in result { branches.has(branch) }
  claim every branch in branches { result.has(branch) }
  claim if are_apart(branches) { are_apart(result) }

  if branches.size < 2 { return branches.list() }
  turned = branches[1..].list() + [branches[0]]
  if turned.find_min_by(branch => Text(branch.members()[0].label())) != some(0) { return turned }
  [turned[0]] + next_order(turned[1..])
}

// How many orders the tips can be printed in.
pub fn Tree.order_count(self) -> Int {
  :fork(fork) = self else return 1
  var count = 1
  for index, branch in fork.branches { count *= (index + 1) * branch.order_count() }
  count
}
