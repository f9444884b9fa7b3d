// Puts a tree's tips in alphabetical order, where spinning its branches can.
import ./kinship { Trio }
import ./species { Species }
import ./spelling { sort_key }
import ./tree { Tree, are_apart, holds, precedes, same_history, sets_apart }

// Where a species comes in the alphabet, in which no two tie.
fn rank(species: Species) -> (Text, Text, Bool) {
  claim result == spec_rank(species)

  (sort_key(species.label()), species.label(), species is :real(_))
}

// The same, for proofs, which can't take it for granted that there's memory for the sort key.
spec fn spec_rank(species: Species) -> (Str, Str, Bool) {
  opaque
  name = species.label()
  (if sort_key(name) returns _ { sort_key(name) } else { "" }, name, species is :real(_))
}

pub spec fn sorts_before(a: Species, b: Species) -> Bool { spec_rank(a) < spec_rank(b) }

// All of a tree's species from A to Z, whether or not its tips could be printed in that order.
pub fn roll_of(root: Tree) -> List<Species> {
  claim every species: Species { result.has(species) == holds(root, species) }
  claim every i in 1..result.size { sorts_before(result[i - 1], result[i]) }

  root.tips().sorted_by(rank)
}

// Every tip's name sorts before those that are printed after it.
pub spec fn runs_a_to_z(root: Tree) -> Bool {
  every a: Species {
    every b: Species { not precedes(root, a, b) or sorts_before(a, b) }
  }
}

// At every fork, each branch has a name that sorts before all of those on any later one.
pub spec fn is_arranged(root: Tree) -> Bool {
  :fork(fork) = root else return true
  are_in_order(fork.branches) and every branch in fork.branches { is_arranged(branch) }
}

spec fn are_in_order(branches: [Tree]) -> Bool {
  every later in 0..branches.size {
    every earlier in 0..later { goes_first(branches[earlier], branches[later]) }
  }
}

spec fn goes_first(one: Tree, other: Tree) -> Bool {
  any a: Species {
    holds(one, a) and every b: Species { not holds(other, b) or sorts_before(a, b) }
  }
}

// Each fork's branches go in the order of their earliest names.
pub fn arranged(branch: Tree) -> Tree {
  claim same_history(result, branch)
  claim is_arranged(result)

  :fork(fork) = branch else return branch
  :fork(fork.rehung(in_order(fork.branches.map(it => arranged(it)))))
}

fn in_order(branches: [Tree]) -> List<Tree> {
  proved require are_apart(branches)
  claim result.size == branches.size
  claim every branch in result { branches.has(branch) }
  claim every branch in branches { result.has(branch) }
  claim are_apart(result) and are_in_order(result)

  prove every a: Species {
    every b: Species { a == b or spec_rank(a) != spec_rank(b) }
  } by {
    no_ties(a, b)
  }

  branches.sorted_by(branch => rank(earliest(branch)))
}

fn earliest(branch: Tree) -> Species {
  claim holds(branch, result)
  claim every other: Species { not holds(branch, other) or not sorts_before(other, result) }

  branch.tips().min_by(rank) else panic("every branch has a tip")
}

// Why no spins can put the tips in order, if they can't: `subject` and `first` share a branch that
// `second` isn't on, though its name comes between theirs.
pub fn obstacle(root: Tree) -> Trio? {
  claim if result is some(trio) { is_obstacle(root, trio) }
  claim if is_arranged(root) { (result is none) == runs_a_to_z(root) }

  members = root.members()
  for i, subject in members {
    invariant every trio: Trio {
      not (is_obstacle(root, trio) and members[..i].has(trio.subject))
    }

    for j, first in members {
      invariant every trio: Trio {
        not (is_obstacle(root, trio) and trio.subject == subject and members[..j].has(trio.first))
      }

      branch = kinship.common_branch(root, subject, first)
      between =
        members.first_where(it => not branch.has(it) and rank(subject) < rank(it) < rank(first))
      if between is some(second) {
        proof an_obstacle_is_final(root, Trio { subject, first, second }, root)
        return Trio { subject, first, second }
      }
    }
  }

  proof nothing_else_is_in_the_way(root)
  none
}

pub spec fn is_obstacle(root: Tree, trio: Trio) -> Bool {
  holds(root, trio.second)
    and sets_apart(root, trio.subject, trio.first, trio.second)
    and sorts_before(trio.subject, trio.second)
    and sorts_before(trio.second, trio.first)
}

// However a tree was spun, it's arranged the same way.
pub proof fn spins_make_no_difference(one: Tree, other: Tree, a: Species, b: Species) {
  require same_history(one, other), is_arranged(one), is_arranged(other)
  claim precedes(one, a, b) == precedes(other, a, b)

  one_comes_first(one, a, b)
  one_comes_first(other, a, b)
  leaders_come_first(one, a, b)
  leaders_come_first(one, b, a)
  leaders_come_first(other, a, b)
  leaders_come_first(other, b, a)
}

// With an obstacle, no tree of the same history runs from A to Z.
pub proof fn an_obstacle_is_final(root: Tree, trio: Trio, spun: Tree) {
  require is_obstacle(root, trio), same_history(root, spun)
  claim not runs_a_to_z(spun)

  one_comes_first(spun, trio.subject, trio.second)
  branches_stay_together(spun, trio.subject, trio.first, trio.second)
}

// Without one, the arranged tree does.
proof fn nothing_else_is_in_the_way(root: Tree) {
  require every trio: Trio { not is_obstacle(root, trio) }
  claim if is_arranged(root) { runs_a_to_z(root) }

  if not is_arranged(root) { return }
  prove every a: Species {
    every b: Species { not precedes(root, a, b) or sorts_before(a, b) }
  } by {
    leaders_come_first(root, a, b)
  }
}

proof fn no_ties(a: Species, b: Species) { claim a == b or spec_rank(a) != spec_rank(b) }

// Where the lines to `a` and `b` part, the earliest name is on the side of `a`. That doesn't depend
// on how the tree hangs.
spec fn leads(root: Tree, a: Species, b: Species) -> Bool {
  any kin: Species {
    sets_apart(root, a, kin, b)
      and sets_apart(root, kin, a, b)
      and sorts_before(kin, b)
      and every other: Species {
        not sets_apart(root, b, other, a) or sorts_before(kin, other)
      }
  }
}

proof fn leaders_come_first(root: Tree, a: Species, b: Species) {
  require is_arranged(root)
  claim if precedes(root, a, b) { leads(root, a, b) }

  :fork(fork) = root else return
  prove every branch in fork.branches { not precedes(branch, a, b) or leads(branch, a, b) } by {
    leaders_come_first(branch, a, b)
  }
}

proof fn one_comes_first(root: Tree, a: Species, b: Species) {
  claim (holds(root, a) and holds(root, b) and a != b)
    == (precedes(root, a, b) or precedes(root, b, a))
}

proof fn branches_stay_together(root: Tree, a: Species, kin: Species, b: Species) {
  require sets_apart(root, a, kin, b)
  claim precedes(root, a, b) == precedes(root, kin, b)
}
