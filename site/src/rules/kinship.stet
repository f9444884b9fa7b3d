// What a tree really says about its species. Nothing here looks at how the tree is drawn.
import json { Json }
import ./species { Species }
import ./tree { Tree, holds, same_history, same_species, sets_apart }

// Asks which of `first` and `second` is the closer relative of `subject`.
pub data Trio { subject: Species, first: Species, second: Species }

pub type Closer = first | second | tie
pub Closer is Json

pub fn Trio.members(self) -> List<Species> { [@subject, @first, @second] }

pub spec fn holds_all(tree: Tree, trio: Trio) -> Bool {
  holds(tree, trio.subject) and holds(tree, trio.first) and holds(tree, trio.second)
}

// The trio is three different species, and all of them are on the tree.
pub spec fn is_trio_of(tree: Tree, trio: Trio) -> Bool {
  holds_all(tree, trio)
    and trio.subject != trio.first
    and trio.subject != trio.second
    and trio.first != trio.second
}

// The most recent common ancestor of `a` and `b`, with all that descends from it. That's also the
// smallest complete branch that has them both.
pub fn common_branch(tree: Tree, a: Species, b: Species) -> Tree {
  // It has just those species that no ancestor of the two leaves out.
  claim if holds(tree, a) and holds(tree, b) {
    every other: Species { holds(result, other) == not sets_apart(tree, a, b, other) }
  }

  :fork(fork) = tree else return tree
  for branch in fork.branches {
    if branch.has(a) and branch.has(b) { return common_branch(branch, a, b) }
  }

  tree
}

pub fn closer(tree: Tree, trio: Trio) -> Closer {
  // A relative is closer just when it shares an ancestor with the subject that the other doesn't
  // descend from. If neither does, it's a tie.
  claim if holds_all(tree, trio) {
    (result == :first) == sets_apart(tree, trio.subject, trio.first, trio.second)
      and (result == :second) == sets_apart(tree, trio.subject, trio.second, trio.first)
  }

  proof at_most_one_is_closer(tree, trio.subject, trio.first, trio.second)
  if not common_branch(tree, trio.subject, trio.first).has(trio.second) { return :first }
  if not common_branch(tree, trio.subject, trio.second).has(trio.first) { return :second }
  :tie
}

proof fn at_most_one_is_closer(tree: Tree, subject: Species, a: Species, b: Species) {
  claim not (sets_apart(tree, subject, a, b) and sets_apart(tree, subject, b, a))
}

// No two of the three share an ancestor that the third doesn't, so they're on three different
// branches of one fork.
pub spec fn splits_three_ways(tree: Tree, trio: Trio) -> Bool {
  Trio { subject, first, second } = trio
  not sets_apart(tree, subject, first, second)
    and not sets_apart(tree, subject, second, first)
    and not sets_apart(tree, first, second, subject)
}

// Whether it's the kind of tie in which the tree doesn't show who split off first.
pub fn is_three_way_tie(tree: Tree, trio: Trio) -> Bool {
  claim if holds_all(tree, trio) { result == splits_three_ways(tree, trio) }

  closer(tree, trio) == :tie and common_branch(tree, trio.first, trio.second).has(trio.subject)
}

// Every trio of three different species on the tree.
pub fn trios(tree: Tree) -> List<Trio> {
  claim every trio in result { is_trio_of(tree, trio) }

  members = tree.members()
  var found = List<Trio>()
  for subject in members {
    for first in members {
      for second in members {
        if subject != first and subject != second and first != second {
          found.push(Trio { subject, first, second })
        }
      }
    }
  }

  found
}

// Whether the two trees have the same species, and group them in the same way.
pub fn agree(one: Tree, other: Tree) -> Bool {
  claim result == every a: Species {
    holds(one, a) == holds(other, a) and every b: Species { grouped_alike(one, other, a, b) }
  }

  tips = one.tips()
  have_same_species(one, other)
    and tips.all(a => tips.all(b => same_common_branch(one, other, a, b)))
}

pub spec fn grouped_alike(one: Tree, other: Tree, a: Species, b: Species) -> Bool {
  every outsider: Species {
    sets_apart(one, a, b, outsider) == sets_apart(other, a, b, outsider)
  }
}

fn same_common_branch(one: Tree, other: Tree, a: Species, b: Species) -> Bool {
  claim if holds(one, a) == holds(other, a) and holds(one, b) == holds(other, b) {
    result == grouped_alike(one, other, a, b)
  }

  if not one.has(a) or not one.has(b) { return true }
  have_same_species(common_branch(one, a, b), common_branch(other, a, b))
}

fn have_same_species(one: Tree, other: Tree) -> Bool {
  claim result == same_species(one, other)

  one.tips().all(species => other.has(species)) and other.tips().all(species => one.has(species))
}

// Some three species have one closest pair in one tree, and another in the other. Trees that
// disagree needn't do that, since one may only resolve a fork that the other leaves open.
pub spec fn are_at_odds(one: Tree, other: Tree) -> Bool {
  any trio: Trio {
    is_trio_of(one, trio)
      and is_trio_of(other, trio)
      and sets_apart(one, trio.subject, trio.first, trio.second)
      and sets_apart(other, trio.subject, trio.second, trio.first)
  }
}

pub fn contradict(one: Tree, other: Tree) -> Bool {
  claim if result { are_at_odds(one, other) }

  have_same_species(one, other)
    and trios(one).any(trio => closer(one, trio) == :first and closer(other, trio) == :second)
}

// The smallest complete branch that has the whole group.
pub fn branch_around(tree: Tree, group: [Species]) -> Tree {
  :fork(fork) = tree else return tree
  for branch in fork.branches {
    if group.all(species => branch.has(species)) { return branch_around(branch, group) }
  }

  tree
}

// A complete branch of one tree whose species don't make a complete branch of the other.
pub fn disputed_branch(one: Tree, other: Tree) -> Tree? {
  branches = one.forks().map(fork => Tree.fork(fork))
  branches.last_where(
    branch => branch_around(other, branch.members()).members() != branch.members()
  )
}

// No answer depends on which way the branches hang.
pub proof fn answers_follow_history(one: Tree, other: Tree, trio: Trio) {
  require same_history(one, other), holds_all(one, trio)
  claim closer(one, trio) == closer(other, trio)
  claim every species: Species {
    holds(common_branch(one, trio.subject, trio.first), species)
      == holds(common_branch(other, trio.subject, trio.first), species)
  }

  claim agree(one, other)
}

// The order in which two relatives are offered never decides between them.
pub proof fn neither_choice_is_favored(tree: Tree, trio: Trio) {
  require holds_all(tree, trio)

  spec swapped = Trio { ..trio, first: trio.second, second: trio.first }
  claim (closer(tree, trio) == :first) == (closer(tree, swapped) == :second)
  claim (closer(tree, trio) == :tie) == (closer(tree, swapped) == :tie)
}
