// Makes up trees and drawings at random.
import random { Rng }
import ./drawing { Detail, Drawing, Facing, FossilCount, Move, Shape, Stretch, height }
import ./species { Species }
import ./tree { Ancestor, Fork, Tree, same_species }

const usual_stretch = 6

pub type TreeSize = Int where 5 <= it <= 7

pub fn pick<T: Copy>(edit rng: Rng, choices: [T]) -> T {
  rng.choice(choices) else panic("there's always something to choose from")
}

pub fn new_tree(edit rng: Rng, size: TreeSize) -> Tree {
  grow(edit rng, rng.sample(species.invented, size), 1)
}

// The ancestors are numbered from `first` on, and a branch of n tips uses n - 1 numbers.
fn grow(edit rng: Rng, tips: [Species], first: Ancestor) -> Tree {
  if tips is [only] { return :tip(only) }
  cut = rng.between(1, tips.size - 1)
  left = grow(edit rng, tips[..cut], first + 1)
  tree.join(first, [left, grow(edit rng, tips[cut..], first + cut)])
}

// A different history, which is easy to take for the same one. A fork gives up a branch at one end
// and takes in its neighbor at the other, so the tips stay in order.
pub fn lookalike(edit rng: Rng, original: Tree) -> Tree {
  claim same_species(result, original)

  // An unresolved fork is sometimes spun first, so that its middle branches can take part.
  var turned = Drawing { tree: original }
  for fork in original.forks() {
    if fork.is_unresolved() and rng.chance(0.5) {
      turned = turned.after_all(spins_of(edit rng, fork))
    }
  }

  forks = original.forks().filter(fork => fork.branches.any(branch => branch is :fork(_)))
  regrafted(turned.tree, pick(edit rng, forks).ancestor)
}

fn regrafted(branch: Tree, at: Ancestor) -> Tree {
  claim same_species(result, branch)

  :fork(fork) = branch else return branch
  if fork.ancestor != at {
    return tree.join(fork.ancestor, fork.branches.map(it => regrafted(it, at)))
  }

  for index, offshoot in fork.branches {
    :fork(inner) = offshoot else continue
    row = fork.branches[..index].list() + inner.branches + fork.branches[index + 1..].list()
    from = if index + 1 < fork.branches.size { index + 1 } else { index - 1 }
    return tree.join(at, gathered(row, from, from + inner.branches.size, inner.ancestor))
  }

  panic("the fork was chosen for having a second one")
}

// The row of branches, with a stretch of it joined under one ancestor.
fn gathered(row: [Tree], from: Int, to: Int, ancestor: Ancestor) -> List<Tree> {
  row[..from].list() + [tree.join(ancestor, row[from..to].list())] + row[to..].list()
}

// Spins of `count` different forks.
pub fn spins(edit rng: Rng, branch: Tree, count: Size) -> List<Move> {
  rng.sample(branch.forks(), count).flat_map(fork => spins_of(edit rng, fork))
}

// An unresolved fork has more than two orders, so it may be spun several times.
fn spins_of(edit rng: Rng, fork: Fork) -> List<Move> {
  times = if fork.is_unresolved() { rng.between(1, 2 * fork.branches.size - 1) } else { 1 }
  List.filled(times, Move.spin(fork.ancestor))
}

// A change to the lines or to the direction, which is never the one that the drawing has already.
pub fn restyle(edit rng: Rng, current: Drawing) -> Move {
  if rng.chance(0.5) {
    :reshape(pick(edit rng, Shape.all.filter(shape => shape != current.shape)))
  } else {
    :face(pick(edit rng, Facing.all.filter(facing => facing != current.facing)))
  }
}

// One species in the tree gets the longest stretch and another gets none, so that it's plain to
// see that the lengths differ.
pub fn stretches(edit rng: Rng, branch: Tree, longest: Species, shortest: Species) -> Detail {
  limit = longest_stretch(branch)
  var amounts = Map.of(branch.members(), it => (it, Stretch(rng.below(limit))))
  amounts[longest] = limit
  amounts[shortest] = 0
  :stretched(amounts)
}

// It has to plainly outweigh the way from some fork back to the one before, and out again. That
// takes more than the usual only where a wide unresolved fork is drawn far behind its branches.
fn longest_stretch(branch: Tree) -> Stretch {
  steps = branch.forks().flat_map(fork => {
    own = height(:fork(fork))
    fork.branches.filter(it => it is :fork(_)).map(it => own - height(it))
  })

  shortest = steps.min() else return usual_stretch
  Stretch(max(usual_stretch, 2 * shortest + 2))
}

pub fn fossils(edit rng: Rng, branch: Tree, most: Species, fewest: Species) -> Detail {
  var counts = Map.of(branch.members(), it => (it, FossilCount(rng.below(2))))
  counts[most] = drawing.max_fossils
  counts[fewest] = 0
  :fossils(counts)
}
