// One picture of a tree, and the ways to redraw it.
import ./kinship
import ./species { Species }
import ./tree { Ancestor, Fork, Tree, same_history }

pub const max_stretch = 12
pub const max_fossils = 3

pub type Shape = square | slanted | curved

// Where the tips point.
pub type Facing = right | up | left | down | fan

// What a drawing shows besides the branching. Real papers show both: branches whose lengths stand
// for how much a gene has changed, and side branches that have died out.
pub type Detail = plain | stretched(Map<Species, Stretch>) | fossils(Map<Species, FossilCount>)
pub type Stretch = Int where 0 <= it <= max_stretch
pub type FossilCount = Int where 0 <= it <= max_fossils

pub data Drawing {
  tree: Tree,
  shape: Shape = :square,
  facing: Facing = :right,
  detail: Detail = :plain,
}

pub type Move = spin(Ancestor) | reshape(Shape) | face(Facing) | show(Detail)

// A fan has no room for detail, so whichever of the two comes later displaces the other.
pub fn Drawing.after(take self, move: Move) -> Drawing {
  claim same_history(result.tree, @tree)

  match move {
    :spin(ancestor) => Drawing { ..self, tree: @tree.spun(ancestor) }
    :reshape(shape) => Drawing { ..self, shape }
    :face(:fan) => Drawing { ..self, facing: :fan, detail: :plain }
    :face(facing) => Drawing { ..self, facing }
    :show(detail) if @facing == :fan and detail != :plain => Drawing { ..self, facing: :up, detail }
    :show(detail) => Drawing { ..self, detail }
  }
}

pub fn Drawing.after_all(self, moves: [Move]) -> Drawing {
  claim same_history(result.tree, @tree)

  var drawing = copy self
  for move in moves { drawing = drawing.after(move) }
  drawing
}

// With square lines, the branches of an unresolved fork leave from different places along one bar.
// Two of them can seem to meet before they reach the others, so the bar is drawn as the ancestor.
pub fn Drawing.has_crossbar_at(self, fork: Fork) -> Bool {
  @shape == :square and fork.is_unresolved()
}

pub fn Drawing.has_crossbar(self) -> Bool { @tree.forks().any(fork => @has_crossbar_at(fork)) }

// How far back a branch's first fork is drawn. A branch is as deep as it's wide, which keeps
// slanted lines straight and stops them from crossing.
pub fn height(branch: Tree) -> Int { branch.tip_count() - 1 }

// How much further a species' own branch runs than an unstretched one.
pub fn Drawing.stretch(self, species: Species) -> Int {
  :stretched(stretches) = @detail else return 0
  stretches.get(species) else 0
}

pub fn Drawing.fossil_count(self, species: Species) -> Int {
  :fossils(counts) = @detail else return 0
  counts.get(species) else 0
}

// How many places apart two species are printed.
pub fn Drawing.places_between(self, a: Species, b: Species) -> Int { (@place(a) - @place(b)).abs() }

pub fn Drawing.place(self, species: Species) -> Int {
  @tree.tips().find(species) else panic("only a tree's own species are looked up")
}

// How many forks are drawn on the way from one species to another.
pub fn Drawing.forks_between(self, a: Species, b: Species) -> Int {
  forks = kinship.common_branch(@tree, a, b).forks()
  forks.count(fork => Tree.fork(fork).has(a) or Tree.fork(fork).has(b))
    + @fossil_count(a)
    + @fossil_count(b)
}

// How long the branches are from one species back to their common ancestor and out to the other.
pub fn Drawing.length_between(self, a: Species, b: Species) -> Int {
  2 * height(kinship.common_branch(@tree, a, b)) + @stretch(a) + @stretch(b)
}
