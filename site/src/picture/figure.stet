// The lines and places that make up a picture of a tree.
import ../rules/species { Species }
import ../rules/tree { Ancestor, Tree }
import ./point { Point, mix }

// A tip or a fork. It also stands for the line that leads to it.
pub type Node = tip(Species) | fork(Ancestor)

pub fn node_of(branch: Tree) -> Node {
  match branch {
    :tip(species) => :tip(species)
    :fork(fork) => :fork(fork.ancestor)
  }
}

pub fn Node.id(self) -> Text {
  match self {
    :tip(species) => species.name
    :fork(ancestor) => "{ancestor}"
  }
}

pub data Line { node: Node, points: List<Point> }
pub data Joint { key ancestor: Ancestor, at: Point }
pub data Tip { key species: Species, portrait: Point, label: Point }

// An extinct side branch. One that isn't shown has no growth, so that it can sprout smoothly.
pub data Twig { species: Species, from: Point, to: Point, growth: F64 }

// The lists are in an order that doesn't depend on the drawing, so that any two figures of one
// tree match up part for part.
pub data Figure {
  lines: List<Line>,
  joints: List<Joint>,
  tips: List<Tip>,
  twigs: List<Twig>,
  root_label: Point,
}

pub fn Figure.matches(self, other: Figure) -> Bool {
  @lines.map(line => line.node) == other.lines.map(line => line.node)
}

// The figure part of the way to another that it matches. A spin mirrors a branch, so moving each
// point in a straight line looks just like the branch turning round in space.
pub fn Figure.toward(self, goal: Figure, share: F64) -> Figure {
  Figure {
    lines: pairwise(@lines, goal.lines, (from, to) => {
      Line { ..to, points: pairwise(from.points, to.points, (a, b) => a.toward(b, share)) }
    }),
    joints: pairwise(@joints, goal.joints, (from, to) => Joint {
      ..to,
      at: from.at.toward(to.at, share),
    }),
    tips: pairwise(@tips, goal.tips, (from, to) => Tip {
      ..to,
      portrait: from.portrait.toward(to.portrait, share),
      label: from.label.toward(to.label, share),
    }),
    twigs: pairwise(@twigs, goal.twigs, (from, to) => Twig {
      ..to,
      from: from.from.toward(to.from, share),
      to: from.to.toward(to.to, share),
      growth: mix(from.growth, to.growth, share),
    }),
    root_label: @root_label.toward(goal.root_label, share),
  }
}

fn pairwise<T: Owned>(from: [T], to: [T], combine: fn(T, T) -> T) -> List<T> {
  List.filled_by(to.size, i => combine(from[i], to[i]))
}
