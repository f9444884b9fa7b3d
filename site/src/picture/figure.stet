// The lines and places that make up a picture of a tree.
import ../rules/species { Species }
import ../rules/tree { Ancestor, Tree }
import ./faces { FaceNumber }
import ./marks { Span }
import ./point { Point, mix }

// A tip or a fork. It also stands for the line that leads to it.
pub type Node = tip(Species) | fork(Ancestor)

pub fn node_of(branch: Tree) -> Node {
  match branch {
    :tip(species) => :tip(species)
    :fork(fork) => :fork(fork.ancestor)
  }
}

pub fn Node.id(self) -> Text {
  match self {
    :tip(species) => species.id()
    :fork(ancestor) => "{ancestor}"
  }
}

pub data Line { node: Node, points: List<Point> }

// `arms` are the lines that leave a fork. `boldness` is 1 if they make a crossbar and 0 if they
// don't, and is in between while one swells or fades.
pub data Joint { key ancestor: Ancestor, at: Point, arms: List<Node>, boldness: F64 }

pub data Tip { key species: Species, face: FaceNumber, portrait: Point, label: Label }

// Which part of a name's lines is at its label's point.
pub type Anchor = start | middle | end

// A name's lines are centered on `at`, and turned clockwise about it.
pub data Label { lines: List<Text>, at: Point, anchor: Anchor = :middle, degrees: F64 = 0.0 }

// An extinct side branch. One that isn't shown has no growth, so that it can sprout smoothly.
pub data Twig { species: Species, from: Point, to: Point, growth: F64 }

// One species' part of a length. `level` runs sideways from the ancestor, and isn't counted. `bar`
// runs from there straight out to the tip, and is.
pub data Ruler { span: Span, species: Species, level: List<Point>, bar: List<Point> }

// The lists are in an order that doesn't depend on the drawing, so that any two figures of one
// tree match up part for part.
pub data Figure {
  lines: List<Line>,
  joints: List<Joint>,
  tips: List<Tip>,
  twigs: List<Twig>,
  rulers: List<Ruler>,
  root_label: Point,
  height: F64,
}

pub fn Figure.matches(self, other: Figure) -> Bool {
  @lines.map(line => line.node) == other.lines.map(line => line.node)
    and @rulers.size == other.rulers.size
}

// The part of each arm that runs over to its branch's lane, which is all but its last point. A
// crossbar is made of these, so that it stays on its lines through a glide.
pub fn Figure.bends_of(self, joint: Joint) -> List<List<Point>> {
  @lines
    .filter(line => joint.arms.has(line.node))
    .map(line => line.points[..line.points.size - 1].list())
}

// The figure part of the way to another that it matches. A spin mirrors a branch, so moving each
// point in a straight line looks just like the branch turning round in space.
pub fn Figure.toward(self, goal: Figure, share: F64) -> Figure {
  Figure {
    lines: pairwise(@lines, goal.lines, (from, to) => {
      Line { ..to, points: between(from.points, to.points, share) }
    }),
    joints: pairwise(@joints, goal.joints, (from, to) => Joint {
      ..to,
      at: from.at.toward(to.at, share),
      boldness: mix(from.boldness, to.boldness, share),
    }),
    tips: pairwise(@tips, goal.tips, (from, to) => Tip {
      ..to,
      portrait: from.portrait.toward(to.portrait, share),
      label: Label {
        ..to.label,
        at: from.label.at.toward(to.label.at, share),
        degrees: mix(from.label.degrees, to.label.degrees, share),
      },
    }),
    twigs: pairwise(@twigs, goal.twigs, (from, to) => Twig {
      ..to,
      from: from.from.toward(to.from, share),
      to: from.to.toward(to.to, share),
      growth: mix(from.growth, to.growth, share),
    }),
    rulers: pairwise(@rulers, goal.rulers, (from, to) => Ruler {
      ..to,
      level: between(from.level, to.level, share),
      bar: between(from.bar, to.bar, share),
    }),
    root_label: @root_label.toward(goal.root_label, share),
    height: goal.height,
  }
}

fn between(from: [Point], to: [Point], share: F64) -> List<Point> {
  pairwise(from, to, (a, b) => a.toward(b, share))
}

fn pairwise<T: Owned>(from: [T], to: [T], combine: fn(T, T) -> T) -> List<T> {
  List.filled_by(to.size, i => combine(from[i], to[i]))
}
