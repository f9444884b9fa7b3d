// Works out where each part of a drawing goes.
import ../rules/drawing { Drawing, Shape, height, max_fossils }
import ../rules/kinship
import ../rules/species { Species }
import ../rules/tree { Fork, Tree }
import ./canvas { Canvas }
import ./faces { face_of }
import ./figure { Figure, Joint, Label, Line, Ruler, Tip, Twig, node_of }
import ./lettering
import ./marks { Span }
import ./point { Point, mix }

pub const portrait_radius = 25.0

const root_stub = 0.7

// A fan's lanes all meet at its center, so the first fork is kept well away from there. This is the
// root's length for each unit of the tree's height.
const fan_root_share = 0.45

const word_half_width = 27.0
const word_half_height = 15.0
const long_name_gap = 8.0
const twig_length = 21.0
const twig_radians = 1.0
const half_turn = 3.141592653589793
const quarter_turn = half_turn / 2.0

// Every line has the same number of points, so that one shape can melt into another.
const points_in_a_bend = 16

// A place on the tree before it's put on the canvas. Each tip has a lane, counted from 0. Plain
// tips have an age of 0, forks are older, and a stem runs on into negative ages.
data Spot { age: F64, lane: F64 }

// Where a branch sits on its fork, which has two branches or is unresolved.
type Seat = of_two | outer | inner

// `has_long_names` is whether any is too long to be centered beyond its portrait.
data Layout {
  drawing: Drawing,
  canvas: Canvas,
  has_long_names: Bool,
  oldest: F64,
  youngest: F64,
  last_lane: F64,
}

pub fn figure_of(shown: Drawing, spans: [Span] = []) -> Figure {
  members = shown.tree.members()
  depth = F64(height(shown.tree))
  name_width = members
      .flat_map(it => lettering.lines_of(it.label()))
      .map(it => lettering.width_of(it))
      .max()
    else 0.0

  // The margins were made for the invented names.
  has_long_names = shown.tree.is_real() and name_width > 2.0 * word_half_width
  layout = Layout {
    drawing: shown,
    canvas: if has_long_names { Canvas.for_names(name_width) } else { Canvas {} },
    has_long_names,
    oldest: depth + if shown.facing == :fan { depth * fan_root_share } else { root_stub },
    youngest: -F64(members.map(species => stem(shown, species)).max() else 0),
    last_lane: F64(members.size - 1),
  }

  root = Spot { ..layout.spot_of(shown.tree), age: layout.oldest }
  Figure {
    lines: layout.lines(root, shown.tree, :of_two).sorted_by(line => line.node.id()),
    joints: shown.tree.forks().map(fork => layout.joint(fork)).sorted_by(joint => joint.ancestor),
    tips: members.map(species => layout.tip(species)),
    twigs: members.flat_map(species => layout.twigs(species)),
    rulers: spans.flat_map(span => [layout.ruler(span, span.a), layout.ruler(span, span.b)]),
    root_label: beside(
      layout.point(root),
      canvas.outward(shown.facing, 0.5).turned(half_turn),
      0.0,
    ),
    height: layout.canvas.height(),
  }
}

// How far a species' line runs on past the age of 0. If there are fossils, every stem has room for
// them, so that the tips stay level.
fn stem(shown: Drawing, species: Species) -> Int {
  if shown.detail is :fossils(_) { max_fossils } else { shown.stretch(species) }
}

fn Layout.spot_of(self, branch: Tree) -> Spot {
  lanes = branch.tips().map(species => F64(@drawing.place(species)))
  lane = match branch {
    :fork(Fork { branches, .. }) if @drawing.shape != :slanted =>
      mix(@spot_of(branches[0]).lane, @spot_of(branches[branches.size - 1]).lane, 0.5)
    else => lanes.sum() / F64(lanes.size)
  }

  Spot { age: F64(height(branch)), lane }
}

// Where the line to a branch ends, which for a tip is at the end of its stem.
fn Layout.end_of(self, branch: Tree) -> Spot {
  spot = @spot_of(branch)
  if branch is :tip(species) { Spot { ..spot, age: -F64(stem(@drawing, species)) } } else { spot }
}

fn Layout.point(self, spot: Spot) -> Point {
  along = (@oldest - spot.age) / (@oldest - @youngest)
  @canvas.project(@drawing.facing, along, spot.lane / @last_lane)
}

fn Layout.outward(self, spot: Spot) -> Point {
  canvas.outward(@drawing.facing, spot.lane / @last_lane)
}

// The line from `parent` to `branch`, and all the lines beyond it.
fn Layout.lines(self, parent: Spot, branch: Tree, seat: Seat) -> List<Line> {
  spot = @spot_of(branch)
  var points = @points_along(@drawing.shape, parent, spot, seat)
  points.push(@point(@end_of(branch)))

  own = Line { node: node_of(branch), points }
  :fork(fork) = branch else return [own]
  [own]
    + List
      .filled_by(fork.branches.size, i => @lines(spot, fork.branches[i], seat_of(fork, i)))
      .flat_map(it => it)
}

fn Layout.joint(self, fork: Fork) -> Joint {
  Joint {
    ancestor: fork.ancestor,
    at: @point(@spot_of(:fork(fork))),
    arms: fork.branches.map(node_of),
    boldness: if @drawing.has_crossbar_at(fork) { 1.0 } else { 0.0 },
  }
}

fn seat_of(fork: Fork, index: Int) -> Seat {
  if not fork.is_unresolved() { return :of_two }
  if 0 < index < fork.branches.size - 1 { :inner } else { :outer }
}

// It keeps to the species' own lane, whatever shape the lines have.
fn Layout.ruler(self, span: Span, species: Species) -> Ruler {
  ancestor = @spot_of(kinship.common_branch(@drawing.tree, span.a, span.b))
  end = @end_of(:tip(species))
  Ruler {
    span,
    species,
    level: @points_along(:square, ancestor, end, :of_two),
    bar: [@point(Spot { ..end, age: ancestor.age }), @point(end)],
  }
}

fn Layout.points_along(self, shape: Shape, from: Spot, to: Spot, seat: Seat) -> List<Point> {
  List.filled_by(points_in_a_bend + 1, i => {
    @point(bend(shape, from, to, seat, F64(i) / F64(points_in_a_bend)))
  })
}

// A place part of the way from a fork over to the lane of one of its branches.
fn bend(shape: Shape, from: Spot, to: Spot, seat: Seat, share: F64) -> Spot {
  match shape {
    :square => Spot { age: from.age, lane: mix(from.lane, to.lane, share) }
    :slanted => Spot { age: mix(from.age, to.age, share), lane: mix(from.lane, to.lane, share) }
    // The curve is over before the next fork, which is what keeps it clear of the other branch.
    // An inner branch sets off at an angle, or it would seem to split from an outer one later on.
    :curved => {
      depth = min(if seat == :of_two { 1.0 } else { 2.0 }, from.age - to.age)
      onward = if seat == :inner { share } else { 1.0 - (share * quarter_turn).cos() }
      Spot {
        age: from.age - depth * onward,
        lane: mix(from.lane, to.lane, (share * quarter_turn).sin()),
      }
    }
  }
}

fn Layout.tip(self, species: Species) -> Tip {
  end = @end_of(:tip(species))
  portrait = @point(end).moved(@outward(end), portrait_radius)
  Tip { species, face: face_of(species, @drawing.tree), portrait, label: @label(species, portrait) }
}

// A long name runs on from its portrait, and so keeps to its own lane. A fan's names all go above
// their portraits, which leaves its branches the whole width.
fn Layout.label(self, species: Species, portrait: Point) -> Label {
  lines = lettering.lines_of(species.label())
  onward = canvas.outward(@drawing.facing, 0.5)
  if not @has_long_names {
    return Label { lines, at: beside(portrait, onward, portrait_radius + 4.0) }
  }

  at = portrait.moved(onward, portrait_radius + long_name_gap)
  match @drawing.facing {
    :right => Label { lines, at, anchor: :start }
    :left => Label { lines, at, anchor: :end }
    :up | :fan => Label { lines, at, anchor: :start, degrees: -90.0 }
    :down => Label { lines, at, anchor: :start, degrees: 90.0 }
  }
}

// The middle of a short word whose nearest edge is `gap` away from `anchor`.
fn beside(anchor: Point, direction: Point, gap: F64) -> Point {
  anchor.moved(
    direction,
    gap + direction.x.abs() * word_half_width + direction.y.abs() * word_half_height,
  )
}

// The twigs are spread along the stem, and sprout from each side in turn.
fn Layout.twigs(self, species: Species) -> List<Twig> {
  (base, end) = (@spot_of(:tip(species)), @end_of(:tip(species)))
  List.filled_by(max_fossils, i => {
    from = @point(base).toward(@point(end), F64(i) / F64(max_fossils))
    direction = @outward(base).turned(if i % 2 == 0 { twig_radians } else { -twig_radians })
    growth = if i < @drawing.fossil_count(species) { 1.0 } else { 0.0 }
    Twig { species, from, to: from.moved(direction, twig_length * growth), growth }
  })
}
