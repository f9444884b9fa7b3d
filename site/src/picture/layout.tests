import random
import ../rules/drawing { Facing, Stretch }
import ../rules/invent { TreeSize }
import ../rules/newick
import ../rules/samples { every_shape, parse }

type Extra = nothing | stretches | fossils

data Recipe {
  seed: u32,
  size: TreeSize,
  may_be_unresolved: Bool,
  shape: Shape,
  facing: Facing,
  extra: Extra,
}

const shapes = List.filled_by(8, size => every_shape("bdhjkmn"[..size]))

fn Recipe.drawing(self) -> Drawing {
  var rng = random.new(@seed)
  grown = if @may_be_unresolved {
    parse(invent.pick(edit rng, shapes[@size]))
  } else {
    invent.new_tree(edit rng, @size)
  }

  Drawing { tree: grown, shape: @shape, facing: @facing, detail: @extra.detail(edit rng, grown) }
}

fn Extra.detail(self, edit rng: random.Rng, grown: Tree) -> drawing.Detail {
  pair = rng.sample(grown.members(), 2)
  match self {
    :nothing => :plain
    :stretches => invent.stretches(edit rng, grown, pair[0], pair[1])
    :fossils => invent.fossils(edit rng, grown, pair[0], pair[1])
  }
}

fn line_to(drawn: Figure, branch: Tree) -> List<Point> {
  (drawn.lines.first_where(line => line.node == node_of(branch)) else panic("no line")).points
}

fn is_near(a: Point?, b: Point?) -> Bool {
  a is some(p) and b is some(q) and p.distance_to(q) < 0.01
}

// Which side of the line from `a` to `b` the point is on, or 0 if it's on the line.
fn side(a: Point, b: Point, p: Point) -> Int {
  area = (b.x - a.x) * (p.y - a.y) - (b.y - a.y) * (p.x - a.x)
  if area > 0.001 { 1 } else if area < -0.001 { -1 } else { 0 }
}

fn crosses(one: [Point], other: [Point]) -> Bool {
  for i in 1..one.size {
    for j in 1..other.size {
      (a, b, c, d) = (one[i - 1], one[i], other[j - 1], other[j])
      if side(a, b, c) * side(a, b, d) < 0 and side(c, d, a) * side(c, d, b) < 0 { return true }
    }
  }

  false
}

test "a small square tree is where it was worked out to be by hand" {
  drawn = figure_of(Drawing { tree: parse("((bd)h)") })
  expect drawn.tips.map(tip => tip.portrait.written())
    == ["501.0 42.0", "501.0 232.0", "501.0 422.0"]
  expect drawn.joints.map(joint => joint.at.written()) == ["164.9 279.5", "320.4 137.0"]
}

test "all of a fork's lines start at that fork, and each tip's line ends at its portrait" (
  recipe: Recipe,
) {
  shown = recipe.drawing()
  drawn = figure_of(shown)
  for fork in shown.tree.forks() {
    joint = drawn.joints.first_where(it => it.ancestor == fork.ancestor)?.at
    expect is_near(line_to(drawn, :fork(fork)).last(), joint)
    for branch in fork.branches { expect is_near(line_to(drawn, branch).first(), joint) }
  }

  for tip in drawn.tips {
    end = line_to(drawn, :tip(tip.species)).last() else panic("no points")
    expect (end.distance_to(tip.portrait) - portrait_radius).abs() < 0.01
  }
}

test "no two lines cross" (recipe: Recipe) {
  lines = figure_of(recipe.drawing()).lines.map(line => line.points)
  for i, one in lines {
    for other in lines[..i] {
      // Square lines that leave an unresolved fork on the same side run along one bar, which on a
      // fan is an arc that each cuts into chords of its own.
      if recipe.shape == :square and share_a_bar(one, other) {
        expect not crosses(one.last_items(2), other) and not crosses(one, other.last_items(2))
      } else {
        expect not crosses(one, other)
      }
    }
  }
}

fn share_a_bar(one: [Point], other: [Point]) -> Bool {
  (start, a, b) = (one[0], one[1], other[1])
  is_near(start, other[0])
    and (a.x - start.x) * (b.x - start.x) + (a.y - start.y) * (b.y - start.y) > 0.0
}

test "portraits and names fit the canvas, and portraits don't overlap" (recipe: Recipe) {
  tips = figure_of(recipe.drawing()).tips
  for i, tip in tips {
    expect 25.0 <= tip.portrait.x <= 575.0 and 25.0 <= tip.portrait.y <= 435.0
    expect 26.0 <= tip.label.at.x <= 574.0 and 10.0 <= tip.label.at.y <= 450.0
    expect tips[..i].all(other => other.portrait.distance_to(tip.portrait) > 50.0)
  }
}

test "no name on a fan touches another lemur's portrait or name" (recipe: Recipe) {
  tips = figure_of(Recipe { ..recipe, facing: :fan, extra: :nothing }.drawing()).tips
  for tip in tips {
    for other in tips.filter(it => it != tip) {
      gap_x = max((tip.label.at.x - other.portrait.x).abs() - word_half_width, 0.0)
      gap_y = max((tip.label.at.y - other.portrait.y).abs() - word_half_height, 0.0)
      expect gap_x.hypot(gap_y) > portrait_radius + 2.0
      expect tip.label.at.distance_to(other.label.at) > 2.0 * word_half_width
    }
  }
}

test "a fan fills the canvas, and has room at its root and between its forks" (recipe: Recipe) {
  drawn = figure_of(Recipe { ..recipe, facing: :fan, extra: :nothing }.drawing())
  expect drawn.tips.any(tip => tip.portrait.x < 40.0)
    and drawn.tips.any(tip => tip.portrait.x > 560.0)
  expect drawn.tips.any(tip => tip.label.at.y < 40.0) and 420.0 < drawn.root_label.y < 450.0

  // A fork's handle has a radius of 17.
  for i, joint in drawn.joints {
    expect joint.at.distance_to(drawn.root_label) > 100.0
    expect drawn.joints[..i].all(other => other.at.distance_to(joint.at) > 34.0)
  }
}

test "each species has as many twigs as the fork count allows for" (recipe: Recipe) {
  shown = recipe.drawing()
  grown = figure_of(shown).twigs.filter(twig => twig.growth == 1.0)
  for species in shown.tree.members() {
    expect grown.count(twig => twig.species == species) == shown.fossil_count(species)
  }
}

test "the drawn lengths are in proportion to the ones that are measured" (recipe: Recipe) {
  shown = Drawing { ..Recipe { ..recipe, extra: :stretches }.drawing(), facing: :right }
  drawn = figure_of(shown)
  longest = shown.tree.tips().map(it => shown.stretch(it)).max() else 0
  expect longest == 6 or (longest > 6 and shown.tree.has_unresolved_fork())
  unit = 420.0 / (F64(recipe.size - 1 + longest) + 0.7)
  for fork in shown.tree.forks() {
    (a, b) = (fork.branches[0].tips()[0], fork.branches[1].tips()[0])
    ends = [Tree.fork(fork), :tip(a), :tip(b)].map(it => line_to(drawn, it).last()?.x else 0.0)
    expect (ends[1] + ends[2] - 2.0 * ends[0] - unit * F64(shown.length_between(a, b))).abs() < 0.01
  }
}

test "lengths of 11 and 9 are marked as 11 to 9, with any kind of line" {
  stretches = Map.of([(Species.dova, Stretch(1)), (Species.bika, Stretch(6))], it => it)
  shown = Drawing {
    tree: parse("(j((v(d(bk)))h))"),
    shape: each(Shape.square, Shape.slanted, Shape.curved),
    facing: :up,
    detail: :stretched(stretches),
  }

  expect shown.length_between(:dova, :bika) == 11 and shown.length_between(:dova, :hazo) == 9

  spans = [Span { a: :dova, b: :bika, tone: :first }, Span { a: :dova, b: :hazo, tone: :second }]
  unit = 334.0 / 11.7
  bars = figure_of(shown, spans: spans).rulers.map(it => it.bar[0].distance_to(it.bar[1]) / unit)
  expect bars.map(it => it.to_fixed(2)) == ["3.00", "8.00", "5.00", "4.00"]
}

test "any two drawings of a tree melt into each other" (recipe: Recipe, moves: List<drawing.Move>) {
  (from, to) = (figure_of(recipe.drawing()), figure_of(recipe.drawing().after_all(moves)))
  expect from.matches(to)
  for i, tip in from.toward(to, 0.5).tips {
    expect tip.species == from.tips[i].species
    expect (tip.portrait.x - (from.tips[i].portrait.x + to.tips[i].portrait.x) / 2.0).abs() < 0.01
  }
}

data Area { left: F64, top: F64, right: F64, bottom: F64 }

fn Area.gap_to(self, point: Point) -> F64 {
  max(max(@left - point.x, point.x - @right), 0.0)
    .hypot(max(max(@top - point.y, point.y - @bottom), 0.0))
}

fn Area.overlaps(self, other: Area) -> Bool {
  @left < other.right and other.left < @right and @top < other.bottom and other.top < @bottom
}

// The room that a name takes in the widest font. A line's letters reach a little beyond its height.
fn area_of(label: Label) -> Area {
  length = label.lines.map(line => lettering.width_of(line)).max() else 0.0
  half = (F64(label.lines.size) * lettering.font_size + 4.0) / 2.0
  back = match label.anchor {
    :start => 0.0
    :middle => length / 2.0
    :end => length
  }

  [a, b] = [Point { x: -back, y: -half }, Point { x: length - back, y: half }].map(corner => {
    label.at.moved(corner.turned(label.degrees * half_turn / 180.0), 1.0)
  }) else panic("two corners")

  Area { left: min(a.x, b.x), top: min(a.y, b.y), right: max(a.x, b.x), bottom: max(a.y, b.y) }
}

type Count = Int where 3 <= it <= 7
type NameLength = Int where 1 <= it <= 30

test "real names of any length fit the canvas, and touch no name, portrait, line or twig" (
  recipe: Recipe,
  count: Count,
  length: NameLength,
  is_wide: Bool,
) {
  var rng = random.new(recipe.seed)
  letters = if is_wide { ["W", "W", "W", "猴", "W", "_"] } else { ["n", "a", "i", "r", "m", "_"] }
  var text = newick.write(parse(invent.pick(edit rng, shapes[count]).upper_ascii()))
  for initial in "BDHJKMN".chars {
    rest = List.filled_by(length - 1, _ => invent.pick(edit rng, letters)).join("")
    text = text.replace("{initial}", "{initial}{rest}")
  }

  grown = newick.read(text).tree
  shown = Drawing { tree: grown, shape: recipe.shape }.after_all([
    :show(recipe.extra.detail(edit rng, grown)),
    :face(recipe.facing),
  ])

  drawn = figure_of(shown)
  for i, tip in drawn.tips {
    area = area_of(tip.label)

    // The plate has a margin, into which a fan's outermost names may reach a little.
    expect -6.0 <= area.left
      and area.right <= 606.0
      and 0.0 <= area.top
      and area.bottom <= drawn.height
    expect drawn.tips[..i].all(other => not area.overlaps(area_of(other.label)))
    expect drawn.tips.all(other => area.gap_to(other.portrait) > portrait_radius + 2.0)
    expect drawn.lines.all(line => line.points.all(point => area.gap_to(point) > 5.0))
    expect drawn.twigs.all(twig => area.gap_to(twig.to) > 15.0)
    expect figure_of(shown.after(:face(:up))).height == drawn.height
  }
}

test "an unresolved fork's curves all part at the fork itself" {
  shown = Drawing { tree: parse(each("((bdh)jkmn)", "((bd)(hj)k)", "(bdhjkmn)")), shape: :curved }
  drawn = figure_of(shown)
  headings = shown.tree.forks()[0].branches.map(branch => {
    points = line_to(drawn, branch)
    (points[1].y - points[0].y).atan2(points[1].x - points[0].x) * 180.0 / half_turn
  })

  for i in 1..headings.size { expect headings[i] - headings[i - 1] > 15.0 }
}
