// Reads a tree back from the coordinates on the page, as a student has to. It shares no code with
// the page, so it gives a second opinion on every answer.
import test_tabs { BrowserTab, css }

data Spot { x: F64, y: F64 }

// `forks` runs from the root out to the tip.
data Lineage { name: Text, end: Spot, forks: List<Spot>, fossil_count: Int }

pub data Reading { lineages: List<Lineage>, facing: Text, root: Spot }

fn spot(text: Str) -> Spot {
  numbers = text.words().list().filter_map(word => word.to_float())
  Spot { x: numbers[0], y: numbers[1] }
}

fn gap(a: Spot, b: Spot) -> F64 { (a.x - b.x).hypot(a.y - b.y) }

fn attribute(tab: BrowserTab, selector: Str, name: Str) -> Text {
  tab.attribute(css(selector), name) else panic("{selector} has no {name}")
}

fn points_of(tab: BrowserTab, path: Str) -> List<Spot> {
  attribute(tab, path, "d")[1..].split('L').list().map(spot)
}

// How long the paint on a route is, in pixels, whichever way it runs.
pub fn painted_length(tab: BrowserTab, tone: Str) -> F64 {
  paths = ".glow.tone-{tone} path"
  var total = 0.0
  for number in 1..=tab.count(css(paths)) {
    points = points_of(tab, "{paths}:nth-child({number})")
    for i in 1..points.size { total += gap(points[i - 1], points[i]) }
  }

  total
}

fn paths_in(tab: BrowserTab, group: Str) -> List<List<Spot>> {
  List.filled_by(tab.count(css("{group} path")), i => {
    points_of(tab, "{group} path:nth-child({i + 1})")
  })
}

fn is_on(point: Spot, path: [Spot]) -> Bool {
  for i in 1..path.size {
    (a, b) = (path[i - 1], path[i])
    along = ((point.x - a.x) * (b.x - a.x) + (point.y - a.y) * (b.y - a.y)) / max(gap(a, b), 0.01)
    share = (along / max(gap(a, b), 0.01)).clamp(0.0, 1.0)
    if gap(point, Spot { x: a.x + (b.x - a.x) * share, y: a.y + (b.y - a.y) * share }) < 0.5 {
      return true
    }
  }

  false
}

const dot_radius = 6.0

// A student follows two lines back until they touch. So wherever two branches of a fork touch,
// that has to be drawn as the fork: as its dot, or as a crossbar that's as thick and runs on to the
// dot. No crossbar may take in a second fork.
pub fn expect_lines_to_meet_at_ancestors(tab: BrowserTab, within: Str) {
  lines = paths_in(tab, "{within} .lines")
  crossbars = List.filled_by(tab.count(css("{within} .crossbar")), i => {
    crossbar = "{within} .crossbar:nth-child({i + 1} of .crossbar)"
    expect attribute(tab, crossbar, "stroke-width").to_float() == some(2.0 * dot_radius)
    paths_in(tab, crossbar)
  })

  for i, line in lines {
    fork = line[0]
    own = crossbars.filter(bar => bar.any(path => is_on(fork, path))).flat_map(bar => bar)
    expect own.all(path => gap(path[0], fork) < 0.2)
    for other in lines[..i].filter(it => gap(it[0], fork) < 0.2) {
      shared = line.filter(it => is_on(it, other)) + other.filter(it => is_on(it, line))
      expect shared.all(it => gap(it, fork) <= dot_radius or own.any(path => is_on(it, path)))
    }
  }
}

// How many forks have three or more lines leaving them.
pub fn wide_fork_count(tab: BrowserTab, within: Str) -> Int {
  starts = paths_in(tab, "{within} .lines").map(line => line[0])
  wide = starts.filter(start => starts.count(it => gap(it, start) < 0.2) >= 3)
  Set.of(wide.map(start => "{start.x} {start.y}")).size
}

// What the markup calls a species, ready for a selector.
pub fn quoted_id(tab: BrowserTab, name: Str) -> Text {
  real = "\"real {name}\""
  if tab.count(css("[data-species={real}]")) > 0 { real } else { "\"{name.lower_ascii()}\"" }
}

pub fn read_tree(tab: BrowserTab, within: Str) -> Reading {
  lines = paths_in(tab, "{within} .lines").map(points => (points[0], points[points.size - 1]))

  var lineages = List<Lineage>(), root = Spot { x: 0.0, y: 0.0 }
  for name in tab.texts(css("{within} .lemur > text")) {
    species = "[data-species={quoted_id(tab, name)}]"
    place = attribute(tab, "{within} .lemur{species} .head", "transform")
    portrait = spot(place["translate(".size..place.size - 1])
    (start, end) = lines.min_by(((_, to)) => gap(to, portrait)) else panic("no lines")

    var forks = [start].list()
    while lines.first_where(((_, to)) => gap(to, forks[0]) < 0.2) is some((from, _)) {
      forks.insert(0, from)
    }

    root = forks.remove(0)
    lineages.push(Lineage {
      name,
      end,
      forks,
      fossil_count: tab.count(css("{within} .fossil{species}")),
    })
  }

  Reading { lineages, facing: attribute(tab, "{within} .tree", "data-facing"), root }
}

pub fn Reading.names(self) -> List<Text> { @lineages.map(it => it.name).sorted() }

fn Reading.lineage(self, name: Str) -> Lineage {
  @lineages.first_where(it => it.name == name) else panic("{name} isn't on the tree")
}

pub fn Reading.shared_ancestors(self, a: Str, b: Str) -> Int {
  @lineage(a).forks.count(fork => @lineage(b).forks.any(other => gap(fork, other) < 0.2))
}

pub fn Reading.branch_of(self, a: Str, b: Str) -> List<Text> {
  @names().filter(name => @shared_ancestors(a, name) >= @shared_ancestors(a, b))
}

// Where the two lines meet, as the page writes a point.
pub fn Reading.meeting_place(self, a: Str, b: Str) -> Text {
  meeting = @lineage(a).forks[@shared_ancestors(a, b) - 1]
  "{meeting.x.to_fixed(1)} {meeting.y.to_fixed(1)}"
}

// Every complete branch of two or more.
pub fn Reading.branches(self) -> Set<List<Text>> {
  Set.of(@names().flat_map(a => @names().filter(b => b != a).map(b => @branch_of(a, b))))
}

// The names in the order that they're printed.
pub fn Reading.row(self) -> List<Text> {
  @lineages
    .sorted_by(it => match @facing {
      "left" | "right" => it.end.y
      "fan" => (it.end.x - @root.x).atan2(@root.y - it.end.y)
      else => it.end.x
    })
    .map(it => it.name)
}

pub fn Reading.places(self, a: Str, b: Str) -> Int {
  ((@row().find(a) else 0) - (@row().find(b) else 0)).abs()
}

pub fn Reading.forks(self, a: Str, b: Str) -> Int {
  (one, other) = (@lineage(a), @lineage(b))
  one.forks.size
    + other.forks.size
    - 2 * @shared_ancestors(a, b)
    + 1
    + one.fossil_count
    + other.fossil_count
}

// In pixels, in the direction of growth.
pub fn Reading.length(self, a: Str, b: Str) -> F64 {
  meeting = @lineage(a).forks[@shared_ancestors(a, b) - 1]
  @reach(@lineage(a).end) + @reach(@lineage(b).end) - 2.0 * @reach(meeting)
}

pub fn Reading.is_level(self) -> Bool {
  @lineages.all(it => (@reach(it.end) - @reach(@lineages[0].end)).abs() < 1.0)
}

fn Reading.reach(self, to: Spot) -> F64 {
  match @facing {
    "left" | "right" => (to.x - @root.x).abs()
    "fan" => gap(to, @root)
    else => (to.y - @root.y).abs()
  }
}

// The color of a portrait's fur, which no two faces share.
pub fn coat(tab: BrowserTab, within: Str) -> Text {
  attribute(tab, "{within} .face > g:first-child > path.outlined:nth-last-child(6)", "fill")
}

// The page fits the window, and each name is on the plate, large enough, and clear of the others
// and of every portrait. It takes a real browser.
pub fn expect_legible(tab: BrowserTab, within: Str) {
  expect not tab.overflows_horizontally(css("html"))
  plate = tab.bounding_box(css(".plate:not([hidden] *)"))
  names = tab.bounding_boxes(css("{within} .lemur > text"))
  rings = tab.bounding_boxes(css("{within} .ring"))
  expect names.size >= 3 and rings.size == names.size
  for i, name in names {
    expect plate.x <= name.x and name.x + name.width <= plate.x + plate.width
    expect plate.y <= name.y and name.y + name.height <= plate.y + plate.height
    expect not names[..i].any(other => other.overlaps(name))
    expect not rings.any(ring => ring.overlaps(name))
  }

  is_upright = tab.count(css("{within} .lemur > text[transform$='90)']")) == 0
  for line in tab.bounding_boxes(css("{within} .lemur tspan:not(.break)")) {
    expect (if is_upright { line.height } else { line.width }) >= 13.0
  }
}
