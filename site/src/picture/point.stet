pub data Point { x: F64, y: F64 }

pub fn mix(from: F64, to: F64, share: F64) -> F64 { from + (to - from) * share }

pub fn Point.toward(self, other: Point, share: F64) -> Point {
  Point { x: mix(@x, other.x, share), y: mix(@y, other.y, share) }
}

pub fn Point.moved(self, direction: Point, distance: F64) -> Point {
  Point { x: @x + direction.x * distance, y: @y + direction.y * distance }
}

pub fn Point.turned(self, radians: F64) -> Point {
  (sin, cos) = (radians.sin(), radians.cos())
  Point { x: @x * cos - @y * sin, y: @x * sin + @y * cos }
}

pub fn Point.distance_to(self, other: Point) -> F64 { (other.x - @x).hypot(other.y - @y) }

pub fn Point.written(self) -> Text { "{@x.to_fixed(1)} {@y.to_fixed(1)}" }

// A line through the points, as an SVG path.
pub fn path(points: [Point]) -> Text { "M" + points.map(point => point.written()).join("L") }
