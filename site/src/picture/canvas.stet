// Puts a tree on the canvas, whichever way it faces. `along` runs from 0 at the root to 1 at the
// furthest tip, and `across` from 0 at the first tip to 1 at the last.
import ../rules/drawing { Facing }
import ./point { Point, mix }

pub const width = 600.0
pub const height = 460.0

const fan_center = Point { x: 300.0, y: 418.0 }
const fan_radius = 320.0

// A fan that went further round would have to be smaller, to fit between the sides.
const fan_radians = 1.8

// The margins leave room for a portrait and a name beyond each tip, and a word behind the root.
pub fn project(facing: Facing, along: F64, across: F64) -> Point {
  match facing {
    :right => Point { x: mix(56.0, 476.0, along), y: mix(42.0, 422.0, across) }
    :left => Point { x: mix(544.0, 124.0, along), y: mix(42.0, 422.0, across) }
    :up => Point { x: mix(52.0, 548.0, across), y: mix(426.0, 92.0, along) }
    :down => Point { x: mix(52.0, 548.0, across), y: mix(34.0, 368.0, along) }
    :fan => fan_center.moved(outward(:fan, across), fan_radius * along)
  }
}

// The direction in which a branch grows.
pub fn outward(facing: Facing, across: F64) -> Point {
  match facing {
    :right => Point { x: 1.0, y: 0.0 }
    :left => Point { x: -1.0, y: 0.0 }
    :up => Point { x: 0.0, y: -1.0 }
    :down => Point { x: 0.0, y: 1.0 }
    :fan => Point { x: 0.0, y: -1.0 }.turned((across - 0.5) * fan_radians)
  }
}
