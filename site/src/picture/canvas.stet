// Puts a tree on the canvas, whichever way it faces. `along` runs from 0 at the root to 1 at the
// furthest tip, and `across` from 0 at the first tip to 1 at the last.
import ../rules/drawing { Facing }
import ./point { Point, mix }

pub const width = 600.0
pub const usual_height = 460.0

// The margins always have room for names this long, written across the page or up it.
const room_across = 62.0
const room_upward = 30.0

const fan_center = Point { x: 300.0, y: 418.0 }
const fan_radius = 320.0

// A fan that went further round would have to be smaller, to fit between the sides.
const fan_radians = 1.8

// Long names take their room from the tree's width, since a phone has no more, but add to the
// height. That's the same whichever way the tree faces, so nothing below it moves when it's turned.
pub data Canvas { inset: F64 = 0.0, extra_height: F64 = 0.0 }

pub fn Canvas.for_names(name_width: F64) -> Canvas {
  Canvas {
    inset: max(0.0, name_width - room_across),
    extra_height: max(0.0, name_width - room_upward),
  }
}

pub fn Canvas.height(self) -> F64 { usual_height + @extra_height }

// The margins leave room for a portrait and a name beyond each tip, and a word behind the root.
pub fn Canvas.project(self, facing: Facing, along: F64, across: F64) -> Point {
  row = mix(42.0, 422.0 + @extra_height, across)
  column = mix(52.0, 548.0, across)
  match facing {
    :right => Point { x: mix(56.0, 476.0 - @inset, along), y: row }
    :left => Point { x: mix(544.0, 124.0 + @inset, along), y: row }
    :up => Point { x: column, y: mix(426.0, 92.0, along) + @extra_height }
    :down => Point { x: column, y: mix(34.0, 368.0, along) }
    :fan => Point { ..fan_center, y: fan_center.y + @extra_height }.moved(
      outward(:fan, across),
      fan_radius * along,
    )
  }
}

// The direction in which a branch grows.
pub fn outward(facing: Facing, across: F64) -> Point {
  match facing {
    :right => Point { x: 1.0, y: 0.0 }
    :left => Point { x: -1.0, y: 0.0 }
    :up => Point { x: 0.0, y: -1.0 }
    :down => Point { x: 0.0, y: 1.0 }
    :fan => Point { x: 0.0, y: -1.0 }.turned((across - 0.5) * fan_radians)
  }
}
