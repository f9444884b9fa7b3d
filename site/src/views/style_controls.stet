// Buttons for every change of style.
import icons { Icon }
import random
import ../rules/drawing { Detail, Drawing, Facing, Move, Shape }
import ../rules/invent

table shape_label(shape: Shape) -> Str {
  :square  => "Square"
  :slanted => "Slanted"
  :curved  => "Curved"
}

table facing_icon(facing: Facing) -> icons.Drawing {
  :right => icons.arrow_right
  :up    => icons.arrow_up
  :left  => icons.arrow_left
  :down  => icons.arrow_down
  :fan   => icons.rainbow
}

pub view StyleControls(shown: Drawing, on.move: Move) {
  // Each press makes up new lengths or fossils.
  fn show_detail(has_fossils: Bool) {
    var rng = random.new(Random.below(1 << 32))
    pair = rng.sample(shown.tree.members(), 2)
    detail = if has_fossils {
      invent.fossils(edit rng, shown.tree, pair[0], pair[1])
    } else {
      invent.stretches(edit rng, shown.tree, pair[0], pair[1])
    }

    on.move(:show(detail))
  }

  <div class="styles">
    <div class="segmented" role="group" aria-label="Lines">
      for shape in Shape.all key shape {
        <button aria-pressed={shown.shape == shape} on.click={on.move(:reshape(shape))}>
          {shape_label(shape)}
        </button>
      }
    </div>
    <div class="segmented" role="group" aria-label="Direction">
      for facing in Facing.all key facing {
        <button
          aria-label={if facing == :fan { "Fan out" } else { "Point {facing.name}" }}
          aria-pressed={shown.facing == facing}
          on.click={on.move(:face(facing))}
        >
          <Icon name={facing_icon(facing)}/>
        </button>
      }
    </div>
    <div class="segmented" role="group" aria-label="Detail">
      <button aria-pressed={shown.detail == :plain} on.click={on.move(:show(Detail.plain))}>
        "Plain"
      </button>
      <button aria-pressed={shown.detail is :stretched(_)} on.click={show_detail(false)}>
        "Lengths"
      </button>
      <button aria-pressed={shown.detail is :fossils(_)} on.click={show_detail(true)}>
        "Fossils"
      </button>
    </div>
  </div>
}
