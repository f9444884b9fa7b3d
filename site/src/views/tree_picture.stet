// Draws a tree, and glides to each new drawing of it so that the eye can follow the change.
import ../picture/canvas
import ../picture/figure { Figure, Joint, Label, Tip, Twig }
import ../picture/layout { portrait_radius }
import ../picture/marks { Flag, Marks, Tone }
import ../picture/point { path }
import ../rules/drawing { Drawing }
import ../rules/species { Species }
import ../rules/tree { Ancestor }
import ../words
import ./portrait { Face }

const glide_ms = 900.0
const dot_radius = 6.0

// A short window shrinks a picture of real names no further than this, so that they can be read.
const least_scale = 0.68

pub fn prefers_stillness() -> Bool { Window.matches_media("(prefers-reduced-motion: reduce)") }

pub view TreePicture(
  shown: Drawing,
  marks: Marks = Marks {},
  pickable: [Species] = [],
  can_spin: Bool = false,
  on.pick: Species,
  on.spin: Ancestor,
) {
  live goal = layout.figure_of(shown, spans: marks.spans)
  var figure = layout.figure_of(shown, spans: marks.spans)

  // Each glide sets out from wherever the last one had got to.
  task glide {
    restart on @goal

    from = @figure
    if from != @goal and from.matches(@goal) and not prefers_stillness() {
      began = await Window.next_frame()
      loop {
        share = (await Window.next_frame() - began) / glide_ms
        if share >= 1.0 { break }
        @figure = from.toward(@goal, share * share * (3.0 - 2.0 * share))
      }
    }

    @figure = @goal
  }

  <svg
    class="tree"
    viewBox="0 0 {canvas.width} {@figure.height}"
    class.real={shown.tree.is_real()}
    style.--least-height="{@figure.height * least_scale}px"
    role={if can_spin or not pickable.is_empty() { "group" } else { "img" }}
    aria-label="A tree that branches as {words.bracketed(shown.tree)}"
    data-shape={shown.shape.name}
    data-facing={shown.facing.name}
  >
    <Highlights figure={@figure} marks={marks}/>
    <g class="lines">
      for line in @figure.lines key line.node.id() { <path d={path(line.points)}/> }
    </g>
    for joint in @figure.joints if joint.boldness > 0.0 {
      <Crossbar figure={@figure} joint={joint} flag={marks.flag_at(joint.ancestor)}/>
    }
    for i, twig in @figure.twigs key i {
      if twig.growth > 0.0 { <Fossil twig={twig}/> }
    }
    <text class="root" x={@figure.root_label.x} y={@figure.root_label.y}>"root"</text>
    for joint in @figure.joints {
      <Knot
        joint={joint}
        flag={marks.flag_at(joint.ancestor)}
        spin_label={if can_spin { spin_label(shown, joint.ancestor) } else { none }}
        on.press={on.spin(joint.ancestor)}
      />
    }
    for tip in @figure.tips {
      <Lemur
        tip={tip}
        ring={marks.rings.get(tip.species)}
        can_pick={pickable.has(tip.species)}
        on.press={on.pick(tip.species)}
      />
    }
  </svg>
}

fn spin_label(shown: Drawing, ancestor: Ancestor) -> Text? {
  forks = shown.tree.forks()
  fork = try forks.first_where(it => it.ancestor == ancestor)
  "Spin the branch of {words.listed(fork.members())}"
}

view Highlights(figure: Figure, marks: Marks) {
  for i, glow in marks.glows key i {
    <g class="glow tone-{glow.tone.name}" class.broad={glow.is_wide}>
      for line in figure.lines if glow.nodes.has(line.node) key line.node.id() {
        <path data-to={line.node.id()} d={path(line.points)}/>
      }
    </g>
  }
  for i, ruler in figure.rulers key i { <path class="level" d={path(ruler.level)}/> }
  for i, span in marks.spans key i {
    <g class="glow ruler tone-{span.tone.name}" class.broad={span.is_wide}>
      for ruler in figure.rulers if ruler.span == span key ruler.species {
        <path data-to={ruler.species.id()} d={path(ruler.bar)}/>
      }
    </g>
  }
  for i, walk in marks.walks key i {
    stops = walk.stops.filter_map(it => figure.tips.first_where(tip => tip.species == it)?.portrait)
    <path class="walk tone-{walk.tone.name}" class.broad={walk.is_wide} d={path(stops)}/>
  }
}

// A fork's dot, drawn out to reach all of its branches. It takes the color of the fork's flag.
view Crossbar(figure: Figure, joint: Joint, flag: Flag?) {
  <g
    class="crossbar tone-{flag?.tone.name else "none"}"
    stroke-width={2.0 * dot_radius * joint.boldness}
  >
    for i, bend in figure.bends_of(joint) key i { <path d={path(bend)}/> }
  </g>
}

view Fossil(twig: Twig) {
  cross = twig.from.toward(twig.to, 1.35)

  <g class="fossil" data-species={twig.species.id()} opacity={twig.growth}>
    <path d={path([twig.from, twig.to])}/>
    <circle cx={twig.from.x} cy={twig.from.y} r="4.5"/>
    <text x={cross.x} y={cross.y}>"†"</text>
  </g>
}

// A fork, which is a button if it has a `spin_label`.
view Knot(joint: Joint, flag: Flag?, spin_label: Text?, on.press) {
  can_spin = spin_label is not none

  <g
    class="knot"
    transform="translate({joint.at.written()})"
    role={if can_spin { "button" }}
    tabindex={if can_spin { 0 }}
    aria-label={spin_label}
    on.click={if can_spin { on.press() }}
    on.keydown.enter={on.press()}
    on.keydown.space.prevent={on.press()}
  >
    if can_spin { <circle class="handle" r="17"/> }
    if flag is some(Flag { label, tone, ancestor }) {
      <g class="flag tone-{tone.name}" data-ancestor={ancestor}>
        <circle r="13"/>
        <text>{label}</text>
      </g>
    } else {
      <circle class="dot" r={dot_radius}/>
    }
  </g>
}

view Lemur(tip: Tip, ring: Tone?, can_pick: Bool, on.press) {
  <g
    class="lemur tone-{ring?.name else "none"}"
    data-species={tip.species.id()}
    role={if can_pick { "button" }}
    tabindex={if can_pick { 0 }}
    aria-label={if can_pick { tip.species.label() }}
    aria-pressed={if can_pick { some(ring is not none) } else { none }}
    on.click={if can_pick { on.press() }}
    on.keydown.enter={on.press()}
    on.keydown.space.prevent={on.press()}
  >
    <g class="head" transform="translate({tip.portrait.written()})">
      <circle class="ring" r={portrait_radius + 2.0}/>
      <Face number={tip.face}/>
    </g>
    <Name label={tip.label}/>
  </g>
}

view Name(label: Label) {
  <text
    class="from-{label.anchor.name}"
    transform="translate({label.at.written()}) rotate({label.degrees})"
  >
    for i, line in label.lines key i {
      <tspan x="0" y="{F64(i) - F64(label.lines.size - 1) / 2.0}em">{line.trim()}</tspan>
      if line.ends_with(" ") { <tspan class="break">" "</tspan> }
    }
  </text>
}
