// Free play: spin and restyle one tree, and ask it anything.
import icons { Icon }
import random
import ../explanation { Explanation }
import ../habits
import ../picture/marks { Marks, Tone }
import ../rules/bench { Bench }
import ../rules/drawing { Drawing, Move }
import ../rules/invent
import ../rules/method { Method }
import ../words
import ./gauge { Gauge }
import ./style_controls { StyleControls }
import ./tree_picture { TreePicture }

var rng = random.new(Random.below(1 << 32))
var current = new_bench(Random.below(1 << 32))

// Counts the new trees, each of which appears afresh and doesn't glide out of the last.
var trees_grown = 0

fn new_bench(seed: Int) -> Bench {
  var seeded = random.new(seed)
  Bench(Drawing { tree: invent.new_tree(edit seeded, 7), shape: :curved })
}

fn grow_another() {
  @current = new_bench(Random.below(1 << 32))
  @trees_grown += 1
}

fn shuffle() {
  moves =
    invent.spins(edit @rng, @current.shown.tree, 3) + [invent.restyle(edit @rng, @current.shown)]
  @current.redraw(moves)
}

// `named` has the false methods that the drill has named, which can be tried out here.
pub view Playground(named: [Method]) {
  live explained = explain(@current)

  <div class="sheet playground">
    <header>
      <p class="eyebrow">"Playground"</p>
      <h2>"Try to change the history"</h2>
    </header>
    <figure class="plate">
      <TreePicture
        key={@trees_grown}
        shown={@current.shown}
        marks={@explained.marks}
        pickable={@current.shown.tree.members()}
        can_spin
        on.pick={@current.toggle(value)}
        on.spin={@current.redraw([:spin(value)])}
      />
      <figcaption>
        <span>{words.legend(@current.shown)}</span><span>"Press a fork to spin it."</span>
      </figcaption>
      <StyleControls shown={@current.shown} on.move={@current.redraw([value])}/>
    </figure>
    <div class="side">
      <p class="reason" role="status">{@explained.text}</p>
      if @current.trio() is some(trio) {
        for method in named key method {
          <h3>{habits.title(method)}</h3>
          <Gauge method={method} shown={@current.shown} trio={trio}/>
        }
      }
      <div class="row">
        <button class="primary" on.click={shuffle()}>
          <Icon name={icons.shuffle}/>"Shuffle the picture"
        </button>
        <button on.click={grow_another()}><Icon name={icons.sprout}/>"New tree"</button>
      </div>
      <Ledger/>
    </div>
  </div>
}

// Only the lemurs that were pressed get rings, so that it's plain which ones to let go.
fn explain(bench: Bench) -> Explanation {
  if bench.trio() is some(trio) { return explanation.of_trio(bench.shown.tree, trio) }
  rings = Map.of(bench.picked, species => (species, Tone.subject))
  [a, b] = bench.picked else return Explanation {
    text: "Press two lemurs to find their most recent common ancestor.",
    marks: Marks { rings },
  }

  pair = explanation.of_pair(bench.shown.tree, a, b)
  Explanation {
    text: "{pair.text} Add a third lemur to see which is closer to {a.label()}.",
    marks: Marks { ..pair.marks, rings },
  }
}

view Ledger() {
  <section class="ledger">
    <h3>"Who shares each ancestor"</h3>
    <ul>
      for index, group in @current.branches() key index { <li>{words.listed(group)}</li> }
    </ul>
    <p>
      "You've seen {@current.orders_seen.size} of the {@current.possible_orders()} orders that the tips can be printed in. This list is the same for all of them."
    </p>
  </section>
}
