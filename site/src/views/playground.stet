// Free play: spin and restyle one tree, and ask it anything.
import icons { Icon }
import random
import ../explanation { Explanation }
import ../habits
import ../picture/marks { Marks, Tone }
import ../rules/bench { Bench, Sorting }
import ../rules/drawing { Drawing, Move }
import ../rules/invent
import ../rules/lab { LabTree }
import ../rules/method { Method }
import ../rules/species { Species }
import ../session
import ../words
import ./gauge { Gauge }
import ./species_field { SpeciesField }
import ./style_controls { StyleControls }
import ./tree_picture { TreePicture }

// How many species the playground can show.
const fewest = 3
const most = 7

var rng = random.new(Random.below(1 << 32))

// Where the species come from, which is none for invented lemurs.
var source: LabTree? = session.tree_in_use
var current = new_bench(Random.below(1 << 32), @source)

// The species that are asked for. They're only drawn while there are neither too few nor too many.
var chosen = @current.shown.tree.members()

// Counts the new trees, each of which appears afresh and doesn't glide out of the last.
var trees_grown = 0

task follow_the_tree_in_use {
  restart on session.tree_in_use

  if @source != session.tree_in_use {
    @source = session.tree_in_use
    grow_another()
  }
}

fn new_bench(seed: Int, lab: LabTree?) -> Bench {
  var seeded = random.new(seed)
  grown = if lab is some(given) {
    given.sample(edit seeded, most, :an_unresolved_fork)
  } else {
    invent.new_tree(edit seeded, most)
  }

  Bench(Drawing { tree: grown, shape: :curved })
}

fn grow_another() {
  @current = new_bench(Random.below(1 << 32), @source)
  @chosen = @current.shown.tree.members()
  @trees_grown += 1
}

fn choose(given: LabTree, group: [Species]) {
  @chosen = group.list()
  if not (fewest <= group.size <= most) { return }
  part = given.excerpt(group) else panic("only the tree's own species are offered")
  @current = Bench(Drawing { ..@current.shown, tree: part, detail: :plain })
  @trees_grown += 1
}

fn advice(count: Int) -> Text {
  if count < fewest {
    return "Choose {fewest - count} more, and the tree will be redrawn."
  }

  if count > most {
    return "Take {count - most} away, and the tree will be redrawn."
  }

  "Choose any {fewest} to {most}."
}

fn report(sorting: Sorting) -> Text {
  trio = sorting.obstacle else {
    if sorting.has_moved {
      return "The tips now run from A to Z. The history hasn't changed."
    }

    return "The tips were in order already."
  }

  outcome = if sorting.has_moved {
    "Each fork is now sorted"
  } else {
    "Nothing moved. Each fork is sorted"
  }

  (intruder, pair) = (words.listed([trio.second]), words.listed([trio.subject, trio.first]))
  "{outcome}, but the tips can't run from A to Z: {intruder} would split the branch that has {pair}."
}

fn shuffle() {
  moves =
    invent.spins(edit @rng, @current.shown.tree, 3) + [invent.restyle(edit @rng, @current.shown)]
  @current.redraw(moves)
}

// `named` has the false methods that the drill has named, which can be tried out here.
pub view Playground(named: [Method]) {
  live explained = explain(@current)

  <div class="sheet playground">
    <header>
      <p class="eyebrow">"Playground"</p>
      <h2>"Try to change the history"</h2>
    </header>
    <figure class="plate">
      <TreePicture
        key={@trees_grown}
        shown={@current.shown}
        marks={@explained.marks}
        pickable={@current.shown.tree.members()}
        can_spin
        on.pick={@current.toggle(value)}
        on.spin={@current.redraw([:spin(value)])}
      />
      <figcaption>
        <span>{words.legend(@current.shown)}</span><span>"Press a fork to spin it."</span>
      </figcaption>
      <StyleControls shown={@current.shown} on.move={@current.redraw([value])}/>
    </figure>
    <div class="side">
      <p class="reason" role="status">{@explained.text}</p>
      if @current.trio() is some(trio) {
        for method in named key method {
          <h3>{habits.title(method)}</h3>
          <Gauge method={method} shown={@current.shown} trio={trio}/>
        }
      }
      <div class="row">
        <button class="primary" on.click={shuffle()}>
          <Icon name={icons.shuffle}/>"Shuffle the picture"
        </button>
        <button on.click={@current.sort()}><Icon name={icons.arrow_down_a_z}/>"A to Z"</button>
        <button on.click={grow_another()}>
          <Icon name={icons.sprout}/>
          if @source is none { "New tree" } else { "Pick for me" }
        </button>
      </div>
      <p class="sorting" role="status">
        if @current.sorting is some(sorting) { {report(sorting)} }
      </p>
      if @source is some(given) {
        <SpeciesField
          offered={given.tree.members()}
          chosen={@chosen}
          advice={advice(@chosen.size)}
          on.change={choose(given, value)}
        />
      }
      <Ledger/>
    </div>
  </div>
}

// Only the lemurs that were pressed get rings, so that it's plain which ones to let go.
fn explain(bench: Bench) -> Explanation {
  if bench.trio() is some(trio) { return explanation.of_trio(bench.shown, trio) }
  rings = Map.of(bench.picked, species => (species, Tone.subject))
  [a, b] = bench.picked else return Explanation {
    text: "Press two lemurs to find their most recent common ancestor.",
    marks: Marks { rings },
  }

  pair = explanation.of_pair(bench.shown.tree, a, b)
  Explanation {
    text: "{pair.text} Add a third lemur to see which is closer to {a.label()}.",
    marks: Marks { ..pair.marks, rings },
  }
}

view Ledger() {
  <section class="ledger">
    <h3>"Who shares each ancestor"</h3>
    <ul>
      for index, group in @current.branches() key index { <li>{words.listed(group)}</li> }
    </ul>
    <p>
      "You've seen {@current.orders_seen.size} of the {@current.possible_orders()} orders that the tips can be printed in. This list is the same for all of them."
    </p>
    unresolved = @current.shown.tree.unresolved_count()
    if unresolved > 0 {
      <p class="unresolved">
        "This drawing has {unresolved.with_noun("unresolved fork", "unresolved forks")}. Keep spinning one to go through every order of its branches."
      </p>
    }
  </section>
}
