import widgets/dialog
import widgets/tabs
import ./session
import ./views/drill_screen { DrillScreen }
import ./views/playground { Playground }
import ./views/portrait { Portrait }
import ./views/welcome { Welcome }
import ./views/your_tree { YourTree }

table Section | label: Str {
  drill       | "Drill"
  playground  | "Playground"
  your_tree   | "Your tree"
}

// No press removes or replaces the tree in use, unless a question has been answered with a yes.
claim before session.use_tree(lab) {
  session.tree_in_use is none or session.tree_in_use == lab or dialog.confirm returned true
}

// No press saves anything until it has read both saves again, and found that the tab missed
// nothing.
claim before Storage.set(_, _, _) { session.catch_up returned :was_up_to_date }

// These check that at the last moment, with no wait in between.
claim never uses Storage.set except [session.start, session.take_step, session.use_tree]

var section = Section.drill

view Page() {
  <div class="page">
    <header class="masthead">
      <h1><Portrait species={:bika} among={:tip(:bika)}/>"Reading Family Trees of Species"</h1>
      <tabs.Tabs
        id="sections"
        aria-label="Sections"
        items={Section.all}
        selected={@section}
        on.select={@section = value}
      >
        view label(item) { {item.label} }
      </tabs.Tabs>
    </header>
    <main>
      <tabs.Panel id="sections">
        // The drill is only hidden, so that a half-picked branch is still there afterward.
        if session.current is some(run) {
          <div hidden={@section != :drill}><DrillScreen run={run}/></div>
        } else if @section == :drill {
          <Welcome
            has_own_tree={session.tree_in_use is not none}
            has_outdated_drill={session.is_outdated}
            on.start={drill_screen.start()}
          />
        }
        if @section == :playground { <Playground named={session.current?.revealed else []}/> }
        if @section == :your_tree { <YourTree/> }
      </tabs.Panel>
    </main>
    <dialog.ConfirmDialog/>
  </div>
}
