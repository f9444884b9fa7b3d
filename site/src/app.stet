import widgets/dialog
import ./session
import ./views/drill_screen { DrillScreen }
import ./views/portrait { Portrait }
import ./views/welcome { Welcome }

view Page() {
  <div class="page">
    <header class="masthead">
      <h1><Portrait species={:bika}/>"Reading Family Trees of Species"</h1>
    </header>
    <main>
      if session.current is some(run) {
        <DrillScreen run={run}/>
      } else {
        <Welcome on.start={drill_screen.start()}/>
      }
    </main>
    <dialog.ConfirmDialog/>
  </div>
}
