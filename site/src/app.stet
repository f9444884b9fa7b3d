import ./views/portrait { Portrait }
import ./views/welcome { Welcome }

view Page() {
  <div class="page">
    <header class="masthead">
      <h1><Portrait species={:bika}/>"Reading Family Trees of Species"</h1>
    </header>
    <main><Welcome/></main>
  </div>
}
