// The page: a map, and beside it the class's desk.
import ./map { MapView }

view Page() {
  <main class="light">
    <MapView/>
    <aside><h1>"Where the Gauges Meet"</h1></aside>
  </main>
}
