// A puzzle in which breaking waves heap a reef's rubble into an island.
import ./stage { Stage }

view Page() {
  <main class="game light">
    <header class="masthead"><h1>"Breakers Build an Island"</h1></header>
    <Stage/>
  </main>
}
