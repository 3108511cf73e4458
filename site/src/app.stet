// A puzzle in which breaking waves heap a reef's rubble into an island.
import ./ending { Ending }
import ./panel { Briefing, Forecast, Tools }
import ./play
import ./stage { Stage }

view Page() {
  <div class="page light">
    <header class="masthead"><h1>"Breakers Build an Island"</h1></header>
    <main class="game">
      <Briefing/>
      <Stage/>
      if play.outcome == :building { <Forecast/> }
      <Ending/>
      <Tools/>
    </main>
  </div>
}
