// A puzzle in which breaking waves heap a reef's rubble into an island.
import icons { Icon }
import ./atlas { Atlas }
import ./ending { Ending }
import ./panel { Briefing, Forecast, Tools }
import ./play
import ./side_view { SideView }
import ./stage { Stage }

view Page() {
  var shows_atlas = false

  <div class="page light">
    <header class="masthead">
      <h1>"Breakers Build an Island"</h1>
      <button class="ghost" on.click={@shows_atlas = true}>
        <Icon name={icons.map}/><span>"Reefs"</span>
      </button>
    </header>
    <main class="game">
      <Briefing/>
      <Stage/>
      if play.outcome == :building {
        <Forecast/>
        <SideView/>
      }
      <Ending/>
      <Tools/>
    </main>
    if @shows_atlas { <Atlas on.close={@shows_atlas = false}/> }
  </div>
}
