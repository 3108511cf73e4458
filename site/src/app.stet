// A puzzle in which breaking waves heap a reef's rubble into an island.
import icons { Icon }
import widgets/toasts
import ./address
import ./atlas { Atlas }
import ./collection
import ./double_press
import ./drafting
import ./drawing { Drawing }
import ./ending { Ending }
import ./help { DepthKey, Help }
import ./kept { Keeper }
import ./keys
import ./panel { Briefing, Forecast, Tools }
import ./play
import ./progress
import ./sharing { ShareDialog }
import ./side_view { SideView }
import ./sound { Speaker, WebAudio }
import ./stage { Stage }
import ./swell_buttons { SwellButtons }

// Only these write to the browser's storage, each by its own file's slots. Only a press on a swell
// reaches those that hold the bests, so nothing else can wipe a result or make one up.
claim never uses Storage.set except [
  progress.record,
  kept.Keeper,
  sound.toggle,
  collection.put_first,
  collection.remove,
  drafting.save,
]

claim never uses progress.record except [play.send]
claim never uses play.send except [swell_buttons.press]

// Nothing starts a sound but a swell that's sent, by way of the one function that minds the switch.
claim never uses Speaker.play except [sound.play_swell]
claim never uses sound.play_swell except [play.send]

with Speaker = WebAudio {}

view Page() {
  var shows_atlas = false
  var shows_help = false

  <div
    class="page light"
    on.keydown={keys.press(event)}
    on.pointerup={double_press.note_release(event)}
  >
    <header class="masthead">
      <h1>"Breakers Build an Island"</h1>
      <button class="ghost" aria-label="Reefs" on.click={@shows_atlas = true}>
        <Icon name={icons.map}/><span>"Reefs"</span>
      </button>
      <button class="ghost" aria-label="How to play" on.click={@shows_help = true}>
        <Icon name={icons.circle_question_mark}/><span>"How to play"</span>
      </button>
      <button class="ghost" aria-label="Sound" aria-pressed={sound.is_on} on.click={sound.toggle()}>
        <Icon name={if sound.is_on { icons.volume_2 } else { icons.volume_x }}/>
      </button>
    </header>
    if address.screen == :drawing { <Drawing/> } else { <Playing/> }
    <Keeper/>
    <ShareDialog/>
    <toasts.ToastList/>
    if @shows_atlas { <Atlas on.close={@shows_atlas = false}/> }
    if @shows_help { <Help on.close={@shows_help = false}/> }
  </div>
}

view Playing() {
  <main class="game">
    <div class="essentials">
      <Briefing/>
      <Stage><SwellButtons/></Stage>
      <Tools/>
      if play.outcome == :building { <Forecast/> }
      <Ending/>
    </div>
    if play.outcome == :building { <SideView/> }
    <DepthKey/>
  </main>
}
