// The twelve buttons round the map, three to a side.
import ./play
import ./rules/grid { Side }
import ./rules/swell { Strength, Swell }
import ./words { size_title, swell_title }

pub view SwellButtons() {
  for side in Side.all {
    <div class="rack swells from-{side.name}" role="group" aria-label="From the {side.name}">
      for size in Strength.all { <SwellButton swell={Swell { side, size }}/> }
    </div>
  }
}

fn id_of(swell: Swell) -> HtmlName { "swell-{swell.size.name}-{swell.side.name}" }

// The focus follows the aim, so that Enter sends the swell whose forecast is showing.
pub fn aim_and_focus(swell: Swell) {
  play.aim_at(swell)
  Window.focus(id_of(swell))
}

pub fn show_hint() {
  play.ask_for_hint()
  if play.hinted_swell is some(swell) { aim_and_focus(swell) }
}

// The swell that a click has just sent, so that a double click sends only one.
var just_clicked: Swell? = none

action remember_click(swell: Swell) {
  restart if running

  @just_clicked = swell
  await sleep(400ms)
  @just_clicked = none
}

fn press(swell: Swell, event: PointerEvent) {
  // Enter and Space have no count of clicks, and are meant however quickly they come.
  if event.click_count > 0 {
    if @just_clicked == swell { return }
    remember_click(swell)
  }

  play.send(swell)
}

view SwellButton(swell: Swell) {
  // A finger can't hover, so its first tap on a swell only shows the forecast.
  var is_first_tap = false

  <button
    id={id_of(swell)}
    class="plain"
    class.chosen={play.aim == swell}
    class.hinted={play.hinted_swell == swell}
    aria-label={swell_title(swell)}
    disabled={play.outcome != :building}
    autofocus={play.aim == swell and play.outcome == :building}
    on.pointerenter={if not event.touch { aim_and_focus(swell) }}
    on.focus={play.aim_at(swell)}
    on.pointerdown={@is_first_tap = event.touch and play.aim != swell}
    on.pointercancel={@is_first_tap = false}
    on.click={
      if @is_first_tap { play.aim_at(swell) } else { press(swell, event) }
      @is_first_tap = false
    }
  >
    <Crests size={swell.size}/>
    <span>{size_title(swell.size)}</span>
  </button>
}

// One, two or three crests that travel east. The style sheet turns them to suit their side.
pub view Crests(size: Strength) {
  <svg class="crests" viewBox="-12 -12 24 24" aria-hidden="true">
    for crest in 0..size.reach {
      half = 5 + 2 * crest
      <path d="M {6 * crest - 3 * size.reach} {-half} q {half} {half} 0 {2 * half}"/>
    }
  </svg>
}
