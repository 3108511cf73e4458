// The panel beside the map: the goal, the score so far, the forecast, and the ways to go back.
import icons { Icon }
import ./address
import ./play
import ./rules/swell { Swell }
import ./swell_buttons { show_hint }
import ./words {
  describe_advice, describe_danger, describe_par, describe_prospect, describe_strength, swell_title,
  venue_title,
}

pub view Briefing() {
  <section class="briefing">
    <h2><small>"{venue_title(play.venue)} "</small><bdi>{play.reef_name}</bdi></h2>
    <p>
      {play.chart.note}
      if play.venue is :trial(_) {
        " "
        <button class="link" on.click={address.go_to(:drawing)}>"Back to drawing"</button>
      }
    </p>
    <Tally/>
  </section>
}

view Tally() {
  live reef = play.shown.reef
  live par = if play.venue is :trial(_) {
    ""
  } else {
    describe_par(play.chart.par(), play.shown_best)
  }

  <dl class="tally">
    <div>
      <dt>"Island"</dt><dd>"{play.island.size} " <small>"of {play.shown.goal} squares"</small></dd>
    </div>
    <div>
      <dt>"Swells"</dt><dd>"{play.shown.swells.size} " <small>{@par}</small></dd>
    </div>
    <div>
      <dt>"Swept off"</dt><dd>"{@reef.swept_off} " <small>"of {@reef.supply} rubble"</small></dd>
    </div>
  </dl>
}

pub view Forecast() {
  <section class="forecast" aria-label="Forecast" aria-live="polite">
    if play.prospect is some(prospect) {
      <SwellHeading swell={prospect.swell}/>
      <p>
        "{describe_prospect(prospect, play.island.size)} "
        if not prospect.buried.is_empty() { <strong>{describe_danger(prospect)}</strong> }
      </p>
    } else if play.rolling is some(rolling) {
      <SwellHeading swell={rolling.roll.swell}/>
      <p>"Here it comes…"</p>
    }
    if play.advice is some(advice) {
      <p class="advice">{describe_advice(advice, play.game.swells.size)}</p>
    } else {
      <small class="for-mouse">"Point at a swell to see its forecast. Click to send it."</small>
      <small class="for-touch">"Tap a swell to see its forecast. Tap it again to send it."</small>
    }
  </section>
}

view SwellHeading(swell: Swell) {
  <div>
    <h3>{swell_title(swell)}</h3>
    <small>{describe_strength(swell.size)}</small>
  </div>
}

pub view Tools() {
  <ToolRow>
    <button disabled={not play.history.can_undo()} on.click={play.take_back()}>
      <Icon name={icons.undo_2}/>"Undo"
    </button>
    <button disabled={not play.history.can_redo()} on.click={play.redo()}>
      <Icon name={icons.redo_2}/>"Redo"
    </button>
    <button disabled={not play.history.can_undo()} on.click={play.start_over()}>
      <Icon name={icons.rotate_ccw}/>"Restart"
    </button>
    <button disabled={play.prospect is none} on.click={show_hint()}>
      <Icon name={icons.lightbulb}/>"Hint"
    </button>
  </ToolRow>
}

pub view ToolRow(children: view(), ...div) {<div class="tools" ...>children()</div>}
