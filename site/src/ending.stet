// The card that comes up when the terns have nested, or coral has been buried.
import icons { Icon }
import router
import ./address
import ./play
import ./progress
import ./rules/game { Stars, stars_for }
import ./sharing { ShareButton }
import ./words { describe_score, describe_trial_win }

pub view Ending() {
  match play.outcome {
    :building => {}
    :nesting => if play.venue is :trial(_) { <TrialWon/> } else { <Nesting/> }
    :coral_buried => <CoralBuried/>
  }
}

view Nesting() {
  live swells = play.shown.swells.size
  live par = play.chart.par()

  <section class="ending" role="status">
    <div>
      <h3>"The terns are nesting " <StarRating stars={stars_for(@swells, @par)}/></h3>
      <p>{describe_score(@swells, @par)}</p>
    </div>
    <button on.click={play.start_over()}>"Play again"</button>
    <button class="primary" autofocus on.click={router.push("?reef={next_reef()}")}>
      "Next reef"
    </button>
  </section>
}

fn next_reef() -> Int {
  if play.venue is :numbered(number) { number + 1 } else { progress.first_unfinished() }
}

view TrialWon() {
  <section class="ending" role="status">
    <div>
      <h3>"The terns are nesting"</h3>
      <p>{describe_trial_win(play.shown.swells.size, sharing.readiness)}</p>
    </div>
    <button on.click={play.start_over()}>"Play again"</button>
    if sharing.readiness is :ready(_) {
      <ShareButton class="primary" autofocus/>
    } else {
      <button class="primary" autofocus on.click={address.go_to(:drawing)}>"Keep drawing"</button>
    }
  </section>
}

view CoralBuried() {
  <section class="ending lost" class.still={not play.has_moved} role="status">
    <div>
      <h3>"The coral is buried"</h3>
      <p>"Rubble landed on living coral. Try another way."</p>
    </div>
    <button class="primary" autofocus on.click={play.take_back()}>"Take it back"</button>
  </section>
}

pub view StarRating(stars: Stars) {
  <span class="stars" role="img" aria-label="{stars} of 3 stars">
    for star in 1..=3 {
      <span class.earned={star <= stars}><Icon name={icons.star}/></span>
    }
  </span>
}
