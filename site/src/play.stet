// The state of play.
import router
import extra/undo
import widgets/toasts
import ./address
import ./collection
import ./drafting
import ./kept
import ./progress
import ./roll { Roll }
import ./rules/charts { charts }
import ./rules/draft { Draft }
import ./rules/game { Game }
import ./rules/island { largest_island }
import ./rules/pilot { Advice, advise }
import ./rules/prospect { Prospect, prospect_of }
import ./rules/swell { Swell }
import ./rules/venue { Venue }
import ./sound

// These two change only when a reef is opened.
pub var venue = Venue.numbered(1)
pub live chart = @venue.chart()

// These two also follow a name or a par that another tab gives the draft during a trial.
pub live draft_on_trial: Draft? = @venue.draft_on_trial(drafting.draft)
pub live reef_name: Text = @draft_on_trial?.name else @chart.name

pub var game = charts[0].new_game()

// Restart works by undoing, so no step may be forgotten.
pub var history = undo.History<Game>.new(max_steps: Size.largest())

// Whether a move has been made since the reef was opened.
pub var has_moved = false

const first_aim = Swell { side: :west, size: :small }

// The swell whose forecast is on the map.
pub var aim = first_aim

// A swell that's still crossing the map. `game` and the bests already have its result, and
// `before` and `best_before` are what the page goes on showing until the wave has passed.
pub data Rolling { before: Game, best_before: Size?, roll: Roll, began: MonotonicTime }

pub var rolling: Rolling? = none

// The hint that's showing, and the route of the last one that had a route.
pub var advice: Advice? = none
var advised_route = List<Swell>()

pub live shown = @rolling?.before else @game
pub live outcome = @shown.outcome()
pub live island = largest_island(@shown.reef)

live best: Size? = progress.best_at(@venue)
pub live shown_best = if @rolling is some(rolling) { rolling.best_before } else { @best }

pub live prospect: Prospect? = if @rolling is none and @outcome == :building {
  prospect_of(@game, @aim)
} else {
  none
}

pub live hinted_swell: Swell? = if @advice is some(:follow(route)) {
  route.get(@game.swells.size)
} else {
  none
}

task follow_address {
  restart on address.reef, address.screen

  // The message outlasts only the move to the first unfinished reef, since later addresses are
  // sound.
  if router.arrival != :replaced { report_damage.stop() }
  if address.reef is some(wanted) {
    return open(if address.screen == :trial { :trial(drafting.draft) } else { wanted.venue() })
  }

  if address.is_damaged { report_damage() }
  router.replace("?reef={progress.first_unfinished()}")
}

action report_damage() {
  restart if running

  message = "That address is damaged, so its reef can't be opened."
  _ = await toasts.show_with_button(message, "OK", kind: :error, duration: 0s)
}

fn open(wanted: Venue) {
  leave_position()
  @venue = wanted
  @game = @chart.new_game()
  @history.clear()
  if kept.game_on(wanted)?.resume(@game) is some(resumed) {
    for earlier in resumed.earlier { @history.record(earlier) }
    @game = resumed.game
  }

  @has_moved = false
  @aim = first_aim
  @advised_route = []
}

// Only a move is kept, so a key that changes nothing leaves another tab's game alone.
fn keep_move() {
  @has_moved = true
  kept.keep(@venue, @game)
}

pub fn aim_at(swell: Swell) { @aim = swell }

// A swell that's sent while another is rolling cuts that one short.
pub fn send(swell: Swell) {
  before = copy @game
  best_before = @best
  if not @game.send(swell) { return }
  @history.record(before)
  keep_move()
  if @venue is :drawn(shared) { collection.put_first(shared) }
  @aim = swell
  @advice = none
  is_finished = @game.outcome() == :nesting
  if is_finished { progress.record(@venue, @game) }
  roll = Roll(before.reef, swell)
  sound.play_swell(roll, is_finished)
  if not prefers_stillness() { show_roll(before, best_before, roll) }
}

pub fn prefers_stillness() -> Bool { Window.matches_media("(prefers-reduced-motion: reduce)") }

action show_roll(before: Game, best_before: Size?, roll: Roll) {
  restart if running

  length = Duration.from_ms((roll.length() * 1000.0).to_int_clamped(0, 10_000))
  @rolling = Rolling { before, best_before, roll, began: Clock.monotonic() }
  await sleep(length)
  @rolling = none
}

// Drops whatever belonged to the position that the player is leaving.
fn leave_position() {
  show_roll.stop()
  sound.stop()
  @rolling = none
  @advice = none
}

pub fn take_back() {
  leave_position()
  if @history.undo(edit @game) { keep_move() }
}

pub fn redo() {
  if not @history.can_redo() { return }
  leave_position()
  @history.redo(edit @game)
  keep_move()
}

// Starting over undoes every swell, so Redo can bring them back.
pub fn start_over() {
  leave_position()
  if not @history.can_undo() { return }
  while @history.can_undo() { @history.undo(edit @game) }
  keep_move()
}

pub fn ask_for_hint() {
  if @prospect is none { return }
  known = if @venue is :trial(draft) { progress.shortest_win(draft) else [] } else { @chart.route }

  @advice = advise(@game, known, @advised_route)
  if @advice is some(:follow(route)) { @advised_route = route }
}
