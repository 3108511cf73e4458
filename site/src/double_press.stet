// Tells the rest of a double click or tap from a press that's meant. Stet drops most such clicks by
// itself, but not all, and a square is edited as soon as the pointer goes down.
import browser

// In milliseconds and pixels. A finger seldom lands twice on the same spot.
const longest_gap = 500.0
const widest_slip = 40.0

// A view says which zone an element is in by its `data-zone`, and the innermost one counts.
pub type Zone =
  // The parts of the drawing screen that edit the draft when they're pressed.
  | editing
  // The rest of that screen.
  | drawing
  // Anywhere else, such as a dialog or the screen of play.
  | elsewhere

// The end of the press that may just have brought up the drawing screen.
var release: PointerEvent? = none

pub fn note_release(event: PointerEvent) {
  match zone_of(event) {
    :elsewhere => @release = event

    // The player has seen the drawing screen, so whatever comes next is meant.
    :drawing => @release = none

    // This may itself have been blind, and then so may a third press that follows it.
    :editing => {}
  }
}

fn zone_of(event: PointerEvent) -> Zone {
  marked = browser.event_of(event.handle)?.target?.as<Element>()?.closest("[data-zone]")
  Zone.from_name(marked?.get_attribute("data-zone") else "") else :elsewhere
}

// Whether this press follows, at once and in the same place, one on something that has gone since.
pub fn is_blind(press: PointerEvent) -> Bool {
  first = @release else return false
  press.time_stamp - first.time_stamp < longest_gap
    and (press.client_x - first.client_x).abs() < widest_slip
    and (press.client_y - first.client_y).abs() < widest_slip
}
