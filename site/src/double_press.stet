// Tells the rest of a double click or tap from a press that's meant. Stet drops most such clicks by
// itself, but not all, and a square is edited as soon as the pointer goes down.
import browser

// In milliseconds and pixels. A finger seldom lands twice on the same spot.
const longest_gap = 500.0
const widest_slip = 40.0

// The end of the latest press, if it was off the drawing screen, and so may have brought that up.
// Presses that could edit are passed over, so that a triple click's last is dropped too.
var release: PointerEvent? = none

pub fn note_release(event: PointerEvent) {
  pressed = browser.event_of(event.handle)?.target?.as<Element>() else return
  if pressed.closest(".drawing :is(.squares, .tools)") is not none { return }
  @release = if pressed.closest(".drawing") is none { event } else { none }
}

// Whether this press follows, at once and in the same place, one on something that has gone since.
pub fn is_blind(press: PointerEvent) -> Bool {
  first = @release else return false
  press.time_stamp - first.time_stamp < longest_gap
    and (press.client_x - first.client_x).abs() < widest_slip
    and (press.client_y - first.client_y).abs() < widest_slip
}
