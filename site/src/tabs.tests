// How a test opens the page, when `open_tab` alone won't do.
import test_tabs { BrowserTab, open_blank_tab }

// A width and a height, in the page's pixels.
pub type WindowSize = (Int, Int)

// All of this is set up before the page loads. `stored` has keys and their texts. A page that
// `is_still` has reduced motion, so nothing drifts over its map, and a swell takes effect at once.
// With few frames, a test that plays whole games runs quickly.
pub fn open_page(
  address: Str,
  browser: Str = "tab",
  stored: [(Text, Text)] = [],
  size: WindowSize? = none,
  has_touch: Bool = false,
  is_still: Bool = false,
  frame_rate: Int = 1,
) -> BrowserTab {
  tab = open_blank_tab(browser: browser)
  for (storage_key, text) in stored { tab.store(:local, storage_key, text) }
  if size is some((width, height)) { tab.resize(width, height) }
  if has_touch { tab.add_touch_screen() }
  if is_still { tab.set_reduced_motion(true) }
  tab.set_frame_rate(frame_rate)
  tab.visit(address)
  tab
}
