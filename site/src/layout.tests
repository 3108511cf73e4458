// These measure the page, so they run in Chromium.
import test_tabs { BoundingBox, BrowserTab, css, wait }
import ./drawer { refusal, use_on, win_trial }
import ./player { address_of, send_route, tally }
import ./ruler { Ruler, height_over_width }
import ./rules/draft { Draft }
import ./rules/game { Game }
import ./rules/helpers { draft_of, steps }
import ./rules/island { largest_island }
import ./rules/prospect { prospect_of }
import ./rules/swell { Swell, every_swell }
import ./rules/uncharted { chart_for }
import ./saves { keep_by_hand, logbook_key, store_draft }
import ./tabs { WindowSize, open_page }
import ./words { describe_danger, describe_prospect, swell_title }

with test_tabs

// The squares, the twelve buttons and each of the targets are wholly in view, with the page not
// scrolled, and none covers another.
fn expect_in_view(tab: BrowserTab, size: WindowSize, targets: [Text]) {
  buttons = tab.bounding_boxes(css(".swells button"))
  expect buttons.size == 12
  expect_with_squares(tab, size, buttons + targets.flat_map(target => tab.bounding_boxes(target)))
}

fn expect_with_squares(tab: BrowserTab, size: WindowSize, others: [BoundingBox]) {
  (width, height) = size
  expect tab.bounding_box(css(".page")).y == 0.0
  boxes = others + [Ruler(tab).all_squares()]
  for index, box in boxes {
    expect box.x >= 0.0 and box.x + box.width <= F64(width)
    expect box.y >= 0.0 and box.y + box.height <= F64(height)
    expect boxes[..index].filter(other => other.overlaps(box)) == []
  }
}

test "a phone on its side shows the map, its buttons, a warning and Undo, and then the card" {
  size = each((844, 390), (667, 375))
  tab = open_page("/?reef=12", size: size, has_touch: true)
  expect tab.texts(css(".forecast strong")) == ["It would bury the coral at E6!"]
  expect_in_view(tab, size, [css(".forecast strong"), "Undo"])
  tab.tap("Small swell from the west")
  wait(4s)
  expect_in_view(tab, size, [css(".ending"), "Undo"])
  expect_in_view(tab, size, ["Take it back"])
}

fn wordiest_swell(game: Game) -> Swell {
  island = largest_island(game.reef).size
  every_swell.max_by(swell => {
    prospect = prospect_of(game, swell)
    danger = if prospect.buried.is_empty() { "" } else { describe_danger(prospect) }
    describe_prospect(prospect, island).size + danger.size
  }) else panic("there are twelve swells")
}

fn expect_play_in_view(tab: BrowserTab, size: WindowSize) {
  expect_in_view(tab, size, [
    css(".forecast h3, .forecast p, .ending"),
    css(".tally"),
    css(".tools button"),
  ])
  expect not tab.overflows_horizontally(css("html, .tally, .tools, .forecast, .ending"))

  // Nor may the map be shrunk to nothing to make room.
  expect tab.bounding_box(css("#map")).height >= 0.75 * F64(size.1)
}

// At each step of a game, it brings up a hint and the longest forecast, and any burial's card.
test "on any phone on its side, all that's needed to play stays in view through a game" {
  set_time_limit(120s)
  (width, height, number) = each(
    (568, 320, 3),
    (640, 360, 10),
    (667, 375, 12),
    (667, 375, 1),
    (740, 360, 13),
    (844, 390, 11),
    (956, 440, 8),
  )
  size = (width, height)
  tab = open_page("/?reef={number}", size: size, has_touch: true, is_still: true)
  var game = chart_for(number).new_game()
  for swell in chart_for(number).route {
    tab.press("h")
    tab.focus(swell_title(wordiest_swell(game)))
    expect_play_in_view(tab, size)
    if every_swell.first_where(it => game.after(it).outcome() == :coral_buried) is some(harmful) {
      tab.press_in(swell_title(harmful), "enter")
      expect tab.is_visible("The coral is buried")
      expect_play_in_view(tab, size)
      tab.press("z")
    }

    tab.press_in(swell_title(swell), "enter")
    game.send(swell)
  }

  expect tab.is_visible("Next reef")
  expect_play_in_view(tab, size)
}

// These were measured before there was a layout for a phone on its side.
test "upright phones, tablets and laptops keep their layout" {
  (width, height, map) = each(
    (390, 844, (0, 390)),
    (320, 568, (0, 320)),
    (768, 1024, (10, 749)),
    (1024, 600, (20, 616)),
    (1280, 720, (71, 770)),
  )
  tab = open_page("/?reef=12", size: (width, height), has_touch: true)
  box = tab.bounding_box(css("#map"))
  expect (box.x.round(), box.width.round()) == (F64(map.0), F64(map.1))
}

test "the tally has room for a best, however narrow the screen" {
  size = each((320, 568), (568, 320), (667, 375), (1280, 720))
  tab = open_page("/?reef=12", size: size, has_touch: true)
  tab.store(:local, logbook_key, `{"fewest_swells":[[12,104]]}`)
  keep_by_hand(tab, 12, "N3 ".repeat(200))
  tab.reload()
  expect tally(tab)[1] == "200 par 6, best 104"
  expect not tab.overflows_horizontally(css("html, .tally, .tally dd"))
  if size.0 > size.1 {
    expect_in_view(tab, size, [css(".forecast p"), css(".tally"), "Undo"])
  }
}

// It comes back with every move, so dismissing it wouldn't do.
test "the message about full storage covers nothing that's needed to play" {
  size = each((844, 390), (667, 375), (390, 844), (1024, 600), (1280, 800), (1920, 1080))
  tab = open_page("/?reef=12", size: size, has_touch: true, is_still: true)
  tab.set_storage_full(true)
  for key in ["enter", "z"] {
    tab.press(key)
    notice = tab.bounding_box(css("#notices"))
    needed = tab.bounding_boxes(css(".stage, .tools, .forecast p, .ending"))
    expect needed.filter(box => box.overlaps(notice)) == []
  }
}

test "all that's needed to draw is in view, and each square's button is over that square" {
  set_time_limit(120s)
  size = each((568, 320), (667, 375), (844, 390), (390, 800), (1024, 600), (1280, 800))
  tab = open_page("/?reef=12&draft=drawing", size: size, has_touch: true)
  tab.click("Copy in Tern Atoll")
  use_on(tab, "Add coral", "F2")
  expect refusal(tab).starts_with("F2 is unchanged")
  needed = css(".rack button, input, .tools button, .guide p, .next-steps button")
  expect_with_squares(tab, size, tab.bounding_boxes(needed))
  expect not tab.overflows_horizontally(css("html, .tools, .rack, .rack button"))

  squares = Ruler(tab).all_squares()
  for (name, column, row) in [("A1", 0.0, 0.0), ("I1", 8.0, 0.0), ("H7", 7.0, 6.0)] {
    box = tab.bounding_box(name)
    expect (box.x - squares.x - column * squares.width / 9.0).abs() < 1.0
    expect (box.y - squares.y - row * squares.height / 7.0).abs() < 1.0
  }
}

test "a par can be typed with the whole map in view, and no field is too narrow for its text" {
  set_time_limit(120s)
  size = each((568, 320), (844, 390), (390, 800))
  tab = open_page("/?reef=1&draft=drawing", size: size, has_touch: true, is_still: true)
  tab.click("Copy in First Light")
  win_trial(tab, "W1 W1")
  for (text, can_share) in [("30", true), ("1", false), ("31", false)] {
    tab.tap("Par")
    tab.type("Par", text)
    expect tab.value("Par") == text and tab.is_disabled("Share") != can_share
    expect_with_squares(
      tab,
      size,
      tab.bounding_boxes(css("input, .guide p, .next-steps :is(button, p)")),
    )
    expect not tab.overflows_horizontally(css("html, input"))
    tab.press("enter")
  }
}

test "the message about full storage covers nothing that's needed to draw" {
  set_time_limit(120s)
  size = each((844, 390), (667, 375), (390, 800), (1280, 800))
  tab = open_page("/?reef=1&draft=drawing", size: size, has_touch: true)
  tab.set_storage_full(true)
  tab.press("enter")
  notice = tab.bounding_box(css("#notices"))
  needed = tab.bounding_boxes(css(".stage, .tools, .guide p, .next-steps button"))
  expect needed.filter(box => box.overlaps(notice)) == []
}

test "a trial's card fits a phone on its side" {
  set_time_limit(120s)
  size = (568, 320)
  tab = open_page("/?reef=1&draft=drawing", size: size, has_touch: true)
  for target in ["Copy in First Light", "Try it", "Medium swell from the west"] {
    tab.click(target)
    wait(3s)
  }

  expect tab.is_visible("Share")
  expect_play_in_view(tab, size)
}

test "the widest name spills out of nothing" {
  set_time_limit(120s)
  size = each((320, 568), (568, 320), (1280, 720))
  tab = open_page(address_of(steps(name: "W".repeat(30)), "W2"), size: size, has_touch: true)
  tab.press("enter")
  tab.click("Reefs")
  expect not tab.overflows_horizontally(css("html, h2, dialog, .drawn strong"))
}

test "a small window shows the whole map with all that's needed to play, or to draw" {
  set_time_limit(120s)
  size = each((880, 600), (768, 730), (683, 650), (600, 520), (1280, 490))
  tab = open_page("/?reef=2", size: size, is_still: true)
  for swell in every_swell {
    expect_in_view(tab, size, [css(".forecast"), "Undo"])
    tab.hover(swell_title(swell))
  }

  send_route(tab, "S1 W2")
  expect_in_view(tab, size, [css(".ending"), "Undo"])
  tab.visit("/?reef=2&draft=drawing")
  expect_with_squares(tab, size, tab.bounding_boxes(css(".rack button")))
}

fn looks_like(tab: BrowserTab, size: WindowSize, layout: Layout) -> Bool {
  (map, tools) = (tab.bounding_box(css(".stage")), tab.bounding_box(css(".tools")))
  is_masthead_beside = tab.bounding_box(css(".masthead")).x >= map.x + map.width
  is_one_column = tools.y >= map.y + map.height and tools.x < map.x + map.width
  match layout {
    :wide => tools.x >= map.x + map.width and not is_masthead_beside
    :small_window => is_masthead_beside
    :tablet => is_one_column and tools.y + tools.height <= F64(size.1)
    :phone => is_one_column and map.width >= F64(size.0 - 20)
  }
}

test "layouts.css and layout.stet agree about which layout each window has" {
  set_time_limit(120s)
  width = each(390, 599, 600, 768, 896, 897, 1280)
  tab = open_page("/?reef=1", is_still: true)
  for height in [390, 391, 598, 599, 600, 685, 686, 877, 878, 1024, 1025] {
    tab.resize(width, height)
    expect looks_like(tab, (width, height), layout_of(width, height))
  }
}

// The least that's promised, each side of each place where the layout changes, and a large screen.
const widths = [600, 601, 683, 768, 896, 897, 1216, 1217, 1920]
const heights = [480, 481, 599, 600, 685, 686, 736, 737, 877, 878, 1024, 1025]

// A small swell from the north buries nine corals, which makes about the longest forecast.
fn wordy_draft(name: Str) -> Draft {
  draft_of(name, 2, "2o ".repeat(9) + "5* ".repeat(9) + "1 ".repeat(9))
}

// It resizes the window to each height in turn, and expects the whole map to be in view.
fn expect_each_height(tab: BrowserTab, width: Int, check: fn(WindowSize)) {
  for height in heights {
    tab.resize(width, height)
    check((width, height))

    // Nor may the map be shrunk to nothing to make room.
    map = tab.bounding_box(css(".stage"))
    expect map.x >= 0.0 and map.x + map.width <= F64(width)
    expect map.y >= 0.0 and map.y + map.height <= F64(height) and map.width >= 240.0
    expect (map.height - map.width * height_over_width).abs() < 1.0
    expect not tab.overflows_horizontally(css("html"))
  }
}

test "every window from 600 by 480 has room for the map and the most that can be said beside it" {
  set_time_limit(120s)
  width = each(widths)
  name = each("Steps", "W\n".repeat(14) + "WW")
  tab = open_page(address_of(wordy_draft(name), "N2"), size: (width, 480), is_still: true)
  tab.press("h")
  tab.focus("Small swell from the north")
  expect tab.has_text(css(".forecast"), "H2 and I2!") and tab.count(css(".advice")) == 1
  expect_each_height(tab, width, size => expect_in_view(tab, size, [
    css(".forecast"), css(".tools button"),
  ]))

  // On a large map the card floats over the south swells, which are off by then.
  for (swell, title) in [("Small", "The coral is buried"), ("Medium", "Next reef")] {
    tab.resize(width, 480)
    tab.press_in("{swell} swell from the north", "enter")
    expect tab.is_visible(title)
    expect_each_height(tab, width, size => {
      expect_in_view(tab, size, ["Undo"])
      expect_with_squares(tab, size, tab.bounding_boxes(css(".ending, .tools button")))
    })

    tab.press("z")
  }

  store_draft(tab, wordy_draft(name))
  tab.visit("/?reef=1&draft=drawing")
  expect_each_height(
    tab,
    width,
    size => expect_with_squares(
      tab,
      size,
      tab.bounding_boxes(css(".rack button, input, .tools button, .next-steps button")),
    ),
  )
}

test "the map stands still under the pointer, however long the forecast grows" {
  set_time_limit(120s)
  size = each((600, 520), (600, 686), (683, 800), (768, 900), (896, 1025), (897, 600))
  tab = open_page(address_of(wordy_draft("Steps"), "N2"), size: size, is_still: true)
  map = tab.bounding_box(css(".stage"))
  tab.press("h")
  for swell in every_swell {
    tab.hover(swell_title(swell))
    expect tab.bounding_box(css(".stage")) == map
  }
}
