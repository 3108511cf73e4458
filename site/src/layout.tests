// These measure the page, so they run in Chromium.
import test_tabs { BoundingBox, BrowserTab, css, open_blank_tab, wait }

with test_tabs

data Phone { tab: BrowserTab, width: Int, height: Int }

fn open_phone(width: Int, height: Int, address: Str) -> Phone {
  tab = open_blank_tab()
  tab.add_touch_screen()
  tab.resize(width, height)
  tab.set_frame_rate(1)
  tab.visit(address)
  Phone { tab, width, height }
}

// The map's 63 squares, from A1 to I7. The picture has a margin of 1.25 squares on each side.
fn Phone.squares(self) -> BoundingBox {
  map = @tab.bounding_box(css("#map"))
  square = map.width / 11.5
  BoundingBox {
    x: map.x + 1.25 * square,
    y: map.y + 1.25 * square,
    width: 9.0 * square,
    height: 7.0 * square,
  }
}

// The squares, the twelve buttons and each of the targets are wholly in view, with the page not
// scrolled, and none covers another.
fn Phone.expect_in_view(self, targets: [Text]) {
  buttons = @tab.bounding_boxes(css(".swells button"))
  expect buttons.size == 12 and @tab.bounding_box(css(".page")).y == 0.0
  boxes = buttons + [@squares()] + targets.flat_map(target => @tab.bounding_boxes(target))
  for index, box in boxes {
    expect box.x >= 0.0 and box.x + box.width <= F64(@width)
    expect box.y >= 0.0 and box.y + box.height <= F64(@height)
    expect boxes[..index].filter(other => other.overlaps(box)) == []
  }
}

test "a phone on its side shows the map, its buttons, a warning and Undo, and then the card" {
  (width, height) = each((844, 390), (667, 375))
  phone = open_phone(width, height, "/?reef=12")
  expect phone.tab.texts(css(".forecast strong")) == ["It would bury the coral at E6!"]
  phone.expect_in_view([css(".forecast strong"), "Undo"])
  phone.tab.tap("Small swell from the west")
  wait(4s)
  phone.expect_in_view([css(".ending"), "Undo"])
  phone.expect_in_view(["Take it back"])
}
