// Finds the map's squares on the screen. Its figures are its own, so that it can check the page's.
import test_tabs { BoundingBox, BrowserTab, TestColor, css }

// The picture is 9 squares by 7, with this many squares of sea on each side.
const margin = 1.25
const picture_width = 9.0 + 2.0 * margin
const picture_height = 7.0 + 2.0 * margin

pub const height_over_width = picture_height / picture_width

// It takes positions in squares, from the northwest corner of A1.
pub type Ruler { tab: BrowserTab, picture: BoundingBox }

pub fn Ruler.new(tab: BrowserTab) -> Ruler { Ruler { tab, picture: tab.bounding_box(css("#map")) } }

// The side of a square, in the page's pixels.
pub fn Ruler.square(self) -> F64 { @picture.width / picture_width }

// The page's pixels from the picture's left or top edge to a position.
pub fn Ruler.pixels_to(self, position: F64) -> F64 { (position + margin) * @square() }

// The 63 squares, from A1 to I7, in the window.
pub fn Ruler.all_squares(self) -> BoundingBox {
  BoundingBox {
    x: @picture.x + @pixels_to(0.0),
    y: @picture.y + @pixels_to(0.0),
    width: 9.0 * @square(),
    height: 7.0 * @square(),
  }
}

// The canvas is "#seabed", or "#map", which lies over it.
pub fn Ruler.color_at(self, canvas: Str, x: F64, y: F64) -> TestColor {
  @tab.color_at(css(canvas), @pixels_to(x), @pixels_to(y))
}

pub fn Ruler.point_at(self, x: F64, y: F64) {
  @tab.point_at(css("#map"), @pixels_to(x), @pixels_to(y))
}
