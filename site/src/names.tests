// These read the names that are drawn on the canvases, from their pixels. Fonts differ between
// machines, so each mark is taken for whichever of some rough pictures it's most like.
import test_tabs { BrowserTab, css, wait }
import ./ruler { Ruler }
import ./tabs { open_page }

with test_tabs

const letters = "ABCDEFGHI"
const digits = "1234567"

// Each is 5 points across and 7 down, and is stretched over a mark's ink.
const pictures = """
  ..#.. ####. .#### ####. ##### ##### .#### #...# ..#.. .##.. ####. ####. ..##. ##### .#### #####
  .###. #..## ##... #..## ##... ##... ##... #...# ..#.. ###.. ...## ...## .###. ##... ##... ...##
  .#.#. #..## #.... #...# ##... ##... #.... #...# ..#.. .##.. ...## ...## .#.#. ####. ####. ...#.
  .#.#. ####. #.... #...# ##### ##### #..## ##### ..#.. .##.. ..##. .###. #..#. ...## ##.## ..##.
  ##### #...# #.... #...# ##... ##... #...# #...# ..#.. .##.. .##.. ...## ##### ...## #...# ..#..
  ##.## #..## ##... #..## ##... ##... ##..# #...# ..#.. .##.. ##... ...## ...#. ...## ##.## .##..
  #...# ####. .#### ####. ##### ##... .#### #...# ..#.. ##### ##### ####. ...#. ####. .###. .#...
  """

// Which points of a patch of canvas have ink on them, as columns from left to right.
type Ink = List<List<Bool>>

// The ink is pale, and the ground is dark. The patch's middle and size are in the page's pixels.
fn ink_at(tab: BrowserTab, canvas: Str, x: F64, y: F64, width: F64, height: F64) -> Ink {
  List.filled_by(width.to_int_clamped(0, 99), across => {
    List.filled_by(height.to_int_clamped(0, 99), down => {
      tab.color_at(css(canvas), x - width / 2.0 + F64(across), y - height / 2.0 + F64(down)).r > 95
    })
  })
}

// The marks in a patch, from left to right. Blank columns part them.
fn marks_in(ink: Ink) -> List<Ink> {
  var marks: List<Ink> = [[]]
  for column in ink {
    if column.has(true) { marks[marks.size - 1].push(column) } else { marks.push([]) }
  }

  marks.filter(mark => not mark.is_empty())
}

// How many of a mark's points differ from a character's picture.
fn distance(mark: Ink, character: u8) -> Int {
  index = (letters + digits).bytes.find(character) else panic("there's no picture of that")
  picture = pictures.lines().map(line => Text(line[6 * index..6 * index + 5]))
  top = mark.filter_map(column => column.find(true)).min() else 0
  bottom = mark.filter_map(column => column.find_last_where(is_inked => is_inked)).max() else 0

  // An I that was stretched sideways would be a block.
  is_narrow = 2 * mark.size < bottom - top
  var count = 0
  for x, column in mark {
    across = if is_narrow { 2 } else { (2 * x + 1) * 5 / (2 * mark.size) }
    for y in top..=bottom {
      row = picture[(2 * (y - top) + 1) * 7 / (2 * (bottom - top + 1))]
      if column[y] != (row[across] == '#') { count += 1 }
    }
  }

  count
}

// The first mark is read as a letter, and any others as digits.
fn name_in(ink: Ink) -> Text {
  var name = ""
  for mark in marks_in(ink) {
    choices = if name.is_empty() { letters } else { digits }
    name.push(choices.bytes.min_by(character => distance(mark, character)) else '?')
  }

  name
}

test "the letters over the map read A to I from west to east" {
  set_time_limit(120s)
  tab = open_page("/?reef=12", size: (1500, 1100))
  wait(2s)
  ruler = Ruler(tab)
  side = 0.2 * ruler.square()
  names = List.filled_by(9, column => {
    (x, y) = (ruler.pixels_to(F64(column) + 0.5), ruler.pixels_to(-0.17))
    name_in(ink_at(tab, "#seabed", x, y, side, side))
  })

  expect names.join(" ") == "A B C D E F G H I"
}

test "the side view names the squares of the lane that the words are about" {
  set_time_limit(120s)
  (aim, heading, expected) = each(
    ("Small swell from the west", "Row 6", "A6 B6 C6 D6 E6 F6 G6 H6 I6"),
    ("Small swell from the south", "Column E", "E1 E2 E3 E4 E5 E6 E7"),
  )

  // On a tablet the side view is at its largest.
  tab = open_page("/?reef=12", size: (800, 1400))
  tab.hover(aim)
  wait(2s)
  expect tab.texts(css(".side-view h3")) == ["{heading}, from the side"]

  // It's 10 units wide, and its squares share the middle 8.4.
  unit = tab.bounding_box(css("#section")).width / 10.0
  count = expected.words().list().size
  names = List.filled_by(count, step => {
    x = (0.8 + 8.4 * (F64(step) + 0.5) / F64(count)) * unit
    name_in(ink_at(tab, "#section", x, 4.08 * unit, 0.56 * unit, 0.34 * unit))
  })

  expect names.join(" ") == expected
}
