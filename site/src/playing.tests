// Helpers for the page tests.
import test_tabs { BrowserTab, TestColor, css, open_blank_tab, open_tab, wait }
import ./colors { is_about }
import ./rules/comb { cell_offsets }
import ./rules/point { Point }

// Few frames and a small window keep a whole game quick.
pub fn open_game() -> BrowserTab {
  tab = open_tab("/")
  tab.resize(1000, 640)
  tab.set_frame_rate(4)
  wait(500ms)
  tab
}

pub fn open_touch_screen(width: Int, height: Int, pixel_ratio: F64 = 1.0) -> BrowserTab {
  tab = open_blank_tab()
  tab.add_touch_screen()
  tab.resize(width, height, pixel_ratio: pixel_ratio)
  tab.visit("/")
  tab.set_frame_rate(4)
  tab
}

// The canvas's pixel for a place in the hive. The scene is 940 by 690, and is centered. It lies
// on its side in a tall canvas.
pub fn pixel_of(tab: BrowserTab, place: Point) -> Point {
  box = tab.bounding_box(css("#hive"))
  middle = Point { x: box.width, y: box.height } / 2.0
  if box.height > box.width {
    middle + Point { x: place.y, y: place.x } * min(box.height / 940.0, box.width / 690.0)
  } else {
    middle + place * min(box.width / 940.0, box.height / 690.0)
  }
}

pub fn color_of(tab: BrowserTab, place: Point) -> TestColor {
  pixel = pixel_of(tab, place)
  tab.color_at(css("#hive"), pixel.x, pixel.y)
}

pub fn text_of(tab: BrowserTab, selector: Str) -> Text { tab.texts(css(selector)).join(" | ") }

pub fn numbers_in(text: Str) -> List<Int> {
  text.replace(",", " ").words().list().filter_map(word => word.to_int())
}

pub fn point_at(tab: BrowserTab, place: Point) {
  pixel = pixel_of(tab, place)
  tab.point_at(css("#hive"), pixel.x, pixel.y)
}

// Clicks in the hive, and then takes the pointer away so that no preview is painted.
pub fn click_at(tab: BrowserTab, place: Point) {
  point_at(tab, place)
  tab.pointer_down()
  tab.pointer_up()
  tab.hover(css("h1"))
  wait(500ms)
}

// Whether the cage's brass rim shows on all four sides of a place.
pub fn is_cage_at(tab: BrowserTab, place: Point) -> Bool {
  [0.4, 2.0, 3.5, 5.1].all(
    angle => is_about(color_of(tab, place + point.polar(angle, 41.0)), 243, 201, 92)
  )
}

// Where the cells are painted, in a piece that has its middle here. A piece is drawn a little
// small.
pub fn cells_round(middle: Point) -> List<Point> {
  cell_offsets.map(offset => middle + offset * 0.972)
}

// The spot in each of those cells where its floor, or its honey, has its own color.
pub fn floors_round(middle: Point) -> List<Point> {
  cells_round(middle).map(cell => cell + Point { x: 1.5, y: 3.0 })
}

pub fn release_queen(tab: BrowserTab) {
  tab.click("Open the cage")
  tab.click("Release her")
}

// Whether the bee under the glass is painted with golden fur.
pub fn is_portrait_golden(tab: BrowserTab) -> Bool {
  tab.color_at(css(".glass canvas"), 49.0, 39.0).r > 200
}

// How much of a bar each of its parts fills, in percent.
pub fn fills_of(tab: BrowserTab, bar: Str) -> List<Int> {
  whole = tab.bounding_box(css(bar)).width
  tab.bounding_boxes(css("{bar} span"))
    .map(part => (100.0 * part.width / whole).round().to_int_clamped(0, 999))
}
