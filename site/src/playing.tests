// Helpers for the page tests.
import test_tabs { BrowserTab, TestColor, css, open_tab, wait }
import ./rules/point { Point }

// Few frames and a small window keep a whole game quick.
pub fn open_game() -> BrowserTab {
  tab = open_tab("/")
  tab.resize(1000, 640)
  tab.set_frame_rate(4)
  wait(500ms)
  tab
}

// The canvas's pixel for a place in the hive. The scene is 940 by 690, and is centered.
pub fn pixel_of(tab: BrowserTab, place: Point) -> Point {
  box = tab.bounding_box(css("#hive"))
  Point { x: box.width, y: box.height } / 2.0 + place * min(box.width / 940.0, box.height / 690.0)
}

pub fn color_of(tab: BrowserTab, place: Point) -> TestColor {
  pixel = pixel_of(tab, place)
  tab.color_at(css("#hive"), pixel.x, pixel.y)
}

pub fn text_of(tab: BrowserTab, selector: Str) -> Text { tab.texts(css(selector)).join(" | ") }
