// What has to hold on any screen of at least 320 by 330, or at least 568 by 280.
import test_tabs { BoundingBox, BrowserTab, css, wait }
import ./luck { Luck }
import ./playing { cage_start, is_cage_at, open_touch_screen, pixel_of, text_of }
import ./rules/point { Point }
import ./twin { KnownLuck }

with test_tabs, Luck = KnownLuck()

data Screen { tab: BrowserTab, width: F64, height: F64 }

fn Screen.new(width: Int, height: Int) -> Screen {
  Screen {
    tab: open_touch_screen(width, height, pixel_ratio: 2.0),
    width: F64(width),
    height: F64(height),
  }
}

fn Screen.box(self, selector: Str) -> BoundingBox { @tab.bounding_box(css(selector)) }
fn Screen.scrolled(self) -> F64 { -@box("html").y }
fn Screen.scroll_range(self) -> F64 { max(@box("html").height - @height, 0.0) }

// It stops short if the page does.
fn Screen.scroll_to(self, goal: F64) { @tab.scroll_by(css("#hive"), 0.0, goal - @scrolled()) }

fn Screen.shows(self, box: BoundingBox) -> Bool {
  0.0 <= box.x and box.x + box.width <= @width and 0.0 <= box.y and box.y + box.height <= @height
}

// Swipes from the middle of this part of the screen, and says whether the page scrolled.
fn Screen.swipe(self, from: BoundingBox, down: F64) -> Bool {
  earlier = @scrolled()
  (x, y) = (from.x + from.width / 2.0, from.y + from.height / 2.0 + earlier)
  @tab.finger_down(css("html"), x, y)
  @tab.finger_move(css("html"), x, y - down)
  @tab.finger_up()
  (@scrolled() - earlier) * down > 0.0
}

// Whether a corner of the screen, 44 pixels each way, is off the hive and scrolls the page.
fn Screen.swipe_a_corner(self, down: F64) -> Bool {
  hive = @box("#hive")
  [0.0, @width - 44.0]
    .flat_map(x => [0.0, @height - 44.0].map(y => BoundingBox { x, y, width: 44.0, height: 44.0 }))
    .any(corner => not corner.overlaps(hive) and @swipe(corner, down))
}

// Swipes until the whole of this shows, or else fails the test.
fn Screen.swipe_to(self, selector: Str) {
  for _ in 0..20 {
    box = @box(selector)
    if @shows(box) { return }
    expect @swipe_a_corner(if box.y < 0.0 { -100.0 } else { 100.0 })
  }

  panic("no swipes brought {selector} into view")
}

test "on a sideways phone, swipes reach every control for free, and a drag still moves the cage" {
  set_time_limit(2m)
  (width, height) = each((802, 293), (740, 280), (568, 280))
  screen = Screen(width, height)
  tab = screen.tab
  for start in [173.0, 200.0, 2000.0] {
    for control in [".tools", ".queen button", "[aria-label=Pause]"] {
      screen.scroll_to(start)
      screen.swipe_to(control)
    }
  }

  wait(2s)
  expect text_of(tab, ".day, .moves") == "Day 1 | 4 moves left" and is_cage_at(tab, cage_start)
  expect tab.attribute(css(".dial"), "style") == "--turned: 0%;"

  screen.scroll_to(173.0)
  nursery = Point { y: 68.5 }
  (from, to) = (pixel_of(tab, cage_start), pixel_of(tab, nursery))
  tab.finger_down(css("#hive"), from.x, from.y)
  tab.finger_move(css("#hive"), to.x, to.y)
  tab.finger_up()
  wait(250ms)
  expect text_of(tab, ".moves") == "2 moves left" and screen.scrolled() == 173.0
  expect is_cage_at(tab, nursery)
}
