// What has to hold on any screen of at least 320 by 330, or at least 568 by 280.
import random
import test_tabs { BoundingBox, BrowserTab, css, wait }
import ./cottage { cage_start, middle_nursery, top_larder }
import ./luck { Luck }
import ./playing {
  is_cage_at, numbers_in, open_game, open_touch_screen, pixel_of, release_queen, text_of,
}
import ./rules/apiary
import ./rules/breed { Stock }
import ./rules/point { Point }
import ./twin { KnownLuck }

with test_tabs, Luck = KnownLuck()

data Screen { tab: BrowserTab, width: F64, height: F64 }

fn Screen.new(width: Int, height: Int) -> Screen {
  Screen {
    tab: open_touch_screen(width, height, pixel_ratio: 2.0),
    width: F64(width),
    height: F64(height),
  }
}

fn Screen.resize(edit self, width: Int, height: Int) {
  @tab.resize(width, height)
  (@width, @height) = (F64(width), F64(height))
}

fn Screen.box(self, selector: Str) -> BoundingBox { @tab.bounding_box(css(selector)) }
fn Screen.scrolled(self) -> F64 { -@box("html").y }
fn Screen.scroll_range(self) -> F64 { max(@box("html").height - @height, 0.0) }

// It stops short if the page does.
fn Screen.scroll_to(self, goal: F64) { @tab.scroll_by(css("html"), 0.0, goal - @scrolled()) }

fn Screen.shows(self, box: BoundingBox) -> Bool {
  0.0 <= box.x and box.x + box.width <= @width and 0.0 <= box.y and box.y + box.height <= @height
}

// Follows a path through the hive. The steps name the page, or they'd scroll the canvas into view.
fn Screen.touch(self, path: [Point]) {
  hive = @box("#hive")
  for i, place in path {
    at = pixel_of(@tab, place) + Point { x: hive.x, y: hive.y + @scrolled() }
    if i == 0 {
      @tab.finger_down(css("html"), at.x, at.y)
    } else {
      @tab.finger_move(css("html"), at.x, at.y)
    }
  }

  @tab.finger_up()
  wait(250ms)
}

// Swipes across this part of the screen, to scroll down or else up. It says whether the page did.
fn Screen.swipe(self, part: BoundingBox, down: F64) -> Bool {
  earlier = @scrolled()
  x = part.x + part.width / 2.0
  from = part.y + if down > 0.0 { part.height - 1.0 } else { 1.0 }
  @tab.finger_down(css("html"), x, earlier + from)
  @tab.finger_move(css("html"), x, earlier + (from - down).clamp(1.0, @height - 1.0))
  @tab.finger_up()
  (@scrolled() - earlier) * down > 0.0
}

// Whether a corner of the screen, 44 pixels each way, is off the hive and scrolls the page.
fn Screen.swipe_a_corner(self, down: F64) -> Bool {
  hive = @box("#hive")
  tops = if down > 0.0 { [@height - 44.0, 0.0] } else { [0.0, @height - 44.0] }
  [0.0, @width - 44.0]
    .flat_map(x => tops.map(y => BoundingBox { x, y, width: 44.0, height: 44.0 }))
    .any(corner => not corner.overlaps(hive) and @swipe(corner, down))
}

// Swipes until the whole of this shows, or else fails the test.
fn Screen.swipe_to(self, selector: Str) {
  for _ in 0..20 {
    box = @box(selector)
    if @shows(box) { return }
    expect @swipe_a_corner(if box.y < 0.0 { -100.0 } else { 100.0 })
  }

  panic("no swipes brought {selector} into view")
}

test "on a sideways phone, swipes reach every control for free, and a drag still moves the cage" {
  set_time_limit(2m)
  (width, height) = each((802, 293), (740, 280), (568, 280))
  screen = Screen(width, height)
  tab = screen.tab
  for start in [173.0, 200.0, 2000.0] {
    for control in [".tools", ".queen button", "[aria-label=Pause]"] {
      screen.scroll_to(start)
      screen.swipe_to(control)
    }
  }

  wait(2s)
  expect text_of(tab, ".day, .moves") == "Day 1 | 4 moves left" and is_cage_at(tab, cage_start)
  expect tab.attribute(css(".dial"), "style") == "--turned: 0%;"

  screen.scroll_to(173.0)
  screen.touch([cage_start, middle_nursery])
  expect text_of(tab, ".moves") == "2 moves left" and screen.scrolled() == 173.0
  expect is_cage_at(tab, middle_nursery)
}

// The smallest screens, those on each side of a change of layout, and others that are drawn. A
// test is run four times, with a quarter of them each time.
fn many_sizes() -> List<(Int, Int)> {
  var sizes = [320, 385, 456, 568, 641, 832, 833, 1280].flat_map(width => {
    [280, 330, 496, 497, 608, 609, 1100].map(height => (width, height))
  })

  var rng = random.new(1)
  for _ in 0..40 { sizes.push((320 + rng.below(700), 280 + rng.below(400))) }
  for _ in 0..20 { sizes.push((320 + rng.below(1600), 280 + rng.below(1000))) }
  sizes.retain(((width, height)) => width >= 568 or height >= 330)
  share = each(0..4)
  sizes.chunks(4).list().filter_map(four => four.get(share))
}

test "on any screen, a swipe scrolls the page away from the hive, either way, and makes no move" {
  set_time_limit(4m)
  var screen = Screen(320, 330), stuck = List<(Int, Int)>()
  for (width, height) in many_sizes() {
    screen.resize(width, height)
    for down in [-40.0, 40.0] {
      // The least room is left round the hive when it's in the middle of the screen.
      hive = screen.box("#hive")
      screen.scroll_to(screen.scrolled() + hive.y + (hive.height - screen.height) / 2.0)
      room = if down < 0.0 { screen.scrolled() } else { screen.scroll_range() - screen.scrolled() }
      if room >= 1.0 and not screen.swipe_a_corner(down) { stuck.push((width, height)) }
    }
  }

  expect stuck == [] and text_of(screen.tab, ".moves") == "4 moves left"
}

// A square round each piece of comb in these hives, on the screen. A piece reaches 92 units.
fn Screen.comb_of(self, stocks: [Stock]) -> List<BoundingBox> {
  hive = @box("#hive")
  middle = pixel_of(@tab, Point {})
  step = pixel_of(@tab, Point { x: 1.0 }) - middle
  reach = 92.0 * step.length()
  stocks.flat_map(apiary.pieces_of).map(piece => {
    at = middle + step * piece.at.x + Point { x: step.y, y: step.x } * piece.at.y
    BoundingBox {
      x: hive.x + at.x - reach,
      y: hive.y + at.y - reach,
      width: 2.0 * reach,
      height: 2.0 * reach,
    }
  })
}

fn Screen.is_undo_on_comb(self, stocks: [Stock]) -> Bool {
  button = @box(".undo")
  @comb_of(stocks).any(piece => piece.overlaps(button))
}

fn Screen.start_summer(self) {
  release_queen(@tab)
  @tab.tap("Pause")
  @tab.tap("Harvest")
}

fn Screen.jar(self) -> Int { numbers_in(text_of(@tab, ".jar"))[0] }

test "on a split screen \"Undo harvest\" covers no comb, and a tap on the comb undoes nothing" {
  set_time_limit(2m)
  (width, height) = each((393, 360), (360, 330), (412, 380))
  screen = Screen(width, height)
  for control in ["Hives", "The old chimney", "Begin"] { screen.tab.click(control) }
  screen.start_summer()
  screen.scroll_to(0.0)
  hive = screen.box("#hive")
  foot_to_foot = (hive.y + hive.height - screen.height).ceil()
  screen.scroll_to(foot_to_foot)
  (second_larder, by_the_left_door) =
    (Point { x: -118.6, y: -205.4 }, Point { x: -355.9, y: 205.4 })
  screen.touch([second_larder])
  kept = screen.jar()
  expect kept > 80 and screen.shows(screen.box("#hive")) and screen.shows(screen.box(".undo"))

  for step in 0..20 {
    screen.scroll_to(25.0 * F64(step))
    expect not screen.is_undo_on_comb([Stock.soot])
  }

  screen.scroll_to(foot_to_foot)
  screen.touch([by_the_left_door])
  expect screen.jar() >= kept
}

// The two ends of the scrolling that has the whole comb in view, if the screen is high enough.
fn Screen.scrolls_to_comb(self) -> [F64; 2] {
  pieces = @comb_of(Stock.all)
  top = pieces.map(piece => piece.y).min() else panic("there's no comb")
  foot = pieces.map(piece => piece.y + piece.height).max() else panic("there's no comb")
  [(@scrolled() + foot - @height).floor(), (@scrolled() + top).ceil()]
}

test "on any screen, \"Undo harvest\" covers no comb of any hive, and no control" {
  set_time_limit(4m)
  var screen = Screen(320, 330), covered = Set<(Int, Int)>()
  screen.start_summer()
  for (width, height) in many_sizes() {
    screen.resize(width, height)
    [first, last] = screen.scrolls_to_comb()
    for goal in [0.0, first, last, last + 100.0, last + 300.0] {
      screen.scroll_to(goal)
      button = screen.box(".undo")
      controls = screen.tab.bounding_boxes(css("button:not(.undo), .moves"))
      if screen.is_undo_on_comb(Stock.all) or controls.any(other => other.overlaps(button)) {
        covered.add((width, height))
      }
    }
  }

  expect covered == Set()
}

test "on upright tablets and short phones \"Undo harvest\" shows unscrolled, and a tap works" {
  set_time_limit(2m)
  (width, height) = each((744, 1047), (712, 1138), (800, 1180), (360, 512), (320, 454))
  screen = Screen(width, height)
  screen.start_summer()
  screen.scroll_to(0.0)
  screen.touch([top_larder])
  expect screen.jar() > 80 and screen.scrolled() == 0.0 and screen.shows(screen.box(".undo"))
  screen.tab.tap("Undo harvest")
  expect screen.jar() == 0 and text_of(screen.tab, ".moves") == "4 moves left"
  for part in ["html", ".tool-bar", ".undo"] {
    expect not screen.tab.overflows_horizontally(css(part))
  }
}

test "where there's room for it, the hive gives up nothing to the controls" {
  (width, height, across, down) =
    each((340, 740, 324.0, 436.0), (390, 664, 374.0, 360.0), (1280, 800, 898.0, 590.0))
  screen = Screen(width, height)
  screen.start_summer()
  expect screen.box("#hive").width >= across and screen.box("#hive").height >= down
}

test "on any screen, all of \"Undo harvest\" shows unscrolled, and whenever the whole comb does" {
  set_time_limit(4m)
  tab = if each(true, false) { open_touch_screen(1000, 640) } else { open_game() }
  var screen = Screen { tab, width: 1000.0, height: 640.0 }, cut_off = Set<(Int, Int)>()
  screen.start_summer()
  for (width, height) in many_sizes() {
    screen.resize(width, height)
    [first, last] = screen.scrolls_to_comb()
    for goal in [last, first, 0.0] {
      screen.scroll_to(goal)
      if not screen.shows(screen.box(".undo")) { cut_off.add((width, height)) }
    }

    expect not tab.overflows_horizontally(css("html"))
  }

  expect cut_off == Set()
}
