// What has to hold on any screen of at least 320 by 330, or at least 568 by 280. Every test of the
// layout is here.
import random
import test_tabs { BoundingBox, css, wait }
import ./colors { is_syrup }
import ./cottage { cage_start, middle_nursery, top_larder, top_right_larder }
import ./long_games { release_untended }
import ./luck { Luck }
import ./playing { Player, Pointer, numbers_in, release_queen, text_of }
import ./rules/apiary
import ./rules/breed { Stock }
import ./rules/point { Point }
import ./twin { KnownLuck }

with test_tabs, Luck = KnownLuck()

// A sharp touch screen, whose bees are just where the seed puts them.
fn paused_phone(window: (Int, Int)) -> Player {
  Player(window: window, pixel_ratio: 2.0, pointer: :finger, is_paused: true)
}

fn Player.width(self) -> F64 { F64(@window.0) }
fn Player.height(self) -> F64 { F64(@window.1) }
fn Player.scrolled(self) -> F64 { -@box("html").y }
fn Player.scroll_range(self) -> F64 { max(@box("html").height - @height(), 0.0) }

// It stops short if the page does.
fn Player.scroll_to(self, goal: F64) { @tab.scroll_by(css("html"), 0.0, goal - @scrolled()) }

// Whether the whole of this is on the screen.
fn Player.sees(self, selector: Str) -> Bool {
  box = @box(selector)
  0.0 <= box.x
    and box.x + box.width <= @width()
    and 0.0 <= box.y
    and box.y + box.height <= @height()
}

// Swipes across this part of the screen, to scroll down or else up. It says whether the page did.
fn Player.swipe(self, part: BoundingBox, down: F64) -> Bool {
  earlier = @scrolled()
  x = part.x + part.width / 2.0
  from = part.y + if down > 0.0 { part.height - 1.0 } else { 1.0 }
  @tab.finger_down(css("html"), x, earlier + from)
  @tab.finger_move(css("html"), x, earlier + (from - down).clamp(1.0, @height() - 1.0))
  @tab.finger_up()
  (@scrolled() - earlier) * down > 0.0
}

// Whether a corner of the screen, 44 pixels each way, is off the hive and scrolls the page.
fn Player.swipe_a_corner(self, down: F64) -> Bool {
  hive = @box("#hive")
  tops = if down > 0.0 { [@height() - 44.0, 0.0] } else { [0.0, @height() - 44.0] }
  [0.0, @width() - 44.0]
    .flat_map(x => tops.map(y => BoundingBox { x, y, width: 44.0, height: 44.0 }))
    .any(corner => not corner.overlaps(hive) and @swipe(corner, down))
}

// Swipes until the whole of this shows, or else fails the test.
fn Player.swipe_to(self, selector: Str) {
  for _ in 0..20 {
    if @sees(selector) { return }
    expect @swipe_a_corner(if @box(selector).y < 0.0 { -100.0 } else { 100.0 })
  }

  panic("no swipes brought {selector} into view")
}

test "on a sideways phone, swipes reach every control for free, and a drag still moves the cage" {
  set_time_limit(2m)
  window = each((802, 293), (740, 280), (568, 280))
  player = Player(window: window, pixel_ratio: 2.0, pointer: :finger)
  tab = player.tab
  for start in [173.0, 200.0, 2000.0] {
    for control in [".tools", ".queen button", "[aria-label=Pause]"] {
      player.scroll_to(start)
      player.swipe_to(control)
    }
  }

  wait(2s)
  expect text_of(tab, ".day, .moves") == "Day 1 | 4 moves left" and player.sees_cage_at(cage_start)
  expect tab.attribute(css(".dial"), "style") == "--turned: 0%;"

  player.scroll_to(173.0)
  player.press([cage_start, middle_nursery])
  expect text_of(tab, ".moves") == "2 moves left" and player.scrolled() == 173.0
  expect player.sees_cage_at(middle_nursery)
}

// Short phones, sideways ones, a tablet and laptops.
const common_sizes = [
  (340, 740), (340, 560), (320, 568), (360, 640), (375, 553), (412, 915), (568, 320), (740, 340),
  (844, 390), (800, 560), (768, 1024), (860, 520), (1280, 720),
]

// The smallest screens, those on each side of a change of layout, others that are drawn, and the
// common ones. A test is run four times, with a quarter of them each time.
fn many_sizes() -> List<(Int, Int)> {
  var sizes = [320, 385, 456, 568, 641, 832, 833, 1280].flat_map(width => {
    [280, 330, 496, 497, 608, 609, 1100].map(height => (width, height))
  })

  var rng = random.new(1)
  for _ in 0..40 { sizes.push((320 + rng.below(700), 280 + rng.below(400))) }
  for _ in 0..20 { sizes.push((320 + rng.below(1600), 280 + rng.below(1000))) }
  sizes.extend(common_sizes)
  sizes.retain(((width, height)) => width >= 568 or height >= 330)
  share = each(0..4)
  sizes.chunks(4).list().filter_map(four => four.get(share))
}

test "on any screen, a swipe scrolls the page away from the hive, either way, and makes no move" {
  set_time_limit(4m)
  var player = paused_phone((320, 330)), stuck = List<(Int, Int)>()
  for window in many_sizes() {
    player.resize(window)
    for down in [-40.0, 40.0] {
      // The least room is left round the hive when it's in the middle of the screen.
      hive = player.box("#hive")
      player.scroll_to(player.scrolled() + hive.y + (hive.height - player.height()) / 2.0)
      room = if down < 0.0 { player.scrolled() } else { player.scroll_range() - player.scrolled() }
      if room >= 1.0 and not player.swipe_a_corner(down) { stuck.push(window) }
    }
  }

  expect stuck == [] and text_of(player.tab, ".moves") == "4 moves left"
}

// A square round each piece of comb in these hives, on the screen. A piece reaches 92 units.
fn Player.comb_of(self, stocks: [Stock]) -> List<BoundingBox> {
  hive = @box("#hive")
  middle = @pixel_of(Point {})
  step = @pixel_of(Point { x: 1.0 }) - middle
  reach = 92.0 * step.length()
  stocks.flat_map(apiary.pieces_of).map(piece => {
    at = middle + step * piece.at.x + Point { x: step.y, y: step.x } * piece.at.y
    BoundingBox {
      x: hive.x + at.x - reach,
      y: hive.y + at.y - reach,
      width: 2.0 * reach,
      height: 2.0 * reach,
    }
  })
}

// Unless the button is below the hive, scrolling could slide it along the hive's whole height.
fn Player.may_undo_cover_comb(self, stocks: [Stock]) -> Bool {
  (button, hive) = (@box(".undo"), @box("#hive"))
  is_below = button.y >= hive.y + hive.height
  track = if is_below { button } else { BoundingBox { ..button, y: hive.y, height: hive.height } }
  @comb_of(stocks).any(piece => piece.overlaps(track))
}

fn Player.start_summer(self) {
  release_queen(@tab)
  @tab.tap("Pause")
  @tab.tap("Harvest")
}

fn Player.jar(self) -> Int { numbers_in(text_of(@tab, ".jar"))[0] }

test "on a split screen \"Undo harvest\" covers no comb, and a tap on the comb undoes nothing" {
  set_time_limit(2m)
  player = paused_phone(each((393, 360), (360, 330), (412, 380)))
  for control in ["Hives", "The old chimney", "Begin"] { player.tab.click(control) }
  player.start_summer()
  player.scroll_to(0.0)
  hive = player.box("#hive")
  foot_to_foot = (hive.y + hive.height - player.height()).ceil()
  player.scroll_to(foot_to_foot)
  (second_larder, by_the_left_door) =
    (Point { x: -118.6, y: -205.4 }, Point { x: -355.9, y: 205.4 })
  player.click_at(second_larder)
  kept = player.jar()
  expect kept > 80 and player.sees("#hive") and player.sees(".undo")

  for step in 0..20 {
    player.scroll_to(25.0 * F64(step))
    expect not player.may_undo_cover_comb([Stock.soot])
  }

  player.scroll_to(foot_to_foot)
  player.click_at(by_the_left_door)
  expect player.jar() >= kept
}

// The two ends of the scrolling that has the whole comb in view, if the screen is high enough.
fn Player.scrolls_to_comb(self) -> [F64; 2] {
  pieces = @comb_of(Stock.all)
  top = pieces.map(piece => piece.y).min() else panic("there's no comb")
  foot = pieces.map(piece => piece.y + piece.height).max() else panic("there's no comb")
  [(@scrolled() + foot - @height()).floor(), (@scrolled() + top).ceil()]
}

test "on any screen, \"Undo harvest\" covers no comb of any hive, and no control" {
  set_time_limit(4m)
  var player = paused_phone((320, 330)), covered = Set<(Int, Int)>()
  player.start_summer()
  for window in many_sizes() {
    player.resize(window)
    [first, last] = player.scrolls_to_comb()
    for goal in [0.0, first, last, last + 100.0, last + 300.0] {
      player.scroll_to(goal)
      button = player.box(".undo")
      controls = player.tab.bounding_boxes(css("button:not(.undo), .moves"))
      if player.may_undo_cover_comb(Stock.all) or controls.any(other => other.overlaps(button)) {
        covered.add(window)
      }
    }
  }

  expect covered == Set()
}

test "on upright tablets and short phones \"Undo harvest\" shows unscrolled, and a tap works" {
  set_time_limit(2m)
  player = paused_phone(each((744, 1047), (712, 1138), (800, 1180), (360, 512), (320, 454)))
  player.start_summer()
  player.scroll_to(0.0)
  player.click_at(top_larder)
  expect player.jar() > 80 and player.scrolled() == 0.0 and player.sees(".undo")
  player.tab.tap("Undo harvest")
  expect player.jar() == 0 and text_of(player.tab, ".moves") == "4 moves left"
  for part in ["html", ".tool-bar", ".undo"] {
    expect not player.tab.overflows_horizontally(css(part))
  }
}

test "where there's room for it, the hive gives up nothing to the controls" {
  (window, across, down) =
    each(((340, 740), 324.0, 436.0), ((390, 664), 374.0, 360.0), ((1280, 800), 898.0, 590.0))
  player = paused_phone(window)
  player.start_summer()
  expect player.box("#hive").width >= across and player.box("#hive").height >= down
}

type UndoPlace = beside | below

test "the hive has one size before her release and after, with \"Undo harvest\" beside or below it" {
  set_time_limit(2m)
  (window, size, place) = each(
    ((320, 454), (248.0, 205.0), UndoPlace.beside),
    ((568, 280), (440.0, 304.0), UndoPlace.beside),
    ((832, 608), (704.0, 304.0), UndoPlace.beside),
    ((833, 608), (451.0, 399.0), UndoPlace.below),
    ((360, 512), (344.0, 208.0), UndoPlace.below),
    ((744, 1047), (728.0, 743.0), UndoPlace.below),
  )

  player = paused_phone(window)
  caged = player.box("#hive")
  player.start_summer()
  player.scroll_to(0.0)
  (hive, button) = (player.box("#hive"), player.box(".undo"))
  for box in [caged, hive] { expect (box.width.round(), box.height.round()) == size }
  match place {
    :beside => expect button.x + button.width <= hive.x and button.y == hive.y
    :below => expect button.y >= hive.y + hive.height
  }
}

test "on any screen, all of \"Undo harvest\" shows unscrolled, and whenever the whole comb does" {
  set_time_limit(4m)
  var player = Player(pointer: each(Pointer.all), is_paused: true), cut_off = Set<(Int, Int)>()
  player.start_summer()
  for window in many_sizes() {
    player.resize(window)
    [first, last] = player.scrolls_to_comb()
    for goal in [last, first, 0.0] {
      player.scroll_to(goal)
      if not player.sees(".undo") { cut_off.add(window) }
    }

    expect not player.tab.overflows_horizontally(css("html"))
  }

  expect cut_off == Set()
}

test "on a phone the hive lies on its side, with its tools in view, and a tap pours syrup" {
  player = Player(window: (390, 800), pointer: :finger, is_paused: true)
  tab = player.tab
  expect not tab.overflows_horizontally(css("html")) and player.sees(".tools")

  tab.tap("Syrup")
  player.click_at(top_right_larder)
  expect is_syrup(player.color_of(top_right_larder)) and text_of(tab, ".moves") == "3 moves left"
}

test "where the hive lies on its side, the Right key still takes the cage to the right" {
  var player = Player(window: (390, 800), pixel_ratio: 2.0, is_paused: true)
  tab = player.tab
  player.look_for_the_door()
  expect player.seen_sideways == true and player.sees_cage_at(cage_start)

  tab.focus(css("#hive"))
  for _ in 0..5 { tab.press("right") }
  tab.press("enter")
  tab.press("tab")
  wait(500ms)

  // On its side, the hive's y runs to the right. The cage may settle up to a cell higher or lower.
  landings = List.filled_by(27, i => cage_start + Point { x: 2.0 * F64(i - 13), y: 150.0 })
  expect landings.any(place => player.sees_cage_at(place)) and not player.sees_cage_at(cage_start)
  expect text_of(tab, ".moves") == "2 moves left"
}

test "on a small phone the five tools and the jar fit, and a held finger shows what it will get" {
  set_time_limit(2m)
  player = Player(window: (340, 740), pointer: :finger, is_paused: true)
  tab = player.tab
  stage = player.box("#hive")
  player.start_summer()
  player.scroll_to(0.0)
  expect player.box("#hive").height == stage.height
  for part in ["html", ".tools", ".tool:last-child"] {
    expect not tab.overflows_horizontally(css(part))
  }

  for tool in 1..=5 { expect player.sees(".tool:nth-child({tool})") }
  expect player.sees(".summer")

  player.hold([top_larder])
  promised = numbers_in(text_of(tab, ".forecast"))[0]
  player.let_go()
  expect promised > 100 and text_of(tab, ".jar") == "Jar {promised}"
}

test "on a small phone a tap undoes a harvest, and nothing overflows" {
  set_time_limit(2m)
  player = Player(window: (340, 740), pointer: :finger, is_paused: true)
  tab = player.tab
  player.start_summer()
  player.hold([top_larder])
  kept = numbers_in(text_of(tab, ".forecast"))[0]
  player.let_go()
  expect kept > 100 and text_of(tab, ".jar, .moves") == "Jar {kept} | 3 moves left"
  tab.tap("Undo harvest")
  expect text_of(tab, ".jar, .moves") == "Jar 0 | 4 moves left"
  for part in ["html", ".tool-bar", ".undo"] { expect not tab.overflows_horizontally(css(part)) }
}

fn Player.sees_undo_unscrolled(self) -> Bool {
  @scroll_to(0.0)
  @sees(".undo")
}

test "on a small phone the button stays in view, whatever advice the summer brings" {
  set_time_limit(4m)
  var player = Player(window: (340, 740), pointer: :finger, is_paused: true)
  tab = player.tab

  // In this game she lives if she's released on day 9.
  release_untended(tab, after: 22s)
  tab.tap("Fast forward")
  var titles = Set<Text>()
  for _ in 0..70 {
    if tab.is_visible("Long live Queen Aurelia") { break }
    expect player.sees_undo_unscrolled()
    title = text_of(tab, ".advice h2")
    if not titles.has(title) {
      // The advice takes the most lines on the narrowest screens.
      for window in [(320, 330), (320, 497), (568, 280), (340, 740)] {
        player.resize(window)
        expect player.sees_undo_unscrolled()
      }
    }

    titles.add(title)
    wait(1s)
  }

  tab.tap("On to the harvest")
  expect player.sees_undo_unscrolled() and titles.has("Honey for your jar") and titles.size >= 4
}
