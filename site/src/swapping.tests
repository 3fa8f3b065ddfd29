// Clicks and drags with the Comb tool. What came of each is read back from the canvas.
import random { Rng }
import test_tabs { TestColor, css, wait }
import ./colors { is_about, is_honey }
import ./cottage {
  bottom_left, far_left, left_larder, left_nursery, middle_nursery, top_larder, top_right_larder,
  upper_nursery,
}
import ./luck { Luck }
import ./playing { Player, Pointer, floors_round, text_of }
import ./rules/comb { Purpose }
import ./rules/point { Point }
import ./twin { KnownLuck }

with test_tabs, Luck = KnownLuck()

// The phone is sharp enough for a piece's thin outline.
fn holding_comb(pointer: Pointer) -> Player {
  (window, pixel_ratio) = if pointer == :mouse { ((1280, 800), 1.0) } else { ((390, 664), 2.0) }
  player = Player(window: window, pixel_ratio: pixel_ratio, pointer: pointer, is_paused: true)
  player.tab.click("Comb")
  player
}

// A larder's cells are mostly honey, and the other pieces have floors of their own colors.
fn purpose_of(color: TestColor) -> Purpose? {
  if is_honey(color, 16) { return :larder }
  if is_about(color, 220, 168, 92, within: 16) { return :nursery }
  if is_about(color, 230, 199, 131, within: 16) { :bare } else { none }
}

// The kind of piece that's painted with its middle here. Bees may hide most of its cells.
fn Player.piece_at(self, middle: Point) -> Purpose? {
  var seen = List<Purpose>()
  for floor in floors_round(middle) {
    purpose = purpose_of(@color_of(floor)) else continue
    seen.push(purpose)
    if seen.count(other => other == purpose) == 3 { return purpose }
  }

  none
}

fn Player.picked_up(self) -> List<Point> {
  [top_larder, top_right_larder, left_nursery, bottom_left].filter(
    middle => @outline_of(middle) == :solid
  )
}

// What hangs in three places that began as a larder, a nursery and bare comb, and the moves left.
fn Player.standing(self) -> Text {
  kinds =
    [top_larder, left_nursery, bottom_left].map(middle => @piece_at(middle)?.name else "nothing")
  "{kinds.join(" ")}, {text_of(@tab, ".moves")}"
}

test "a piece that's dragged away and back isn't picked up, and the next drag carries its own" {
  set_time_limit(2m)
  player = holding_comb(each(Pointer.all))
  player.press([top_larder, upper_nursery, top_larder])
  expect player.standing() == "larder nursery bare, 4 moves left" and player.picked_up() == []
  player.press([left_nursery, bottom_left])
  expect player.standing() == "larder bare nursery, 3 moves left"
}

test "a drag carries the piece where it began, and one that a click had picked up goes back" {
  set_time_limit(2m)
  player = holding_comb(each(Pointer.all))
  player.press([top_larder])
  expect player.picked_up() == [top_larder]
  on_the_way = left_nursery.toward(bottom_left, 0.7)
  player.hold([left_nursery, on_the_way])
  wait(250ms)
  expect player.piece_at(on_the_way) == :nursery and player.picked_up() == []
  expect player.outline_of(on_the_way) == :solid and player.piece_at(top_larder) == :larder
  player.let_go()
  expect player.standing() == "larder bare nursery, 3 moves left" and player.picked_up() == []
}

test "a press that slides a whole cell without leaving its piece is a click" {
  set_time_limit(2m)
  player = holding_comb(each(Pointer.all))
  player.press([top_larder, top_larder + Point { x: 26.0 }])
  expect player.picked_up() == [top_larder]
  player.press([bottom_left, bottom_left + Point { x: 26.0 }])
  expect player.standing() == "bare nursery larder, 3 moves left" and player.picked_up() == []
}

test "a press that slips less than half a cell onto a neighbor is a click where it began" {
  set_time_limit(2m)
  player = holding_comb(each(Pointer.all))
  player.press([top_larder + Point { x: 74.5 }, top_larder + Point { x: 83.5 }])
  expect player.standing() == "larder nursery bare, 4 moves left"
    and player.picked_up() == [top_larder]
  player.press([top_larder])
  expect player.standing() == "larder nursery bare, 4 moves left" and player.picked_up() == []
}

test "the arrow keys and Enter pick up one piece, and swap it with another" {
  set_time_limit(2m)
  player = Player(is_paused: true)
  tab = player.tab
  tab.click("Comb")
  tab.focus(css("#hive"))
  for _ in 0..5 { tab.press("right") }
  tab.press("enter")
  expect text_of(tab, ".moves") == "4 moves left"

  for _ in 0..9 { tab.press("down") }
  tab.press("enter")
  wait(500ms)
  expect player.piece_at(top_larder) == :nursery and player.piece_at(middle_nursery) == :larder
  expect text_of(tab, ".moves") == "3 moves left"
}

test "Escape, or the help, puts back a piece that a click had picked up" {
  set_time_limit(2m)
  player = holding_comb(:mouse)
  player.click_at(top_larder)
  expect player.picked_up() == [top_larder]
  if each(true, false) {
    player.tab.press("escape")
  } else {
    player.tab.press("?")
    player.tab.click("Back to the bees")
  }

  player.click_at(bottom_left)
  expect player.standing() == "larder nursery bare, 4 moves left"
  expect player.picked_up() == [bottom_left]
}

test "the clock stops while a piece is carried, and runs while one is picked up" {
  set_time_limit(2m)
  player = holding_comb(:mouse)
  tab = player.tab
  tab.click("Fast forward")
  player.hold([top_larder, middle_nursery])
  wait(3s)
  expect text_of(tab, ".day") == "Day 1"

  player.point_at(top_larder)
  player.let_go()
  player.click_at(top_larder)
  wait(3s)
  expect text_of(tab, ".day") == "Day 2"
  player.click_at(bottom_left)
  tab.click("Pause")
  expect player.standing() == "bare nursery larder, 3 moves left"
}

// Three pieces that all touch, and are of three kinds: a larder, a nursery and bare comb.
const sites: List<Point> = [left_larder, left_nursery, far_left]

// A place to point at, and which of those sites it's in.
data Spot { at: Point, site: Int? }

// Pairs of spots: 9 units apart or 18 across each shared edge, 26 apart in one piece, and off the
// comb. The pointer is rounded to a pixel, so no two spots are nearly 13 apart.
fn spot_pairs() -> List<[Spot; 2]> {
  var pairs: List<[Spot; 2]> = [
    [Spot { at: Point { x: -400.0, y: -120.0 }, site: none }, Spot { at: sites[0], site: 0 }],
  ]

  for site, middle in sites {
    next = (site + 1) % sites.size
    pairs.push([Spot { at: middle, site }, Spot { at: middle + Point { y: 26.0 }, site }])
    for gap in [9.0, 18.0] {
      share = 0.5 - gap / 2.0 / comb.piece_width
      pairs.push([
        Spot { at: middle.toward(sites[next], share), site },
        Spot { at: sites[next].toward(middle, share), site: next },
      ])
    }
  }

  pairs
}

// A press mostly keeps to one pair, since that's where a click and a drag are hard to tell apart.
fn any_path(edit rng: Rng) -> List<Spot> {
  pairs = spot_pairs()
  var pair = rng.below(pairs.size), path = List<Spot>()
  for _ in 0..=rng.below(4) {
    path.push(pairs[pair][rng.below(2)])
    if rng.chance(0.25) { pair = rng.below(pairs.size) }
  }

  path
}

// The three sites as README.md says that they should be, worked out from each whole press.
data Model {
  hung: List<Purpose> = [:larder, :nursery, :bare],
  picked_up: Int? = none,
  moves: Int = 4,
}

fn Model.press(edit self, path: [Spot]) {
  (first, last) = (path[0], path[path.size - 1])
  is_drag = path.any(spot => spot.at.distance(first.at) >= 13.0)
    and path.any(spot => spot.site != first.site)
  partner = if is_drag { last.site } else { @picked_up }
  @picked_up = if not is_drag and @picked_up is none { first.site } else { none }
  if first.site is some(one) and partner is some(other) and one != other {
    @hung.swap(one, other)
    @moves -= 1
  }
}

test "whatever the presses, only what was dragged or clicked is shown in the hand or swapped" {
  set_time_limit(4m)
  var rng = random.new(each(1, 2, 3))
  player = holding_comb(:mouse)
  var model = Model {}
  for _ in 0..40 {
    path = any_path(edit rng)
    end = path[path.size - 1].at
    player.hold(path.map(spot => spot.at))
    wait(250ms)
    if path[0].site is some(site) { expect player.piece_at(end) == model.hung[site] }
    player.let_go()

    model.press(path)
    expect text_of(player.tab, ".moves") == "{model.moves.with_noun("move", "moves")} left"
    for site, middle in sites {
      expect player.piece_at(middle) == model.hung[site]
      expect (player.outline_of(middle) == :solid) == (model.picked_up == site)
    }

    if model.moves == 0 {
      for control in ["Hives", "Begin", "Leave it", "Pause", "Comb"] { player.tab.click(control) }
      model = Model {}
    }
  }
}
