import test_tabs { BrowserTab, TestColor, css, wait }
import ./colors { is_syrup }
import ./cottage { cage_start, far_left, on_the_wall, top_right_larder }
import ./playing { Player, text_of }

with test_tabs

test "dragging the cage moves it, costs two moves and starts the clock" {
  player = Player()
  tab = player.tab
  expect player.sees_cage_at(cage_start) and not player.sees_cage_at(top_right_larder)
  player.press([cage_start, top_right_larder])
  expect player.sees_cage_at(top_right_larder) and not player.sees_cage_at(cage_start)
  expect text_of(tab, ".moves") == "2 moves left"
  expect tab.is_visible("Bribe them")
  wait(5s)
  expect text_of(tab, ".moves") == "3 moves left"
}

test "no time passes while the cage is in the air" {
  player = Player()
  tab = player.tab
  tab.click("Fast forward")
  player.hold([cage_start, top_right_larder])
  wait(3s)
  expect text_of(tab, ".day") == "Day 1"
  tab.pointer_up()
  wait(3s)
  expect text_of(tab, ".day") == "Day 2"
}

test "a right click, a click on the cage and a drag off the comb cost nothing" {
  player = Player(is_paused: true)
  tab = player.tab
  tab.right_click(css("#hive"))
  player.click_at(cage_start)
  player.press([cage_start, on_the_wall])
  expect tab.is_visible("That's off the comb.")
  expect player.sees_cage_at(cage_start) and text_of(tab, ".moves") == "4 moves left"
}

test "syrup shows where it's poured, until the moves run out" {
  player = Player(is_paused: true)
  tab = player.tab
  tab.click("Syrup")
  for _ in 0..5 { player.click_at(top_right_larder) }
  expect is_syrup(player.color_of(top_right_larder))
  expect text_of(tab, ".moves") == "0 moves left"
  expect tab.is_visible("Not enough moves. Another comes every half day.")
}

// How many of the six cells round a piece's middle are stained violet, outside any honey in them.
fn stained_cells(player: Player, middle: Point) -> Int {
  colors = List.filled_by(
    6,
    i => player.color_of(middle + point.polar((60.0 * F64(i) - 25.0).to_radians(), 36.0)),
  )
  colors.count(color => color.b > color.g + 20)
}

test "the comb from under the cage takes its stain along, by a drag or by two clicks" {
  set_time_limit(2m)
  player = Player()
  tab = player.tab
  tab.click("Play")
  wait(6s)
  tab.click("Pause")
  expect stained_cells(player, far_left) == 0

  tab.click("Comb")
  if each(true, false) {
    player.press([cage_start, far_left])
  } else {
    player.click_at(cage_start)
    player.click_at(far_left)
  }

  expect stained_cells(player, far_left) >= 3
  expect player.sees_cage_at(cage_start) and text_of(tab, ".moves") == "3 moves left"
}

test "a piece that's picked up goes back if it's clicked again, or another tool is chosen" {
  player = Player(is_paused: true)
  tab = player.tab
  tab.click("Comb")
  player.click_at(top_right_larder)
  player.click_at(top_right_larder)
  player.click_at(far_left)
  tab.click("Syrup")
  tab.click("Comb")
  player.click_at(top_right_larder)
  expect text_of(tab, ".moves") == "4 moves left"
}

test "an interrupted touch moves nothing, and nor does a second finger" {
  player = Player(is_paused: true)
  tab = player.tab
  (from, to) = (player.pixel_of(cage_start), player.pixel_of(top_right_larder))
  tab.finger_down(css("#hive"), from.x, from.y)
  tab.finger_move(css("#hive"), to.x, to.y)
  tab.finger_down(css("#hive"), to.x, to.y + 90.0, finger: 2)
  tab.finger_up(finger: 2)
  tab.cancel_touch()
  wait(500ms)
  expect player.sees_cage_at(cage_start) and text_of(tab, ".moves") == "4 moves left"
}

test "the cage can be moved by the keyboard" {
  player = Player(is_paused: true)
  tab = player.tab
  tab.focus(css("#hive"))
  for _ in 0..5 { tab.press("right") }
  tab.press("enter")
  tab.press("tab")
  wait(500ms)
  expect player.sees_cage_at(cage_start + Point { x: 150.0 })
}

test "the arrow keys stop the hand at the comb's edge, where it still shows and works" {
  tab = Player(is_paused: true).tab
  tab.click("Syrup")
  tab.focus(css("#hive"))
  for _ in 0..3 { tab.press("left") }
  tab.press("enter")
  expect text_of(tab, ".moves") == "3 moves left"
}

const already_there = "The cage is already there."

fn beside_cage(units: F64) -> Point { cage_start + Point { x: units } }

fn notices(tab: BrowserTab) -> List<Text> {
  tab.texts(css(".toasts [data-kind]")).map(text => text.replace(" ×", ""))
}

// Whether a white ring shows round a cage in this place. Sparks, or a cage in the hand, may cover
// over half of it.
fn is_highlighted(player: Player, place: Point) -> Bool {
  ring = List.filled_by(8, i => place + point.polar((45.0 * F64(i)).to_radians(), 53.0))
  ring.count(spot => player.color_of(spot).b > 240) >= 3
}

// The colors where a second cage in this place would have the far side of its rim. A preview is
// faint, so it's found by comparing these in a paused hive.
fn far_rim(player: Player, place: Point) -> List<TestColor> {
  outward = cage_start.angle_to(place)
  [-0.2, 0.2].map(turn => player.color_of(place + point.polar(outward + turn, 41.0)))
}

test "one arrow key leaves the hand on the cage, and a second takes it clear" {
  player = Player(is_paused: true)
  tab = player.tab
  (near, far) = (beside_cage(30.0), beside_cage(60.0))
  (bare_near, bare_far) = (far_rim(player, near), far_rim(player, far))
  expect not is_highlighted(player, cage_start)

  tab.focus(css("#hive"))
  tab.press("right")
  wait(500ms)
  expect far_rim(player, near) == bare_near and is_highlighted(player, cage_start)
  tab.press("enter")
  expect notices(tab) == [already_there] and text_of(tab, ".moves") == "4 moves left"

  tab.press("right")
  wait(500ms)
  expect far_rim(player, far) != bare_far and not is_highlighted(player, cage_start)
  tab.press("enter")
  wait(500ms)
  expect player.sees_cage_at(far) and text_of(tab, ".moves") == "2 moves left"
}

test "a short drag goes back, and the page says why" {
  player = Player(is_paused: true)
  tab = player.tab
  player.press([cage_start, beside_cage(40.0)])
  expect notices(tab) == [already_there]
  expect player.sees_cage_at(cage_start) and text_of(tab, ".moves") == "4 moves left"
}

test "a click that slips over the cage's rim is free and silent" {
  player = Player(is_paused: true)
  tab = player.tab
  player.press([beside_cage(42.0), beside_cage(46.0)])
  expect text_of(tab, ".moves") == "4 moves left" and player.sees_cage_at(cage_start)
  expect notices(tab) == []
}

type Outcome = clicked | refused | moved

// What should come of a press along this path. The cage's radius is 44, and half a cell is 13.
fn outcome_of(path: [Point]) -> Outcome {
  is_steady = path.all(place => place.distance(path[0]) < 13.0)
  if path[0].distance(cage_start) <= 44.0 and is_steady { return :clicked }
  if path[path.size - 1].distance(cage_start) <= 44.0 { :refused } else { :moved }
}

// Presses at the start of the path, follows it and lets go. It leaves the page as it found it.
fn check_press(player: Player, path: [Point]) {
  tab = player.tab
  end = path[path.size - 1]
  wait(250ms)
  bare = far_rim(player, end)
  player.hold(path)
  wait(250ms)
  (was_shown, was_highlighted) = (far_rim(player, end) != bare, is_highlighted(player, cage_start))
  player.let_go()

  // A cage that's shown in the hand goes there, or the page says why not. Nothing else happens.
  has_moved = player.sees_cage_at(end)
  expect was_shown == (has_moved or not notices(tab).is_empty())
  expect was_highlighted != has_moved and player.sees_cage_at(cage_start) != has_moved

  expected = outcome_of(path)
  expect has_moved == (expected == :moved)
  expect notices(tab) == if expected == :refused { [already_there] } else { [] }
  expect text_of(tab, ".moves") == if has_moved { "2 moves left" } else { "4 moves left" }

  if expected == :refused { tab.click("Dismiss") }
  if has_moved {
    tab.reload()
    tab.click("Pause")
  }
}

// The pointer is rounded to a pixel, so each distance keeps 3 units clear of the two limits.
test "the cage goes where it's shown or the page says why not, for any press near its rim" {
  set_time_limit(6m)
  start = each(25.0, 31.0, 41.0, 47.0)
  player = Player(is_paused: true)
  var angle = start
  for slip in [0.0, -6.0, 6.0, 10.0, 16.0, 28.0] {
    for detour in [0.0, 16.0] {
      angle += 2.4
      from = cage_start + point.polar(angle, start)
      check_press(player, [
        from,
        from + point.polar(angle + 1.6, detour),
        from + point.polar(angle, slip),
      ])
    }
  }
}

test "a dragged cage lands where it's shown, even if an arrow key is pressed on the way" {
  player = Player(is_paused: true)
  tab = player.tab
  player.hold([cage_start, top_right_larder])
  tab.press("down")
  wait(250ms)
  expect player.sees_cage_at(top_right_larder)
  tab.pointer_up()
  wait(250ms)
  expect player.sees_cage_at(top_right_larder)
}

test "the hand shows on the cage, even over the comb's edge and with no moves left" {
  player = Player(is_paused: true)
  tab = player.tab
  edge = beside_cage(-75.0)
  player.click_at(top_right_larder)
  player.click_at(edge)
  expect text_of(tab, ".moves") == "0 moves left"

  player.hold([edge, edge + Point { x: -38.0 }])
  tab.pointer_up()
  wait(250ms)
  expect notices(tab) == [already_there] and is_highlighted(player, edge)
}

test "near the comb's edge, the cage is previewed further in, where it will land" {
  player = Player(is_paused: true)
  (aimed, landing) = (cage_start + Point { y: -89.0 }, cage_start + Point { y: -78.0 })
  (bare_aimed, bare_landing) = (far_rim(player, aimed), far_rim(player, landing))
  player.point_at(aimed)
  wait(250ms)
  expect far_rim(player, aimed) == bare_aimed and far_rim(player, landing) != bare_landing
  player.click_at(aimed)
  expect player.sees_cage_at(landing)
}
