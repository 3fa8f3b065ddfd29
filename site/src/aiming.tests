// A tool acts on what's drawn under the pointer. These tests find things by looking at the canvas,
// since a canvas that's all but square could have the hive either way up.
import test_tabs { wait }
import ./colors { is_honey, is_syrup }
import ./cottage { bottom_left, top_larder, top_right_larder }
import ./luck { Luck }
import ./playing { Player, floors_round, numbers_in, release_queen, text_of }
import ./rules/apiary
import ./rules/point { Point }
import ./twin { KnownLuck }
import ./words

with test_tabs, Luck = KnownLuck()

fn Player.sees_honey_in(self, middle: Point) -> Bool {
  floors_round(middle).any(floor => is_honey(@color_of(floor), 8))
}

// A bee may be standing over part of it.
fn Player.sees_syrup_at(self, middle: Point) -> Bool {
  [0.0, 2.1, 4.2].map(angle => @color_of(middle + point.polar(angle, 9.0))).any(is_syrup)
}

test "Harvest outlines and empties the larder that's under the pointer, in a square canvas" {
  set_time_limit(2m)
  window = each((1280, 1036), (1280, 1037), (1280, 1038), (1280, 1039), (1280, 1040), (1442, 1200))
  var player = Player(window: window, pixel_ratio: each(1.0, 1.25, 2.0), is_paused: true)
  tab = player.tab
  release_queen(tab)
  tab.click("Pause")
  tab.click("Harvest")
  player.look_for_the_door()
  expect player.outline_of(top_larder) == :missing
  player.point_at(top_larder)
  wait(250ms)
  expect player.outline_of(top_larder) is :faint | :solid
  promised = numbers_in(text_of(tab, ".forecast"))[0]

  player.click_at(top_larder)
  expect promised > 80 and text_of(tab, ".jar, .moves") == "Jar {promised} | 3 moves left"
  for piece in apiary.pieces_of(:cottage).filter(piece => piece.purpose == :larder) {
    expect player.sees_honey_in(piece.at) != piece.at.is_within(1.0, top_larder)
  }
}

test "every tool acts under the pointer, at each height round the one where the hive turns over" {
  set_time_limit(3m)
  (width, pixel_ratio) = each((500, 2.0), (760, 1.0), (900, 1.25), (1280, 1.0), (1442, 1.0))
  var player = Player(window: (width, 850), pixel_ratio: pixel_ratio, is_paused: true)
  tab = player.tab
  bee = apiary.open_hive(:cottage, :golden, Luck.seed()).colony.workers[10]
  box = player.box("#hive")
  square = 850 + (box.width - box.height).round().to_int_clamped(-999, 999)
  var ways = Set<Bool>()
  for height in square - 1..=square + 1 {
    player.resize((width, height), pixel_ratio: pixel_ratio)
    player.look_for_the_door()
    ways.add(player.seen_sideways == true)

    tab.click("Comb")
    player.click_at(top_larder)
    expect player.outline_of(top_larder) is :faint | :solid
    player.click_at(bottom_left)

    tab.click("Syrup")
    player.click_at(bottom_left)
    expect player.sees_syrup_at(bottom_left)

    tab.click("Cage")
    player.click_at(top_right_larder)
    expect player.sees_cage_at(top_right_larder, within: 8)

    tab.click("Glass")
    player.click_at(bee.stride.at)
    expect text_of(tab, ".subject h2") == words.worker_name(bee.birth.name)
    for control in ["Hives", "Begin", "Leave it", "Pause"] { tab.click(control) }
  }

  expect ways.size == 2
}
