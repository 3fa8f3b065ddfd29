import test_tabs { css, wait }
import ../cottage { cage_start, left_larder }
import ../luck { Luck }
import ../playing { numbers_in, text_of }
import ../rules/calendar { day }
import ../rules/hive { Hive }
import ../twin { KnownLuck, Twin }

with test_tabs, Luck = KnownLuck()

test "Harvest and its key are of no use until her release, which shows an empty jar" {
  set_time_limit(2m)
  var both = Twin()
  tab = both.player.tab
  tab.press("5")
  expect tab.is_disabled("Harvest") and tab.attribute("Cage", "aria-pressed") == "true"
  expect tab.count(css(".jar")) == 0

  both.release()
  expect tab.is_enabled("Harvest") and text_of(tab, ".summer > *") == "Jar 0 | 30 days left"
  tab.press("5")
  expect tab.attribute("Harvest", "aria-pressed") == "true"
}

// Every old cottage worker eats one drop.
fn expected_shares(hive: Hive, middle: Point) -> (Int, Int) {
  piece = hive.comb.piece_at(middle) else panic("that's off the comb")
  honey = hive.comb.fillings[37 * piece..37 * (piece + 1)].sum(filling => filling.drops())
  eaters = hive.colony.workers.count(bee => hive.comb.piece_at(bee.stride.at) == piece)
  (honey - eaters, eaters)
}

test "a harvest gives what the page says of the outlined piece, and a second is refused" {
  set_time_limit(2m)
  var both = Twin()
  tab = both.player.tab
  both.run(day)
  both.release()
  (kept, eaten) = expected_shares(both.hive, left_larder)
  expect kept > 100 and eaten > 1

  tab.click("Harvest")
  expect text_of(tab, ".forecast") == "" and both.player.outline_of(left_larder) == :missing
  both.player.point_at(left_larder)
  wait(500ms)
  expect text_of(tab, ".forecast") == "You'd get {kept} drops, and {eaten} would be eaten."
  expect both.player.outline_of(left_larder) is :faint | :solid

  both.player.click_at(left_larder)
  expect text_of(tab, ".summer > *") == "Jar {kept} | 29 days left"
  expect text_of(tab, ".moves") == "3 moves left"

  both.player.point_at(left_larder)
  expect text_of(tab, ".forecast") == "This piece has no honey."
  both.player.click_at(left_larder)
  expect tab.is_visible("There's no honey there.")
  expect text_of(tab, ".jar") == "Jar {kept}" and text_of(tab, ".moves") == "3 moves left"
}

test "with no moves left a harvest is refused, and the honey stays" {
  set_time_limit(2m)
  var both = Twin()
  tab = both.player.tab
  for _ in 0..4 { both.pour() }
  both.release()
  tab.click("Harvest")
  both.player.point_at(cage_start)
  promised = text_of(tab, ".forecast")
  tab.pointer_down()
  tab.pointer_up()
  expect tab.is_visible("Not enough moves. Another comes every half day.")
  expect text_of(tab, ".jar") == "Jar 0" and text_of(tab, ".forecast") == promised
}

test "by keyboard, each harvest gives what the page says at that moment, while the bees move" {
  set_time_limit(2m)
  var both = Twin()
  tab = both.player.tab
  both.run(9 * day)
  both.release()
  tab.click("Play")
  tab.press("5")
  tab.focus(css("#hive"))
  var jar = 0
  for _ in 0..2 {
    for _ in 0..5 { tab.press("right") }
    wait(2s)
    jar += numbers_in(text_of(tab, ".forecast"))[0]
    tab.press("enter")
    expect text_of(tab, ".jar") == "Jar {jar}"
  }

  expect jar > 200
}
