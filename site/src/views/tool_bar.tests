// The tools' buttons, and "Undo harvest" with its key. screens.tests has where they are on each
// screen.
import test_tabs { BrowserTab, becomes_true, css, wait }
import ../cottage { left_larder, right_larder }
import ../luck { Luck }
import ../playing { Player, numbers_in, release_queen, text_of }
import ../rules/calendar { day }
import ../rules/point { Point }
import ../twin { KnownLuck, Twin }

with test_tabs, Luck = KnownLuck()

const button = "Undo harvest"
const no_harvest = "There's no harvest to undo."

// What the page says that the jar would get from a piece, and that the bees would eat.
fn forecast_at(player: Player, piece: Point) -> List<Int> {
  player.tab.press("5")
  player.point_at(piece)
  numbers_in(text_of(player.tab, ".forecast"))
}

fn standing(tab: BrowserTab) -> Text { text_of(tab, ".jar, .moves") }

test "each tool shows its cost, and her release trades Cage, but no other tool, for Glass" {
  tab = Player().tab
  expect tab.texts(css(".tool"))
    == ["Cage 2 moves", "Syrup 1 move", "Comb 1 move", "Glass free", "Harvest 1 move"]

  (chosen, afterward) = each(("Cage", "Glass"), ("Syrup", "Syrup"))
  tab.click(chosen)
  tab.click("Fast forward")
  release_queen(tab)
  expect tab.name_of(css(".tool[aria-pressed=true]")) == afterward
  expect tab.attribute("Play", "aria-pressed") == "true"
}

test "U undoes a harvest once, and the piece gets back all but what was eaten" {
  set_time_limit(2m)
  var both = Twin()
  tab = both.player.tab
  both.run(day)
  both.release()
  expect tab.is_disabled(button)
  [kept, eaten] = forecast_at(both.player, left_larder) else panic("there's no forecast")
  both.player.click_at(left_larder)
  expect eaten > 0 and standing(tab) == "Jar {kept} | 3 moves left" and tab.is_enabled(button)

  tab.press("u")
  expect standing(tab) == "Jar 0 | 4 moves left" and tab.is_disabled(button)
  expect forecast_at(both.player, left_larder) == [kept - eaten, eaten]
    and not tab.is_visible(no_harvest)
  expect tab.attribute("Pause", "aria-pressed") == "true"

  tab.press("u")
  expect tab.is_visible(no_harvest) and standing(tab) == "Jar 0 | 4 moves left"
}

test "the button undoes only the latest harvest, and the keys still work once it's disabled" {
  set_time_limit(2m)
  var both = Twin()
  tab = both.player.tab
  both.release()
  kept = forecast_at(both.player, left_larder)[0]
  second = forecast_at(both.player, right_larder)
  both.harvest(left_larder)
  both.harvest(right_larder)

  tab.click(button)
  expect standing(tab) == "Jar {kept} | 3 moves left" and tab.is_disabled(button)
  tab.press("u")
  expect tab.is_visible(no_harvest)
  expect forecast_at(both.player, left_larder) == []
    and forecast_at(both.player, right_larder).sum() == second[0]
}

test "the glass, dialogs and a refused move leave the undo on offer, and syrup ends it" {
  set_time_limit(2m)
  var both = Twin()
  tab = both.player.tab
  both.release()
  both.harvest(left_larder)
  tab.click("Glass")
  both.player.click_at(right_larder)
  for control in ["Help", "Back to the bees", "Hives", "Begin", "Keep playing", "Harvest"] {
    tab.click(control)
  }

  both.player.click_at(left_larder)
  expect tab.is_visible("There's no honey there.") and tab.is_enabled(button)

  tab.press("2")
  both.player.click_at(right_larder)
  expect tab.is_disabled(button)
}

test "the offer ends when the hive is lost, or another is begun" {
  set_time_limit(2m)
  var both = Twin()
  tab = both.player.tab
  both.release()
  both.harvest(left_larder)
  expect tab.is_enabled(button)
  if each(false, true) {
    tab.click("Play")
    expect becomes_true(9s, () => tab.is_visible("They have killed Aurelia"))
    tab.press("escape")
  } else {
    for control in ["Hives", "Begin", "Leave it"] { tab.click(control) }
  }

  tab.press("u")
  expect tab.is_disabled(button) and tab.is_visible(no_harvest)
}

test "the offer lasts for a day of the hive's time, however long the game is paused" {
  set_time_limit(3m)
  var both = Twin()
  tab = both.player.tab
  both.run(7 * day + day / 2)
  both.release()
  bare = both.hive.comb.pieces[7]
  both.harvest(bare.at)
  expect bare.purpose == :bare and both.hive.jar > 0
  wait(15s)
  both.run(day - 20)
  expect text_of(tab, ".moves") == "4 moves left" and tab.is_enabled(button)
  if each(false, true) {
    tab.click(button)
    expect standing(tab) == "Jar 0 | 4 moves left" and text_of(tab, ".day") == "Day 9"
  } else {
    both.run(20)
  }

  expect tab.is_disabled(button) and not both.hive.is_lost()
}

test "the page says why an undo can't be done, once the bees have refilled the piece" {
  set_time_limit(3m)
  var both = Twin()
  tab = both.player.tab
  both.run(9 * day)
  both.release()
  both.run(2 * day)
  both.harvest(right_larder)
  both.run(day - 20)
  earlier = (standing(tab), forecast_at(both.player, right_larder))
  tab.click(button)
  expect tab.is_visible("New nectar or eggs have left too little room in that piece for the honey.")
  expect (standing(tab), forecast_at(both.player, right_larder)) == earlier
    and tab.is_enabled(button)
}
