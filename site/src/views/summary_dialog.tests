import test_tabs { becomes_true, css, wait }
import ../cottage { cage_start, right_larder }
import ../long_games { crowning_seed, hurry_to_the_crown, release_untended }
import ../luck { Luck }
import ../playing { Player, numbers_in, text_of }
import ../rules/point { Point }
import ../twin { KnownLuck }

with test_tabs, Luck = KnownLuck(chosen: crowning_seed)

test "a crowned game goes on to the end of day 30, whose jar is summed up and kept" {
  set_time_limit(6m)
  player = Player()
  tab = player.tab
  release_untended(tab)

  // The old workers eat, and Aurelia's daughters wouldn't.
  tab.click("Pause")
  tab.click("Harvest")
  var jar = 0, eaten = 0
  for larder in [cage_start, right_larder] {
    player.point_at(larder)
    shares = numbers_in(text_of(tab, ".forecast"))
    (jar, eaten) = (jar + shares[0], eaten + shares[1])
    player.click_at(larder)
  }

  expect jar > 200 and eaten > 0
  hurry_to_the_crown(tab)
  expect text_of(tab, ".ending .earned") == "★ See her crowned | ★ Keep her strength at 70% or more"
  tab.click("On to the harvest")
  expect text_of(tab, ".goals div")
    == "✕ Release her by day 6 (missed) | ★ Keep her strength at 70% or more"
  expect tab.attribute("Play", "aria-pressed") == "true"

  // A frame at this pace leaves the fast ones out of step with the dawn.
  wait(250ms)
  tab.click("Fast forward")
  expect becomes_true(30s, () => text_of(tab, ".day") == "Day 25")
  tab.click("Hives")
  tab.click("Begin")
  expect tab.is_visible("Leave this hive?")
  tab.click("Keep playing")
  expect becomes_true(30s, () => text_of(tab, ".day") == "Day 30")
  expect text_of(tab, ".summer > *") == "Jar {jar} | 1 day left"
  expect tab.stored(:local, "queen-in-disguise.jars") is none

  wait(10s)
  expect text_of(tab, ".day") == "Day 31"
    and tab.attribute(css(".dial"), "style") == "--turned: 0%;"
  expect text_of(tab, ".summary dt") == "In your jar | Eaten | Your best"
  expect text_of(tab, ".summary dd") == "{jar} | {eaten} | {jar}"

  tab.click("Watch on")
  wait(11s)
  expect text_of(tab, ".day") == "Day 32" and tab.is_disabled("Harvest")
  expect text_of(tab, ".summer > *") == "Jar {jar} | Summer is over"
  tab.click("Hives")
  tab.click("Begin")
  expect text_of(tab, ".day") == "Day 1" and tab.count(css(".jar")) == 0

  tab.reload()
  tab.click("Hives")
  expect text_of(tab, ".jars") == "Jar of {jar} with Aurelia |  |  | "
  expect text_of(tab, ".stars") == "★★☆ | ☆☆☆ | ☆☆☆ | ☆☆☆"
}

test "a harvest that's undone isn't in the summer's jar, and the last one can't be undone after it" {
  set_time_limit(6m)
  player = Player()
  tab = player.tab
  for control in ["Hives", "The orchard box", "Selene", "Begin"] { tab.click(control) }

  // With this seed the orchard, too, has come round by the dawn of day 11.
  release_untended(tab, after: 25s)
  hurry_to_the_crown(tab, queen: "Selene", within: 40s)
  tab.click("On to the harvest")
  tab.click("Fast forward")
  expect becomes_true(40s, () => text_of(tab, ".day") == "Day 30")
  tab.click("Pause")

  tab.click("Harvest")

  // These are the larders at the left ends of the orchard's first and third rows.
  first = Point { x: -316.0, y: -205.0 }
  player.point_at(first)
  undone = numbers_in(text_of(tab, ".forecast"))
  player.click_at(first)
  expect undone[0] > 100 and text_of(tab, ".jar") == "Jar {undone[0]}"
  tab.press("u")

  tab.click("Play")
  expect becomes_true(10s, () => tab.attribute(css(".dial"), "style") == "--turned: 95%;")
  tab.click("Pause")
  second = Point { x: -316.0, y: 68.0 }
  player.point_at(second)
  [jar, eaten] = numbers_in(text_of(tab, ".forecast")) else panic("there's no forecast")
  player.click_at(second)
  expect jar > 100 and jar != undone[0] and tab.is_enabled("Undo harvest")
  tab.click("Play")
  wait(2s)
  expect text_of(tab, ".summary dd") == "{jar} | {undone[1] + eaten} | {jar}"

  tab.click("Watch on")
  tab.press("u")
  expect tab.is_visible("There's no harvest to undo.") and tab.is_disabled("Undo harvest")
  expect text_of(tab, ".jar") == "Jar {jar}"

  tab.reload()
  tab.click("Hives")
  expect text_of(tab, ".jars") == " | Jar of {jar} with Selene |  | "
}
