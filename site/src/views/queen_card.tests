import test_tabs { becomes_true, css, wait }
import ../cottage { cage_start }
import ../playing { Player, fills_of, release_queen, text_of }

with test_tabs

test "the hive waits while the keeper decides, and she stays caged if they think again" {
  tab = Player().tab
  tab.click("Fast forward")
  tab.click("Open the cage")
  wait(10s)
  tab.click("Not yet")
  expect text_of(tab, ".day") == "Day 1" and tab.is_enabled("Open the cage")
}

test "a queen who's released too soon is killed" {
  player = Player()
  tab = player.tab
  expect text_of(tab, ".strength") == "Strength 100%"
  expect tab.bounding_box(css(".queen .bar span")) == tab.bounding_box(css(".queen .bar"))
  release_queen(tab)
  expect text_of(tab, ".released") == "Released on day 1" and tab.is_disabled("Cage")
  expect becomes_true(10s, () => text_of(tab, ".strength") == "Strength 0%")
  expect not player.sees_cage_at(cage_start)
}

test "the queen's bar shrinks with her strength" {
  tab = Player().tab
  release_queen(tab)
  expect becomes_true(10s, () => fills_of(tab, ".queen .bar").sum() < 80)
  tab.click("Pause")
  wait(1s)
  filled = fills_of(tab, ".queen .bar").sum()
  expect 0 < filled < 80 and text_of(tab, ".strength") == "Strength {filled}%"
}

test "the goals stay in view after her release, and one that's been missed is marked" {
  set_time_limit(2m)
  tab = Player().tab
  release_queen(tab)
  expect text_of(tab, ".goals div") == "☆ Release her by day 6 | ☆ Keep her strength at 70% or more"
  expect becomes_true(10s, () => tab.count(css(".missed")) > 0)
  expect text_of(tab, ".goals div")
    == "☆ Release her by day 6 | ✕ Keep her strength at 70% or more (missed)"
}
