import test_tabs { wait }
import ../playing { click_at, color_of, open_game, release_queen, text_of }
import ../rules/point { Point }

with test_tabs

test "another hive starts afresh, even with a piece of the last one in hand" {
  tab = open_game()
  release_queen(tab)
  tab.click("Pause")
  tab.click("Syrup")
  click_at(tab, Point {})
  tab.click("Comb")
  click_at(tab, Point { x: 237.0, y: 205.0 })

  tab.click("Hives")
  tab.click("The hollow oak")
  tab.click("Selene")
  tab.click("Begin")
  wait(500ms)
  expect tab.is_visible("Queen Selene") and tab.is_enabled("Open the cage")
  expect text_of(tab, ".mood") == "Fiery and steady" and text_of(tab, ".moves") == "4 moves left"
  expect tab.attribute("Cage", "aria-pressed") == "true"
    and tab.is_visible("A stranger in the hive")

  // The oak has a dark hole where the cottage hive had comb.
  expect color_of(tab, Point { y: -30.0 }).r < 90
}

test "looking at the other hives stops the clock, and changes nothing" {
  tab = open_game()
  tab.click("Fast forward")
  tab.click("Hives")
  tab.click("Ember")
  wait(5s)
  tab.press("escape")
  expect text_of(tab, ".day") == "Day 1" and tab.is_visible("Queen Aurelia")
  wait(3s)
  expect text_of(tab, ".day") == "Day 2"
}
