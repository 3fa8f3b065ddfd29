import test_tabs { BrowserTab, TestColor, becomes_true, css, wait }
import ../cottage { by_the_door, on_the_wall }
import ../playing { Player, release_queen, text_of }
import ../rules/point { Point }

with test_tabs

test "another hive starts afresh, even with a piece of the last one in hand" {
  player = Player()
  tab = player.tab
  release_queen(tab)
  tab.click("Pause")
  tab.click("Syrup")
  player.click_at(Point {})
  tab.click("Comb")
  player.click_at(by_the_door)

  tab.click("Hives")
  tab.click("The hollow oak")
  tab.click("Selene")
  tab.click("Begin")
  tab.click("Leave it")
  wait(500ms)
  expect tab.is_visible("Queen Selene") and tab.is_enabled("Open the cage")
  expect text_of(tab, ".mood") == "Fiery and steady" and text_of(tab, ".moves") == "4 moves left"
  expect tab.attribute("Cage", "aria-pressed") == "true"
    and tab.is_visible("A stranger in the hive")

  // The oak has a dark hole where the cottage hive had comb.
  expect player.color_of(Point { y: -30.0 }).r < 90
}

test "looking at the other hives stops the clock, and changes nothing" {
  tab = Player().tab
  tab.click("Fast forward")
  tab.click("Hives")
  tab.click("Ember")
  wait(5s)
  tab.press("escape")
  expect text_of(tab, ".day") == "Day 1" and tab.is_visible("Queen Aurelia")
  wait(3s)
  expect text_of(tab, ".day") == "Day 2"
}

const question = "Leave this hive?"

fn begin_in_the_orchard(tab: BrowserTab) {
  tab.click("Hives")
  tab.click("The orchard box")
  tab.click("Begin")
}

// All that the page says, and a row of the canvas that crosses many bees.
fn view_of(player: Player) -> (Text, List<TestColor>) {
  wait(500ms)
  (
    player.tab.screen(),
    List.filled_by(30, i => player.color_of(Point { x: 20.0 * F64(i) - 300.0 })),
  )
}

test "Begin asks before it drops a game on day 3, which is kept unless the keeper leaves it" {
  set_time_limit(2m)
  player = Player()
  tab = player.tab
  tab.click("Syrup")
  player.click_at(Point {})
  tab.click("Fast forward")
  wait(5s)
  tab.click("Pause")
  tab.hover(css("h1"))
  expect text_of(tab, ".day") == "Day 3"
  earlier = view_of(player)

  begin_in_the_orchard(tab)
  expect tab.is_visible(question)
  if each(true, false) { tab.click("Keep playing") } else { tab.press("escape") }
  expect view_of(player) == earlier

  begin_in_the_orchard(tab)
  tab.click("Leave it")
  expect text_of(tab, ".mood") == "Mild and drowsy" and not tab.is_visible(question)
  expect text_of(tab, ".day") == "Day 1" and text_of(tab, ".moves") == "4 moves left"
}

// What has happened in a hive. summary_dialog.tests has the rest of a game, which takes a while.
table Story    | is_under_way: Bool {
  milled_about | false
  move_refused | false
  move_made    | true
  time_passed  | true
  released     | true
  lost         | false
}

fn play(player: Player, story: Story) {
  tab = player.tab
  match story {
    :milled_about => wait(10s)
    :move_refused => player.click_at(on_the_wall)
    :move_made => {
      tab.click("Pause")
      player.click_at(Point {})
    }
    :time_passed => {
      tab.click("Play")
      wait(500ms)
    }
    :released => {
      release_queen(tab)
      wait(500ms)
    }
    :lost => {
      release_queen(tab)
      expect becomes_true(10s, () => tab.is_visible("They have killed Aurelia"))
      tab.click("Look at the hive")
    }
  }
}

test "Begin asks just when a game is under way" {
  set_time_limit(2m)
  story = each(Story.all)
  player = Player()
  tab = player.tab
  play(player, story)
  begin_in_the_orchard(tab)
  expect tab.is_visible(question) == story.is_under_way
  expect text_of(tab, ".mood")
    == if story.is_under_way { "Mild and steady" } else { "Mild and drowsy" }
}

test "no time passes during the question, and Enter on Begin twice over keeps the game" {
  tab = Player().tab
  tab.click("Fast forward")
  wait(1s)
  tab.click("Hives")
  dial = tab.attribute(css(".dial"), "style")
  tab.press_in("Begin", "enter")
  wait(10s)
  expect tab.is_visible(question) and tab.is_focused("Keep playing")
  tab.press("enter")
  expect text_of(tab, ".day") == "Day 1" and tab.attribute(css(".dial"), "style") == dial
  expect tab.is_focused("Hives")
  wait(2s)
  expect text_of(tab, ".day") == "Day 2"
}
