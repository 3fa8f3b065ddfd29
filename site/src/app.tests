import test_tabs { wait }
import ./cottage { cage_start }
import ./playing { Player, text_of }
import ./rules/point { Point }

with test_tabs

test "the comb is painted in the middle of the canvas" {
  color = Player().color_of(Point { y: 30.0 })
  expect color.a == 255 and color.r > color.b
}

test "the clock waits for the keeper, and then runs at the chosen pace" {
  set_time_limit(2m)
  tab = Player().tab
  wait(12s)
  expect text_of(tab, ".day") == "Day 1"
  tab.click("Play")
  wait(11s)
  expect text_of(tab, ".day") == "Day 2"
  tab.click("Pause")
  wait(12s)
  expect text_of(tab, ".day") == "Day 2"
  tab.click("Fast forward")
  wait(6s)
  expect text_of(tab, ".day") == "Day 4"
}

test "the first game in README.md goes as it says, whichever bees are dealt" {
  set_time_limit(2m)
  player = Player()
  tab = player.tab
  for _ in 0..4 {
    expect tab.is_visible("Queen Aurelia") and text_of(tab, ".moves") == "4 moves left"
    tab.click("Pause")
    player.press([cage_start, Point {}])
    expect text_of(tab, ".moves, .advice h2") == "2 moves left | Bribe them"
    tab.click("Syrup")
    player.click_at(Point { x: 55.0 })
    expect text_of(tab, ".moves, .advice h2") == "1 move left | Reach the guards"
    tab.click("Play")
    wait(5500ms)
    expect text_of(tab, ".moves") == "2 moves left"
    for control in ["Hives", "Begin", "Leave it"] { tab.click(control) }
  }
}

test "no days pass while the tab is hidden" {
  tab = Player().tab
  tab.click("Play")
  tab.hide()
  wait(5m)
  tab.show()
  wait(1s)
  expect text_of(tab, ".day") == "Day 1"
}

test "nothing that a person does at random breaks the page" {
  set_time_limit(3m)
  Player().tab.run_random_steps(40)
}
