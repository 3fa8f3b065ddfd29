import test_tabs { css, wait }
import ./cottage { cage_start }
import ./playing { Player, release_queen, text_of }
import ./rules/point { Point }

with test_tabs

test "keys choose a tool and set the pace" {
  tab = Player().tab
  for (key, button) in [
    ("2", "Syrup"), ("3", "Comb"), ("4", "Glass"), ("1", "Cage"), ("p", "Play"),
    ("f", "Fast forward"), ("p", "Pause"),
  ] {
    tab.press(key)
    expect tab.attribute(button, "aria-pressed") == "true"
  }
}

test "a drag is called off by Escape, by another tool or by a dialog" {
  player = Player()
  tab = player.tab
  key = each("escape", "2", "?")
  player.hold([cage_start, Point {}])
  tab.press(key)
  tab.pointer_up()
  if key == "?" { tab.click("Back to the bees") }
  wait(500ms)
  expect text_of(tab, ".moves") == "4 moves left" and player.sees_cage_at(cage_start)
}

test "the game stays paused while P is held" {
  tab = Player().tab
  tab.click("Play")
  tab.key_down("p")
  tab.key_repeat("p")
  tab.key_up("p")
  expect tab.attribute("Pause", "aria-pressed") == "true"
}

test "holding any shortcut's key does no more than pressing it" {
  set_time_limit(2m)
  tab = Player().tab
  key = each(commands.map(command => command.keys))
  tab.key_down(key)
  pressed = tab.screen()
  tab.key_repeat(key)
  expect tab.screen() == pressed
}

test "the Tab key reaches everything that has a tooltip, before her release and after" {
  set_time_limit(2m)
  tab = Player().tab
  if each(false, true) { release_queen(tab) }
  var reached = Set<Text>()
  for _ in 0..30 {
    tab.press("tab")
    if tab.count(css("[data-tip]:focus")) > 0 {
      reached.add(tab.attribute(css(":focus"), "data-tip") else "")
    }
  }

  expect reached.size == tab.count(css("[data-tip]"))
}
