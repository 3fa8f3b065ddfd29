import test_tabs { css, wait }
import ../playing { fills_of, open_game, text_of }

with test_tabs

test "the colony starts with the old queen's workers, and is counted four times a day" {
  tab = open_game()
  expect text_of(tab, ".mood") == "Mild and steady"
  expect tab.texts(css(".traits small"))[1..] == ["Curiosity 50", "Pace 45"]
  expect fills_of(tab, ".traits > :last-child .bar") == [45]
  expect text_of(tab, ".colony .legend > *") == "72 old workers | 0 daughters"

  tab.click("Play")
  wait(6s)
  expect tab.attribute(css("polygon.daughters"), "points") == "0,0 0,0 50,0 100,0 100,0"
  expect (tab.attribute(css("polygon.elders"), "points") else "").starts_with("0,0 0,-72 50,-7")
}
