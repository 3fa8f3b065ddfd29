import test_tabs { BrowserTab, becomes_true, css, wait }
import ../playing { cage_start, click_at, open_game, text_of }
import ../rules/point { Point }

with test_tabs

fn bar(tab: BrowserTab, number: Int) -> Text {
  tab.name_of(css(".glass .bar:nth-of-type({number})"))
}

test "at first a worker knows only the old hive, and is hostile" {
  tab = open_game()
  expect bar(tab, 1) == "She wears: 100% old hive, 0% syrup, 0% new queen"
  expect bar(tab, 2) == "Home, to her: 100% old hive, 0% syrup, 0% new queen"
  expect bar(tab, 3) == "The queen: 0% old hive, 0% syrup, 100% new queen"
  expect text_of(tab, ".verdict") == "Hostile: would sting the queen"
  expect text_of(tab, ".mother") == "Daughter of the old queen"
}

fn royal_percent(tab: BrowserTab, number: Int) -> Int {
  label = bar(tab, number)
  parts = label.words().list()
  parts[parts.size - 3].replace("%", "").to_int() else panic("the label has another form")
}

test "a bee by the cage wears the scent before she learns it, and then comes round" {
  tab = open_game()
  tab.click("Play")
  wait(3s)
  tab.click("Glass")
  click_at(tab, cage_start)
  expect royal_percent(tab, 1) > royal_percent(tab, 2) + 20
  expect text_of(tab, ".moves") == "4 moves left"

  tab.click("Syrup")
  click_at(tab, cage_start + Point { x: 55.0 })
  tab.click("Fast forward")
  expect becomes_true(20s, () => text_of(tab, ".verdict") == "Calm: accepts the queen")
}
