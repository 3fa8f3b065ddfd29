import test_tabs { BrowserTab, becomes_true, css, wait }
import ../cottage { cage_start }
import ../playing { Player, fills_of, is_portrait_golden, text_of }
import ../rules/point { Point }

with test_tabs

fn bar(tab: BrowserTab, number: Int) -> Text {
  tab.name_of(css(".glass .bar:nth-of-type({number})"))
}

// Whether the portrait has a wingtip far out to the side.
fn has_flared_wings(tab: BrowserTab) -> Bool {
  tab.color_at(css(".glass canvas"), 72.0, 40.0).a > 0
}

test "at first a worker knows only the old hive, and is hostile" {
  tab = Player().tab
  expect bar(tab, 1) == "She wears: 100% old hive, 0% syrup, 0% new queen"
  expect bar(tab, 2) == "Home, to her: 100% old hive, 0% syrup, 0% new queen"
  expect bar(tab, 3) == "The queen: 0% old hive, 0% syrup, 100% new queen"
  expect text_of(tab, ".verdict") == "Hostile: would sting the queen" and has_flared_wings(tab)
  expect text_of(tab, ".mother") == "Daughter of the old queen" and not is_portrait_golden(tab)
}

fn royal_percent(tab: BrowserTab, number: Int) -> Int {
  label = bar(tab, number)
  parts = label.words().list()
  parts[parts.size - 3].replace("%", "").to_int() else panic("the label has another form")
}

test "a bee by the cage wears the scent before she learns it, and then comes round" {
  player = Player()
  tab = player.tab
  tab.click("Play")
  wait(3s)
  tab.click("Glass")
  player.click_at(cage_start)
  expect royal_percent(tab, 1) > royal_percent(tab, 2) + 20
  expect text_of(tab, ".moves") == "4 moves left"

  tab.click("Syrup")
  player.click_at(cage_start + Point { x: 55.0 })
  tab.click("Fast forward")
  expect becomes_true(20s, () => text_of(tab, ".verdict") == "Calm: accepts the queen")
  wait(250ms)
  expect not has_flared_wings(tab)

  // She wears all three notes by now, so each has a part of her bar.
  tab.click("Pause")
  wait(1s)
  [hive, anise, royal] = fills_of(tab, ".glass .bar:nth-of-type(1)") else panic("a note is missing")
  expect bar(tab, 1) == "She wears: {hive}% old hive, {anise}% syrup, {royal}% new queen"
}

test "the bee under the glass is a day older each day" {
  tab = Player().tab
  first = text_of(tab, ".subject small:not(.mother)")
  age = first.words().list()[1].to_int() else panic("the line has another form")
  expect first.starts_with("Nurse") and 0 <= age < 10
  tab.click("Fast forward")
  wait(5250ms)
  expect text_of(tab, ".subject small:not(.mother)") == "Nurse, {age + 2} days old"
}
