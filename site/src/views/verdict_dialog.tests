import test_tabs { BrowserTab, becomes_true, css, wait }
import ../cottage { by_the_door, middle_nursery }
import ../long_games { hurry_to_the_crown, release_untended }
import ../luck { Luck }
import ../playing { Player, is_portrait_golden, numbers_in, release_queen, text_of }
import ../rules/point { Point }
import ../twin { KnownLuck }

with test_tabs

const stars_key = "queen-in-disguise.stars"

fn latest_height(tab: BrowserTab, shape: Str) -> Int {
  numbers = numbers_in(tab.attribute(css(shape), "points") else "")
  -numbers[numbers.size - 3]
}

// Does as the advice says: the cage in the middle, syrup beside it, and its comb to the guards.
fn follow_the_advice(player: Player) {
  tab = player.tab

  // A cage that's a pixel away sends the whole game another way, and can change its stars. In the
  // very middle she keeps 80% of her strength, and the test needs her to miss that star. So if the
  // pointer, the layout or the rules change that, try the spots round this one.
  middle = middle_nursery + Point { y: 1.0 }
  player.click_at(middle)
  tab.click("Fast forward")
  for _ in 0..4 {
    tab.click("Syrup")
    player.click_at(middle + Point { x: 55.0 })
    wait(1500ms)
    tab.click("Comb")
    player.click_at(middle)
    player.click_at(by_the_door)
  }
}

test "a keeper who follows the advice sees the queen crowned, and keeps the stars" {
  set_time_limit(3m)
  player = Player()
  tab = player.tab
  follow_the_advice(player)
  tab.click("Pause")
  workers = numbers_in(text_of(tab, "span.elders"))[0]
  release_queen(tab)

  // The game doesn't speed up by itself, even once she has met the hive.
  wait(25s)
  expect text_of(tab, ".day") == "Day 8" and tab.attribute("Play", "aria-pressed") == "true"
  hurry_to_the_crown(tab)
  [release_day, accepting, total] =
    numbers_in(text_of(tab, ".reception")) else panic("the sentence has another form")
  expect release_day == 5 and total == workers and 3 * workers / 4 < accepting <= workers
  expect tab.has_text(css(".ending"), "sweet and drowsy")

  // The last doubters hurt her, which costs the third star.
  expect 0 < numbers_in(text_of(tab, ".outcome").replace("%", " "))[0] < 70
  expect text_of(tab, ".earned") == "★ See her crowned | ★ Release her by day 6"

  expect text_of(tab, ".ending button") == "On to the harvest | Next hive"
  tab.press("enter")
  tab.click("Pause")
  elders = numbers_in(text_of(tab, "span.elders"))[0]
  daughters = numbers_in(text_of(tab, "span.daughters"))[0]
  expect 3 * elders <= daughters < 4 * elders
  expect tab.is_visible("Pace {(45 * elders + 25 * daughters) / (elders + daughters)}")

  // The chart is at most a quarter of a day behind, and she lays nine eggs a day.
  expect daughters - 3 <= latest_height(tab, "polygon.daughters") <= daughters
  expect latest_height(tab, "polygon.elders") > daughters + elders / 2

  tab.click("Glass")
  for x in -2..=2 {
    player.click_at(Point { x: 100.0 * F64(x) })
    expect is_portrait_golden(tab) == (text_of(tab, ".mother") == "Daughter of Aurelia")
  }

  tab.click("Hives")
  expect tab.attribute("The orchard box", "aria-pressed") == "true"

  // A crowned game is still under way, and saves no jar if it's left.
  tab.click("Begin")
  tab.click("Leave it")
  expect text_of(tab, ".day") == "Day 1" and tab.is_enabled("Open the cage")
  tab.reload()
  tab.click("Hives")
  expect text_of(tab, ".stars") == "★★☆ | ☆☆☆ | ☆☆☆ | ☆☆☆" and tab.count(css(".jars span")) == 0
}

test "a loss is explained, keeps the stars from before, and can be tried again" {
  tab = Player().tab
  tab.store(:local, stars_key, `{"stars": {"cottage": 2, "soot": 99}}`)
  release_queen(tab)
  expect becomes_true(10s, () => tab.is_visible("They have killed Aurelia"))
  expect text_of(tab, ".reception")
    == "When you opened her cage on day 1, 0 of 72 workers accepted her."
  expect tab.count(css(".earned")) == 0

  tab.click("Try again")
  expect text_of(tab, ".strength") == "Strength 100%" and tab.is_enabled("Open the cage")
  tab.click("Hives")
  expect text_of(tab, ".stars") == "★★☆ | ☆☆☆ | ☆☆☆ | ★★★"
}

test "a hive whose cage is never opened dwindles away, and takes no more moves" {
  set_time_limit(3m)
  player = Player()
  tab = player.tab
  tab.click("Fast forward")
  expect becomes_true(70s, () => tab.is_visible("The hive has dwindled away"))
  expect text_of(tab, ".reception") == "Her cage was never opened."
  expect tab.count(css(".earned")) == 0 and tab.is_focused("Try again")

  tab.click("Look at the hive")
  expect text_of(tab, ".advice h2") == "This hive is lost" and tab.is_disabled("Open the cage")
  tab.click("Syrup")
  player.click_at(middle_nursery)
  expect tab.is_visible("It's too late for this hive.") and text_of(tab, ".moves") == "4 moves left"
}

// About one game in a thousand ends like this one. If the rules are retuned, look for another among
// untended oaks whose cage is opened late.
test "a queen who's killed just after her crowning keeps the star that she earned"
    with Luck = KnownLuck(chosen: 61) {
  set_time_limit(4m)
  tab = Player().tab
  tab.click("Hives")
  tab.click("The hollow oak")
  tab.click("Ember")
  tab.click("Begin")
  release_untended(tab, after: 29_500ms)
  hurry_to_the_crown(tab, queen: "Ember", within: 60s)
  expect text_of(tab, ".earned") == "★ See her crowned"
  tab.click("On to the harvest")
  expect becomes_true(5s, () => tab.is_visible("They have killed Ember"))
  expect tab.stored(:local, stars_key) == `{"stars":{"forest":1}}`
  expect text_of(tab, ".earned") == "★ See her crowned"
}
