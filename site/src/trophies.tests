import test_tabs { becomes_true, css, wait }
import ./cottage { top_larder, top_right_larder }
import ./long_games { crowning_seed, hurry_to_the_crown, hurry_to_the_summary, release_untended }
import ./luck { Luck }
import ./playing { Player, numbers_in, release_queen, text_of }
import ./twin { KnownLuck }

const stars_key = "queen-in-disguise.stars"
const jars_key = "queen-in-disguise.jars"

// A tab that's frozen, or in the back/forward cache, doesn't hear what other tabs save.
test "a poorer game doesn't replace the stars or the jar that another tab saved meanwhile"
    with test_tabs, Luck = KnownLuck(chosen: crowning_seed) {
  set_time_limit(6m)
  tab = Player().tab
  release_untended(tab)
  tab.store(:local, stars_key, `{"stars":{"cottage":3,"soot":2}}`, is_heard: false)
  tab.store(:local, jars_key, `{"drops":{"cottage.golden":900,"soot.copper":5}}`, is_heard: false)

  hurry_to_the_crown(tab)
  expect text_of(tab, ".earned") == "★ See her crowned"
  hurry_to_the_summary(tab)
  expect text_of(tab, ".summary dd") == "0 | 0 | 900"

  tab.reload()
  tab.click("Hives")
  expect text_of(tab, ".stars") == "★★★ | ☆☆☆ | ☆☆☆ | ★★☆"
  expect text_of(tab, ".jars") == "Jar of 900 with Aurelia |  |  | Jar of 5 with Ember"
}

test "a summer of 700 leaves a best of 900, which is for that hive with that queen alone" {
  var jars = Jars {}
  for jar in [900, 700] { jars.enter(:cottage, :golden, jar) }
  expect jars.best(:cottage, :golden) == 900
  expect jars.best(:cottage, :silver) is none and jars.best(:orchard, :golden) is none
  jars.enter(:cottage, :golden, 901)
  expect jars.best(:cottage, :golden) == 901
}

test "a queen who's killed saves no jar, and stars from before there were jars remain"
    with test_tabs {
  set_time_limit(2m)
  player = Player()
  tab = player.tab
  tab.store(:local, stars_key, `{"stars":{"orchard":2}}`)
  release_queen(tab)
  tab.click("Pause")
  tab.click("Harvest")
  for larder in [top_larder, top_right_larder] { player.click_at(larder) }
  expect numbers_in(text_of(tab, ".jar"))[0] >= 200

  tab.click("Play")
  expect becomes_true(10s, () => tab.is_visible("They have killed Aurelia"))
  expect tab.stored(:local, jars_key) is none and tab.is_disabled("Harvest")
  tab.reload()
  tab.click("Hives")
  expect text_of(tab, ".stars") == "☆☆☆ | ★★☆ | ☆☆☆ | ☆☆☆" and tab.count(css(".jars span")) == 0
}
