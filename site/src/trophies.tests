import test_tabs { becomes_true, wait }
import ./luck { Luck }
import ./playing { open_game, release_queen, text_of }
import ./twin { KnownLuck }

const stars_key = "queen-in-disguise.stars"

// A tab that's frozen, or in the back/forward cache, doesn't hear what other tabs save.
test "a poorer win doesn't replace the stars that another tab saved meanwhile"
    with test_tabs, Luck = KnownLuck(chosen: 1) {
  set_time_limit(4m)
  tab = open_game()
  tab.click("Fast forward")
  wait(26s)
  release_queen(tab)
  tab.click("Fast forward")
  tab.store(:local, stars_key, `{"stars":{"cottage":3,"soot":2}}`, is_heard: false)

  expect becomes_true(70s, () => tab.is_visible("Long live Queen Aurelia"))
  expect text_of(tab, ".earned") == "★ See her crowned"
  tab.reload()
  tab.click("Hives")
  expect text_of(tab, ".stars") == "★★★ | ☆☆☆ | ☆☆☆ | ★★☆"
}
