// Steps for the page tests that play a whole game. At fast forward, a day takes 2.5 seconds.
import test_tabs { BrowserTab, becomes_true, wait }
import ./playing { release_queen }

// Scent spreads even if the keeper makes no move. With this seed, Aurelia is crowned in the cottage
// if her cage is opened between about days 8 and 13. Much sooner and she's killed, and much later
// and the hive dwindles.
pub const crowning_seed = 1

// This much fast forward reaches day 11, which is well inside that span.
const time_to_come_round = 26s

// Fast-forwards a new game without a move, and opens the cage.
pub fn release_untended(tab: BrowserTab, after: Duration = time_to_come_round) {
  tab.click("Fast forward")
  wait(after)
  release_queen(tab)
}

// It stops with the verdict showing.
pub fn hurry_to_the_crown(tab: BrowserTab, queen: Str = "Aurelia", within: Duration = 70s) {
  tab.click("Fast forward")
  expect becomes_true(within, () => tab.is_visible("Long live Queen {queen}"))
}

// It starts from a crowning's verdict, and stops with the summary showing.
pub fn hurry_to_the_summary(tab: BrowserTab) {
  tab.click("On to the harvest")
  tab.click("Fast forward")
  expect becomes_true(60s, () => tab.is_visible("Watch on"))
}
