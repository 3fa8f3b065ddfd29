import test_tabs { becomes_true, css, wait }
import ../long_games { crowning_seed, hurry_to_the_crown, hurry_to_the_summary, release_untended }
import ../luck { Luck }
import ../playing { Player, fills_of, numbers_in, text_of }
import ../twin { KnownLuck }

with test_tabs

test "the colony starts with the old queen's workers, and is counted four times a day" {
  tab = Player().tab
  expect text_of(tab, ".mood") == "Mild and steady"
  expect tab.texts(css(".traits small"))[1..] == ["Curiosity 50", "Pace 45"]
  expect fills_of(tab, ".traits > :last-child .bar") == [45]
  expect text_of(tab, ".colony .legend > *") == "72 old workers | 0 daughters"

  tab.click("Play")
  wait(6s)
  expect tab.attribute(css("polygon.daughters"), "points") == "0,0 0,0 50,0 100,0 100,0"
  expect (tab.attribute(css("polygon.elders"), "points") else "").starts_with("0,0 0,-72 50,-7")
}

test "the chart keeps up with a hive that's watched long after the crowning"
    with Luck = KnownLuck(chosen: crowning_seed) {
  set_time_limit(5m)
  tab = Player().tab
  release_untended(tab)
  hurry_to_the_crown(tab)
  hurry_to_the_summary(tab)
  tab.click("Watch on")
  tab.click("Fast forward")
  expect becomes_true(60s, () => text_of(tab, ".day") == "Day 41")

  // Day 41 begins with tick 8000. The chart's right edge is at today's count.
  outline = numbers_in(tab.attribute(css("polygon.daughters"), "points") else "")
  daughters = numbers_in(text_of(tab, "span.daughters"))[0]
  expect outline[outline.size - 4] == 8000
  expect (outline[outline.size - 3] + daughters).abs() <= 1
  expect tab.attribute(css("figure svg"), "viewBox") == "{outline[0]} -120 {8000 - outline[0]} 120"
  expect outline[..3] == [outline[0], 0, outline[0]]
}

test "her eggs are counted before her daughters, who emerge before she's crowned"
    with Luck = KnownLuck(chosen: crowning_seed) {
  set_time_limit(3m)
  tab = Player().tab
  release_untended(tab, after: 22s)
  expect text_of(tab, ".released") == "Released on day 9"

  tab.click("Fast forward")
  wait(5s)
  expect text_of(tab, ".day") == "Day 11" and text_of(tab, "span.daughters") == "0 daughters"
  eggs = text_of(tab, ".colony .legend i")
  expect eggs.ends_with(" to hatch") and numbers_in(eggs)[0] > 0

  wait(15s)
  expect text_of(tab, ".day") == "Day 17" and numbers_in(text_of(tab, "span.daughters"))[0] > 0
  expect text_of(tab, ".advice h2") == "Her daughters are emerging"
  expect tab.count(css(".ending")) == 0
}
