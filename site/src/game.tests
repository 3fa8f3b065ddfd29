import test_tabs { css }
import ./cottage { by_the_door, cage_start }
import ./luck { Luck }
import ./playing { Player, text_of }
import ./rules/calendar { day }
import ./rules/scent { Scent }
import ./rules/worker { Posture }
import ./twin { KnownLuck, Twin }
import ./words

fn percent(amount: Int) -> Int { (amount + 5000) / 10_000 }

fn in_words(blend: Scent) -> Text {
  "{percent(blend.hive)}% old hive, {percent(blend.anise)}% syrup, {percent(blend.royal)}% new queen"
}

// No claim says that the page passes on the keeper's moves, or that the glass shows what's there.
test "the page's game is the one that the rules play, as the glass shows"
    with test_tabs, Luck = KnownLuck() {
  set_time_limit(2m)
  var both = Twin()
  both.pour()
  both.run(day)
  both.swap(cage_start, by_the_door)
  both.pour()
  both.run(2 * day)

  tab = both.player.tab
  expect text_of(tab, ".strength") == "Strength {both.hive.queen.strength_percent()}%"
  tab.click("Glass")
  for (posture, verdict) in [
    (Posture.hostile, "Hostile: would sting the queen"),
    (Posture.wary, "Wary: would nip the queen"),
    (Posture.calm, "Calm: accepts the queen"),
    (Posture.devoted, "Devoted: adores the queen"),
  ] {
    bee = both.hive.colony.workers.first_where(one => one.posture(both.hive.queen.coat) == posture)
      else panic("this game should have a bee in each posture")
    both.player.click_at(bee.stride.at)
    expect text_of(tab, ".verdict") == verdict
    expect text_of(tab, ".subject h2") == words.worker_name(bee.birth.name)
    expect [1, 2, 3].map(row => tab.name_of(css(".glass .bar:nth-of-type({row})"))) == [
      "She wears: {in_words(bee.coat)}",
      "Home, to her: {in_words(bee.home)}",
      "The queen: {in_words(both.hive.queen.coat)}",
    ]
  }
}

test "each new game has other bees" with test_tabs {
  tab = Player().tab
  var ages = Set<Text>()
  for _ in 0..4 {
    tab.click("Hives")
    tab.click("Begin")
    ages.add(text_of(tab, ".subject small:not(.mother)"))
  }

  expect ages.size > 1
}
