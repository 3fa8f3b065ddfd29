// The "Undo harvest" button, and its key.
import test_tabs { BrowserTab, becomes_true, css, wait }
import ../camera { Camera }
import ../cottage { left_larder, right_larder }
import ../luck { Luck }
import ../playing { click_at, numbers_in, open_touch_screen, point_at, release_queen, text_of }
import ../rules/apiary
import ../rules/breed { Stock }
import ../rules/calendar { day }
import ../rules/point { Point }
import ../twin { KnownLuck, Twin }

with test_tabs, Luck = KnownLuck()

const button = "Undo harvest"
const no_harvest = "There's no harvest to undo."

// What the page says that the jar would get from a piece, and that the bees would eat.
fn forecast_at(tab: BrowserTab, piece: Point) -> List<Int> {
  tab.press("5")
  point_at(tab, piece)
  numbers_in(text_of(tab, ".forecast"))
}

fn standing(tab: BrowserTab) -> Text { text_of(tab, ".jar, .moves") }

test "U undoes a harvest once, and the piece gets back all but what was eaten" {
  set_time_limit(2m)
  var both = Twin()
  tab = both.tab
  both.run(day)
  both.release()
  expect tab.is_disabled(button)
  [kept, eaten] = forecast_at(tab, left_larder) else panic("there's no forecast")
  click_at(tab, left_larder)
  expect eaten > 0 and standing(tab) == "Jar {kept} | 3 moves left" and tab.is_enabled(button)

  tab.press("u")
  expect standing(tab) == "Jar 0 | 4 moves left" and tab.is_disabled(button)
  expect forecast_at(tab, left_larder) == [kept - eaten, eaten] and not tab.is_visible(no_harvest)
  expect tab.attribute("Pause", "aria-pressed") == "true"

  tab.press("u")
  expect tab.is_visible(no_harvest) and standing(tab) == "Jar 0 | 4 moves left"
}

test "the button undoes only the latest harvest, and the keys still work once it's disabled" {
  set_time_limit(2m)
  var both = Twin()
  tab = both.tab
  both.release()
  kept = forecast_at(tab, left_larder)[0]
  second = forecast_at(tab, right_larder)
  both.harvest(left_larder)
  both.harvest(right_larder)

  tab.click(button)
  expect standing(tab) == "Jar {kept} | 3 moves left" and tab.is_disabled(button)
  tab.press("u")
  expect tab.is_visible(no_harvest)
  expect forecast_at(tab, left_larder) == [] and forecast_at(tab, right_larder).sum() == second[0]
}

test "the glass, dialogs and a refused move leave the undo on offer, and syrup ends it" {
  set_time_limit(2m)
  var both = Twin()
  tab = both.tab
  both.release()
  both.harvest(left_larder)
  tab.click("Glass")
  click_at(tab, right_larder)
  for control in ["Help", "Back to the bees", "Hives", "Begin", "Keep playing", "Harvest"] {
    tab.click(control)
  }

  click_at(tab, left_larder)
  expect tab.is_visible("There's no honey there.") and tab.is_enabled(button)

  tab.press("2")
  click_at(tab, right_larder)
  expect tab.is_disabled(button)
}

test "the offer ends when the hive is lost, or another is begun" {
  set_time_limit(2m)
  var both = Twin()
  tab = both.tab
  both.release()
  both.harvest(left_larder)
  expect tab.is_enabled(button)
  if each(false, true) {
    tab.click("Play")
    expect becomes_true(9s, () => tab.is_visible("They have killed Aurelia"))
    tab.press("escape")
  } else {
    for control in ["Hives", "Begin", "Leave it"] { tab.click(control) }
  }

  tab.press("u")
  expect tab.is_disabled(button) and tab.is_visible(no_harvest)
}

test "the offer lasts for a day of the hive's time, however long the game is paused" {
  set_time_limit(3m)
  var both = Twin()
  tab = both.tab
  both.run(7 * day + day / 2)
  both.release()
  bare = both.hive.comb.pieces[7]
  both.harvest(bare.at)
  expect bare.purpose == :bare and both.hive.jar > 0
  wait(15s)
  both.run(day - 20)
  expect text_of(tab, ".moves") == "4 moves left" and tab.is_enabled(button)
  if each(false, true) {
    tab.click(button)
    expect standing(tab) == "Jar 0 | 4 moves left" and text_of(tab, ".day") == "Day 9"
  } else {
    both.run(20)
  }

  expect tab.is_disabled(button) and not both.hive.is_lost()
}

test "the page says why an undo can't be done, once the bees have refilled the piece" {
  set_time_limit(3m)
  var both = Twin()
  tab = both.tab
  both.run(9 * day)
  both.release()
  both.run(2 * day)
  both.harvest(right_larder)
  both.run(day - 20)
  earlier = (standing(tab), forecast_at(tab, right_larder))
  tab.click(button)
  expect tab.is_visible("New nectar or eggs have left too little room in that piece for the honey.")
  expect (standing(tab), forecast_at(tab, right_larder)) == earlier and tab.is_enabled(button)
}

fn is_in_view(tab: BrowserTab, width: Int, height: Int) -> Bool {
  tab.scroll_by(css("html"), 0.0, -2000.0)
  box = tab.bounding_box(button)
  0.0 <= box.x
    and box.x + box.width <= F64(width)
    and 0.0 <= box.y
    and box.y + box.height <= F64(height)
}

test "on a small phone a tap undoes a harvest, and nothing overflows" {
  set_time_limit(2m)
  tab = open_touch_screen(340, 740)
  release_queen(tab)
  tab.tap("Pause")
  tab.tap("Harvest")

  // The hive lies on its side, with its larders on the left.
  tab.finger_down(css("#hive"), 65.0, tab.bounding_box(css("#hive")).height / 2.0)
  kept = numbers_in(text_of(tab, ".forecast"))[0]
  tab.finger_up()
  expect kept > 100 and standing(tab) == "Jar {kept} | 3 moves left"
  tab.tap(button)
  expect standing(tab) == "Jar 0 | 4 moves left"
  for part in ["html", ".tool-bar", ".undo"] { expect not tab.overflows_horizontally(css(part)) }
}

test "on a small phone the button stays in view, whatever advice the summer brings" {
  set_time_limit(4m)
  tab = open_touch_screen(340, 740)
  tab.tap("Fast forward")
  wait(22s)
  release_queen(tab)
  tab.tap("Fast forward")
  var titles = Set<Text>()
  for _ in 0..70 {
    if tab.is_visible("Long live Queen Aurelia") { break }
    expect is_in_view(tab, 340, 740)
    title = text_of(tab, ".advice h2")
    if not titles.has(title) {
      // The advice takes the most lines on the narrowest screens.
      for (width, height) in [(320, 330), (320, 497), (568, 280), (340, 740)] {
        tab.resize(width, height)
        expect is_in_view(tab, width, height)
      }
    }

    titles.add(title)
    wait(1s)
  }

  tab.tap("On to the harvest")
  expect is_in_view(tab, 340, 740) and titles.has("Honey for your jar") and titles.size >= 4
}

// Whether the button could be over the comb of any hive, however far the page is scrolled.
fn may_cover_comb(tab: BrowserTab) -> Bool {
  stage = tab.bounding_box(css("#hive"))
  box = tab.bounding_box(button)
  if box.y >= stage.y + stage.height { return false }
  zoom = Camera(stage.width, stage.height).zoom()
  Stock.all.flat_map(apiary.pieces_of).any(piece => {
    middle = stage.x + stage.width / 2.0 + piece.at.x * zoom
    box.x < middle + 92.0 * zoom and middle - 92.0 * zoom < box.x + box.width
  })
}

test "the button is in view and off the comb on short phones, sideways ones and laptops" {
  set_time_limit(2m)
  tab = open_touch_screen(340, 740)
  release_queen(tab)
  tab.tap("Pause")
  for (width, height) in [
    (340, 740), (340, 560), (320, 568), (360, 640), (375, 553), (412, 915), (568, 320), (740, 340),
    (844, 390), (800, 560), (768, 1024), (860, 520), (1280, 720),
  ] {
    tab.resize(width, height)
    expect is_in_view(tab, width, height) and not may_cover_comb(tab)
    expect not tab.overflows_horizontally(css("html"))
  }
}
