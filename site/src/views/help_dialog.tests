import test_tabs { css }
import ../playing { open_game }

test "the help teaches the harvest, and gives its key" with test_tabs {
  tab = open_game()
  tab.click("Help")
  for lesson in ["a larder by a door fills faster", "syrup lures the eaters away"] {
    expect tab.has_text(css("dialog.help"), lesson)
  }

  expect tab.has_text(css(".keys"), "Harvest") and tab.texts(css(".keys kbd")).has("5")
}
