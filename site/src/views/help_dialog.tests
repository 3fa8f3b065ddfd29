import test_tabs { css }
import ../playing { Player }

test "the help teaches the harvest, and gives its key" with test_tabs {
  tab = Player().tab
  tab.click("Help")
  for lesson in ["a larder by a door fills faster", "syrup lures the eaters away"] {
    expect tab.has_text(css("dialog.help"), lesson)
  }

  expect tab.has_text(css(".keys"), "Harvest") and tab.texts(css(".keys kbd")).has("5")
}

test "the help gives the key that undoes a harvest" with test_tabs {
  tab = Player().tab
  tab.click("Help")
  row = tab.texts(css(".keys dt")).find("Undo harvest") else panic("it isn't listed")
  expect tab.texts(css(".keys dd"))[row] == "U"
}
