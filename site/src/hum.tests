import test_tabs { wait }
import ./playing { Player }

test "the hive is silent until the keeper asks to hear it" with test_tabs {
  tab = Player().tab
  expect tab.attribute("Sound", "aria-pressed") == "false"
  tab.click("Sound")
  wait(2s)
  expect tab.attribute("Sound", "aria-pressed") == "true"
  tab.click("Sound")
  expect tab.attribute("Sound", "aria-pressed") == "false"
}
