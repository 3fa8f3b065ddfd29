import test_tabs { becomes_true, role }
import ../playing { Player }

test "the keyboard can find out that a wary bee still rejects the queen" with test_tabs {
  tab = Player().tab
  tab.focus("Glass")
  for _ in 0..2 { tab.press("tab") }
  expect becomes_true(1s, () => {
    tab.texts(role(:tooltip)) == ["Blue wings in a V. She still rejects the queen, but only just."]
  })
}
