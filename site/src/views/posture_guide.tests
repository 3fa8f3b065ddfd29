import test_tabs { becomes_true, role }
import ../playing { open_game }

test "the keyboard can find out that a wary bee still rejects the queen" with test_tabs {
  tab = open_game()
  tab.focus("Glass")
  for _ in 0..2 { tab.press("tab") }
  expect becomes_true(1s, () => {
    tab.texts(role(:tooltip)) == ["Blue wings in a V. She still rejects the queen, but only just."]
  })
}
