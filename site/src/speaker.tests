import test_tabs { wait }
import ./page_helpers { open_game }

test "the sound is off at first, and a story plays through with it on" with test_tabs {
  tab = open_game()
  expect tab.attribute("Sound", "aria-pressed") == "false"
  tab.click("Sound")
  tab.click("Strike step 3")
  wait(12s)
  expect tab.attribute("Sound", "aria-pressed") == "true"
    and tab.is_visible("Repaired in 1 strike!")
}
