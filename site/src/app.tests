import test_tabs { css }
import ./page_helpers { open_game }

with test_tabs

test "the page fits the width of a phone, a tablet and a laptop" {
  tab = open_game("/?rampage=12")
  for (width, height) in [(320, 640), (390, 800), (800, 390), (820, 1100), (1280, 800)] {
    tab.resize(width, height)
    expect not tab.overflows_horizontally(css("html"))
  }
}

test "clicking about at random never breaks the page" {
  set_time_limit(2m)
  tab = open_game()
  tab.run_random_steps(80)
}

test "in one column, going back by Shift+Tab doesn't leave the focus behind the yard" {
  tab = open_game()
  tab.resize(390, 640)
  tab.press("home")
  tab.focus("Hint")
  for _ in 0..40 { tab.press("shift+tab") }
  expect tab.is_focused("Watch step 11")
  expect not tab.bounding_box("Watch step 11").overlaps(tab.bounding_box(css(".theater")))
}
