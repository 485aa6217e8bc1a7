import test_tabs { css, role, wait }
import ./page_helpers { open_game }
import ./sight_helpers { fitting_windows, is_in_sight, tab_to }

with test_tabs

test "the page fits the width of a phone, a tablet and a laptop" {
  tab = open_game("/?rampage=12")
  for (width, height) in [(320, 640), (390, 800), (800, 390), (820, 1100), (1280, 800)] {
    tab.resize(width, height)
    expect not tab.overflows_horizontally(css("html"))
  }
}

test "clicking about at random never breaks the page" {
  set_time_limit(2m)
  tab = open_game()
  tab.run_random_steps(80)
}

test "in one column, going back by Shift+Tab doesn't leave the focus behind the yard" {
  tab = open_game()
  tab.resize(390, 640)
  tab.press("home")
  tab.focus("Hint")
  for _ in 0..40 { tab.press("shift+tab") }
  expect tab.is_focused("Watch step 11") and is_in_sight(tab, ":focus", 390, 640)
}

test "every control is in sight when the keyboard reaches it, in either direction" {
  set_time_limit(8m)
  (width, height) = each((320, 568), (820, 900), (800, 390))
  tab = open_game()
  tab.resize(width, height)
  tab.click("Strike step 2")
  tab.press("end")
  tab.focus("Sound")
  tab_to(tab, role(:button, "Restore all"), "tab", width, height)
  tab_to(tab, role(:button, "Sound"), "shift+tab", width, height)
}

test "a window that's both narrow and short has room for the timeline and the slider" {
  tab = open_game()
  tab.resize(320, 480)
  expect tab.bounding_box("Strike step 1").width > 50.0
  expect tab.bounding_box("Moment").width > 30.0
}

// The last chapter has the fullest scoreboard, and is won so that the banner shows.
test "at any size of window, each part of the page fits its box" {
  set_time_limit(8m)
  tab = open_game("/?rampage=12")
  for step in [5, 10, 17, 20] { tab.click("Strike step {step}") }
  tab.press("end")
  wait(1s)
  var misfits = List<Text>()
  for (width, height) in fitting_windows() {
    tab.resize(width, height)
    for part in ["html", ".banner", ".transport", ".narrator", "#eggs", "#strikes", ".footnote"] {
      if tab.overflows_horizontally(css(part)) { misfits.push("{part} at {width}x{height}") }
    }

    is_cramped =
      tab.overflows_horizontally("Strike step 28") or tab.bounding_box("Moment").width < 30.0
    if is_cramped { misfits.push("controls at {width}x{height}") }
  }

  expect misfits.join(", ") == ""
}

test "in a short, wide window, the button under the yard is in sight when Shift+Tab reaches it" {
  set_time_limit(2m)
  tab = open_game("/?rampage=1")
  tab.resize(932, 360)
  tab.press("end")
  tab.press_in("Watch the start", "shift+tab")
  expect tab.is_focused("Strike this step") and is_in_sight(tab, ":focus", 932, 360)
}
