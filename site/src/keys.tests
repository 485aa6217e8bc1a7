import test_tabs { css }
import ./page_helpers { moments_with, open_game }

with test_tabs

test "a rampage can be repaired from the keyboard" {
  tab = open_game()
  for key in ["home", "right", "right", "right", "right", "left", "x", "end"] { tab.press(key) }
  expect tab.is_visible("Repaired in 1 strike!")
  tab.press("h")
  expect moments_with(tab, ".hinted") == []
}

test "X does nothing at the start, and Z restores the strikes from the latest back" {
  tab = open_game()
  for key in ["home", "x", "z"] { tab.press(key) }
  expect moments_with(tab, ".struck") == [] and tab.count(css("#strike-refusal")) == 0
  for step in [9, 4] { tab.click("Strike step {step}") }
  tab.press("z")
  expect moments_with(tab, ".struck") == [9]
  tab.press("z")
  expect moments_with(tab, ".struck") == []
}

test "a held arrow runs along the timeline, but a held X strikes just once" {
  tab = open_game()
  tab.press("home")
  for key in ["right", "x"] {
    tab.key_down(key)
    for _ in 0..3 { tab.key_repeat(key) }
    tab.key_up(key)
  }

  expect moments_with(tab, ".struck") == [4]
}

test "the help lists the keys, which don't reach the game while it's open" {
  tab = open_game()
  tab.click("How to play")
  expect tab.is_visible("Restore the latest strike")
  tab.press("x")
  tab.press("escape")
  expect tab.count(css("dialog")) == 0 and moments_with(tab, ".struck") == []
}

test "P pauses and plays, and H asks for a hint" {
  tab = open_game()
  tab.press("p")
  expect tab.is_visible("Play")
  tab.press("p")
  expect tab.is_visible("Pause")
  tab.press("h")
  expect moments_with(tab, ".hinted") == [1, 2, 3, 4, 5]
}
