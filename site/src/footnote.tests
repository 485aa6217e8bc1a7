// Only step 11 repairs the second chapter in one strike.
import test_tabs { BrowserTab, css, role, wait }
import ./page_helpers { moments_with, open_game }
import ./sight_helpers { hint_windows, is_in_sight }

with test_tabs

test "a hint points to a stretch and then to a step, and goes once it's taken" {
  tab = open_game("/?rampage=2")
  tab.click("Hint")
  expect tab.is_visible("Look closely at steps 11 to 15.")
  expect moments_with(tab, ".hinted") == [11, 12, 13, 14, 15]
  tab.click("Tell me more")
  expect tab.is_visible("Try striking step 11.") and moments_with(tab, ".hinted") == [11]
  tab.click("Strike step 11")
  expect moments_with(tab, ".hinted") == [] and tab.is_disabled("Hint")
  expect tab.is_visible("Repaired!")
}

test "a hint points out a wrong strike, and doesn't follow the player to another rampage" {
  tab = open_game("/?rampage=2")
  tab.click("Strike step 20")
  tab.click("Hint")
  expect tab.is_visible("Those strikes won't make par. Restore step 20.")
  tab.click("Rampages")
  tab.click(css("#chapter-3"))
  expect moments_with(tab, ".hinted") == []
}

test "a win over par still gets a hint, which goes when all is restored" {
  tab = open_game()
  for label in ["Strike step 11", "Strike step 3", "Hint"] { tab.click(label) }
  expect tab.is_visible("Repaired!")
  expect tab.is_visible("Those strikes won't make par. Restore step 11.")
  tab.click("Restore all")
  expect moments_with(tab, ".hinted") == [] and tab.texts(css(".hint")).join("") == ""
}

test "a hint goes when another tab changes its strikes, and not another rampage's" {
  (tab, same, other) = (open_game("/?rampage=2"), open_game("/?rampage=2"), open_game())
  tab.click("Hint")
  other.click("Strike step 20")
  expect moments_with(tab, ".hinted") == [11, 12, 13, 14, 15]
  same.click("Strike step 20")
  expect moments_with(tab, ".hinted") == []
}

test "a hint doesn't follow the player to another rampage that has the same strikes" {
  tab = open_game("/?rampage=2")
  for label in ["Hint", "Rampages"] { tab.click(label) }
  expect moments_with(tab, ".hinted") == [11, 12, 13, 14, 15]
  tab.click(css("#chapter-3"))
  expect moments_with(tab, ".hinted") == []
}

test "a hint's words, its first step and its button come into sight together, and stay" {
  set_time_limit(2m)
  (width, height, by_key) = each((390, 700, false), (1366, 650, false), (800, 390, true))
  tab = open_game()
  tab.resize(width, height)
  if by_key { tab.press("h") } else { tab.click("Hint") }
  for pause in [0s, 1m] {
    wait(pause)
    expect tab.texts(css(".hint")) == ["Look closely at steps 1 to 5."]
    expect tab.texts(css(".advice button")) == ["Tell me more"]
    for part in [".hint", "#moment-1", ".advice button"] {
      expect is_in_sight(tab, part, width, height)
    }
  }

  if by_key { tab.press("h") } else { tab.click("Tell me more") }
  expect tab.texts(css(".hint")) == ["Try striking step 3."]
  for part in [".hint", "#moment-3"] { expect is_in_sight(tab, part, width, height) }
}

test "on a phone, a hint to restore a step can be read until the step is restored" {
  tab = open_game("/?rampage=2")
  tab.resize(390, 700)
  for label in ["Strike step 5", "Hint"] { tab.click(label) }
  expect tab.texts(css(".hint")) == ["Those strikes won't make par. Restore step 5."]
  for part in [".hint", "#moment-5"] { expect is_in_sight(tab, part, 390, 700) }
  tab.click("Restore step 5")
  expect tab.texts(css(".hint")).join("") == ""
}

// What's wrong with how the hint that was just asked for is shown.
fn hint_faults(tab: BrowserTab, first_step: Int, width: Int, height: Int) -> List<Text> {
  parts: List<Text> = [".hint", "#moment-{first_step}"]
  var faults = parts.filter(part => not is_in_sight(tab, part, width, height))
  words = tab.bounding_box(css(".hint"))
  if tab.bounding_boxes(css("button, input")).any(control => control.overlaps(words)) {
    faults.push("a covered control")
  }

  faults.map(fault => "{fault} at {width}x{height}")
}

test "in any window, a hint anywhere in the timeline is in sight, and covers no control" {
  set_time_limit(2m)
  wrong_step = each(1, 17, 30)
  tab = open_game("/?rampage=2")
  tab.click("Strike step {wrong_step}")
  tab.press("end")
  var faults = List<Text>()
  for (width, height) in hint_windows() {
    tab.resize(width, height)

    // The page is at its top for one of these, and at its foot for the other.
    for control in ["Rampages", "Restore all"] {
      tab.press_in(control, "h")
      faults.append(hint_faults(tab, wrong_step, width, height))
    }
  }

  expect faults.join(", ") == ""
}

test "in any window, the button that asks for a hint keeps the focus, and stays in sight" {
  set_time_limit(8m)
  tab = open_game("/?rampage=2")
  var faults = List<Text>()
  for (width, height) in hint_windows() {
    tab.reload()
    tab.resize(width, height)
    tab.focus("Hint")
    for label in ["Tell me more", "Hint"] {
      tab.press("enter")
      expect tab.is_focused(label)
      faults.append(hint_faults(tab, 11, width, height))
      if not is_in_sight(tab, ":focus", width, height) {
        faults.push("{label} at {width}x{height}")
      }
    }
  }

  expect faults.join(", ") == ""
}

test "refusals don't cover the hint that's asked for next, and a later one still shows" {
  (width, height) = each((320, 320), (320, 501))
  tab = open_game("/?rampage=2")
  tab.resize(width, height)
  for step in [11, 30, 1, 2, 3] { tab.click("Strike step {step}") }
  expect tab.texts(css("#strike-refusal")).size == 1
  tab.press("h")
  expect hint_faults(tab, 30, width, height) == []
  tab.click("Strike step 29")
  expect tab.is_visible("No strikes left. Restore a step first.")
}

// In a narrow window the caption is above the timeline, and its height changes with its words.
test "a hint stays in sight while the story plays" {
  set_time_limit(8m)
  (height, control) = (each(320, 640), each("Rampages", "Hint"))
  tab = open_game("/?rampage=7")
  tab.resize(320, height)
  tab.press_in(control, "h")
  while tab.is_visible("Pause") {
    expect hint_faults(tab, 1, 320, height) == []
    wait(400ms)
  }
}

test "in any window, the warning that nothing can be saved doesn't cover a hint, and isn't lost" {
  set_time_limit(2m)
  tab = open_game("/?rampage=2")
  tab.set_storage_full(true)
  for (width, height) in hint_windows() {
    tab.resize(width, height)
    tab.click("Strike step 17")
    tab.press_in("Rampages", "h")
    warning = tab.bounding_box(role(:alert))
    expect hint_faults(tab, 17, width, height) == []
    expect not tab.bounding_boxes(css(".advice, .hinted")).any(part => part.overlaps(warning))
    tab.press("z")
    expect tab.has_text(role(:alert), "Your changes couldn't be saved")
  }
}
