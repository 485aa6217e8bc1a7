// The first chapter begins D L R U U R, from the square at (1, 2).
import test_tabs { BrowserTab, becomes_true, css, open_tab, wait }

with test_tabs

fn piglet(tab: BrowserTab) -> Text? { tab.attribute(css(".stage > .piglet"), "transform") }

test "the rampage plays when the page opens, and can be played again" {
  tab = open_tab("/")
  tab.set_frame_rate(10)
  expect tab.is_visible("Pause")
  wait(12s)
  expect tab.texts(css(".caption b")) == ["Step 30"]
  tab.click("Replay")
  expect tab.texts(css(".caption b")) == ["Step 1"]
}

test "pausing finishes the step that's under way, and playing goes on from there" {
  tab = open_tab("/")
  wait(500ms)
  tab.click("Pause")
  wait(2s)
  expect tab.value("Moment") == "2" and piglet(tab) == "translate(50.0 350.0) rotate(0.0)"
  tab.click("Play")
  expect tab.value("Moment") == "3"
}

test "the slider stops the playing, and shows the moment with its words" {
  tab = open_tab("/")
  tab.type("Moment", "6")
  wait(1s)
  expect piglet(tab) == "translate(250.0 150.0) rotate(0.0)"
  expect tab.texts(css(".caption > *")) == ["Step 6", "The piglet shoves a bale right."]
}

test "stepping stops at both ends" {
  tab = open_tab("/")
  tab.type("Moment", "1")
  for _ in 0..2 { tab.click("Previous moment") }
  expect tab.texts(css(".caption b")) == ["Start"]
  tab.type("Moment", "28")
  for _ in 0..3 { tab.click("Next moment") }
  expect tab.texts(css(".caption b")) == ["Step 30"]
}

test "the rabbit plays it faster" {
  tab = open_tab("/")
  tab.click("Play fast")
  wait(1500ms)
  expect tab.value("Moment") == "11"
}

test "with reduced motion, the piglet is never between squares" {
  tab = test_tabs.open_blank_tab()
  tab.set_reduced_motion(true)
  tab.visit("/")
  wait(500ms)
  expect piglet(tab) == "translate(50.0 350.0) rotate(0.0)"
}

// A square's middle is at 50 past each hundred.
fn is_between_squares(tab: BrowserTab) -> Bool {
  transform = piglet(tab) else panic("the piglet isn't drawn")
  not (transform.contains("50.0 ") and transform.ends_with("50.0) rotate(0.0)"))
}

// Watches for about three steps.
fn is_seen_walking(tab: BrowserTab) -> Bool { becomes_true(1s, () => is_between_squares(tab)) }

test "turning reduced motion on or off applies to the next play, with no reload" {
  tab = open_tab("/")
  tab.set_frame_rate(10)
  for is_reduced in [true, false, true] {
    tab.press("end")
    tab.set_reduced_motion(is_reduced)
    tab.press("home")
    tab.click("Play")
    expect is_seen_walking(tab) == not is_reduced
  }
}

test "turning reduced motion on or off applies to a story that's already playing" {
  tab = open_tab("/")
  tab.set_frame_rate(10)
  for is_reduced in [true, false] {
    tab.set_reduced_motion(is_reduced)
    wait(400ms)
    expect is_seen_walking(tab) == not is_reduced and tab.is_visible("Pause")
  }
}
