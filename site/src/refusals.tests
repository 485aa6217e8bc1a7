// Where each refusal is said, and how long it stays.
import test_tabs { BrowserTab, css, wait }
import ./page_helpers { open_game }

with test_tabs

const no_strikes = "No strikes left. Restore a step first."

fn times_said(tab: BrowserTab, words: Str) -> Int { tab.count(css("p", text: words)) }

fn is_refused(tab: BrowserTab) -> Bool { tab.is_visible(no_strikes) }

test "a refusal in the timeline lasts until there's a strike to use, a hint or another rampage" {
  (tab, other) = (open_game("/?rampage=1"), open_game("/?rampage=1"))
  tab.store(:local, "piglet-progress", `{"struck": {"1": [1, 2], "2": [1, 2]}}`)
  tab.click("Strike step 3")
  wait(1m)
  expect is_refused(tab) and not is_refused(other)
  match each("restore", "hint", "rampage") {
    "restore" => other.click("Restore step 1")
    "hint" => tab.click("Hint")
    else => for label in ["Rampages", css("#chapter-2")] { tab.click(label) }
  }

  expect not is_refused(tab)
}

test "a refusal of the button under the yard takes the caption's place for five seconds" {
  tab = open_game()
  for label in ["Strike step 1", "Strike step 2", "Watch step 4", "Strike this step"] {
    tab.click(label)
  }

  wait(4800ms)
  expect is_refused(tab) and tab.count(css(".caption")) == 0
  wait(300ms)
  expect not is_refused(tab) and tab.texts(css(".caption b")) == ["Step 4"]
}

test "a tab that's behind says why its strike is refused" {
  tab = open_game("/?rampage=1")
  tab.store(:local, "piglet-progress", `{"struck": {"1": [1, 2]}}`, is_heard: false)
  tab.click("Strike step 3")
  expect is_refused(tab)
}

test "asking again starts the five seconds again, and a refusal in the timeline ends them" {
  tab = open_game()
  for label in ["Strike step 1", "Strike step 2", "Watch step 4", "Strike this step"] {
    tab.click(label)
  }

  wait(3s)
  tab.click("Strike this step")
  wait(4s)
  expect tab.texts(css(".narrator p")) == [no_strikes]
  tab.click("Strike step 9")
  for pause in [0s, 10s] {
    wait(pause)
    expect tab.texts(css(".caption b")) == ["Step 4"]
    expect tab.texts(css("#moment-9 + li")) == [no_strikes] and times_said(tab, no_strikes) == 1
  }
}

test "a hint, a refusal and the warning that nothing can be saved each go in their own time" {
  (hint, warning) =
    ("Those strikes won't make par. Restore step 18.", "Your changes couldn't be saved")
  tab = open_game("/?rampage=2")
  tab.set_storage_full(true)
  for label in ["Strike step 17", "Strike step 18", "Hint", "Strike step 20"] { tab.click(label) }
  expect tab.is_visible(hint) and tab.is_visible(no_strikes) and tab.screen().contains(warning)
  tab.click("Dismiss")
  expect tab.is_visible(hint) and tab.is_visible(no_strikes) and not tab.screen().contains(warning)
  tab.click("Restore step 18")
  expect not tab.is_visible(hint) and not tab.is_visible(no_strikes)
}

test "a step's refusal is under the yard, or under its buttons if the yard scrolls away" {
  set_time_limit(2m)
  (width, height, is_under_yard) = each((1366, 650, true), (600, 480, false))
  (refusal, step_words) = ("There are thirty steps already.", "Step 9. The piglet trots up.")
  tab = open_game()
  tab.resize(width, height)
  tab.click("Copy to the workshop")
  for label in ["Record up", "Insert before step 9 left"] {
    tab.click("Watch step 9")
    expect tab.texts(css(".remark")) == [step_words]
    tab.click(label)
    under_buttons = css(".step-tools:has([aria-label='{label}']) + p", text: refusal)
    expect times_said(tab, refusal) == 1 and (tab.count(under_buttons) == 0) == is_under_yard
    expect tab.texts(css(".remark")) == [if is_under_yard { refusal } else { step_words }]
    tab.click("Watch step 10")
    expect times_said(tab, refusal) == 0
  }
}
