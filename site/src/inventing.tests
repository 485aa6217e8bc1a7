import test_tabs { BrowserTab, becomes_true, css, wait }
import ./page_helpers { open_game }
import ./workshop_helpers {
  build_bucket_yard, drawn_steps, layout, open_workshop, put, record, refusal_in, verdict_in,
}

with test_tabs

fn is_busy(tab: BrowserTab) -> Bool { tab.count(css(".inventing [aria-busy=true]")) == 1 }

fn invent_steps(tab: BrowserTab, par: Int) {
  tab.type("Par to invent", "Par {par}")
  tab.click("Invent steps")
  expect is_busy(tab) and becomes_true(5s, () => not is_busy(tab))
}

test "invented steps have the chosen par, differ each time, and can be undone" {
  set_time_limit(2m)
  tab = open_game("/?rampage=8")
  tab.click("Copy to the workshop")
  (yard, steps) = (layout(tab), drawn_steps(tab))
  var seen = Set.of([steps])
  for par in [3, 3, 1] {
    invent_steps(tab, par)
    expect verdict_in(tab).starts_with("Par {par},") and layout(tab) == yard
    expect seen.add(drawn_steps(tab))
  }

  for _ in 0..3 { tab.click("Undo") }
  expect drawn_steps(tab) == steps and verdict_in(tab) == "Par 3, with 6 repairs."
}

test "after five seconds without any, it says so and changes nothing" {
  set_time_limit(2m)
  tab = open_workshop()
  for (column, row) in [(4, 2), (3, 3), (5, 3), (4, 4)] { put(tab, "Tree", column, row) }
  put(tab, "Nest", 1, 1)
  record(tab, "U")
  tab.click("Invent steps")
  wait(4800ms)
  expect is_busy(tab) and refusal_in(tab) == ""
  wait(300ms)
  expect refusal_in(tab) == "Found no steps of par 2 for this yard." and not is_busy(tab)
  expect drawn_steps(tab) == "U"
}

test "nothing is invented without a nest" {
  tab = open_workshop()
  tab.click("Invent steps")
  expect refusal_in(tab) == "Found no steps, since there's no nest to break." and not is_busy(tab)
}

test "a change in any tab, or leaving the workshop, stops the search" {
  (tab, other) = (open_workshop(), open_workshop())
  build_bucket_yard(tab)
  tab.click("Invent steps")
  expect is_busy(tab)
  interruption = each("here", "elsewhere", "leaving")
  match interruption {
    "here" => tab.click("Record left")
    "elsewhere" => other.click("Record left")
    else => for label in ["Rampages", css("#chapter-1")] { tab.click(label) }
  }

  wait(6s)
  expect drawn_steps(other) == (if interruption == "leaving" { "" } else { "L" })
    and refusal_in(tab) == ""
}

test "a refusal just after inventing stays to be read" {
  tab = open_workshop()
  build_bucket_yard(tab)
  invent_steps(tab, 1)
  tab.click("Record up")
  wait(2s)
  expect refusal_in(tab) == "There are thirty steps already."
}
