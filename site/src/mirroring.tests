// Squares are counted from (0, 0) in the drawings, and from (1, 1) in the workshop.
import test_tabs { BrowserTab, css, open_tab, wait }
import ./grid { Square }
import ./page_helpers {
  good_link, has_gate, has_thing, listed, moments_with, open_game, open_phone, scores, title,
}
import ./sight_helpers { is_in_sight }
import ./workshop_helpers {
  drawn_steps, layout, make_good_draft, open_workshop, put, record, verdict_in,
}

with test_tabs

fn wins_gold(tab: BrowserTab, steps: [Int]) -> Bool {
  for step in steps { tab.click("Strike step {step}") }
  tab.press("end")
  tab.count(css(".banner .gold")) == 1
}

fn all_saved(tab: BrowserTab) -> List<(Text, Text?)> {
  tab.stored_keys(:local).map(key => (key, tab.stored(:local, key)))
}

test "a chapter's mirror has all its steps and is scored apart, and Back returns to the chapter" {
  tab = open_game()
  for label in ["Strike step 11", "Mirror it"] { tab.click(label) }
  expect title(tab) == "Mirror of 1. The Weigh-In"
  expect tab.address().starts_with(
    "/?yard=oeooooT"
      + "ooooHoo"
      + "eoHooSo"
      + "oooeooo"
      + "ToooooW"
      + "&steps=DRLUULLLULDRDDLULDDRDRRUUUURDD&title="
  )
  expect has_thing(tab, "#moment-0", "scale", 5, 2)
  for (x, y) in [(1, 0), (0, 2), (3, 3)] { expect has_thing(tab, "#moment-0", "nest", x, y) }
  expect moments_with(tab, ".struck") == [] and scores(tab)[2] == "2 left"
  expect moments_with(tab, " .smash") == [10, 17, 24]
  tab.click("Hint")
  expect tab.is_visible("Look closely at steps 1 to 5.")
  expect wins_gold(tab, [3])
  tab.back()
  expect title(tab) == "1. The Weigh-In" and moments_with(tab, ".struck") == [11]
  tab.click("Rampages")
  expect tab.count(css(".homemade .gold")) == 1 and tab.count(css("#chapter-1 .rosette")) == 0
}

test "a mirror's gate, goose and bucket go the other way, and it can be sent and copied" {
  set_time_limit(2m)
  tab = open_game("/?rampage=12")
  tab.click("Mirror it")
  expect has_thing(tab, "#moment-1", "bucket", 2, 3) and has_thing(tab, "#moment-2", "bucket", 0, 3)
  post = Square { x: 1, y: 1 }
  expect has_gate(tab, "#moment-3", post, Square { x: 2, y: 1 })
  expect has_gate(tab, "#moment-4", post, Square { x: 1, y: 0 })
  expect scores(tab)[2] == "5 left" and wins_gold(tab, [5, 10, 17, 20])

  friend = open_tab(tab.address(), browser: "friend")
  expect title(friend) == "Mirror of 12. The Whole Hog" and friend.address() == tab.address()
  expect moments_with(friend, ".struck") == [] and scores(friend)[2] == "5 left"

  tab.click("Copy to the workshop")
  expect verdict_in(tab) == "Par 4, with 56 repairs."
  expect layout(tab)
    == "Tree 1,1, Nest 5,1, Post 2,2, Gate 3,2, Bucket 6,2, Nest 1,3, Scale 4,3, Bucket 3,4, "
      + "Bale 5,4, Nest 7,4, Goose right 1,5, Nest 4,5, Trough 7,5"
}

test "a mirror isn't listed or in hand until it's struck, and the draft is left alone" {
  tab = open_workshop()
  put(tab, "Tree", 1, 1)
  tab.visit("/?rampage=2-500")
  tab.click("Mirror it")
  link = tab.address()
  expect title(tab) == "Mirror of Wild Rampage No. 500" and listed(tab) == []
  tab.visit("/?workshop")
  expect layout(tab) == "Tree 1,1, Scale 4,3" and drawn_steps(tab) == ""
  tab.visit("/")
  expect title(tab) == "1. The Weigh-In"
  tab.visit(link)
  tab.click("Strike step 2")
  expect listed(tab) == ["Mirror of Wild Rampage No. 500"]
  tab.visit("/")
  expect tab.address() == link and wins_gold(tab, [21])
}

test "a mirror's mirror has the first rampage's strikes, and nothing that's saved changes" {
  tab = open_workshop()
  make_good_draft(tab)
  tab.type("Title", "Ham")
  for label in ["Play it", "Strike step 29"] { tab.click(label) }
  saved = all_saved(tab)
  tab.click("Mirror it")
  expect title(tab) == "Mirror of Ham" and has_thing(tab, "#moment-0", "bucket", 2, 2)
  expect tab.count(css("#moment-29 .arrow.left, #moment-30 .arrow.right")) == 2
  expect moments_with(tab, ".struck") == []
  tab.click("Mirror it")
  expect title(tab) == "Mirror of Mirror of Ham" and has_thing(tab, "#moment-0", "bucket", 4, 2)
  expect moments_with(tab, ".struck") == [29] and listed(tab) == ["Ham"]
  expect saved.size == 3 and all_saved(tab) == saved
}

test "a mirror's title survives a reload" {
  (typed, shown) = each(
    ("", "Mirror of Homemade Rampage"),
    (
      "The%20Great%20Bucket%20Disaster%20of%20Market%20Day",
      "Mirror of The Great Bucket Disaster of M",
    ),
    ("Ham%20%26%20%231%3F%20100%25%2B", "Mirror of Ham & #1? 100%+"),
  )

  tab = open_game(good_link() + "&title={typed}")
  tab.click("Mirror it")
  expect title(tab) == shown
  tab.reload()
  expect title(tab) == shown and tab.stored_keys(:local) == []
}

test "a rampage that's its own mirror keeps its strikes, and plays from its first step" {
  tab = open_workshop()
  put(tab, "Nest", 4, 2)
  record(tab, "UD" + "DU".repeat(14))
  expect verdict_in(tab).starts_with("Par")
  for label in ["Play it", "Strike step 1"] { tab.click(label) }
  link = tab.address()

  // By the fifth time, not even the title changes.
  for times in 1..=5 {
    tab.press("end")
    tab.click("Mirror it")
    expect title(tab) == ("Mirror of ".repeat(times) + "Homemade Rampage").first_chars(40).trim()
    expect tab.address().starts_with("{link}&title=") and moments_with(tab, ".struck") == [1]
    expect tab.value("Moment") == "1" and tab.is_visible("Pause")
  }
}

// Both geese want the square between them, and the one on the left gets it.
fn link_with_geese(steps: Str) -> Text {
  "/?yard=eoooooo" + "ooooooo".repeat(2) + "ooRoLoo" + "ooSoooo&steps={steps}"
}

fn note(tab: BrowserTab) -> Text { tab.texts(css(".mirror-note")).join("") }

const warning =
  "Geese in one row move in the other order in the mirror, so its par and repairs may differ."

test "where geese may meet differently, a note says so, and the mirror shows its own par" {
  tab = open_game("/?rampage=11")
  expect note(tab) == ""
  tab.visit(link_with_geese("UURRR" + "D".repeat(25)))
  expect note(tab) == warning and tab.is_visible("Strikes, par 1")
  tab.click("Mirror it")
  expect note(tab) == warning and tab.is_visible("Strikes, par 3") and scores(tab)[2] == "4 left"
  expect wins_gold(tab, [3, 4, 5])
  tab.click("Mirror it")
  expect tab.address().starts_with(link_with_geese("UURRR" + "D".repeat(25)))
}

test "a mirror that can't be played says why, and nothing else changes" {
  (steps, reason) = each(
    ("UULRU" + "D".repeat(25), "Nothing to repair."),
    ("UURRR" + "D".repeat(23) + "RR", "No repair in 4 strikes or fewer."),
  )

  tab = open_game(link_with_geese(steps))
  for label in ["Strike step 9", "Watch step 20"] { tab.click(label) }
  saved = all_saved(tab)
  tab.click("Mirror it")
  expect note(tab) == "The geese meet differently in the mirror, so it can't be played. {reason}"
  expect tab.address() == link_with_geese(steps) and title(tab) == "Homemade Rampage"
  expect tab.value("Moment") == "20" and all_saved(tab) == saved
  for label in ["Rampages", css("#chapter-1")] { tab.click(label) }
  expect note(tab) == ""
}

test "the reason that there's no mirror outlasts a strike, but not a visit to another rampage" {
  tab = open_game(link_with_geese("UULRU" + "D".repeat(25)))
  for label in ["Mirror it", "Strike step 9"] { tab.click(label) }
  expect note(tab)
    == "The geese meet differently in the mirror, so it can't be played. Nothing to repair."
  for label in ["Rampages", css("#chapter-1")] { tab.click(label) }
  tab.back()
  expect note(tab) == warning
}

fn expect_mirror_playing(tab: BrowserTab) {
  expect title(tab).starts_with("Mirror of ") and tab.value("Moment") == "1"
  wait(1s)
  expect tab.value("Moment") != "1" and tab.is_visible("Pause")
}

test "on a small phone, a tap opens the mirror, which plays with its yard in sight" {
  set_time_limit(2m)
  tab = open_phone(each(Text("/?rampage=12"), good_link() + "&title=" + "W".repeat(40)), 320, 568)
  tab.tap("Watch step 30")
  wait(1s)  // Two taps in one place at once would count as a double press.
  expect not tab.overflows_horizontally(css("html, .spin-offs"))
  tab.tap("Mirror it")
  expect_mirror_playing(tab)
  for part in [".stage", ":focus"] { expect is_in_sight(tab, part, 320, 568) }
}

test "on a small phone, the reason that there's no mirror is in sight" {
  set_time_limit(2m)
  tab = open_phone(link_with_geese("UURRR" + "D".repeat(23) + "RR"), 320, 568)
  tab.tap("Mirror it")
  expect is_in_sight(tab, ".mirror-note.refusal", 320, 568)
}

test "on a small laptop, the keyboard alone opens the mirror, and goes on into it" {
  set_time_limit(2m)
  tab = open_game()
  tab.resize(1366, 650)
  tab.press("end")
  while not tab.is_focused("Mirror it") { tab.press("tab") }
  expect is_in_sight(tab, ":focus", 1366, 650)
  tab.press("enter")
  expect_mirror_playing(tab)
  for part in [".stage", ":focus"] { expect is_in_sight(tab, part, 1366, 650) }
  tab.press("tab")
  expect tab.is_focused("Pause")
}
