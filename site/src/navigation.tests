// What opens at an address that names no rampage. Striking step 3 repairs the first chapter.
import test_tabs { css }
import ./chapters { chapters }
import ./page_helpers { bare_title, moments_with, open_game, title }

with test_tabs

test "an address that names no rampage opens the first that isn't repaired" {
  tab = open_game()
  tab.click("Strike step 3")
  tab.visit("/?rampage=99")
  expect title(tab) == "2. Kick the Bucket" and tab.address().ends_with("?rampage=2")
}

test "with every chapter repaired, the page opens at the first" {
  tab = open_game()
  bests = List.filled_by(12, i => "\"{i + 1}\": {chapters[i].par + 1}").join(", ")
  tab.store(:local, "piglet-progress", `{"best": {` + bests + `}}`)
  tab.visit("/")
  tab.click("Rampages")
  expect title(tab) == "1. The Weigh-In" and tab.count(css(".tile .rosette")) == 12
}

test "the bare address reopens a half-done wild rampage, until it's repaired" {
  tab = open_game("/?rampage=2-500")
  tab.click("Strike step 3")
  tab.visit("/?rampage=9")
  expect title(tab).starts_with("9. ")
  for address in ["/", "/?rampage=99"] {
    tab.visit(address)
    expect title(tab) == "Wild Rampage No. 500" and tab.address().ends_with("?rampage=2-500")
    expect moments_with(tab, ".struck") == [3]
  }

  tab.click("Strike step 21")
  expect bare_title(tab) == "1. The Weigh-In" and title(tab) == "Wild Rampage No. 500"
}

test "a repaired chapter is in hand again once all is restored, and keeps its score" {
  tab = open_game()
  for step in [11, 3] { tab.click("Strike step {step}") }
  expect bare_title(tab) == "2. Kick the Bucket"
  tab.click("Restore all")
  tab.visit("/")
  tab.click("Rampages")
  expect title(tab) == "1. The Weigh-In"
  expect tab.texts(css("#chapter-1 small")) == ["Par 1, repaired in 2"]
}

test "any tab's strike or restore takes a rampage in hand, but not a refused strike" {
  (first, second) = (open_game("/?rampage=9"), open_game("/?rampage=12"))
  for step in [3, 4] { first.click("Strike step {step}") }
  second.click("Strike step 4")
  first.click("Strike step 5")
  expect first.is_visible("No strikes left. Restore a step first.")
  expect title(first).starts_with("9. ") and bare_title(first) == "12. The Whole Hog"
  first.click("Restore step 3")
  expect bare_title(first) == title(first) and title(second) == "12. The Whole Hog"
}

test "a tab that was opened by the bare address stays where it is, even through a reload" {
  (bare, other) = (open_game(), open_game("/?rampage=12"))
  other.click("Strike step 4")
  expect title(bare) == "1. The Weigh-In"
  bare.reload()
  expect title(bare) == "1. The Weigh-In"
}

test "what's in hand is judged by the strikes that the page would show" {
  (stored, shown) = each(
    (`{"in_hand": "99"}`, "1. The Weigh-In"),
    (`{"in_hand": "2"}`, "2. Kick the Bucket"),
    (`{"in_hand": "2", "struck": {"2": [0, 11, 11]}}`, "1. The Weigh-In"),
  )

  tab = open_game()
  tab.store(:local, "piglet-progress", stored)
  expect bare_title(tab) == shown
}
