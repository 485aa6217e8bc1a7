// Choosing rampages, winning them and coming back. Striking step 3 repairs the first chapter, and
// in the repaired story step 11 is a bump.
import test_tabs { BrowserTab, css, wait }
import ./page_helpers { has_thing, moments_with, open_game, route, scores }

with test_tabs

fn title(tab: BrowserTab) -> Text { tab.texts(css(".story h2")).join("") }

test "the banner waits for the repaired story to end, and leads to the next chapter" {
  tab = open_game()
  tab.click("Strike step 3")
  expect tab.count(css(".banner")) == 0
  wait(12s)
  expect tab.is_visible("Repaired in 1 strike!") and tab.count(css(".banner .gold")) == 1
  tab.click("Next rampage")
  expect title(tab) == "2. Kick the Bucket" and tab.count(css(".banner")) == 0
  expect moments_with(tab, ".struck") == [] and moments_with(tab, ".showing") == [1]
  tab.back()
  expect title(tab) == "1. The Weigh-In" and moments_with(tab, ".struck") == [3]
}

test "a story that isn't repaired ends without a banner" {
  tab = open_game()
  tab.click("Strike step 5")
  tab.type("Moment", "30")
  expect tab.count(css(".banner")) == 0
}

test "a win over par gets a blue rosette, and the best score is kept" {
  tab = open_game()
  for step in [11, 3] { tab.click("Strike step {step}") }
  tab.type("Moment", "30")
  expect tab.is_visible("For gold, do it in 1.") and tab.count(css(".banner .gold")) == 0
  tab.click("Rampages")
  expect tab.texts(css("#chapter-1 small")) == ["Par 1, repaired in 2"]
  expect tab.count(css(".chapter .rosette")) == 1 and tab.count(css(".chapter .gold")) == 0
  tab.click("Close")
  for label in ["Restore step 11", "Strike step 11", "Restore all", "Rampages"] { tab.click(label) }
  expect tab.texts(css("#chapter-1 small")) == ["Par 1, repaired in 1"]
  expect tab.count(css(".chapter .gold")) == 1
}

test "each chapter keeps its own strikes through a reload" {
  tab = open_game()
  tab.click("Strike step 9")
  tab.click("Rampages")
  tab.click(css("#chapter-12"))
  expect title(tab) == "12. The Whole Hog" and scores(tab)[2] == "5 left"
  tab.click("Strike step 4")
  tab.reload()
  expect title(tab) == "12. The Whole Hog" and moments_with(tab, ".struck") == [4]
  tab.visit("/?rampage=1")
  expect moments_with(tab, ".struck") == [9]
}

test "restoring every step is remembered too" {
  tab = open_game()
  for label in ["Strike step 9", "Restore all"] { tab.click(label) }
  tab.reload()
  expect moments_with(tab, ".struck") == []
}

test "each chapter's tile shows its own yard and par" {
  tab = open_game()
  tab.click("Rampages")
  expect has_thing(tab, "#chapter-1", "bale", 2, 1) and has_thing(tab, "#chapter-9", "goose", 1, 1)
  expect tab.texts(css(".chapter small"))
    == [1, 1, 1, 2, 2, 2, 3, 3, 1, 2, 3, 4].map(par => "Par {par}")
}

test "an address that names no rampage opens the first that isn't repaired" {
  tab = open_game()
  tab.click("Strike step 3")
  tab.visit("/?rampage=99")
  expect title(tab) == "2. Kick the Bucket" and tab.address().ends_with("?rampage=2")
}

test "a wild rampage has its own address, which opens the same one in another browser" {
  tab = open_game()
  tab.click("Rampages")
  tab.click("Wild, par 2")
  expect title(tab).starts_with("Wild Rampage") and tab.is_visible("Strikes, par 2")
  friend = test_tabs.open_tab(tab.address(), browser: "friend")
  expect title(friend) == title(tab) and route(friend) == route(tab)
}

test "saved strikes that break the rules are dropped" {
  tab = open_game()
  tab.store(:local, "piglet-progress", `{"struck": {"1": [0, 7, 7, 99, 8, 9]}}`)
  tab.reload()
  expect moments_with(tab, ".struck") == [7, 8]
}

test "two tabs that play at once both keep their progress" {
  (first, second) = (open_game("/?rampage=1"), open_game("/?rampage=2"))
  first.click("Strike step 3")
  second.click("Strike step 11")
  first.click("Rampages")
  expect first.count(css(".chapter .gold")) == 2
}
