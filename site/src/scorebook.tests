// What's saved, and what's made of it if it's old or damaged. Striking step 3 repairs the first
// chapter, and in the repaired story step 11 is a bump.
import test_tabs { css }
import ./page_helpers { bare_title, moments_with, open_game, scores, title }

with test_tabs

test "each chapter keeps its own strikes through a reload" {
  tab = open_game()
  tab.click("Strike step 9")
  tab.click("Rampages")
  tab.click(css("#chapter-12"))
  expect title(tab) == "12. The Whole Hog" and scores(tab)[2] == "5 left"
  tab.click("Strike step 4")
  tab.reload()
  expect title(tab) == "12. The Whole Hog" and moments_with(tab, ".struck") == [4]
  tab.visit("/?rampage=1")
  expect moments_with(tab, ".struck") == [9]
}

test "restoring every step is remembered too" {
  tab = open_game()
  for label in ["Strike step 9", "Restore all"] { tab.click(label) }
  tab.reload()
  expect moments_with(tab, ".struck") == []
}

test "progress from before there was a rampage in hand is all kept, and has none" {
  tab = open_game()
  tab.store(:local, "piglet-progress", `{"best": {"1": 1}, "struck": {"1": [3], "9": [4]}}`)
  expect bare_title(tab) == "2. Kick the Bucket"
  tab.visit("/?rampage=9")
  tab.click("Rampages")
  expect moments_with(tab, ".struck") == [4] and tab.count(css("#chapter-1 .gold")) == 1
}

test "saved strikes that break the rules are dropped" {
  tab = open_game()
  tab.store(:local, "piglet-progress", `{"struck": {"1": [0, 7, 7, 99, 8, 9]}}`)
  tab.reload()
  expect moments_with(tab, ".struck") == [7, 8]
}

test "a saved score that no win could set counts as none, until a win replaces it" {
  tab = open_game()
  tab.store(:local, "piglet-progress", `{"best": {"1": ` + each("-4", "0", "3") + `}}`)
  tab.visit("/")
  tab.click("Rampages")
  expect tab.texts(css("#chapter-1 small")) == ["Par 1"] and tab.count(css(".rosette")) == 0
  expect title(tab) == "1. The Weigh-In"
  for label in ["Close", "Strike step 3", "Rampages"] { tab.click(label) }
  expect tab.texts(css("#chapter-1 small")) == ["Par 1, repaired in 1"]
  expect tab.count(css("#chapter-1 .gold")) == 1
}

test "a saved score at the allowance still counts" {
  tab = open_game()
  tab.store(:local, "piglet-progress", `{"best": {"1": 2}}`)
  tab.click("Rampages")
  expect tab.texts(css("#chapter-1 small")) == ["Par 1, repaired in 2"]
  expect bare_title(tab) == "2. Kick the Bucket"
}

test "the game goes on when nothing can be saved" {
  tab = open_game()
  tab.set_storage_full(true)
  for label in ["Strike step 11", "Strike step 3", "Strike step 5"] { tab.click(label) }
  expect moments_with(tab, ".struck") == [3, 11] and tab.is_visible("Repaired!")
  tab.set_storage_full(false)
  tab.click("Restore step 11")
  tab.reload()
  expect moments_with(tab, ".struck") == [3]
}
