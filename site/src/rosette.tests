// Winning. Striking step 3 repairs the first chapter, and in the repaired story step 11 is a bump.
import test_tabs { css, wait }
import ./page_helpers { moments_with, open_game, scores, title }

with test_tabs

test "the banner waits for the repaired story to end, and leads to the next chapter" {
  tab = open_game()
  tab.click("Strike step 3")
  expect tab.count(css(".banner")) == 0
  wait(12s)
  expect tab.is_visible("Repaired in 1 strike!") and tab.count(css(".banner .gold")) == 1
  tab.click("Next rampage")
  expect title(tab) == "2. Kick the Bucket" and tab.count(css(".banner")) == 0
  expect moments_with(tab, ".struck") == [] and moments_with(tab, ".showing") == [1]
  tab.back()
  expect title(tab) == "1. The Weigh-In" and moments_with(tab, ".struck") == [3]
}

test "a story that isn't repaired ends without a banner" {
  tab = open_game()
  tab.click("Strike step 5")
  tab.type("Moment", "30")
  expect tab.count(css(".banner")) == 0
}

test "half of the goal isn't a win" {
  (struck, eggs, piglet, met) = each(
    ("15", "1 of 3 nests whole", "On the scale", "piglet"),
    ("30 3", "3 of 3 nests whole", "1 square off the scale", "eggs"),
  )

  tab = open_game()
  for step in struck.split(' ') { tab.click("Strike step {step}") }
  tab.type("Moment", "30")
  expect scores(tab)[..2] == [eggs, piglet]
  expect tab.count(css(".met")) == 1 and tab.count(css("#{met}.met")) == 1
  expect tab.count(css(".banner, .success")) == 0 and tab.is_enabled("Hint")
  tab.click("Rampages")
  expect tab.count(css(".tile .rosette")) == 0
}

test "gold goes by the rampage's own par" {
  tab = open_game("/?rampage=7")
  expect tab.is_visible("Strikes, par 3")
  for step in [4, 17, 24] { tab.click("Strike step {step}") }
  tab.type("Moment", "30")
  expect tab.is_visible("Repaired in 3 strikes!") and tab.count(css(".banner .gold")) == 1
  expect tab.is_visible("That's par, the fewest possible.")
  tab.click("Rampages")
  expect tab.count(css("#chapter-7 .gold")) == 1
}

test "a win over par gets a blue rosette, and the best score is kept" {
  tab = open_game()
  for step in [11, 3] { tab.click("Strike step {step}") }
  tab.type("Moment", "30")
  expect tab.is_visible("For gold, do it in 1.") and tab.count(css(".banner .gold")) == 0
  tab.click("Rampages")
  expect tab.texts(css("#chapter-1 small")) == ["Par 1, repaired in 2"]
  expect tab.count(css(".tile .rosette")) == 1 and tab.count(css(".tile .gold")) == 0
  tab.click("Close")
  for label in ["Restore step 11", "Strike step 11", "Restore all", "Rampages"] { tab.click(label) }
  expect tab.texts(css("#chapter-1 small")) == ["Par 1, repaired in 1"]
  expect tab.count(css(".tile .gold")) == 1
}
