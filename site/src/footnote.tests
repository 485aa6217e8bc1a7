// Only step 11 repairs the second chapter in one strike.
import test_tabs { css }
import ./page_helpers { moments_with, open_game }

with test_tabs

test "a hint points to a stretch and then to a step, and goes once it's taken" {
  tab = open_game("/?rampage=2")
  tab.click("Hint")
  expect tab.is_visible("Look closely at steps 11 to 15.")
  expect moments_with(tab, ".hinted") == [11, 12, 13, 14, 15]
  tab.click("Tell me more")
  expect tab.is_visible("Try striking step 11.") and moments_with(tab, ".hinted") == [11]
  tab.click("Strike step 11")
  expect moments_with(tab, ".hinted") == [] and tab.is_disabled("Hint")
  expect tab.is_visible("Repaired!")
}

test "a hint points out a wrong strike, and doesn't follow the player to another rampage" {
  tab = open_game("/?rampage=2")
  tab.click("Strike step 20")
  tab.click("Hint")
  expect tab.is_visible("Those strikes won't make par. Restore step 20.")
  tab.click("Rampages")
  tab.click(css("#chapter-3"))
  expect moments_with(tab, ".hinted") == []
}

test "a win over par still gets a hint, which goes when all is restored" {
  tab = open_game()
  for label in ["Strike step 11", "Strike step 3", "Hint"] { tab.click(label) }
  expect tab.is_visible("Repaired!")
  expect tab.is_visible("Those strikes won't make par. Restore step 11.")
  tab.click("Restore all")
  expect moments_with(tab, ".hinted") == [] and tab.texts(css(".hint")).join("") == ""
}

test "a hint goes when another tab changes its strikes, and not another rampage's" {
  (tab, same, other) = (open_game("/?rampage=2"), open_game("/?rampage=2"), open_game())
  tab.click("Hint")
  other.click("Strike step 20")
  expect moments_with(tab, ".hinted") == [11, 12, 13, 14, 15]
  same.click("Strike step 20")
  expect moments_with(tab, ".hinted") == []
}

test "a hint doesn't follow the player to another rampage that has the same strikes" {
  tab = open_game("/?rampage=2")
  for label in ["Hint", "Rampages"] { tab.click(label) }
  expect moments_with(tab, ".hinted") == [11, 12, 13, 14, 15]
  tab.click(css("#chapter-3"))
  expect moments_with(tab, ".hinted") == []
}
