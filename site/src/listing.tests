import test_tabs { css }
import ./page_helpers {
  bucket_link, good_link, has_thing, listed, moments_with, open_game, saved_progress, title,
}

with test_tabs

fn other_link() -> Text { bucket_link("UD".repeat(13) + "RRRR") + "&title=Four" }

test "a link is listed by a strike, and keeps its strikes and score when it's removed" {
  tab = open_game(good_link())
  expect listed(tab) == []
  tab.click("Strike step 29")
  expect listed(tab) == ["Homemade Rampage"]
  for label in ["Strike step 30", "Rampages"] { tab.click(label) }
  expect tab.texts(css(".homemade small")) == ["Par 2, repaired in 2"]
  expect has_thing(tab, ".homemade", "bucket", 4, 2) and tab.count(css(".homemade .gold")) == 1
  expect tab.texts(css("[aria-current=true] b")) == ["Homemade Rampage"]
  tab.click("Remove Homemade Rampage")
  tab.visit(good_link())
  expect listed(tab) == []
    and moments_with(tab, ".struck") == [29, 30]
    and tab.is_visible("Repaired!")
  for label in ["Restore all", "Rampages"] { tab.click(label) }
  expect tab.texts(css(".homemade small")) == ["Par 2, repaired in 2"]
}

test "the latest used in any tab is first, with the title that it had then" {
  (first, second) = (open_game(good_link() + "&title=Two"), open_game(other_link()))
  for step in [1, 2, 3] { first.click("Strike step {step}") }
  second.click("Strike step 1")
  expect listed(first) == ["Four", "Two"]
  first.visit(good_link() + "&title=Deux")
  first.click("Strike step 4")
  expect first.is_visible("No strikes left. Restore a step first.")
  expect listed(second) == ["Four", "Two"]
  first.click("Restore step 2")
  expect listed(second) == ["Deux", "Four"]
  for label in ["Rampages", css(".homemade .tile", showing: "Deux")] { second.click(label) }
  expect title(second) == "Deux" and moments_with(second, ".struck") == [1, 3]
}

test "a rampage that's removed stays in hand, and the others stay listed" {
  tab = open_game(good_link())
  tab.click("Strike step 1")
  tab.visit(other_link())
  for label in ["Strike step 1", "Rampages", "Remove Four"] { tab.click(label) }
  tab.visit("/")
  expect title(tab) == "Four" and listed(tab) == ["Homemade Rampage"]
}

test "a homemade rampage's tile shows only a score that a win could set" {
  (score, words) = each((1, "Par 2"), (3, "Par 2, repaired in 3"), (4, "Par 2"))
  tab = open_game(good_link())
  tab.click("Strike step 1")
  name = saved_progress(tab).struck.keys()[0]
  tab.store(:local, "piglet-progress", "\{\"best\": \{\"{name}\": {score}}}")
  tab.click("Rampages")
  expect tab.texts(css(".homemade small")) == [words]
}
