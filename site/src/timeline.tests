// The first chapter, traced by hand. Its steps are DLRUUR RRURDL DDRURD DLDLLU UUULDD.
import test_tabs { BrowserTab, css, wait }
import ./page_helpers { has_thing, moments_with, open_game, open_phone, route, scores, square_of }
import ./sight_helpers { is_in_sight }

with test_tabs

test "the timeline shows the piglet at every moment, and each smash and bump" {
  tab = open_game()
  expect route(tab)
    == "1,2 1,3 0,3 1,3 1,2 1,1 2,1 3,1 4,1 4,0 5,0 5,1 4,1 4,2 4,3 5,3 5,2 6,2 6,3 6,3 5,3 5,4 4,4 3,4 3,3 3,2 3,1 3,0 2,0 2,1 2,2"
  expect moments_with(tab, " .smash") == [10, 17, 24]
  expect moments_with(tab, " .bump") == [19]
  expect scores(tab) == ["0 of 3 nests whole", "1 square off the scale", "2 left"]
}

test "striking a step replays from it, and restoring it brings back the same timeline" {
  tab = open_game()
  tab.type("Moment", "20")
  before = route(tab)
  tab.click("Strike step 3")
  expect moments_with(tab, ".struck") == [3] and moments_with(tab, ".showing") == [3]
  expect tab.is_visible("Pause") and tab.is_visible("Struck out. This step never happened.")
  expect scores(tab) == ["3 of 3 nests whole", "On the scale", "1 left"]
  tab.click("Restore step 3")
  expect route(tab) == before
  expect scores(tab) == ["0 of 3 nests whole", "1 square off the scale", "2 left"]
}

test "a strike beyond the allowance is refused, until another is restored" {
  tab = open_game()
  for step in [29, 30, 1] { tab.click("Strike step {step}") }
  expect moments_with(tab, ".struck") == [29, 30]
  expect tab.is_visible("No strikes left. Restore a step first.")
  tab.click("Restore step 29")
  tab.click("Strike step 1")
  expect moments_with(tab, ".struck") == [1, 30]
  tab.click("Restore all")
  expect moments_with(tab, ".struck") == [] and tab.is_disabled("Restore all")
}

test "a picture in the timeline plays its step, which can then be struck from under the yard" {
  tab = open_game()
  tab.click("Watch step 7")
  wait(2s)
  expect square_of(tab, ".stage > .piglet") == "3,1" and moments_with(tab, ".showing") == [7]
  tab.click("Strike this step")
  tab.click("Watch step 7")
  expect moments_with(tab, ".struck") == [7]
  tab.click("Restore this step")
  expect moments_with(tab, ".struck") == []
  tab.click("Watch the start")
  expect tab.is_disabled("Strike this step")
}

test "the timeline marks where the new story departs, and a ghost follows the old one" {
  tab = open_game()
  expect moments_with(tab, ".changed") == [] and tab.count(css(".ghost-piglet")) == 0
  tab.click("Strike step 27")
  expect moments_with(tab, " .departure") == [27]
  expect moments_with(tab, ".changed") == [27, 28, 29, 30]
  expect tab.is_visible("The new story departs from the old at step 27.")
  expect square_of(tab, "#moment-28 .ghost-piglet .piglet") == "2,0"
  wait(3s)
  expect square_of(tab, ".stage > .piglet") == "2,3"
  expect square_of(tab, ".stage .ghost-piglet .piglet") == "2,2"
}

test "a moment is purple if the yard differs, even with the piglet on its old square" {
  tab = open_game()
  old_route = route(tab).split(' ').list().map(square => Text(square))
  tab.click("Strike step 2")
  expect route(tab).split(' ').list()[17..].join(" ") == old_route[17..].join(" ")
  expect moments_with(tab, ".changed") == List.filled_by(29, i => i + 2)
  expect moments_with(tab, " .departure") == [2] and moments_with(tab, " .reunion") == []
  expect tab.count(css("#moment-17 .ghost-piglet")) == 0
  expect tab.is_visible("The new story departs from the old at step 2.")
}

test "striking a bump changes nothing, and the bump can make up for an earlier strike" {
  tab = open_game()
  tab.click("Strike step 19")
  expect moments_with(tab, ".changed") == [] and moments_with(tab, " .departure") == []
  expect tab.is_visible("Nothing has changed, because you've struck only bumps.")
  tab.click("Restore step 19")
  tab.click("Strike step 18")
  expect moments_with(tab, ".changed") == [18] and moments_with(tab, " .reunion") == [19]
  expect tab.is_visible("The new story departs at step 18, but rejoins the old at step 19.")
}

test "each step's arrow points the way that it was recorded" {
  tab = open_game()
  expect moments_with(tab, " .arrow.up") == [4, 5, 9, 16, 24, 25, 26, 27]
  expect moments_with(tab, " .arrow.left") == [2, 12, 20, 22, 23, 28]
  expect moments_with(tab, " .arrow.right") == [3, 6, 7, 8, 10, 15, 17]
}

test "the small pictures and the large one show the bales and nests of the new story" {
  tab = open_game()
  tab.type("Moment", "10")
  for picture in ["#moment-10", ".stage"] {
    expect has_thing(tab, picture, "bale", 5, 1) and has_thing(tab, picture, "smashed-nest", 5, 0)
    expect has_thing(tab, picture, "nest", 6, 2) and has_thing(tab, picture, "scale", 1, 2)
  }

  expect has_thing(tab, "#moment-9", "nest", 5, 0) and tab.texts(css(".crash")) == ["Crack!"]
  tab.click("Strike step 3")
  tab.type("Moment", "10")
  for picture in ["#moment-10", ".stage"] {
    expect has_thing(tab, picture, "bale", 4, 1) and has_thing(tab, picture, "nest", 5, 0)
  }

  expect tab.count(css(".crash")) == 0 and moments_with(tab, " .smash") == []
  expect tab.count(css(".pips > span")) == 2 and tab.count(css(".pips > .used")) == 1
}

test "each goal lights up by itself" {
  tab = open_game()
  tab.click("Strike step 28")
  expect scores(tab)[1] == "2 squares off the scale" and tab.count(css(".met")) == 0
  tab.click("Restore all")
  for step in [3, 11] { tab.click("Strike step {step}") }
  expect tab.count(css(".met")) == 2
  tab.click("Restore step 11")
  tab.click("Strike step 30")
  expect tab.count(css("#eggs.met")) == 1 and tab.count(css("#piglet.met")) == 0
}

// From step 14 on, two bales each stand where the other did in the old story.
test "a story rejoins the old one though two bales have swapped squares" {
  tab = open_game("/?rampage=1-279")
  for step in [1, 2] { tab.click("Strike step {step}") }
  expect moments_with(tab, ".changed") == List.filled_by(13, i => i + 1)
  expect tab.is_visible("The new story departs at step 1, but rejoins the old at step 14.")
}

test "on a phone, a refused strike is said once, and a step can be restored at once" {
  set_time_limit(2m)
  (width, height) = each((390, 700), (320, 568))
  tab = open_phone("/?rampage=1", width, height)
  for step in [1, 2, 3, 3, 3] { tab.tap("Strike step {step}") }
  words = css("p", text: "No strikes left. Restore a step first.")
  for button in ["Restore step 1", "Restore step 2", "Strike step 3"] {
    expect not tab.bounding_boxes(words).any(box => box.overlaps(tab.bounding_box(button)))
  }

  expect tab.count(words) == 1 and is_in_sight(tab, "#strike-refusal", width, height)
  tab.tap("Restore step 1")
  expect moments_with(tab, ".struck") == [2] and tab.count(words) == 0
}
