// Choosing a chapter or a wild rampage.
import test_tabs { css }
import ./page_helpers { has_thing, open_game, route, scores, title }

with test_tabs

test "each chapter's tile shows its own yard and par" {
  tab = open_game()
  tab.click("Rampages")
  expect has_thing(tab, "#chapter-1", "bale", 2, 1) and has_thing(tab, "#chapter-9", "goose", 1, 1)
  expect tab.texts(css(".tile small"))
    == [1, 1, 1, 2, 2, 2, 3, 3, 1, 2, 3, 4].map(par => "Par {par}")
}

test "a wild rampage has its own address, which opens the same one in another browser" {
  tab = open_game()
  tab.click("Rampages")
  tab.click("Wild, par 2")
  expect title(tab).starts_with("Wild Rampage") and tab.is_visible("Strikes, par 2")
  friend = test_tabs.open_tab(tab.address(), browser: "friend")
  expect title(friend) == title(tab) and route(friend) == route(tab)
}

test "each wild button gives its own par, and another rampage each time" {
  par = each(1, 2, 3, 4)
  tab = open_game()
  var addresses = Set<Text>()
  for _ in 0..2 {
    for label in ["Rampages", "Wild, par {par}"] { tab.click(label) }
    expect tab.is_visible("Strikes, par {par}") and scores(tab)[2] == "{par + 1} left"
    addresses.add(tab.address())
  }

  expect addresses.size == 2
}

test "a wild rampage that's won leads to another of the same par" {
  tab = open_game("/?rampage=1-113")
  tab.click("Strike step 23")
  tab.type("Moment", "30")
  tab.click("Next rampage")
  expect tab.address().contains("?rampage=1-") and title(tab) != "Wild Rampage No. 113"
}
