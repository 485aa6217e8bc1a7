import test_tabs { css, wait }
import ./page_helpers { has_thing, open_game }

with test_tabs

test "the piglet faces the way that it last tried to go" {
  tab = open_game()
  (moment, side, mirrored) = each((1, "front", 0), (2, "side", 1), (3, "side", 0), (4, "back", 0))
  tab.type("Moment", "{moment}")
  expect tab.attribute(css(".stage > .piglet use"), "href") == "#piglet-{side}"
  expect tab.count(css(".stage > .piglet .mirrored")) == mirrored
}

test "the trail follows the new story" {
  tab = open_game()
  from_the_left_edge = css(".trail[x1='50'][y1='150'][x2='150'][y2='150']")
  tab.type("Moment", "6")
  expect tab.count(css(".trail")) == 6 and tab.count(from_the_left_edge) == 0
  tab.click("Strike step 3")
  tab.type("Moment", "6")
  expect tab.count(css(".trail")) == 5 and tab.count(from_the_left_edge) == 1
}

test "a goose points the way that it will go next" {
  tab = open_game("/?rampage=10")
  tab.type("Moment", "4")
  expect has_thing(tab, ".stage", "goose", 4, 4) and tab.count(css(".stage .pointing-down")) == 1
  tab.type("Moment", "5")
  expect has_thing(tab, ".stage", "goose", 4, 4) and tab.count(css(".stage .pointing-up")) == 1
}

test "both of chapter 11's geese move in its first step" {
  tab = open_game("/?rampage=11")
  tab.type("Moment", "0")
  expect has_thing(tab, ".stage", "goose", 2, 0) and has_thing(tab, ".stage", "goose", 6, 3)
  tab.type("Moment", "1")
  expect has_thing(tab, ".stage", "goose", 2, 1) and has_thing(tab, ".stage", "goose", 5, 3)
}

test "a crack lingers while the story plays, but a still picture shows only its own" {
  tab = open_game()
  tab.type("Moment", "11")
  expect tab.count(css(".crash")) == 0
  tab.click("Play")
  expect tab.count(css(".crash")) == 1
  wait(1s)
  expect tab.count(css(".crash")) == 0
}
