import test_tabs { css }
import ./page_helpers { has_thing, open_game, title }
import ./workshop_helpers { layout, open_workshop, put, refusal_in, square }

with test_tabs

test "the workshop is in Rampages, begins bare, and saves nothing by being opened" {
  tab = open_game()
  for label in ["Rampages", "Workshop"] { tab.click(label) }
  expect title(tab) == "Workshop" and layout(tab) == "Scale 4,3" and tab.is_disabled("Undo")
  for key in ["end", "x", "z", "h", "p"] { tab.press(key) }
  expect tab.stored_keys(:local) == []
  tab.back()
  expect title(tab) == "1. The Weigh-In"
}

test "each piece replaces what's there, is drawn, and survives a reload" {
  tab = open_workshop()
  put(tab, "Tree", 1, 2)
  for i, piece in ["Scale", "Nest", "Bale", "Bucket", "Tree", "Trough", "Post"] {
    put(tab, piece, i + 1, 2)
  }

  tab.reload()
  expect layout(tab) == "Scale 1,2, Nest 2,2, Bale 3,2, Bucket 4,2, Tree 5,2, Trough 6,2, Post 7,2"
  for x, sprite in ["scale", "nest", "bale", "bucket", "tree", "trough", "post"] {
    expect has_thing(tab, ".stage", sprite, x, 1)
  }
}

test "a refusal says why, and changes nothing" {
  tab = open_workshop()
  put(tab, "Gate", 5, 3)
  expect refusal_in(tab) == "A gate needs a post beside it."
  put(tab, "Bale", 4, 3)
  expect refusal_in(tab) == "Nothing can replace the scale. Move it first."
  expect layout(tab) == "Scale 4,3" and tab.is_disabled("Undo")
  for i, way in ["up", "right", "down", "left", "up"] { put(tab, "Goose {way}", i + 1, 1) }
  expect refusal_in(tab) == "There's room for four geese at most."
  expect layout(tab) == "Goose up 1,1, Goose right 2,1, Goose down 3,1, Goose left 4,1, Scale 4,3"
  put(tab, "Goose up", 4, 1)
  expect refusal_in(tab) == ""
}

test "the maker chooses a gate's post, and one Undo brings back a post with its gate" {
  tab = open_workshop()
  for row in [2, 4] { put(tab, "Post", 5, row) }
  put(tab, "Gate", 5, 3)
  expect tab.texts(css(".post-question button")) == ["Above", "Below", "Cancel"]
  tab.click("Cancel")
  expect layout(tab) == "Post 5,2, Scale 4,3, Post 5,4"
  tab.click(square(5, 3))
  tab.click(each(Text("Below"), square(5, 4)))
  put(tab, "Grass", 5, 4)
  expect layout(tab) == "Post 5,2, Scale 4,3"
  tab.click("Undo")
  expect layout(tab) == "Post 5,2, Scale 4,3, Gate 5,3, Post 5,4"
  put(tab, "Grass", 5, 2)
  put(tab, "Gate", 6, 4)
  expect layout(tab) == "Scale 4,3, Gate 5,3, Post 5,4, Gate 6,4"
}

test "the question about a post goes when the draft changes" {
  tab = open_workshop()
  for row in [2, 4] { put(tab, "Post", 5, row) }
  put(tab, "Gate", 5, 3)
  expect tab.is_visible("Which post?")
  tab.click("Undo")
  expect not tab.is_visible("Which post?")
}

test "the keyboard moves between the squares, places a piece and chooses a post" {
  tab = open_workshop()
  tab.press_in("Post", "enter")
  tab.focus(square(4, 3))
  for key in ["up", "up", "up", "enter", "right", "down", "space", "left"] { tab.press(key) }
  tab.press_in("Gate", "enter")
  tab.press_in(square(4, 2), "enter")
  for key in ["escape", "enter", "tab", "enter"] { tab.press(key) }
  expect tab.is_focused(square(4, 2)) and layout(tab) == "Post 4,1, Gate 4,2, Post 5,2, Scale 4,3"
  put(tab, "Grass", 5, 2)
  expect layout(tab) == "Post 4,1, Scale 4,3"
}
