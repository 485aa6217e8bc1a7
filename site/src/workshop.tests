import test_tabs { css }
import ./page_helpers { good_link, moments_with, open_game, route }
import ./workshop_helpers { drawn_steps, layout, open_workshop, put, record, verdict_in }

with test_tabs

test "a copy of a chapter has all its steps, and is scored apart from it" {
  tab = open_game()
  for label in ["Strike step 11", "Copy to the workshop"] { tab.click(label) }
  expect drawn_steps(tab) == "DLRUURRRURDLDDRURDDLDLLUUUULDD"
  expect verdict_in(tab) == "Par 1, with 4 repairs."
  put(tab, "Tree", 2, 2)
  expect verdict_in(tab) == "Par 4, with 1 repair."
  put(tab, "Nest", 2, 2)
  expect verdict_in(tab) == "No repair in 4 strikes or fewer."
  for _ in 0..2 { tab.click("Undo") }
  expect verdict_in(tab) == "Par 1, with 4 repairs."
  for label in ["Play it", "Strike step 3", "Rampages"] { tab.click(label) }
  expect tab.count(css(".homemade .gold")) == 1 and tab.count(css("#chapter-1 .rosette")) == 0
  tab.click(css("#chapter-1"))
  expect moments_with(tab, ".struck") == [11]
}

test "a copy of a wild or a homemade rampage tells the same story" {
  (link, struck) = each((Text("/?rampage=2-500"), 0), (good_link() + "&title=Ham", 1))
  tab = open_game(link)
  tab.click("Strike step 3")
  story = route(tab)
  tab.click("Copy to the workshop")
  expect verdict_in(tab).starts_with("Par 2,") and tab.value("Title") == ""
  tab.click("Play it")
  expect moments_with(tab, ".struck").size == struck
  if struck == 0 { tab.click("Strike step 3") }
  expect route(tab) == story
}

test "Undo brings back the draft that a copy replaced" {
  tab = open_workshop()
  put(tab, "Tree", 1, 1)
  record(tab, "LR")
  tab.type("Title", "Ham")
  for label in ["Rampages", css("#chapter-8"), "Copy to the workshop"] { tab.click(label) }
  expect verdict_in(tab) == "Par 3, with 6 repairs." and tab.value("Title") == ""
  tab.click("Undo")
  expect layout(tab) == "Tree 1,1, Scale 4,3"
    and drawn_steps(tab) == "LR"
    and tab.value("Title") == "Ham"
}
