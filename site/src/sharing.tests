import test_tabs { css, open_tab, wait }
import ./page_helpers { good_link, has_thing, listed, moments_with, scores, title }
import ./workshop_helpers {
  build_bucket_yard, copied_link, drawn_steps, layout, make_good_draft, open_workshop, put, record,
  refusal_in, verdict_in,
}

with test_tabs

test "a draft gets each verdict in turn, survives a reload, and is played" {
  tab = open_workshop()
  expect verdict_in(tab) == "Put down a nest."
  build_bucket_yard(tab)
  expect verdict_in(tab) == "30 steps to go."
  record(tab, "UD".repeat(14) + "U")
  expect verdict_in(tab) == "1 step to go." and tab.is_disabled("Play it")
  record(tab, "D")
  expect verdict_in(tab) == "Nothing to repair." and tab.is_disabled("Play it")
  for label in [
    "Watch step 29",
    "Change step 29 to right",
    "Watch step 30",
    "Change step 30 to left",
  ] {
    tab.click(label)
  }

  expect verdict_in(tab) == "Par 2, with 1 repair."
  tab.reload()
  expect verdict_in(tab) == "Par 2, with 1 repair." and drawn_steps(tab) == "UD".repeat(14) + "RL"
  expect listed(tab) == []
  tab.click("Play it")
  expect tab.address() == good_link()
    and scores(tab)[2] == "3 left"
    and moments_with(tab, ".showing") == [1]
  expect listed(tab) == ["Homemade Rampage"] and tab.stored(:local, "piglet-progress") is none
  tab.back()
  expect verdict_in(tab) == "Par 2, with 1 repair."
}

test "four strikes are the most that a draft may need" {
  (letters, words, is_playable) = each(
    ("UD".repeat(13) + "RRRR", "Par 4, with 1 repair.", true),
    ("UUUDD" + "UD".repeat(10) + "RRRRR", "No repair in 4 strikes or fewer.", false),
  )

  tab = open_workshop()
  build_bucket_yard(tab)
  record(tab, letters)
  expect verdict_in(tab) == words
  expect tab.is_enabled("Play it") == is_playable and tab.is_enabled("Copy link") == is_playable
}

test "while a draft is being judged, the last one's verdict is gone, and can't be played" {
  tab = open_workshop()
  make_good_draft(tab)
  for way in ["right", "up"] {
    tab.click("Change step 30 to {way}")
    expect tab.texts(css(".verdict")) == ["Checking…"] and tab.is_disabled("Play it")
  }

  put(tab, "Tree", 5, 3)
  expect verdict_in(tab) == "Par 1, with 1 repair."
}

test "a copied link is short, lists its rampage, and outlasts the draft" {
  tab = open_workshop()
  make_good_draft(tab)
  tab.type("Title", "   ")
  link = copied_link(tab)
  expect link == good_link() and link.size - 1 <= 120 and tab.is_visible("Link copied.")
  expect listed(tab) == ["Homemade Rampage"]
  tab.click("Clear")
  expect not tab.is_visible("Link copied.")
  friend = open_tab(link, browser: "friend")
  expect scores(friend)[2] == "3 left" and listed(friend) == []
  for label in ["Rampages", "Workshop"] { friend.click(label) }
  expect layout(friend) == "Scale 4,3"
    and drawn_steps(friend) == ""
    and friend.stored_keys(:local) == []
}

test "the post that a gate hangs on is part of the rampage, and of its link" {
  tab = open_workshop()
  for row in [2, 4] { put(tab, "Post", 5, row) }
  put(tab, "Nest", 6, 4)
  record(tab, "RL" + "UD".repeat(14))
  for (post, words) in [("Above", "Nothing to repair."), ("Below", "Par 2, with 1 repair.")] {
    put(tab, "Gate", 5, 3)
    tab.click(post)
    expect verdict_in(tab) == words
  }

  friend = open_tab(copied_link(tab), browser: "friend")
  expect has_thing(friend, "#moment-1", "smashed-nest", 5, 3)
  expect friend.count(
    css("#moment-1 [transform='translate(450.0 350.0) rotate(0.0)'] > [href='#gate']")
  ) == 1
}

test "the same yard and steps are one rampage, whatever the title or the order of building" {
  set_time_limit(2m)
  typed = "<b>Zed's</b> ham & eggs #1?"
  tab = open_workshop()
  make_good_draft(tab)
  put(tab, "Goose left", 3, 1)
  put(tab, "Goose right", 1, 1)
  wait(1s)
  for label in ["Play it", "Strike step 29", "Rampages", "Workshop", "Clear"] { tab.click(label) }
  progress = tab.stored(:local, "piglet-progress")
  tab.type("Title", typed)
  for key in ["left", "right", "up", "down", "end", "x", "backspace"] { tab.press(key) }
  expect drawn_steps(tab) == ""
  put(tab, "Goose right", 1, 1)
  put(tab, "Goose left", 3, 1)
  make_good_draft(tab)
  tab.click("Play it")
  expect title(tab) == typed and moments_with(tab, ".struck") == [29] and listed(tab) == [typed]
  expect tab.stored(:local, "piglet-progress") == progress
}

test "any title of up to forty characters reaches a friend as it was typed" {
  typed = each(Text("1+1=2 100% %41 a/b\\c"), "🐷".repeat(40), Text("&steps=U&rampage=1"))
  tab = open_workshop()
  make_good_draft(tab)
  tab.type("Title", typed)
  expect title(open_tab(copied_link(tab), browser: "friend")) == typed
}

test "a forty-first character is refused, and Undo takes back a whole spell of typing" {
  tab = open_workshop()
  tab.type("Title", "Ham")
  put(tab, "Tree", 1, 1)
  tab.type("Title", "x".repeat(40) + "y")
  expect tab.value("Title") == "x".repeat(40)
    and refusal_in(tab) == "A title has up to 40 characters."
  tab.click("Clear")
  for shown in ["", "x".repeat(40), "Ham", "Ham"] {
    expect tab.value("Title") == shown
    tab.click("Undo")
  }

  expect tab.value("Title") == "" and tab.is_disabled("Undo")
}
