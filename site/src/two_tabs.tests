// Two tabs that play at once. game.tests has them take turns at random.
import test_tabs { css }
import ./page_helpers { moments_with, open_game }

with test_tabs

test "two tabs that play at once both keep their progress" {
  (first, second) = (open_game("/?rampage=1"), open_game("/?rampage=2"))
  first.click("Strike step 3")
  second.click("Strike step 11")
  first.click("Rampages")
  expect first.count(css(".tile .gold")) == 2
}

test "a second tab at the same rampage doesn't erase the first's strikes" {
  (first, second) = (open_game("/?rampage=12"), open_game("/?rampage=12"))
  for step in [4, 9, 17] { first.click("Strike step {step}") }
  second.click("Strike step 20")
  first.reload()
  expect moments_with(first, ".struck") == [4, 9, 17, 20]
}

// A tab that's frozen, or that Back returns to, may not have heard what the others have saved.
test "a move in a tab that's behind is made to the latest strikes" {
  (label, struck) = each(
    ("Strike step 20", "4 9 20"),
    ("Strike step 9", "4 9"),
    ("Restore step 4", "9"),
    ("Restore step 7", "4 9"),
  )

  tab = open_game("/?rampage=12")
  for step in [4, 7] { tab.click("Strike step {step}") }
  tab.store(:local, "piglet-progress", `{"struck": {"12": [4, 9]}}`, is_heard: false)
  tab.click(label)
  expect tab.texts(css(".struck .strike b")).join(" ") == struck
  tab.reload()
  expect tab.texts(css(".struck .strike b")).join(" ") == struck
}
