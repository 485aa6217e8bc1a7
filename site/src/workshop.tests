import test_tabs { BrowserTab, css }
import ./page_helpers { good_link, moments_with, open_game, open_phone, route }
import ./sight_helpers { fitting_windows, is_in_sight, tab_to }
import ./workshop_helpers {
  copied_link, drawn_steps, layout, open_workshop, put, record, square, verdict_in,
}

with test_tabs

test "a copy of a chapter has all its steps, and is scored apart from it" {
  tab = open_game()
  for label in ["Strike step 11", "Copy to the workshop"] { tab.click(label) }
  expect drawn_steps(tab) == "DLRUURRRURDLDDRURDDLDLLUUUULDD"
  expect verdict_in(tab) == "Par 1, with 4 repairs."
  put(tab, "Tree", 2, 2)
  expect verdict_in(tab) == "Par 4, with 1 repair."
  put(tab, "Nest", 2, 2)
  expect verdict_in(tab) == "No repair in 4 strikes or fewer."
  for _ in 0..2 { tab.click("Undo") }
  expect verdict_in(tab) == "Par 1, with 4 repairs."
  for label in ["Play it", "Strike step 3", "Rampages"] { tab.click(label) }
  expect tab.count(css(".homemade .gold")) == 1 and tab.count(css("#chapter-1 .rosette")) == 0
  tab.click(css("#chapter-1"))
  expect moments_with(tab, ".struck") == [11]
}

test "a copy of a wild or a homemade rampage tells the same story" {
  (link, struck) = each((Text("/?rampage=2-500"), 0), (good_link() + "&title=Ham", 1))
  tab = open_game(link)
  tab.click("Strike step 3")
  story = route(tab)
  tab.click("Copy to the workshop")
  expect verdict_in(tab).starts_with("Par 2,") and tab.value("Title") == ""
  tab.click("Play it")
  expect moments_with(tab, ".struck").size == struck
  if struck == 0 { tab.click("Strike step 3") }
  expect route(tab) == story
}

test "a copy of a wild rampage has its cracks, its par and a link of its own" {
  set_time_limit(2m)
  tab = open_game("/?rampage=4-999999")
  expect moments_with(tab, " .smash") == [6, 29]
  for step in [2, 4, 9, 27] { tab.click("Strike step {step}") }
  tab.press("end")
  expect tab.count(css(".banner .gold")) == 1
  tab.click("Copy to the workshop")
  expect tab.texts(css(".strip .smash")) == ["6", "29"]
  expect verdict_in(tab) == "Par 4, with 73 repairs."
  expect copied_link(tab)
    == "/?yard=eoooooTooHoHoooHooooeoooSHooWoeoooo&steps=URDRURDDRDLRUUULRDRDRDLLURDLLD"
}

test "a copy of the highest par has one strike to spare, which wins a blue rosette" {
  set_time_limit(2m)
  tab = open_game("/?rampage=12")
  tab.click("Copy to the workshop")
  expect verdict_in(tab) == "Par 4, with 56 repairs."
  tab.click("Play it")
  for step in [1, 5, 10, 17, 20, 21] { tab.click("Strike step {step}") }
  expect moments_with(tab, ".struck") == [1, 5, 10, 17, 20]
  expect tab.is_visible("No strikes left. Restore a step first.")
  tab.press("end")
  expect tab.is_visible("Repaired in 5 strikes!") and tab.is_visible("For gold, do it in 4.")
  tab.reload()
  tab.click("Rampages")
  expect tab.texts(css(".homemade small")) == ["Par 4, repaired in 5"]
  expect tab.attribute(css(".homemade .rosette"), "aria-label") == "Blue rosette"
  expect tab.texts(css("#chapter-12 small")) == ["Par 4"]
}

test "Undo brings back the draft that a copy replaced" {
  tab = open_workshop()
  put(tab, "Tree", 1, 1)
  record(tab, "LR")
  tab.type("Title", "Ham")
  for label in ["Rampages", css("#chapter-8"), "Copy to the workshop"] { tab.click(label) }
  expect verdict_in(tab) == "Par 3, with 6 repairs." and tab.value("Title") == ""
  tab.click("Undo")
  expect layout(tab) == "Tree 1,1, Scale 4,3"
    and drawn_steps(tab) == "LR"
    and tab.value("Title") == "Ham"
}

test "on a phone, the yard is in sight while a piece is placed and while a step is recorded" {
  set_time_limit(2m)
  (width, height) = each((390, 700), (320, 568))
  tab = open_phone("/?workshop", width, height)
  for target in [
    Text("Goose left"),
    square(1, 1),
    "Post",
    square(5, 2),
    square(5, 4),
    "Gate",
    square(5, 3),
    "Below",
    "Record up",
    "Record right",
    "Watch step 1",
    "Change step 1 to left",
    "Remove step 1",
    "Title",
  ] {
    tab.tap(target)
    expect is_in_sight(tab, ".squares", width, height)
  }

  expect layout(tab) == "Goose left 1,1, Post 5,2, Scale 4,3, Gate 5,3, Post 5,4"
  expect drawn_steps(tab) == "R"
}

test "on a phone held sideways, a refusal is in sight" {
  set_time_limit(2m)
  tab = open_phone("/?workshop", 844, 390)
  for target in [Text("Gate"), square(5, 3)] { tab.tap(target) }
  expect tab.texts(css(".remark .refusal")) == ["A gate needs a post beside it."]
  expect is_in_sight(tab, ".remark .refusal", 844, 390)
}

fn use_keys(tab: BrowserTab, keys: Str) {
  for key in keys.split(' ') { tab.press(key) }
}

test "on a small laptop, a rampage is made and won by the keyboard alone" {
  set_time_limit(2m)
  (width, height) = (1366, 650)
  tab = open_game()
  tab.resize(width, height)
  tab.press_in("Rampages", "enter")
  while not tab.is_focused("Workshop") { tab.press("tab") }
  tab.press("enter")
  tab_to(tab, square(4, 3), "tab", width, height)
  use_keys(tab, "right right enter right enter")
  tab_to(tab, "Bucket", "tab", width, height)
  tab.press("enter")
  tab_to(tab, square(7, 3), "shift+tab", width, height)
  use_keys(tab, "left left enter tab")
  record(tab, "UD".repeat(15))
  expect verdict_in(tab) == "Nothing to repair."
  tab_to(tab, "Moment", "tab", width, height)
  tab_to(tab, "Change step 30 to left", "tab", width, height)
  use_keys(tab, "enter shift+tab left")
  tab_to(tab, "Change step 29 to right", "tab", width, height)
  tab.press("enter")
  expect verdict_in(tab) == "Par 2, with 1 repair." and is_in_sight(tab, ".squares", width, height)
  tab_to(tab, "Play it", "tab", width, height)
  use_keys(tab, "enter end x left x end")
  expect tab.address() == good_link() and tab.count(css(".banner .gold")) == 1
}

test "in a small window, each of the workshop's controls is in sight when the keyboard reaches it" {
  set_time_limit(2m)
  (width, height) = each((320, 568), (800, 390))
  tab = open_game()
  tab.click("Copy to the workshop")
  tab.resize(width, height)
  tab.type("Moment", "30")
  expect verdict_in(tab) == "Par 1, with 4 repairs."
  tab.focus("Clear")
  tab_to(tab, "Copy link", "tab", width, height)
  tab_to(tab, "Clear", "shift+tab", width, height)
}

test "at any size of window, the workshop fits, and its buttons lie on their squares" {
  set_time_limit(2m)
  tab = open_game()
  tab.click("Copy to the workshop")
  for (column, row) in [(6, 2), (5, 3), (7, 3), (6, 4)] { put(tab, "Post", column, row) }
  put(tab, "Gate", 6, 3)
  var misfits = List<Text>()
  for (width, height) in fitting_windows() {
    tab.resize(width, height)
    if tab.overflows_horizontally(css("html, .theater, .bench section, .strip li")) {
      misfits.push("{width}x{height}")
    }

    lawn = tab.bounding_box(css(".stage [fill='url(#lawn)']"))
    squares = tab.bounding_box(css(".squares"))
    gap = (lawn.x - squares.x).abs()
      + (lawn.y - squares.y).abs()
      + (lawn.width - squares.width).abs()
      + (lawn.height - squares.height).abs()
    if gap > 2.0 or squares.width < 7.0 * 24.0 { misfits.push("squares at {width}x{height}") }
  }

  expect misfits.join(", ") == ""
}

test "the widest title fits a phone, in the game and in the list" {
  tab = open_game(good_link() + "&title=" + "W".repeat(40))
  tab.resize(320, 568)
  for label in ["Strike step 1", "Rampages"] { tab.click(label) }
  expect not tab.overflows_horizontally(css("html, dialog, .homemade b"))
}

test "clicking about at random never breaks the workshop" {
  set_time_limit(2m)
  tab = open_game("/?rampage=12")
  tab.click("Copy to the workshop")
  tab.run_random_steps(80)
}
