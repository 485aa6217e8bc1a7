import test_tabs { BrowserTab, css, wait }
import ./page_helpers { has_thing, square_of }
import ./workshop_helpers {
  build_bucket_yard, drawn_steps, layout, open_workshop, put, record, refusal_in,
}

with test_tabs

fn piglet(tab: BrowserTab) -> Text {
  wait(1s)
  square_of(tab, ".stage > .piglet")
}

test "steps are recorded by keys or buttons, bumps too, and the piglet takes them" {
  tab = open_workshop()
  put(tab, "Tree", 4, 1)
  record(tab, "UU")
  expect tab.is_visible("Step 2. The piglet tries to go up, but a tree won't budge.")
  for way in ["left", "down", "down", "right"] { tab.click("Record {way}") }
  expect drawn_steps(tab) == "UULDDR" and piglet(tab) == "3,3"
  tab.click("Watch step 3")
  expect piglet(tab) == "2,1"
  tab.press_in("Moment", "right")
  expect piglet(tab) == "2,2" and drawn_steps(tab) == "UULDDR"
}

test "a held arrow records one step" {
  tab = open_workshop()
  tab.key_down("left")
  for _ in 0..3 { tab.key_repeat("left") }
  tab.key_up("left")
  expect drawn_steps(tab) == "L"
}

test "any step can be changed, inserted or removed, and each of those undone" {
  tab = open_workshop()
  expect tab.is_disabled("Remove a step") and tab.is_disabled("Change a step to up")
  record(tab, "UDL")
  for label in [
    "Watch step 1",
    "Insert before step 1 right",
    "Watch step 3",
    "Change step 3 to left",
  ] {
    tab.click(label)
  }

  expect drawn_steps(tab) == "RULL"
  for label in ["Watch step 2", "Remove step 2", "Watch step 3", "Remove step 3"] {
    tab.click(label)
  }

  for steps in ["RL", "RLL", "RULL", "RUDL", "UDL", "UD", "U"] {
    expect drawn_steps(tab) == steps
    tab.click("Undo")
  }

  expect drawn_steps(tab) == "" and piglet(tab) == "3,2"
}

test "a thirty-first step is refused, at the end or anywhere else" {
  tab = open_workshop()
  record(tab, "UD".repeat(15) + "L")
  expect refusal_in(tab) == "There are thirty steps already."
  tab.click("Watch step 7")
  expect refusal_in(tab) == ""
  tab.click("Insert before step 7 left")
  expect refusal_in(tab) == "There are thirty steps already."
    and drawn_steps(tab) == "UD".repeat(15)
}

test "changing the yard keeps the steps, and shows the start again" {
  tab = open_workshop()
  record(tab, "RR")
  build_bucket_yard(tab)
  expect drawn_steps(tab) == "RR" and piglet(tab) == "3,2"
  tab.type("Moment", "2")
  expect has_thing(tab, ".stage", "bucket", 6, 2) and has_thing(tab, ".stage", "smashed-nest", 5, 2)
  expect tab.texts(css(".strip .smash")) == ["1"]
  expect layout(tab) == "Scale 4,3, Bucket 5,3, Nest 6,3, Nest 7,3"
}

test "geese move in reading order, whichever was placed first" {
  tab = open_workshop()
  put(tab, "Goose left", 3, 1)
  put(tab, "Goose right", 1, 1)
  record(tab, "U")
  wait(1s)
  expect has_thing(tab, ".stage", "goose", 1, 0) and has_thing(tab, ".stage", "goose", 2, 0)
  expect tab.count(css(".stage .pointing-right")) == 2
}
