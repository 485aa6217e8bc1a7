import test_tabs { css }
import ./workshop_helpers { layout, open_workshop, put }

with test_tabs

test "Undo takes back each change since the page loaded, even after a visit to a rampage" {
  tab = open_workshop()
  put(tab, "Tree", 1, 1)
  tab.reload()
  for _ in 0..2 { put(tab, "Bale", 2, 1) }
  for label in ["Clear", "Clear", "Rampages", css("#chapter-2"), "Rampages", "Workshop"] {
    tab.click(label)
  }

  expect layout(tab) == "Scale 4,3"
  tab.click("Undo")
  expect layout(tab) == "Tree 1,1, Bale 2,1, Scale 4,3"
  tab.click("Undo")
  expect tab.is_disabled("Undo")
  tab.reload()
  expect layout(tab) == "Tree 1,1, Scale 4,3"
}

test "two tabs share the draft, and Undo takes back one change, whichever tab made it" {
  (first, second) = (open_workshop(), open_workshop())
  put(first, "Tree", 1, 1)
  put(second, "Bale", 2, 1)
  expect layout(first) == "Tree 1,1, Bale 2,1, Scale 4,3"
  first.click("Undo")
  expect layout(second) == "Tree 1,1, Scale 4,3"
  second.click("Undo")
  expect layout(first) == "Tree 1,1, Bale 2,1, Scale 4,3"
}

test "a change in a tab that's behind is made to the latest draft" {
  tab = open_workshop()
  put(tab, "Tree", 1, 1)
  with_tree = tab.stored(:local, "piglet-draft")
  tab.click("Clear")
  tab.store(:local, "piglet-draft", with_tree, is_heard: false)
  put(tab, "Bale", 2, 1)
  expect layout(tab) == "Tree 1,1, Bale 2,1, Scale 4,3"
  tab.click("Undo")
  expect layout(tab) == "Tree 1,1, Scale 4,3"
}

test "a saved draft that breaks the rules is set aside" {
  tab = open_workshop()
  put(tab, "Tree", 1, 1)
  text = tab.stored(:local, "piglet-draft") else panic("nothing is saved")
  tab.store(:local, "piglet-draft", text.replace(`"tree"`, each(`"scale"`, `{"gate":"up"}`)))
  tab.reload()
  expect layout(tab) == "Scale 4,3"
}

test "the workshop goes on when nothing can be saved" {
  tab = open_workshop()
  put(tab, "Tree", 1, 1)
  tab.set_storage_full(true)
  for column in [2, 3, 4] { put(tab, "Bale", column, 1) }
  tab.click("Undo")
  expect layout(tab) == "Tree 1,1, Bale 2,1, Bale 3,1, Scale 4,3"
}
