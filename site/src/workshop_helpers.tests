// Shared by the workshop's page tests. Squares are (column, row) from (1, 1), as the page says
// them.
import test_tabs { BrowserTab, css, wait }
import ./grid { Direction }
import ./helpers { steps_from }
import ./page_helpers { open_game }

pub fn open_workshop() -> BrowserTab { open_game("/?workshop") }

pub fn square(column: Int, row: Int) -> Text { css("[aria-label^='Column {column}, row {row}:']") }

pub fn put(tab: BrowserTab, piece: Str, column: Int, row: Int) {
  tab.click(piece)
  tab.click(square(column, row))
}

pub fn build_bucket_yard(tab: BrowserTab) {
  put(tab, "Bucket", 5, 3)
  for column in [6, 7] { put(tab, "Nest", column, 3) }
}

// All but the grass, in reading order, as in "Scale 4,3".
pub fn layout(tab: BrowserTab) -> Text {
  var found = List<Text>()
  for row in 1..=5 {
    for column in 1..=7 {
      label = tab.attribute(square(column, row), "aria-label") else panic("it has no label")
      piece = label.cut_text(": ").1 else panic("it names no piece")
      if piece != "Grass" { found.push("{piece} {column},{row}") }
    }
  }

  found.join(", ")
}

pub fn refusal_in(tab: BrowserTab) -> Text { tab.texts(css(".workshop .refusal")).join("") }

// Records steps such as "UDL" by the arrow keys.
pub fn record(tab: BrowserTab, letters: Str) {
  for step in steps_from(letters) { tab.press(step.name) }
}

// The steps as their arrows are drawn.
pub fn drawn_steps(tab: BrowserTab) -> Text {
  var letters = ""
  for number in 1..=tab.count(css(".strip .arrow")) {
    for step in Direction.all {
      arrow = css("[aria-label='Watch step {number}'] .arrow.{step.name}")
      if tab.count(arrow) == 1 { letters.push(step.letter) }
    }
  }

  letters
}

pub fn verdict_in(tab: BrowserTab) -> Text {
  wait(100ms)
  tab.texts(css(".verdict")).join("")
}

// Makes the draft that `good_link` holds.
pub fn make_good_draft(tab: BrowserTab) {
  build_bucket_yard(tab)
  record(tab, "UD".repeat(14) + "RL")
  expect verdict_in(tab) == "Par 2, with 1 repair."
}

// Presses "Copy link", and gives the path and query of what's copied.
pub fn copied_link(tab: BrowserTab) -> Text {
  tab.click("Copy link")
  link = tab.copied() else panic("nothing was copied")
  host_and_path = link.strip_prefix("https://") else panic("it isn't a whole link")
  "/{host_and_path.cut('/').1 else panic("it has no path")}"
}
