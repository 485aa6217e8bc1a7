// Shared by the page tests.
import json { Json }
import test_tabs { BrowserTab, css, open_blank_tab, open_tab }
import ./grid { Square }

// Opens the page with few frames a second, so that a whole story plays out cheaply.
pub fn open_game(address: Str = "/") -> BrowserTab {
  tab = open_tab(address)
  tab.set_frame_rate(5)
  tab
}

// The same on a touch screen, which has to be there before the page loads.
pub fn open_phone(address: Str, width: Int, height: Int) -> BrowserTab {
  tab = open_blank_tab()
  tab.add_touch_screen()
  tab.resize(width, height)
  tab.visit(address)
  tab.set_frame_rate(5)
  tab
}

pub data Saved { best: Map<Text, Int>, struck: Map<Text, List<Int>> }

Saved is Json

pub fn saved_progress(tab: BrowserTab) -> Saved {
  text = tab.stored(:local, "piglet-progress") else panic("nothing is saved")
  json.try_decode<Saved>(text) else panic("what's saved can't be read")
}

pub fn scores(tab: BrowserTab) -> List<Text> { tab.texts(css(".scoreboard dd")) }

// The moments whose cards in the timeline match a selector.
pub fn moments_with(tab: BrowserTab, selector: Str) -> List<Int> {
  List
    .filled_by(31, moment => Int(moment))
    .filter(moment => tab.count(css("#moment-{moment}{selector}")) > 0)
}

// The square on which a drawing stands, as in "2,3". Its transform begins "translate(X Y)".
pub fn square_of(tab: BrowserTab, selector: Str) -> Text {
  transform = tab.attribute(css(selector), "transform") else panic("it has no transform")
  (place, _) = (transform.strip_prefix("translate(") else panic("it isn't translated")).cut(')')
  place.split(' ')
    .list()
    .map(number => "{((number.to_float() else panic("not a number")) / 100.0).floor().to_fixed(0)}")
    .join(",")
}

// The piglet's square in each of the timeline's pictures.
pub fn route(tab: BrowserTab) -> Text {
  List.filled_by(31, moment => square_of(tab, "#moment-{moment} .miniature > .piglet")).join(" ")
}

// Whether a picture has a thing such as "bale" standing on a square.
pub fn has_thing(tab: BrowserTab, picture: Str, sprite: Str, x: Int, y: Int) -> Bool {
  place = "[transform^='translate({x * 100 + 50}.0 {y * 100 + 50}.0)']"
  drawing = "use[href='#{sprite}']"
  tab.count(css("{picture} {place} > {drawing}, {picture} {drawing}{place}")) == 1
}

// A gate is drawn from its post, pointing right until it's turned clockwise.
pub fn has_gate(tab: BrowserTab, picture: Str, post: Square, at: Square) -> Bool {
  degrees = match (at.x - post.x, at.y - post.y) {
    (1, 0) => 0
    (0, 1) => 90
    (-1, 0) => 180
    else => -90
  }

  place = "translate({post.x * 100 + 50}.0 {post.y * 100 + 50}.0) rotate({degrees}.0)"
  tab.count(css("{picture} [transform='{place}'] > use[href='#gate']")) == 1
}

pub fn title(tab: BrowserTab) -> Text { tab.texts(css(".story h2")).join("") }

// An address in the bucket yard, written by hand.
pub fn bucket_link(steps: Str) -> Text {
  "/?yard=oooooooooooooooooSbeeoooooooooooooo&steps={steps}"
}

// This one has par 2, and is repaired by striking steps 29 and 30.
pub fn good_link() -> Text { bucket_link("UD".repeat(14) + "RL") }

// The titles of the homemade rampages in "Rampages".
pub fn listed(tab: BrowserTab) -> List<Text> {
  tab.click("Rampages")
  titles = tab.texts(css(".homemade b"))
  tab.click("Close")
  titles
}

// What a new tab opens at an address that names no rampage. Opening it must save nothing.
pub fn bare_title(other: BrowserTab, address: Str = "/") -> Text {
  before = other.stored(:local, "piglet-progress")
  tab = open_game(address)
  opened = title(tab)
  tab.close()
  expect other.stored(:local, "piglet-progress") == before
  opened
}
