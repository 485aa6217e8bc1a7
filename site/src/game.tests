// Choosing rampages, winning them and coming back. Striking step 3 repairs the first chapter, and
// in the repaired story step 11 is a bump.
import random { Rng }
import test_tabs { BrowserTab, css, wait }
import ./chapters { chapters }
import ./page_helpers { has_thing, moments_with, open_game, route, scores, title }

with test_tabs

test "the banner waits for the repaired story to end, and leads to the next chapter" {
  tab = open_game()
  tab.click("Strike step 3")
  expect tab.count(css(".banner")) == 0
  wait(12s)
  expect tab.is_visible("Repaired in 1 strike!") and tab.count(css(".banner .gold")) == 1
  tab.click("Next rampage")
  expect title(tab) == "2. Kick the Bucket" and tab.count(css(".banner")) == 0
  expect moments_with(tab, ".struck") == [] and moments_with(tab, ".showing") == [1]
  tab.back()
  expect title(tab) == "1. The Weigh-In" and moments_with(tab, ".struck") == [3]
}

test "a story that isn't repaired ends without a banner" {
  tab = open_game()
  tab.click("Strike step 5")
  tab.type("Moment", "30")
  expect tab.count(css(".banner")) == 0
}

test "half of the goal isn't a win" {
  (struck, eggs, piglet, met) = each(
    ("15", "1 of 3 nests whole", "On the scale", "piglet"),
    ("30 3", "3 of 3 nests whole", "1 square off the scale", "eggs"),
  )

  tab = open_game()
  for step in struck.split(' ') { tab.click("Strike step {step}") }
  tab.type("Moment", "30")
  expect scores(tab)[..2] == [eggs, piglet]
  expect tab.count(css(".met")) == 1 and tab.count(css("#{met}.met")) == 1
  expect tab.count(css(".banner, .success")) == 0 and tab.is_enabled("Hint")
  tab.click("Rampages")
  expect tab.count(css(".chapter .rosette")) == 0
}

test "gold goes by the rampage's own par" {
  tab = open_game("/?rampage=7")
  expect tab.is_visible("Strikes, par 3")
  for step in [4, 17, 24] { tab.click("Strike step {step}") }
  tab.type("Moment", "30")
  expect tab.is_visible("Repaired in 3 strikes!") and tab.count(css(".banner .gold")) == 1
  expect tab.is_visible("That's par, the fewest possible.")
  tab.click("Rampages")
  expect tab.count(css("#chapter-7 .gold")) == 1
}

test "a win over par gets a blue rosette, and the best score is kept" {
  tab = open_game()
  for step in [11, 3] { tab.click("Strike step {step}") }
  tab.type("Moment", "30")
  expect tab.is_visible("For gold, do it in 1.") and tab.count(css(".banner .gold")) == 0
  tab.click("Rampages")
  expect tab.texts(css("#chapter-1 small")) == ["Par 1, repaired in 2"]
  expect tab.count(css(".chapter .rosette")) == 1 and tab.count(css(".chapter .gold")) == 0
  tab.click("Close")
  for label in ["Restore step 11", "Strike step 11", "Restore all", "Rampages"] { tab.click(label) }
  expect tab.texts(css("#chapter-1 small")) == ["Par 1, repaired in 1"]
  expect tab.count(css(".chapter .gold")) == 1
}

test "each chapter keeps its own strikes through a reload" {
  tab = open_game()
  tab.click("Strike step 9")
  tab.click("Rampages")
  tab.click(css("#chapter-12"))
  expect title(tab) == "12. The Whole Hog" and scores(tab)[2] == "5 left"
  tab.click("Strike step 4")
  tab.reload()
  expect title(tab) == "12. The Whole Hog" and moments_with(tab, ".struck") == [4]
  tab.visit("/?rampage=1")
  expect moments_with(tab, ".struck") == [9]
}

test "restoring every step is remembered too" {
  tab = open_game()
  for label in ["Strike step 9", "Restore all"] { tab.click(label) }
  tab.reload()
  expect moments_with(tab, ".struck") == []
}

test "each chapter's tile shows its own yard and par" {
  tab = open_game()
  tab.click("Rampages")
  expect has_thing(tab, "#chapter-1", "bale", 2, 1) and has_thing(tab, "#chapter-9", "goose", 1, 1)
  expect tab.texts(css(".chapter small"))
    == [1, 1, 1, 2, 2, 2, 3, 3, 1, 2, 3, 4].map(par => "Par {par}")
}

test "an address that names no rampage opens the first that isn't repaired" {
  tab = open_game()
  tab.click("Strike step 3")
  tab.visit("/?rampage=99")
  expect title(tab) == "2. Kick the Bucket" and tab.address().ends_with("?rampage=2")
}

// What a new tab opens at an address that names no rampage. Opening it must save nothing.
fn bare_title(other: BrowserTab, address: Str = "/") -> Text {
  before = other.stored(:local, "piglet-progress")
  tab = open_game(address)
  opened = title(tab)
  tab.close()
  expect other.stored(:local, "piglet-progress") == before
  opened
}

test "the bare address reopens a half-done wild rampage, until it's repaired" {
  tab = open_game("/?rampage=2-500")
  tab.click("Strike step 3")
  tab.visit("/?rampage=9")
  expect title(tab).starts_with("9. ")
  for address in ["/", "/?rampage=99"] {
    tab.visit(address)
    expect title(tab) == "Wild Rampage No. 500" and tab.address().ends_with("?rampage=2-500")
    expect moments_with(tab, ".struck") == [3]
  }

  tab.click("Strike step 21")
  expect bare_title(tab) == "1. The Weigh-In" and title(tab) == "Wild Rampage No. 500"
}

test "a repaired chapter is in hand again once all is restored, and keeps its score" {
  tab = open_game()
  for step in [11, 3] { tab.click("Strike step {step}") }
  expect bare_title(tab) == "2. Kick the Bucket"
  tab.click("Restore all")
  tab.visit("/")
  tab.click("Rampages")
  expect title(tab) == "1. The Weigh-In"
  expect tab.texts(css("#chapter-1 small")) == ["Par 1, repaired in 2"]
}

test "any tab's strike or restore takes a rampage in hand, but not a refused strike" {
  (first, second) = (open_game("/?rampage=9"), open_game("/?rampage=12"))
  for step in [3, 4] { first.click("Strike step {step}") }
  second.click("Strike step 4")
  first.click("Strike step 5")
  expect first.is_visible("No strikes left. Restore a step first.")
  expect title(first).starts_with("9. ") and bare_title(first) == "12. The Whole Hog"
  first.click("Restore step 3")
  expect bare_title(first) == title(first) and title(second) == "12. The Whole Hog"
}

test "a tab that was opened by the bare address stays where it is, even through a reload" {
  (bare, other) = (open_game(), open_game("/?rampage=12"))
  other.click("Strike step 4")
  expect title(bare) == "1. The Weigh-In"
  bare.reload()
  expect title(bare) == "1. The Weigh-In"
}

test "progress from before there was a rampage in hand is all kept, and has none" {
  tab = open_game()
  tab.store(:local, "piglet-progress", `{"best": {"1": 1}, "struck": {"1": [3], "9": [4]}}`)
  expect bare_title(tab) == "2. Kick the Bucket"
  tab.visit("/?rampage=9")
  tab.click("Rampages")
  expect moments_with(tab, ".struck") == [4] and tab.count(css("#chapter-1 .gold")) == 1
}

test "what's in hand is judged by the strikes that the page would show" {
  (stored, opened) = each(
    (`{"in_hand": "99"}`, "1. The Weigh-In"),
    (`{"in_hand": "2"}`, "2. Kick the Bucket"),
    (`{"in_hand": "2", "struck": {"2": [0, 11, 11]}}`, "1. The Weigh-In"),
  )

  tab = open_game()
  tab.store(:local, "piglet-progress", stored)
  expect bare_title(tab) == opened
}

test "with every chapter repaired, the page opens at the first" {
  tab = open_game()
  bests = List.filled_by(12, i => "\"{i + 1}\": {chapters[i].par + 1}").join(", ")
  tab.store(:local, "piglet-progress", `{"best": {` + bests + `}}`)
  tab.visit("/")
  tab.click("Rampages")
  expect title(tab) == "1. The Weigh-In" and tab.count(css(".chapter .rosette")) == 12
}

test "a wild rampage has its own address, which opens the same one in another browser" {
  tab = open_game()
  tab.click("Rampages")
  tab.click("Wild, par 2")
  expect title(tab).starts_with("Wild Rampage") and tab.is_visible("Strikes, par 2")
  friend = test_tabs.open_tab(tab.address(), browser: "friend")
  expect title(friend) == title(tab) and route(friend) == route(tab)
}

test "each wild button gives its own par, and another rampage each time" {
  par = each(1, 2, 3, 4)
  tab = open_game()
  var addresses = Set<Text>()
  for _ in 0..2 {
    for label in ["Rampages", "Wild, par {par}"] { tab.click(label) }
    expect tab.is_visible("Strikes, par {par}") and scores(tab)[2] == "{par + 1} left"
    addresses.add(tab.address())
  }

  expect addresses.size == 2
}

test "a wild rampage that's won leads to another of the same par" {
  tab = open_game("/?rampage=1-113")
  tab.click("Strike step 23")
  tab.type("Moment", "30")
  tab.click("Next rampage")
  expect tab.address().contains("?rampage=1-") and title(tab) != "Wild Rampage No. 113"
}

// The wild rampage has the same number as the chapter, so that mixing their names up would show.
table Puzzle | address: Str | allowance: Int {
  chapter    | "1"          | 2
  wild       | "2-1"        | 3
}

type Move = toggle(Int) | restore_latest | restore_all | reload | open(Puzzle)

// With only five steps to choose from, the same ones are often struck again in another order.
fn draw_move(edit dice: Rng) -> Move {
  match dice.below(12) {
    0 => :restore_latest
    1 => :restore_all
    2 => :reload
    3 => :open(:chapter)
    4 => :open(:wild)
    else => :toggle(1 + dice.below(5))
  }
}

// Makes a move on the page, and in a plain list of the puzzle's strikes.
fn make_move(tab: BrowserTab, move: Move, puzzle: Puzzle, edit struck: List<Int>) {
  match move {
    :toggle(step) if struck.has(step) => {
      tab.click("Restore step {step}")
      struck.retain(other => other != step)
    }
    :toggle(step) => {
      tab.click("Strike step {step}")
      if struck.size < puzzle.allowance { struck.push(step) }
    }
    :restore_latest => {
      tab.press("z")
      _ = struck.pop()
    }
    :restore_all => if not struck.is_empty() {
      tab.click("Restore all")
      struck.clear()
    }
    :reload => tab.reload()
    :open(_) => tab.visit("/?rampage={puzzle.address}")
  }
}

test "the page's strikes agree with a plain list, and the same strikes draw the same story" {
  set_time_limit(2m)
  var dice = random.new(each(0..4))
  tab = open_game()
  var puzzle = Puzzle.chapter, model = Map<Puzzle, List<Int>>()
  var routes = Map<(Puzzle, List<Int>), Text>()
  for _ in 0..30 {
    move = draw_move(edit dice)
    if move is :open(other) { puzzle = other }
    edit struck = model.get_or_insert(puzzle, [])
    make_move(tab, move, puzzle, edit struck)
    expect moments_with(tab, ".struck") == struck.sorted()
    expect scores(tab)[2] == "{puzzle.allowance - struck.size} left"
    drawn = route(tab)
    expect routes.get_or_insert((puzzle, struck.sorted()), drawn) == drawn
  }
}

test "saved strikes that break the rules are dropped" {
  tab = open_game()
  tab.store(:local, "piglet-progress", `{"struck": {"1": [0, 7, 7, 99, 8, 9]}}`)
  tab.reload()
  expect moments_with(tab, ".struck") == [7, 8]
}

test "a saved score that no win could set counts as none, until a win replaces it" {
  tab = open_game()
  tab.store(:local, "piglet-progress", `{"best": {"1": ` + each("-4", "0", "3") + `}}`)
  tab.visit("/")
  tab.click("Rampages")
  expect tab.texts(css("#chapter-1 small")) == ["Par 1"] and tab.count(css(".rosette")) == 0
  expect title(tab) == "1. The Weigh-In"
  for label in ["Close", "Strike step 3", "Rampages"] { tab.click(label) }
  expect tab.texts(css("#chapter-1 small")) == ["Par 1, repaired in 1"]
  expect tab.count(css("#chapter-1 .gold")) == 1
}

test "a saved score at the allowance still counts" {
  tab = open_game()
  tab.store(:local, "piglet-progress", `{"best": {"1": 2}}`)
  tab.click("Rampages")
  expect tab.texts(css("#chapter-1 small")) == ["Par 1, repaired in 2"]
  expect bare_title(tab) == "2. Kick the Bucket"
}

test "two tabs that play at once both keep their progress" {
  (first, second) = (open_game("/?rampage=1"), open_game("/?rampage=2"))
  first.click("Strike step 3")
  second.click("Strike step 11")
  first.click("Rampages")
  expect first.count(css(".chapter .gold")) == 2
}

test "a second tab at the same rampage doesn't erase the first's strikes" {
  (first, second) = (open_game("/?rampage=12"), open_game("/?rampage=12"))
  for step in [4, 9, 17] { first.click("Strike step {step}") }
  second.click("Strike step 20")
  first.reload()
  expect moments_with(first, ".struck") == [4, 9, 17, 20]
}

test "however two tabs take turns, each shows the strikes of one plain list" {
  set_time_limit(2m)
  var dice = random.new(each(0..3))
  tabs = [open_game(), open_game()]
  var puzzles = [Puzzle.chapter, Puzzle.chapter], model = Map<Puzzle, List<Int>>()
  for _ in 0..25 {
    (mover, move) = (dice.below(2), draw_move(edit dice))
    if move is :open(other) { puzzles[mover] = other }
    make_move(tabs[mover], move, puzzles[mover], edit model.get_or_insert(puzzles[mover], []))
    for i, tab in tabs {
      struck = model.get(puzzles[i]) else []
      expect tab.texts(css(".struck .strike b")) == struck.sorted().map(step => "{step}")
    }
  }
}

// A tab that's frozen, or that Back returns to, may not have heard what the others have saved.
test "a move in a tab that's behind is made to the latest strikes" {
  (label, struck) = each(
    ("Strike step 20", "4 9 20"),
    ("Strike step 9", "4 9"),
    ("Restore step 4", "9"),
    ("Restore step 7", "4 9"),
  )

  tab = open_game("/?rampage=12")
  for step in [4, 7] { tab.click("Strike step {step}") }
  tab.store(:local, "piglet-progress", `{"struck": {"12": [4, 9]}}`, is_heard: false)
  tab.click(label)
  expect tab.texts(css(".struck .strike b")).join(" ") == struck
  tab.reload()
  expect tab.texts(css(".struck .strike b")).join(" ") == struck
}

test "the game goes on when nothing can be saved" {
  tab = open_game()
  tab.set_storage_full(true)
  for label in ["Strike step 11", "Strike step 3", "Strike step 5"] { tab.click(label) }
  expect moments_with(tab, ".struck") == [3, 11] and tab.is_visible("Repaired!")
  tab.set_storage_full(false)
  tab.click("Restore step 11")
  tab.reload()
  expect moments_with(tab, ".struck") == [3]
}
