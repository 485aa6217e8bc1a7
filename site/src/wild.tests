import test_tabs { BrowserTab, css }
import ./attempt { Attempt }
import ./choice { Choice }
import ./grid { Direction }
import ./helpers { steps_from, yard_from }
import ./page_helpers { has_thing, open_game, saved_progress }
import ./yard { Yard }

test "a wild rampage has the par that was asked for, and can be won" {
  (par, seed) = (each(1, 2, 3, 4), each(0, 1, 2, 4711, seed_count - 1))
  var attempt = Attempt(wild_rampage(par, seed))
  expect attempt.ending().yard.smashed_count() > 0 and not attempt.ending().yard.is_piglet_home()
  for step in copy attempt.rampage.repair { attempt.strike(step) }
  expect attempt.is_won() and attempt.struck.size == par
}

test "any seed has a wild rampage of any par, with one strike to spare" (par: Par, seed: Seed) {
  rampage = wild_rampage(par, seed)
  expect rampage.par() == par and rampage.allowance == par + 1
}

// If any test below fails, then old links and saved strikes now lead to different rampages.
test "a seed keeps its rampage" {
  letters = wild_rampage(2, 4711).recording.steps.map(step => "{Char(step.letter)}").join("")
  expect letters == "UURDDDLLULUDLDRDRDURULRUULDLDR"
}

// A copy of the chapters' yards, as they were when addresses were first shared.
const shared_yards: List<List<Text>> = [
  ["T . . . . e .", ". . H . . . .", ". S . . H . e", ". . . e . . .", "W . . . . . T"],
  [". . e . . . T", ". . . . b . .", "e . b . . . .", ". . . S . b .", "T . . . e . W"],
  [". . . . . . e", ". + = . . = .", ". . . S . + .", "e . . . . . .", "T . H . e . W"],
  ["e . . . . . T", ". . H . H . .", ". H . . . . e", ". . . S H . .", "W . e . . . ."],
  ["T . . . . . e", ". b . . b . .", ". . . H . . .", "e . b . . S .", ". . . e . . W"],
  [". . . e . . .", ". T . . . T .", ". . b S H . .", ". T . . . = e", "e . . . . + ."],
  ["T . . e . . .", ". + = . . . .", ". . . S = + e", "e . = . . . .", ". . + . e . W"],
  [". e . . . . W", ". . . H . b .", ". b . . . . e", ". . S . = H .", "e . . . + . T"],
  ["T . . . . e .", ". > . . . . .", ". . . S . b .", "e . H . . . .", ". . . . e . W"],
  [". e . . v . T", ". . b . . . .", ". . . S . H e", ". H . . . . .", "W . . e . . ."],
  [". . v . e . T", "e . . . . b .", ". H . S . . .", ". . . . . . <", "T . . . . e ."],
  [". . e . . . T", ". b . . = + .", ". . . S . . e", "e . H . b . .", "W . . e . . <"],
]

fn shared_yard(chapter_number: Int) -> Yard {
  yard_from(shared_yards[chapter_number - 1].map(row => row[..]))
}

test "wild rampages are set in the same yards as ever, in the same order" {
  expect yard_count == shared_yards.size
  index = each(0..shared_yards.size)
  expect chapters[index].yard() == shared_yard(index + 1)
}

// Each has an address, the chapter whose yard it's set in, and its steps. Seed 102 finds nothing of
// par 4 in the first yard that it tries.
const shared_rampages: List<(Text, Int, Text)> = [
  ("4-100", 1, "LRDRDRUURLRDDRURLUDLLUUDRDDLLL"),
  ("4-102", 2, "DULULLDRDURULLURULRDURDULRRRDD"),
  ("1-113", 3, "UURLLDDLLUURURDDLDDRULRDRURRUL"),
  ("2-121", 4, "RLDLULUURRULLDLLDRRRDDRRURULLL"),
  ("3-103", 5, "LLRUURRULLLRDLDLRDRDDLRLRRURRR"),
  ("4-117", 6, "LULURUULLDURURRDDRLURURRLDDLLL"),
  ("2-107", 7, "URDLDLRUUULDRDRUURDRRULDLDDDLU"),
  ("3-106", 8, "RLDLLDRRULLRLUURDRRRURDDLLLDRL"),
  ("1-102", 9, "DLDULDUULDRLUURDRURDDRURULULDD"),
  ("2-104", 10, "ULLDLDRDLUURDRDDLURRUDRRULULLR"),
  ("3-119", 11, "UULDLLRDDDRULLDUDULURUDLURDRRU"),
  ("1-112", 12, "UURRRLDDLDRLRDLURLLLULDRURULDR"),
]

test "an address in each yard keeps its rampage" {
  (address, chapter_number, letters) = shared_rampages[each(0..shared_rampages.size)]
  recording = (Choice.named(address) else panic("the address can't be read")).rampage().recording
  expect recording.start == shared_yard(chapter_number) and recording.steps == steps_from(letters)
}

fn expect_steps(tab: BrowserTab, steps: [Direction]) {
  for i, step in steps {
    expect tab.count(css("#moment-{i + 1} .arrow.{step.name}")) == 1
  }
}

// A yard is known by its scale and its nests.
fn expect_start(tab: BrowserTab, yard: Yard) {
  expect has_thing(tab, "#moment-0", "scale", yard.scale.x, yard.scale.y)
  for nest in yard.nests {
    expect has_thing(tab, "#moment-0", "nest", nest.at.x, nest.at.y)
  }
}

// The tests above run as native code, and players get JavaScript.
test "the page shows the same steps at those addresses" with test_tabs {
  (address, _, letters) = shared_rampages[each(0..shared_rampages.size)]
  expect_steps(open_game("/?rampage={address}"), steps_from(letters))
}

test "an address with a long seed is played and scored as its own rampage" with test_tabs {
  tab = open_game("/?rampage=2-123456")
  expect_start(tab, shared_yard(2))
  expect_steps(tab, steps_from("RLULDD"))
  for step in [2, 12] { tab.click("Strike step {step}") }
  tab.type("Moment", "30")
  expect tab.is_visible("Repaired in 2 strikes!")
    and tab.is_visible("That's par, the fewest possible.")
}

// Generated numbers lean toward small ones, so these seeds are drawn evenly from the whole range.
test "any wild address plays its own rampage, and is scored under its own name" with test_tabs {
  set_time_limit(2m)
  draw = each(0..12)
  var dice = random.new(draw)
  (par, seed) = (1 + draw % 4, dice.below(seed_count))
  (name, rampage) = ("{par}-{seed}", wild_rampage(par, seed))
  tab = open_game("/?rampage={name}")
  expect tab.is_visible("Wild Rampage No. {seed}") and tab.address().ends_with("={name}")
  expect_start(tab, rampage.recording.start)
  expect_steps(tab, rampage.recording.steps)
  for step in rampage.repair { tab.click("Strike step {step}") }
  saved = saved_progress(tab)
  expect saved.struck.keys() == [name] and saved.struck.get(name) == rampage.repair
  expect saved.best.keys() == [name] and saved.best.get(name) == par
}

test "Back and Forward lead to the rampages that their addresses name" with test_tabs {
  tab = open_game("/?rampage=2-123456")
  for label in ["Rampages", "Wild, par 3"] { tab.click(label) }
  (_, some(name)) = tab.address().cut('=') else panic("the address has no name")
  pushed = Choice.named(name) else panic("the address can't be read")
  tab.back()
  expect tab.address().ends_with("=2-123456")
  expect_steps(tab, wild_rampage(2, 123456).recording.steps)
  tab.forward()
  expect tab.address().ends_with("={name}")
  expect_steps(tab, pushed.rampage().recording.steps)
}
