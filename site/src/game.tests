// Random strikes, restores and reloads, compared with a plain list.
import random { Rng }
import test_tabs { BrowserTab, css }
import ./page_helpers { moments_with, open_game, route, scores }

with test_tabs

// The wild rampage has the same number as the chapter, so that mixing their names up would show.
table Puzzle | address: Str | allowance: Int {
  chapter    | "1"          | 2
  wild       | "2-1"        | 3
}

type Move = toggle(Int) | restore_latest | restore_all | reload | open(Puzzle)

// With only five steps to choose from, the same ones are often struck again in another order.
fn draw_move(edit dice: Rng) -> Move {
  match dice.below(12) {
    0 => :restore_latest
    1 => :restore_all
    2 => :reload
    3 => :open(:chapter)
    4 => :open(:wild)
    else => :toggle(1 + dice.below(5))
  }
}

// Makes a move on the page, and in a plain list of the puzzle's strikes.
fn make_move(tab: BrowserTab, move: Move, puzzle: Puzzle, edit struck: List<Int>) {
  match move {
    :toggle(step) if struck.has(step) => {
      tab.click("Restore step {step}")
      struck.retain(other => other != step)
    }
    :toggle(step) => {
      tab.click("Strike step {step}")
      if struck.size < puzzle.allowance { struck.push(step) }
    }
    :restore_latest => {
      tab.press("z")
      _ = struck.pop()
    }
    :restore_all => if not struck.is_empty() {
      tab.click("Restore all")
      struck.clear()
    }
    :reload => tab.reload()
    :open(_) => tab.visit("/?rampage={puzzle.address}")
  }
}

test "the page's strikes agree with a plain list, and the same strikes draw the same story" {
  set_time_limit(2m)
  var dice = random.new(each(0..4))
  tab = open_game()
  var puzzle = Puzzle.chapter, model = Map<Puzzle, List<Int>>()
  var routes = Map<(Puzzle, List<Int>), Text>()
  for _ in 0..30 {
    move = draw_move(edit dice)
    if move is :open(other) { puzzle = other }
    edit struck = model.get_or_insert(puzzle, [])
    make_move(tab, move, puzzle, edit struck)
    expect moments_with(tab, ".struck") == struck.sorted()
    expect scores(tab)[2] == "{puzzle.allowance - struck.size} left"
    drawn = route(tab)
    expect routes.get_or_insert((puzzle, struck.sorted()), drawn) == drawn
  }
}

test "however two tabs take turns, each shows the strikes of one plain list" {
  set_time_limit(2m)
  var dice = random.new(each(0..3))
  tabs = [open_game(), open_game()]
  var puzzles = [Puzzle.chapter, Puzzle.chapter], model = Map<Puzzle, List<Int>>()
  for _ in 0..25 {
    (mover, move) = (dice.below(2), draw_move(edit dice))
    if move is :open(other) { puzzles[mover] = other }
    make_move(tabs[mover], move, puzzles[mover], edit model.get_or_insert(puzzles[mover], []))
    for i, tab in tabs {
      struck = model.get(puzzles[i]) else []
      expect tab.texts(css(".struck .strike b")) == struck.sorted().map(step => "{step}")
    }
  }
}
