# Undo the Piglet

A piglet has wriggled off the weighing scale and wrecked the farmyard in thirty recorded steps.
Strike a few of them out, and watch the rest replay from different places with different
consequences. Leave every egg whole and the piglet on the scale.

- The timeline shows the yard at every moment. Press a picture to watch its step, or the scissors
  under it to strike the step. Press again to restore it.
- A flag marks where the new story departs from the old. Moments that have changed turn purple, and
  a ghost piglet follows the old story.
- Par is the fewest strikes that will do, and wins a gold rosette. You're allowed one more.
- There are twelve chapters, and wild rampages that are made up on the spot. Each has an address to
  share. Your strikes and best scores are kept in the browser.
- "How to play" explains the bales, buckets, gates and geese, and lists the keys.

It's written in Stet, whose pages are experimental. It has only been tried in Chromium.

    stet run --watch    # serves it at http://127.0.0.1:8080, and needs Node 22.15 or later
    stet test           # runs the tests, some of them in Chromium
    stet prove          # proves the claims
    stet release        # writes the site to site/dist

## The rules that it keeps

These are proved for every recording and every choice of strikes. The proofs are about calls that
return, except that a turn is also proved to end without a panic.

| Rule | Where in site/src |
|-|-|
| **Surviving steps replay in their original order.** Each moment's yard is what those steps make of the first yard, with exactly one turn for each, blocked or not. | story.stet, attempt.stet |
| **Restoring a step brings back exactly the earlier history.** The same strikes give the same story in whatever order they were made, and a strike never changes the moments before it. | attempt.stet |
| **Every rampage has a repair within its allowance,** and needs one. This is checked each time that a rampage is made, by replaying the repair, and it's proved that there's no other way to make one. | rampage.stet |
| Any step that isn't struck can be struck while the allowance lasts, and none beyond it. | attempt.stet |
| A win means that the story ends with every nest whole and the piglet on the scale. | attempt.stet, yard.stet |
| The departure is the first moment at which the new yard differs from the old. | attempt.stet |
| A step moves the piglet one square in its direction, unless it's blocked. Then nothing is smashed, and only the geese move. | yard.stet |
| Eggs never mend or move. The number of things never changes, no two solid things share a square, and none leaves the yard. | yard.stet |
| Recording an attempt never loses a best score or makes it worse, and only a win sets one. | progress.stet |

These are only tested.

- What blocks a step, where a bale, a bucket, a gate or a goose goes, and which eggs are smashed.
- That every chapter passes the check, and that a wild rampage is found for a seed. The tests try
  about twenty of the four million wild ones.
- That par is the fewest. The search is compared with trying every smaller set of strikes, for each
  chapter, and with trying every pair, for random recordings.
- That following the hints makes par.
- All that the page draws, says and saves, including where a story rejoins the old one.

The tests check which noise each step makes, and that playing them doesn't fail. Nobody has listened
to them yet.

## Decisions

- The brief's deletions are called strikes. Any of the thirty steps can be struck, even the first or
  the last.
- The old story is always the recording, and not the story before the latest strike.
- A struck step takes no turn. That only shows in a yard with a goose, which moves once a turn.
- A wild rampage depends on the inventor and on the chapters' yards, so changing either changes
  where old addresses lead. A test pins one of them as a warning.

## The code

| In site/src | Files |
|-|-|
| The rules | grid, yard, story, rampage, attempt |
| The puzzles | plan, chapters, solver, inventor, wild, choice, hints, progress |
| From a story to poses, words and noises | motion, narration, noises |
| The page's state | game, playhead, keys, speaker |
| Its views | app, stage, timeline, controls, scoreboard, footnote, rosette, picker, help |
| Its drawings | sprites, figures, scenery |

The page uses Stet's look, icons, dialogs, toasts, tooltips and shortcuts. It leaves extra/undo,
because that goes back through changes in order, while here any one strike can be restored. It leaves
extra/sortable, because steps are never reordered.
