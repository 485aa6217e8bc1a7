# Undo the Piglet

A piglet has wriggled off the weighing scale and wrecked the farmyard in thirty recorded steps.
Strike a few of them out, and watch the rest replay from different places with different
consequences. Leave every egg whole and the piglet on the scale.

- The timeline shows the yard at every moment. Press a picture to watch its step, or the scissors
  under it to strike the step. Press again to restore it.
- A flag marks where the new story departs from the old. Moments that have changed turn purple, and
  a ghost piglet follows the old story.
- Par is the fewest strikes that will do, and wins a gold rosette. You're allowed one more.
  A strike beyond that gets "No strikes left", which is in sight, shows once and covers no control.
- A hint's words, the first step that it points to and "Tell me more" come into sight together, in
  any window from 320 by 320 up. The words last as long as the hint, and cover nothing.
- There are twelve chapters, and wild rampages that are made up on the spot. Each has an address to
  share. Your strikes and best scores are kept in the browser, and are the same in all of its tabs.
- A saved score below a rampage's par or above its allowance counts as no score.
- An address that names a rampage always opens it. Any other opens the rampage in hand, which is the
  one where a step was last struck or restored, in any tab. If there's none, or its present strikes
  repair it, the first chapter that has never been repaired opens, or else chapter 1.
- "How to play" explains the bales, buckets, gates and geese, and lists the keys.
- In any window from 320 by 320 up, a control is in sight when the keyboard reaches it, with nothing
  over it.
- With the device's "reduce motion" on, each step is shown whole. Changing that needs no reload.

## The workshop

"Workshop", in "Rampages", is where you make a rampage of your own, by mouse, touch or keyboard.

- A browser has one draft, which survives a reload. "Clear" returns it to bare grass, with the scale
  in the middle and no steps. "Copy to the workshop" replaces it with the open rampage's yard and
  recorded steps. "Undo" takes back each change since the page loaded, those two included.
- Choose a piece, and press a square to replace what's there. Placing the scale moves it, and nothing
  can replace it. A gate needs a post beside it, and you choose if there are several. Replacing a
  post removes its gates. There are four geese at most, which move in the reading order of their
  starting squares. A refusal says why, and changes nothing.
- Every refusal, "Found no steps…" and "Which post?" come wholly into sight when they're said, in any
  window from 320 by 320 up, and cover no control.
- Record up to thirty steps, bumps included. You can see any moment, and change, insert or remove any
  step. Changing the yard keeps the steps. "Invent steps" replaces them with thirty of a chosen par,
  or says within five seconds that it found none.
- The verdict is the first that applies of: no nest, steps to go, nothing to repair, no repair in 4
  strikes or fewer, and the par with its number of repairs. Only the last enables "Play it" and
  "Copy link". It comes within two seconds of a change, and is never an earlier draft's.
- Once the page has loaded, the verdict and "Invent steps" work however slow or silent the network
  is.
- A homemade rampage plays like any other, and "Next" goes where it does after chapter 12. Its title
  has up to 40 characters and is shown as typed. A blank one is "Homemade Rampage".
- Its address holds the yard, the steps and the title. One that holds no draft that "Play it" would
  accept says so, and opens what the bare address would. Opening a link saves nothing.
- The same yard and steps are one rampage, with one set of strikes and one best score, whatever the
  title. A copy of a chapter or a wild rampage is scored apart from it.
- "Rampages" lists a homemade one once "Play it", "Copy link", a strike or a restore has been used on
  it, most recent first, with the title that it had then. "Remove" unlists it, and keeps its strikes
  and score.

## The mirror

"Mirror it", beside "Copy to the workshop", opens the present rampage flipped from left to right.

- Column 1 changes places with 7, 2 with 6, and 3 with 5, for everything in the yard as it starts. A
  gate keeps its own post. Left and right change places in a goose's heading and in all thirty steps,
  whatever is struck. Mirroring a mirror gives exactly the yard and steps that you began with.
- The mirror is a homemade rampage like any other, with the address, strikes and best score of its
  yard and steps. Its title is "Mirror of " and the title that was showing, cut to 40 characters.
- Pressing it is like opening a link. It saves nothing, lists nothing and leaves the draft alone, and
  Back returns to the rampage that was mirrored.
- It has the same par, and the same strikes repair it, with one exception that only a homemade
  rampage can meet. Geese move in reading order in the mirror too, so two that start in one row move
  in the other order there. If either walks along that row, they can meet differently, and a note by
  the button says so. Such a mirror opens with its own true par. If it has nothing to repair, or no
  repair in 4 strikes or fewer, the note says that and nothing opens.

## Running it

It's written in Stet, whose pages are experimental. It has only been tried in Chromium.

    stet run --watch    # serves it at http://127.0.0.1:8080, and needs Node 22.15 or later
    stet test           # runs the tests, some of them in Chromium
    stet test --scripts # also runs the scripts in test/, which drive the built site in Chromium
    stet prove          # proves the claims
    stet release        # writes the site to site/dist

## The rules that it keeps

These are proved for every yard, every recording and every choice of strikes, except where a row says
otherwise. The proofs show that an answer is right. They don't rule out a crash or a long wait in
place of one, except within a single turn.

| Rule | Where in site/src |
|-|-|
| **Surviving steps replay in their original order.** Each moment's yard is what those steps make of the first yard, with exactly one turn for each. A struck step changes nothing. | story.stet, attempt.stet |
| **A blocked step still uses its turn.** The piglet stays put, nothing is pushed or smashed, and the geese move as in any other turn. | yard.stet, attempt.stet |
| **Restoring a step brings back exactly the earlier history.** The same strikes give the same story in whatever order they were made, and a strike never changes the moments before it. | attempt.stet |
| **Every rampage has a repair within its allowance,** and needs one. This is checked each time that a rampage is made, by replaying the repair, and it's proved that none can be made without one. The check is proved to pass every recording that needs a repair and has one within the allowance. | rampage.stet |
| Par is the fewest strikes that repair a rampage, so nobody can beat it. The search finds only real repairs, and misses none within its limit. | rampage.stet, solver.stet |
| Any step that isn't struck can be struck while the allowance lasts, and none beyond it. | attempt.stet |
| A win means that the story ends with every nest whole and the piglet on the scale. | attempt.stet, yard.stet |
| A moment has changed if the piglet, any nest or what stands on any square is not as it was in the old story, so two bales that have swapped squares are no change. The departure is the first moment that has changed. A story rejoins just after the last, unless that's the end. If it never departs, only bumps were struck. | attempt.stet |
| A step moves the piglet one square in its direction, unless the fence or a thing that won't budge blocks it. A bale goes one square, a bucket rolls as far as it can, and a gate that's met from the side swings a quarter turn, each only if it has room. Nothing else moves but the geese. | laws.stet, yard.stet |
| A nest is smashed just when the piglet steps on it, or a pushed thing crosses it or stops on it. | laws.stet, yard.stet |
| In every turn, every goose goes one square on, or turns round if it meets the fence, the piglet, a thing or a nest, even a smashed one. They go after the piglet, in a fixed order. | laws.stet, yard.stet |
| Eggs never mend or move. The number of things never changes, no two solid things share a square, and none leaves the yard. | yard.stet |
| There's a hint until par is made. If the present strikes can't lead to par, it says to restore one, and picks one that's enough by itself if there is one. Otherwise it points to five steps, and asking again names one of them that keeps par in reach. | hints.stet |
| Saved strikes that the rules allow are picked up again just as they were, and one is lost only by being restored. Striking or restoring touches no other rampage's strikes or score. It never loses a real best score or makes it worse, and only a win sets one, to the number of its strikes. | progress.stet |
| A saved score counts just when it's par or one more, and a win always leaves one from par to the allowance. That the tiles and the bare address judge it by its own rampage's par is only tested. | progress.stet |
| The name in a rampage's address reads back as that rampage's, so no two share one. | choice.stet |
| A rampage's name always opens that rampage, whatever was played last. The strikes and the best score under a name are judged on that name's own rampage. | choice.stet, progress.stet |
| Every strike or restore puts its rampage in hand, and a refused one changes nothing. With no rampage named, the one in hand opens unless its strikes repair it. Otherwise the first chapter with no best score opens, or else chapter 1. | progress.stet |
| **Every homemade rampage, from the workshop or any address, has a checked repair.** Its par is the fewest strikes that will do, which is 4 at most, and it has one to spare. A design is turned away only for one of the verdict's four reasons, and the reason given is the first that applies. | homemade.stet |
| **The letters in a link read back as exactly the yard and steps that were made,** and so as the same recording and allowance. Putting them in the address and taking them out is only tested. | spelling.stet, draft.stet, choice.stet |
| Two homemade rampages have one name, and so one set of strikes and one score, just when their yards and steps are the same. None has a chapter's name or a wild one's. | choice.stet |
| A draft has one scale, four geese at most, a post for each gate and thirty steps at most. A piece is refused only for those rules, and then nothing changes. Otherwise it changes just its square, the scale's old one and a replaced post's gates. Editing a step changes just that step. | design.stet |
| A draft is played with its scale and nests where they were put, and its geese move in reading order. That each other piece is there in play, as the right thing, is only tested. | design.stet |
| A verdict is never an earlier draft's. | homemade.stet |
| The compiler checks that the page's code makes no request, and uses a worker only through background.stet. That this does without one whose script is slow is only tested. | app.stet |
| Invented steps number thirty, have exactly the par that was asked for, differ from the draft's and leave its yard alone. This is checked on every call. That any are found is only tested. | homemade.stet |
| A mirror has each piece in the opposite column, and left and right swapped in its steps, headings and gates. **Flipping twice gives exactly the first yard and steps.** A mirror is refused only for the verdict's reasons. Copying the yard and steps out of the open rampage is only tested. | design.stet, mirror.stet |
| **Opening a rampage, a link or a mirror saves nothing.** The compiler checks that it saves no strike or score, and that the press of "Mirror it" saves nothing at all. That opening one leaves the draft and the list in "Rampages" alone is only tested. | app.stet, mirroring.stet |
| Using a homemade rampage puts it first in the list, once, with its title. That and "Remove" leave the others in order. | shelf.stet |
| **Nothing in the workshop saves a strike or a score.** The compiler checks that only the game's own buttons and keys can save one. That those are off in the workshop is only tested. | app.stet, keys.stet |

The proofs cover the rules, and not the page that uses them. These are only tested.

- That the page gives the rules the right values, and all that it draws, says and saves, including
  the purple, the flags, the rosettes and the words of a hint. One story in each chapter is read back
  picture by picture, and random strikes, restores and reloads are compared with a plain list, in
  one tab and in two.
- That each part of the page fits its box in windows from 320 pixels wide.
- That a control is in sight when the keyboard reaches it, and that a refusal is in sight and covers
  no control, at sixteen sizes of window. That buttons can be read in light and dark mode, and that
  the notice that nothing can be saved is out of the way.
- That the verdict and "Invent steps" come in time when requests are slow or never answered.
- That a hint and its first step are in sight together and cover no control, at nine sizes of window,
  and that a change to "reduce motion" applies at once.
- That the page reads a rampage's name from its address, on loading and at Back and Forward, and
  that a name's par and seed reach the inventor. Wild addresses from across the range of seeds are
  read back step by step, and won.
- What the bare address opens if the saved strikes have been damaged, and break the rules.
- That a chapter's plan is read as it's drawn, with each gate beside its post.
- That every chapter passes the check, and that a wild rampage is found for a seed. A thorough
  run tries about two hundred of the four million wild ones. All of them have been tried once, as
  native code: each was found with its par, in at most 30 of the 200 yards that a seed may try.
- That a rampage has the par that its tile or button promises, and one strike to spare.
- That old addresses keep their wild rampages. All twelve yards are pinned, with an address in each.
- That links which have been sent keep their rampages. Every piece's letter is pinned.
- The verdict's number of repairs, which is compared with trying every set of steps.
- That a copy has its rampage's yard and steps, Undo, titles, and what a damaged link opens, wherever
  its title is cut.
- The workshop by touch, by keyboard, in two tabs, and in windows from 320 pixels wide.
- That a mirror is the same puzzle, unless the note about geese shows. Every chapter, sixteen wild
  rampages and random crowded yards with random strikes are compared with theirs, moment by moment.
- A mirror's title, Back, and "Mirror it" by touch and by keyboard.

Two things were tried only by hand, in Chromium on a desktop. The slowest verdict that could be
contrived, for a full yard with four geese and a par of 4, took 0.4 seconds. Mirroring such a
rampage took 0.7 seconds.

The tests check which noise each step makes, and that playing them doesn't fail. Nobody has listened
to them yet.

## Decisions

- The brief's deletions are called strikes. Any of the thirty steps can be struck, even the first or
  the last.
- A rampage has one set of strikes in a browser, so two tabs at it show the same story.
- A hint takes a row of the timeline, under its first step, and its button goes with it. The H key
  scrolls there and leaves the focus where it was, even if that's then off the screen.
- "No strikes left" takes a row under the step that was refused, and the page scrolls there. It stays
  until a step is restored or a hint is asked for. After "Strike this step", it takes the caption's
  place for five seconds instead.
- The notice that nothing can be saved floats at the foot of the window, behind any dialog, and the
  focus is scrolled clear of it. So that nothing covers a hint, it moves to the row below one.
- A restore in a tab that's behind puts its rampage in hand, even if another tab had already made it.
- The old story is always the recording, and not the story before the latest strike.
- A struck step takes no turn. That only shows in a yard with a goose, which moves once a turn.
- Geese move in the order that a chapter's plan is read, so the earlier of two gets a square that
  both want.
- A wild rampage depends on the inventor and on the first twelve chapters' yards, so changing either
  changes where old addresses lead. wild.tests then fails, as a warning. New chapters go at the end.
- The workshop's address is `?workshop`. A homemade rampage's is `?yard=…&steps=…&title=…`, with the
  letters in spelling.stet, and adds 78 characters without a title.
- A title's characters are Unicode code points. A link whose title is too long can't be played. One
  that's cut anywhere in its title opens with the whole characters that are left, and what remains of
  a cut one is dropped, even a lone % at the address's end.
- The title is part of the draft, so "Clear" and "Copy to the workshop" blank it. Undo takes back a
  whole spell of typing.
- All tabs share the draft. Another tab's change is a step for Undo, like any other.
- The arrow keys record a step at the end. If the keyboard has brought the focus to the yard's squares
  or the slider, they move there instead.
- The workshop's refusals are said under the yard, and the page scrolls there if it has to. A title's
  is said under its field. In a window so small that the yard scrolls away, a step's is said under
  the buttons that asked for it, or under "Record" for an arrow key. Like H, a key that's refused
  leaves the focus where it was.
- Pieces go in the yard as it starts, so choosing or placing one shows the start. The workshop has no
  sound.
- A verdict or a search runs in a worker, whose script has to be fetched. If that takes over 0.4
  seconds, the page does the work itself.
- Changing the yard or the steps, or leaving the workshop, stops "Invent steps". Without a nest, it
  says at once that it found none. In a yard where it can't get eggs broken, it settles for a piglet
  that ends off the scale.
- A homemade rampage stays in hand when it's removed from the list, with the title that it had at its
  last strike or restore.
- "Mirror it" takes the focus to the mirror's title. If the mirror has the very same address, which
  takes a rampage that's its own mirror and a title of "Mirror of " four times, it plays again and
  adds no step for Back.

## The code

| In site/src | Files |
|-|-|
| The rules | grid, yard, story, rampage, attempt |
| What the proofs hold a turn to, and the search's lemmas | laws, proofs/solver |
| The puzzles | plan, chapters, solver, inventor, wild, choice, hints, progress |
| Homemade rampages | design, draft, spelling, cut_link, homemade, shelf, mirror |
| From a story to poses, words and noises | motion, narration, noises |
| The page's state | address, game, playhead, keys, speaker, listing, workbench, background |
| Its views | app, stage, timeline, controls, scoreboard, footnote, rosette, picker, help, mirroring |
| The workshop's views | workshop, board, recorder, inventing, sharing, notice |
| Its drawings | sprites, figures, scenery |

The page uses Stet's look, icons, dialogs, tooltips and shortcuts, and extra/undo for the draft.
Strikes leave extra/undo, because that goes back through changes in order, while any one strike can
be restored. The page leaves extra/sortable, because steps are never reordered. A hint is neither a
toast nor a widgets/floating panel, because those lie over the page, and could cover a step or the
focus. For the same reason, no refusal is a toast, and the choice of a post isn't a dialog. The
yard's squares leave widgets/list_keys, which moves along only one axis.
