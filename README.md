# Undo the Piglet

This is a puzzle game for the browser, about how one small change alters all that follows it. A
piglet has wriggled off the weighing scale and wrecked the farmyard in thirty recorded steps. You
strike a few of them out, and the rest replay from different places. You win when every egg stays
whole and the piglet ends on the scale.

There are twelve chapters, wild rampages that are made up on the spot, and a workshop for making
your own. Each rampage has an address that you can send to a friend.

## Win your first rosette

You need the Stet toolchain, and Node 22.15 or later. Run this in the project's folder:

    stet run --watch

1. Open http://127.0.0.1:8080/?rampage=1. "1. The Weigh-In" starts to play, and the timeline shows
   the yard at every moment. Nests crack at steps 10, 17 and 24. Press a picture to watch its step.
2. Press the scissors under step 3. A flag marks where the new story departs from the old, the
   moments that have changed turn purple, and a ghost piglet follows the old story. Pressing again
   would restore the step.
3. Let the story play for ten seconds, or press End. The banner says "Repaired in 1 strike!", and
   has a gold rosette.

Gold is for making par, which is the fewest strikes that will do. Any other win gets a blue rosette.
"Next" leads on, "Rampages" has all the others and the workshop, and "How to play" explains the
bales, buckets, gates and geese, and lists the keys.

## What is proved

These rules must always hold, and they're proved for every yard, recording and choice of strikes.
The proofs show that an answer is right. They don't rule out a crash or a long wait in place of one,
except within a single turn. The files that are named are in site/src.

**The story** (story, attempt, yard, laws)

- Surviving steps replay in their original order, with one turn each. A struck step takes no turn.
- A blocked step still uses its turn. Nothing is pushed or smashed, and the geese move as usual.
- Restoring a step brings back exactly the earlier history. The order of the strikes doesn't matter,
  and a strike never changes the moments before it.
- A step moves the piglet one square, unless the fence or a thing that won't budge blocks it. A bale
  goes one square, a bucket rolls as far as it can, and a gate that's met from the side swings a
  quarter turn, each only if it has room.
- After the piglet, each goose goes one square on. It turns round instead if it meets the fence, the
  piglet, a thing or a nest, even a smashed one. Nothing else moves.
- A nest is smashed just when the piglet steps on it, or a pushed thing crosses it or stops on it.
  Eggs never mend or move. No thing appears, vanishes, leaves the yard or shares a square with
  another or the piglet.
- A moment has changed if the piglet, a nest or what stands on a square differs from the recording,
  so two bales that have swapped squares are no change. A story departs at the first such moment,
  and rejoins just after the last, unless that's the end. If it never departs, only bumps were
  struck.

**Par and hints** (rampage, solver, attempt, hints)

- Every rampage needs a repair, and has one. That's checked whenever one is made, and the check
  passes every recording that needs a repair and has a short enough one. Nobody can beat par.
- The allowance is par and one more. Any of the thirty steps can be struck while it lasts, and none
  beyond it. A story is won just when it ends with every nest whole and the piglet on the scale.
- There's a hint until par is made. If the strikes can't lead to par, it says to restore one, and
  picks one that's enough by itself if it can. Otherwise it points to five steps, and asking again
  names one that keeps par in reach.

**Addresses and scores** (choice, progress, spelling, shelf, app)

- No two rampages share a name, and a name always opens its own. Homemade ones are the same rampage
  just when their yards and steps are, whatever their titles. So a copy of a chapter is scored
  apart.
- A link's letters read back as exactly the yard and steps that were made.
- Saved strikes that the rules allow are picked up as they were, and one is lost only by being
  restored. A strike or a restore touches no other rampage, and a refused one changes nothing.
- Only a win sets a best score, to its number of strikes, and a real score never gets worse. A saved
  one counts only if it's from par to the allowance.
- A strike or a restore puts its rampage *in hand*. An address that names no rampage opens that one,
  unless its strikes repair it. Otherwise it opens the first chapter that has never been repaired,
  or else chapter 1.
- Using a homemade rampage puts it first in "Rampages", once, with its title. That and "Remove"
  leave the others in order.
- The compiler checks that only the game's own buttons and keys save a strike or a score, that
  "Mirror it" saves nothing, and that the page's code makes no request and uses workers only through
  background.stet.

**Homemade rampages** (design, conversion, homemade, mirror)

- A draft has one scale, a post for each gate, and at most four geese and thirty steps. A piece is
  refused only for those rules, and then nothing changes. Otherwise it replaces what's on its
  square. Placing the scale moves it, replacing a post removes its gates, and all else stays.
  Editing a step changes just that step.
- A draft is played with its scale and nests where they were put. Its geese move in the reading
  order of their starting squares.
- The verdict is the first that applies of: no nest, steps to go, nothing to repair, no repair in 4
  strikes or fewer, and the par. It's never an earlier draft's. A yard and steps make a homemade
  rampage just when they get the last, wherever they come from.
- Invented steps number thirty, have the chosen par, differ from the draft's and leave its yard
  alone. This is checked on every call.
- A mirror has each piece in the opposite column, and left and right swapped in its steps, headings
  and gates. Flipping twice gives exactly the first yard and steps.

## What is only tested

The proofs don't cover the page. So it's only tested that the page gives the rules the right values,
and draws, says, sounds and saves their answers. These things are only tested too:

- Each chapter is read as it's drawn, in the same order as a draft. Each seed finds a wild rampage,
  and both kinds have the par that they promise. A thorough run tries about two hundred of the four
  million wild ones.
- Old addresses and links keep their rampages, and a name is put in an address and taken out intact.
- A copy or a mirror starts from its rampage's yard and steps, and each of a draft's other pieces is
  there in play.
- The verdict counts the repairs rightly, and "Invent steps" finds some steps.
- Saved strikes that break the rules are dropped, and the rampage in hand is judged by the rest.

The rest of the rules rest on the tests alone, and not every detail has one.

### Playing

- A browser keeps one set of strikes and one best score for each rampage, and all its tabs share
  them. A restore in a tab that's behind puts its rampage in hand, even if another tab had made it.
- Opening a rampage, a link or a mirror saves nothing.
- A hint lasts until the strikes or the rampage change.
- After chapter 12 or a homemade rampage, "Next" goes to the first chapter that has never been
  repaired, or else to a wild rampage.
- With the device's "reduce motion" on, each step is shown whole. Changing that needs no reload.

### The workshop

- It's at `?workshop`, works by mouse, touch or keyboard, has no sound, and saves no strike or
  score.
- A browser has one draft, which its tabs share and which survives a reload. "Clear" returns it to
  bare grass with the scale in the middle. "Copy to the workshop" replaces it with the open
  rampage's yard and recorded steps. Both blank its title.
- "Undo" takes back each change since the page loaded, even another tab's. A spell of typing is one.
- Choosing or placing a piece shows the yard as it starts, and keeps the steps. If a gate has
  several posts beside it, you choose one.
- You can record bumps, see any moment, and change, insert or remove any step. The arrow keys record
  at the end, unless the keyboard has brought the focus to the squares or the slider.
- A verdict comes within two seconds. Only one with a par enables "Play it" and "Copy link".
- "Invent steps" says within five seconds if it found none, or at once if there's no nest. Where it
  can't break eggs, it settles for a piglet that ends off the scale. Changing the yard or the steps
  stops it, and so does leaving.
- Both of those work however slow the network is. If their worker's script takes over 0.4 seconds to
  come, the page does the work itself.

### Links and mirrors

- A wild rampage's address has its par and seed, as in `?rampage=2-500`. A homemade one's is a link
  of the form `?yard=…&steps=…&title=…`. A link that can't be played says so, and opens what an
  address that names no rampage would.
- A title has up to 40 Unicode code points, and is shown as typed. A blank one is "Homemade
  Rampage", and a link with a longer one can't be played. A link that's cut in its title opens with
  the whole characters that are left.
- "Play it", "Copy link", a strike or a restore lists a homemade rampage. After "Remove" it keeps
  its strikes and score, and stays in hand with the title that it had at its last strike or restore.
- "Mirror it" opens a homemade rampage, with all thirty steps whatever is struck, and takes the
  focus to its title. That's "Mirror of " and the title that was showing, cut to fit. Back returns
  to the first rampage, unless the two have the very same address.
- A mirror has the same par and repairs, unless two geese start in one row and either walks along
  it. They then move in the other order, and a note by the button says so. Such a mirror opens with
  its own par, or else the note says why it can't be played.

### What stays in sight

In any window from 320 by 320 up, each part of the page fits, and each button can be read in light
and dark mode. A control is in sight when the keyboard reaches it, with nothing over it. A hint, a
refusal and "Which post?" are scrolled into sight, show once and cover no control. A key that asks
for a hint or is refused leaves the focus where it was, even if that's then off the screen.

- A hint's words and button take a row under its first step, which comes into sight with them.
- "No strikes left" takes a row under the refused step, until a step is restored, a hint is asked
  for or the address changes. After "Strike this step", it takes the caption's place for five
  seconds.
- The workshop says its refusals under the yard, and a title's under its field. In a window so small
  that the yard scrolls away, a step's is under the buttons that asked, or under "Record" for a key.
- The warning that nothing can be saved floats at the foot of the window, behind any dialog. While
  there's a hint, it takes the row below that.

## Known limits

- "Copy to the workshop" doesn't ask first. If you then reload, the old draft is lost for good.
- With the device's high contrast colors on, no moment turns purple. Nothing marks the moment that's
  showing, or the workshop's steps that crack a nest.
- On a small phone, the winner's banner covers the yard's top two rows.
- The letter keys go by the letter that's typed, so on a Russian layout the X key strikes nothing.
- A link that's edited by hand can have line breaks in its title, which push the yard down the page.
- Stet's pages are experimental, and this one has been tried only in Chromium. It hasn't been tried
  on a real phone or with a screen reader, and its sounds haven't been checked by ear.

## Working on the code

    stet test           # runs the tests, some of them in Chromium
    stet test --scripts # also runs the scripts in test/, which drive the built site in Chromium
    stet prove          # proves the claims
    stet release        # writes the site to site/dist

| In site/src | Files |
|-|-|
| The rules | grid, yard, story, rampage, attempt |
| What the proofs hold a turn to, and the search's lemmas | laws, proofs/solver |
| The puzzles | plan, chapters, solver, inventor, seeds, wild, choice, hints, progress |
| Homemade rampages | design, conversion, draft, spelling, cut_link, homemade, shelf, mirror |
| From a story to poses, words and noises | motion, narration, noises |
| The state that's saved | scorebook, listing, workbench |
| The other state that views share | navigation, game, playhead, hinting, refusals |
| The browser | address, keys, speaker, background, save_warning |
| The game's views | app, stage, timeline, controls, scoreboard, footnote, rosette, picker, help, mirroring |
| The workshop's views | workshop, board, recorder, inventing, sharing |
| The drawings | sprites, symbols, figures, scenery |

A wild rampage depends on the inventor and on the first twelve chapters' yards, so changing either
changes where old addresses lead, and wild.tests fails. Add new chapters at the end.

Some code looks like a copy because it checks the rest, so keep it apart from what it checks. That's
laws.stet, the spec functions, the numbers in claims, and the tests' slow models and pinned yards.

The page uses Stet's look, icons, dialogs, tooltips and shortcuts, and extra/undo for the draft. It
leaves these parts:

- Strikes don't use extra/undo, which goes back in order, since any one strike can be restored.
- Steps are never reordered, so they don't need extra/sortable.
- Hints, refusals and "Which post?" aren't toasts, dialogs or widgets/floating panels, which lie
  over the page and could cover a step or the focus.
- The yard's squares don't use widgets/list_keys, which moves along only one axis.
