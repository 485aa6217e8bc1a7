# Reviews

## 2027-01-09, at eebb14d

Two small bugs, and nothing wrong in the game's rules, its scores or what it saves. All of this was
seen in the built site, in Chromium. Phones were emulated. A square is (column, row), from (1, 1).

### Bugs, worst first

**1. In a short window, the workshop's refusals are off the screen, so a press seems to do nothing.**

- Input: on a phone held sideways, at 844 by 390, open `?workshop`. Tap "Gate", and then (5, 3).
- Right answer: "A gate needs a post beside it." can be read. README.md says "A refusal says why",
  and that "Invent steps" says when it found none.
- What it did: the words were 453 to 471 pixels down a window of 390, and nothing in sight said that
  the press was refused, or to scroll. The same happened at 667 by 375, 800 by 390, 932 by 430 and,
  by mouse, 1280 by 500. It was fine at 320 by 568, 390 by 700 and 1366 by 650.
- At 844 by 390, "There are thirty steps already." is out of sight too. So is "Found no steps of par
  2 for this yard.", after five seconds' wait, with trees all round the scale and a nest at (1, 1).
- At 320 by 480, paste "The Great Bucket Disaster of Last Market Day" into "Title". The field stays
  empty, and "A title has up to 40 characters." is about 450 pixels above the top of the window.

**2. A link that's cut short in a long title can be refused, though its yard and steps are whole.**

- Input: this link, whose title is "Who let the piglet out of the pen again?". It has lost its last
  character, an F.

      ?yard=oooooooooooooooooSbeeoooooooooooooo&steps=UDUDUDUDUDUDUDUDUDUDUDUDUDUDRL&title=Who%20let%20the%20piglet%20out%20of%20the%20pen%20again%3

- Right answer: the rampage opens. README.md says that a link "that's cut short in its title opens
  with what's left", and this one does open if it loses one character more.
- What it did: it said "That link isn't a rampage that can be played.", and opened chapter 1.
- Mirrors can meet this, since a long title is cut to just 40 characters. Mirror a rampage that's
  titled "Большая беда с ведром на нашей ферме", and take 1, 2 or 4 characters off its address.
- Where such a link does open, its title may end in junk, such as "Market%2" or "ферм�%B".

### For the owner to decide

- **A mirror isn't always the same puzzle,** as README.md says, though the ticket asks for that.
  Open `?yard=eooooooooooooooooooooooRoLooooSoooo&steps=` with one of these, and press "Mirror it".
  - UURRR, D × 25: par 1 becomes par 3.
  - UULRU, D × 25, or UURRR, D × 23, RR: there's no mirror, and the note says why.
  - Of 70 random yards with up to four geese, 35 showed the note, and 6 of those had another verdict
    in the mirror. None differed without the note.
- **"Copy to the workshop" can lose a draft for good.** It's next to "Mirror it", and doesn't ask.
  Press it by mistake, go Back and reload: the old draft is gone, and "Undo" is disabled. That's as
  the ticket has it, but an unfinished draft has no link to bring it back.

### Tried, and found right

- Those 70 yards against a model that was written for this review: the piglet, cracks, bumps and
  purple at every moment after random strikes and restores, hints followed to gold, and each mirror's
  address, par and number of repairs. Another 25 designs that can't be played were all refused.
- 700 random edits, Undos and reloads in two tabs, against a model of the draft and its verdict.
- All twelve chapters won in turn, and steps of every par invented in each of their yards.
- A full yard with four geese and par 4, with thirty quick changes, and a change during "Invent
  steps". The verdict came in well under a second.
- Titles with emoji, right-to-left marks, `+`, `%` and `#`, and typed through an input method. Edited
  addresses, and the site served from a folder.
- Storage that's full, blocked or cut short, and coming Back to a page after another tab had saved.
- Double clicks on "Play it", "Mirror it", "Copy to the workshop", a tile and "Remove".

Not tried: a real phone, another browser, a screen reader, or the sound.

## 2027-01-09, a second look, at 91b819e

Three more small bugs, and none loses data or touches a rule or a score. This looked where the review
above didn't. The code hasn't changed since, so that review's two bugs are still open. All of this
was seen in the built site, in Chromium.

### Bugs, worst first

**1. If the network stalls after the page has loaded, the workshop gives no verdict, and "Invent
steps" says that a good yard has no steps.**

- Input: serve the site so that `assets/worker-jobs-*.js` takes 8 seconds to come, as it might on a
  weak signal. With nothing cached, open `?workshop`, put a nest at (1, 1), and press "Invent steps".
  Or open `?rampage=12`, and press "Copy to the workshop".
- Right answer: steps of par 2, which otherwise come in a fraction of a second, and "Par 4, with 56
  repairs." README.md says that a verdict "comes within two seconds of a change". Both do come at
  once if that request fails outright.
- What it did: after five seconds it said "Found no steps of par 2 for this yard.", which blames the
  yard. A second press, once the file had come, found some. The verdict was "Checking…" for the whole
  8 seconds, with "Play it" and "Copy link" disabled. When the request was never answered, it was
  still "Checking…" after 40 seconds. Nothing said that the network was the trouble.

**2. In a short, wide window, the keyboard's focus goes to a button that's off the screen.**

- Input: at 932 by 360, open `?rampage=1` and press End. Tab to the timeline's first picture, and
  press Shift+Tab.
- Right answer: "Strike this step" is in sight. README.md says that "a control is in sight when the
  keyboard reaches it".
- What it did: the button had the focus, but began 379 pixels down a window of 360. Enter then struck
  step 30. The same happened at 844 by 340, 915 by 340 and 1024 by 384. It was fine at 800 by 390,
  667 by 375 and 1280 by 500.
- With the title "The Great Bucket Disaster of Market Day", plain Tab does it too: to "Play" at 915
  by 340, and to "Strike this step" at 683 by 325, which is a laptop's window zoomed to 200%.
- The workshop's "Which post?" is cut off likewise. By touch at 915 by 340, put posts at (5, 2) and
  (5, 4), and a gate at (5, 3). Only the top 10 pixels of its buttons show, and none of its words.
  The posts are outlined, though.

**3. In a narrow window, "No strikes left" covers the focus, and the steps that it says to restore.**

- Input: at 390 by 700, open `?rampage=1` and press End. With Tab and Enter, strike steps 1, 2 and 3.
  Go on pressing Tab.
- Right answer: the focused control stays in sight, by the same line of README.md.
- What it did: for about five seconds, the toast lay over the scissors of steps 1 to 4. That hid the
  focus, and both of the buttons that would restore a step. At 320 by 568, it covered the middle of 8
  of the next 14 controls. More refusals stack up to three toasts. It was fine at 1366 by 650.

### For the owner to decide

- **With the device's high contrast colors on, no moment turns purple,** and nothing marks the moment
  that's showing, or the workshop's steps that crack a nest. "Departs" and the ghost still show.
- **At 320 by 568, the winner's banner covers the yard's top two rows,** and so any nest or piglet
  that's there.
- **The letter keys go by the letter that's typed,** so on a Russian layout the X key strikes nothing.
- **A link that's edited by hand can have line breaks in its title.** With `a%0A` twenty times, the
  yard is pushed off the first screen at 1366 by 650.

### Tried, and found right

- 1,200 random strikes, restores, mirrors, links, tiles, "Remove", "Next", reloads, Backs and
  Forwards, against a new model of the address, the rampage in hand, the scores and the list.
- 60 wild rampages, the first and last seeds among them, and "Invent steps" in 70 random yards, some
  crowded. Steps were always found. Every par, and each invention's count of repairs, was the model's.
- Both kinds of hint and "Tell me more" at 91 sizes of window, from 320 by 320 to 2560 by 1200, with
  a long title and with a broken link's notice.
- Tab and Shift+Tab through the game, the workshop and both dialogs, at ten sizes, but for bug 2.
- A double click or tap on "Hint", which moves a step's scissors under the pointer. Nothing is struck
  unless the presses are about half a second apart. Quick taps on the arrows and squares all count.
- The worker's script missing, dropped or answered with a page of HTML.
- 500 listed rampages. "Rampages" opened in about a second, and a strike was still instant.
- The tones that the page asks for through two whole stories, dark mode, a held Enter, the sliders'
  keys, and typing in the middle of a full title.

Not tried: a real phone, another browser, a screen reader, or listening to the sound.
