# Reviews

## 2027-01-09, at eebb14d

Two small bugs, and nothing wrong in the game's rules, its scores or what it saves. All of this was
seen in the built site, in Chromium. Phones were emulated. A square is (column, row), from (1, 1).

### Bugs, worst first

**1. In a short window, the workshop's refusals are off the screen, so a press seems to do nothing.**

- Input: on a phone held sideways, at 844 by 390, open `?workshop`. Tap "Gate", and then (5, 3).
- Right answer: "A gate needs a post beside it." can be read. README.md says "A refusal says why",
  and that "Invent steps" says when it found none.
- What it did: the words were 453 to 471 pixels down a window of 390, and nothing in sight said that
  the press was refused, or to scroll. The same happened at 667 by 375, 800 by 390, 932 by 430 and,
  by mouse, 1280 by 500. It was fine at 320 by 568, 390 by 700 and 1366 by 650.
- At 844 by 390, "There are thirty steps already." is out of sight too. So is "Found no steps of par
  2 for this yard.", after five seconds' wait, with trees all round the scale and a nest at (1, 1).
- At 320 by 480, paste "The Great Bucket Disaster of Last Market Day" into "Title". The field stays
  empty, and "A title has up to 40 characters." is about 450 pixels above the top of the window.

**2. A link that's cut short in a long title can be refused, though its yard and steps are whole.**

- Input: this link, whose title is "Who let the piglet out of the pen again?". It has lost its last
  character, an F.

      ?yard=oooooooooooooooooSbeeoooooooooooooo&steps=UDUDUDUDUDUDUDUDUDUDUDUDUDUDRL&title=Who%20let%20the%20piglet%20out%20of%20the%20pen%20again%3

- Right answer: the rampage opens. README.md says that a link "that's cut short in its title opens
  with what's left", and this one does open if it loses one character more.
- What it did: it said "That link isn't a rampage that can be played.", and opened chapter 1.
- Mirrors can meet this, since a long title is cut to just 40 characters. Mirror a rampage that's
  titled "Большая беда с ведром на нашей ферме", and take 1, 2 or 4 characters off its address.
- Where such a link does open, its title may end in junk, such as "Market%2" or "ферм�%B".

### For the owner to decide

- **A mirror isn't always the same puzzle,** as README.md says, though the ticket asks for that.
  Open `?yard=eooooooooooooooooooooooRoLooooSoooo&steps=` with one of these, and press "Mirror it".
  - UURRR, D × 25: par 1 becomes par 3.
  - UULRU, D × 25, or UURRR, D × 23, RR: there's no mirror, and the note says why.
  - Of 70 random yards with up to four geese, 35 showed the note, and 6 of those had another verdict
    in the mirror. None differed without the note.
- **"Copy to the workshop" can lose a draft for good.** It's next to "Mirror it", and doesn't ask.
  Press it by mistake, go Back and reload: the old draft is gone, and "Undo" is disabled. That's as
  the ticket has it, but an unfinished draft has no link to bring it back.

### Tried, and found right

- Those 70 yards against a model that was written for this review: the piglet, cracks, bumps and
  purple at every moment after random strikes and restores, hints followed to gold, and each mirror's
  address, par and number of repairs. Another 25 designs that can't be played were all refused.
- 700 random edits, Undos and reloads in two tabs, against a model of the draft and its verdict.
- All twelve chapters won in turn, and steps of every par invented in each of their yards.
- A full yard with four geese and par 4, with thirty quick changes, and a change during "Invent
  steps". The verdict came in well under a second.
- Titles with emoji, right-to-left marks, `+`, `%` and `#`, and typed through an input method. Edited
  addresses, and the site served from a folder.
- Storage that's full, blocked or cut short, and coming Back to a page after another tab had saved.
- Double clicks on "Play it", "Mirror it", "Copy to the workshop", a tile and "Remove".

Not tried: a real phone, another browser, a screen reader, or the sound.
